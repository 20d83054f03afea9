// A quarter of a calendar year, written as 2026-Q3.
import time { Date }

pub type Quarter { year: Int, number: Int } where 1 <= year <= 9999 and 1 <= number <= 4
pub Quarter is Equal

pub Quarter is Shown {
  fn text(self) -> Text { "{@year.zero_pad(4)}-Q{@number}" }
}

pub Quarter is FromText {
  misfit = "must be a quarter, such as 2026-Q3"

  fn read(text: Str) -> Quarter? {
    if text.size != 7 or text.bytes[4..6] != "-Q".bytes { return none }
    year = try Int.of(try text.bytes[..4].parse_digits(10))
    number = try Int.of(try text.bytes[6..].parse_digits(10))
    if 1 <= year <= 9999 and 1 <= number <= 4 { Quarter { year, number } } else { none }
  }
}

pub fn Quarter.last_day(self) -> Date {
  claim result.year == @year and result.month == 3 * @number
  claim Date.of(@year, result.month, result.day + 1) is none

  Date { year: @year, month: @number * 3, day: if @number is 2 | 3 { 30 } else { 31 } }
}

test "a quarter ends on the last day of its third month" {
  ends = [1, 2, 3, 4].map(number => "{Quarter { year: 2026, number }.last_day()}")
  expect ends == ["2026-03-31", "2026-06-30", "2026-09-30", "2026-12-31"]
}

test "a quarter reads back as it's written" (quarter: Quarter) {
  expect Quarter.read("{quarter}") == quarter
}

test "nothing else reads as a quarter" {
  text = each("2026-Q0", "2026-Q5", "0000-Q1", "26-Q1", "+026-Q1", "2026-Q11", "")
  expect Quarter.read(text) is none
}
