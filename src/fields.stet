// The inputs and replies that several routes share.
import error
import json { Json }
import sql { Row }
import time { Date }
import unicode
import server/owned

pub type Name = Text where not it.is_blank() and it.char_count() <= 200, "needs 1 to 200 characters"

// A product, a category, or the number of a document. It's kept in capitals, with no space at its
// ends, so that "pumps" earns as "Pumps " does, and "inv-7" can't be entered again as "INV-7".
pub type Code { spelling: Text }
pub Code is Equal

pub Code is Shown {
  fn text(self) -> Text { @spelling }
}

pub Code is FromText {
  misfit = "needs 1 to 64 characters"

  fn read(text: Str) -> Code? {
    // Saved terms are read by this too, so it has to leave its own result alone. One pass doesn't,
    // since the capital of a dotless i can join an accent that the small letter couldn't.
    var spelling = in_capitals(text)
    if spelling != text { spelling = in_capitals(spelling) }
    if 1 <= spelling.char_count() <= 64 { Code { spelling } } else { none }
  }

  fn read_saved(text: Str) -> Code? { Code { spelling: text } }
}

fn in_capitals(text: Str) -> Text { unicode.upper(unicode.name_key(text)) }

// Postgres has no year 0.
pub type Day = Date where it.year >= 1, "must be in the year 1 or later"

// For a document's date. It may already be tomorrow where the office is.
pub fn refuse_future(date: Date) {
  if date > time.date(Clock.now() + 24h) {
    fail error.with_field(error.bad_request("That date is in the future."), "date")
  }
}

pub type Lines<T> = List<T> where 1 <= it.size <= 5000, "needs 1 to 5,000 lines"

// The reply to a request that adds a row.
pub data Added { id: Int }
pub Added is Json, Row

// Reads a list's `after` and `limit` from the query string.
pub type Paging = owned.Wanted<100>

expect Code.read(" pumps\t") == Code.read("PUMPS")
expect Code.read("cafe\u{301}") == Code.read("CAFÉ")
expect Code.read("  ") is none
expect Code.read("x".repeat(64)) is not none and Code.read("x".repeat(65)) is none

test "a code that's saved reads back the same" (text: Text) {
  if Code.read(text) is some(code) { expect Code.read("{code}") == code }
}

// An agreement's codes are saved as JSON. Random text seldom has a letter and then an accent.
test "every letter, with any accent after it, is the same code when it's read back from JSON" {
  set_time_limit(120s)
  for point in 0..0x2_0000 {
    letter = Char.of(u32(point)) else continue
    if not unicode.is_lower(letter) and unicode.lower_char(letter) == letter { continue }
    for mark in 0x300..0x370 {
      accent = Char.of(u32(mark)) else panic("that's a character")
      code = Code.read("{letter}{accent}") else panic("that's a code")
      expect json.decode<Code>(json.encode(code)) == code
    }
  }
}
