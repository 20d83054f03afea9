// The inputs and replies that several routes share.
import error
import format
import json { Json }
import sql { Row }
import time { Date }
import unicode
import server/owned

pub type Name = Text where not it.is_blank() and it.char_count() <= 200, "needs 1 to 200 characters"

// A product, a category, or the number of a document. It's kept in capitals, with no space at its
// ends, so that "pumps" earns as "Pumps " does, and "inv-7" can't be entered again as "INV-7".
pub type Code { spelling: Text }
pub Code is Equal

pub Code is Shown {
  fn text(self) -> Text { @spelling }
}

pub Code is FromText {
  misfit = "needs 1 to 64 characters"

  fn read(text: Str) -> Code? {
    // Saved terms are read by this too, so it has to leave its own result alone. One pass doesn't,
    // since the capital of a dotless i can join an accent that the small letter couldn't.
    var spelling = in_capitals(text)
    if spelling != text { spelling = in_capitals(spelling) }
    if 1 <= spelling.char_count() <= 64 { Code { spelling } } else { none }
  }

  fn read_saved(text: Str) -> Code? { Code { spelling: text } }
}

fn in_capitals(text: Str) -> Text { unicode.upper(unicode.name_key(text)) }

// A code just as it was sent, in a request that saves it. It's only of use once it's `checked`. A
// Code itself may have any character, since older ones still have to be read and searched for.
pub type NewCode { typed: Text }

// With FromText or StandIn in place of this, one could go into a statement unchecked.
pub NewCode is Json {
  fn put_to(self, edit out: json.Out, _: format.Levels) { out.put_text(@typed) }

  fn get_from<I: format.Reader of json.In>(edit input: I, _: format.Levels) -> NewCode? {
    NewCode { typed: try input.text() }
  }
}

pub fn NewCode.checked(self, field: Str) -> Code {
  refuse_oddities(@typed, field)
  error.check_field(field, Code.read(@typed), "needs 1 to 64 characters")
}

// Refuses what would make a code differ from another that looks the same. This takes what was sent,
// since a Code has some spaces in place of others, and an unseen character can make one too long.
pub fn refuse_oddities(typed: Str, field: Str) {
  var follows_space = false
  for character in unicode.trim(typed).chars {
    if oddity(character, follows_space) is some(kind) {
      fail error.with_field(error.bad_request("has {kind} ({u_plus(character)})"), field)
    }

    follows_space = character == ' '
  }
}

fn oddity(character: Char, follows_space: Bool) -> Literal? {
  if character == ' ' and follows_space { return "two spaces in a row" }
  if character is ' '..='~' { return none }
  if character.is_space() { return "whitespace that isn't an ordinary space" }
  category = unicode.category(character)
  if category == :dash_punctuation or character == '\u{2212}' {
    return "a dash that isn't an ordinary hyphen"
  }

  if category == :control or category == :format or unicode.is_default_ignorable(character) {
    return "an invisible character"
  }

  none
}

const hex_digits: [Literal; 16] = [
  "0", "1", "2", "3", "4", "5", "6", "7", "8", "9", "A", "B", "C", "D", "E", "F",
]

// A refusal can have literals in it, but no text that's been worked out, so this goes digit by
// digit.
fn u_plus(character: Char) -> error.Sentence {
  var spelled: error.Sentence = "U+"
  for digit in Int(character).hex(4).bytes {
    spelled = "{spelled}{hex_digits[digit.to_digit(16) else panic("that's a digit")]}"
  }

  spelled
}

// Postgres has no year 0.
pub type Day = Date where it.year >= 1, "must be in the year 1 or later"

// For a document's date. It may already be tomorrow where the office is.
pub fn refuse_future(date: Date) {
  if date > time.date(Clock.now() + 24h) {
    fail error.with_field(error.bad_request("That date is in the future."), "date")
  }
}

pub type Lines<T> = List<T> where 1 <= it.size <= 5000, "needs 1 to 5,000 lines"

// The reply to a request that adds a row.
pub data Added { id: Int }
pub Added is Json, Row

// Reads a list's `after` and `limit` from the query string.
pub type Paging = owned.Wanted<100>

expect Code.read(" pumps\t") == Code.read("PUMPS")
expect Code.read("cafe\u{301}") == Code.read("CAFÉ")
expect Code.read("  ") is none
expect Code.read("x".repeat(64)) is not none and Code.read("x".repeat(65)) is none

test "a code that's saved reads back the same" (text: Text) {
  if Code.read(text) is some(code) { expect Code.read("{code}") == code }
}

// An agreement's codes are saved as JSON. Random text seldom has a letter and then an accent.
test "every letter, with any accent after it, is the same code when it's read back from JSON" {
  set_time_limit(120s)
  for point in 0..0x2_0000 {
    letter = Char.of(u32(point)) else continue
    if not unicode.is_lower(letter) and unicode.lower_char(letter) == letter { continue }
    for mark in 0x300..0x370 {
      accent = Char.of(u32(mark)) else panic("that's a character")
      code = Code.read("{letter}{accent}") else panic("that's a code")
      expect json.decode<Code>(json.encode(code)) == code
    }
  }
}
