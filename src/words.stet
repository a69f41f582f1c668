// The two kinds of value in a wireframe: names, and numbers of pixels.
import unicode
import ./mistake { Mistake }

// This is far beyond any screen, and keeps sums of sizes from overflowing.
pub const max_pixels = 1_000_000_000

pub type Pixels = Int where 0 <= it <= max_pixels

pub fn parse_pixels(digits: Str, least: Pixels, line: Int) -> Pixels {
  if digits.parse_digits(10) is some(number) and least <= number <= max_pixels { return number }
  fail Mistake {
    line,
    message: "'{digits}' isn't a number of pixels from {least} to {max_pixels.with_commas()}",
  }
}

// Names are normalized, so that an accented letter matches however it was typed.
pub fn parse_name(word: Str, line: Int) -> Text {
  if word.chars.any(is_alphanumeric)
      and word.chars.all(c => is_alphanumeric(c) or is_connector(c)) {
    return unicode.nfc(word)
  }

  fail Mistake { line, message: "'{word}' isn't a name: use letters and digits, with - or _" }
}

fn is_alphanumeric(c: Char) -> Bool {
  unicode.is_letter(c)
    or unicode.category(c) is :decimal_number | :letter_number | :other_number
    or unicode.category(c) is :nonspacing_mark | :spacing_mark
}

// The dots are those inside Catalan, Tibetan and Japanese words.
fn is_connector(c: Char) -> Bool {
  c is '-' | '_' | '\u{b7}' | '\u{f0b}' | '\u{30fb}' or is_joiner(c)
}

// The zero-width non-joiner and joiner, which are part of the spelling in Persian and Sinhala.
pub fn is_joiner(c: Char) -> Bool { c is '\u{200c}' | '\u{200d}' }

test "a name can be in any script" {
  name = each("most-read", "story_2", "tŷ", "खेल", "天気")
  expect parse_name(name, 1) == name
}

expect parse_name("me\u{301}te\u{301}o", 1) == "m\u{e9}t\u{e9}o"

test "punctuation isn't a name" {
  expect parse_name(each("", "--", "a,", "<b>"), 7) fails Mistake { line: 7, .. }
}

expect parse_pixels("0", 0, 1) == 0 and parse_pixels("1000000000", 1, 1) == max_pixels

test "pixels are whole numbers in range" {
  digits = each("", "0", "-4", "1.5", "12px", "1000000001", "99999999999999999999")
  expect parse_pixels(digits, 1, 7) fails Mistake { line: 7, .. }
}
