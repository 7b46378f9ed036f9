import random
import ./model
import ./samples { english, english_to_german, french, german, random_format, random_number }

fn number(text: Str) -> Token { Token { kind: :number, text } }

test "a format is refused if its separators are the same, or either isn't a separator" {
  expect NumberFormat(",", ",") fails :same_marks
  for wrong_size in ["", "..", "e\u{301}"] {
    expect NumberFormat(wrong_size, ",") fails :not_one_code_point
    expect NumberFormat(",", wrong_size) fails :not_one_code_point
  }

  for reserved in ["0", "5", "9", "+", "-"] {
    expect NumberFormat(reserved, ",") fails :digit_or_sign
    expect NumberFormat(",", reserved) fails :digit_or_sign
  }
}

test "any other code point is a separator" {
  separator: Char = each(' ', 'x', '\u{0}', '\u{665}', '\u{202f}', '\u{2212}', '\u{1f600}')
  expect NumberFormat("{separator}", ",").decimal == separator
  expect NumberFormat(",", "{separator}").group == separator
}

// Shows the sign and the digits, with a bar for the decimal separator.
fn shown(format: NumberFormat, text: Str) -> Text {
  reading = format.reading(number(text)) else return "doesn't read"
  sign = if reading.sign is some(written) { "{written}" } else { "" }
  "{sign}{Text.from_chars(reading.whole)}|{Text.from_chars(reading.fraction)}"
}

test "a number reads as its written sign and all its digits" {
  expect shown(english, "1,250.50") == "1250|50"
  expect shown(english, "1250.50") == "1250|50"
  expect shown(english, "-0.50") == "-0|50"
  expect shown(english, "+007") == "+007|"
  expect shown(english, "123,456,789,012,345,678,901.10") == "123456789012345678901|10"
  expect shown(french, "12\u{202f}500,5") == "12500|5"
}

test "one text can read differently in two formats" {
  expect shown(english, "1,050") == "1050|"
  expect shown(german, "1,050") == "1|050"
}

test "a number doesn't read if a part is missing, or anything is left over" {
  text = each("", "-", ".5", "5.", "-.5", "+-5", "5-", " 5", "4.1.2", "10:30", "1e3", "\u{665}")
  expect shown(english, text) == "doesn't read"
}

test "nor does one that's grouped in another way" {
  text =
    each("1,05", "0,500", "01,500", "1234,567", "1,2345", "1,23,456", ",500", "1,", "1.000,000")
  expect shown(english, text) == "doesn't read"
  expect shown(french, "12\u{a0}500") == "doesn't read"
}

test "words, names and tags are never read as numbers" {
  expect english.reading(Token { kind: each(:word, :name, :tag), text: "5" }) is none
}

test "reading agrees with the model" (seed: u64, any_text: Text) {
  var rng = random.new(seed)
  format = random_format(edit rng)
  expect format.reading(number(any_text)) == model.reading(number(any_text), format)
  for _ in 0..50 {
    token = random_number(edit rng, format)
    expect format.reading(token) == model.reading(token, format)
  }
}

fn misleads_a_german(text: Str) -> Bool { is_misleading(number(text), english_to_german) }

test misleads_a_german {
  ""            => false
  ".,"          => false
  ",500."       => false
  ".,1,000,."   => true
  "1,,000"      => false
  "2.5x1,000"   => true
  "1,000x2.5"   => true
  "1,x000"      => false
  "1,\u{660}00" => false
  "1,000,000mg" => false
  "1.000.000mg" => true
}

test "a figure runs through the separators of both formats" {
  to_french = Formats { source: english, target: french }
  expect is_misleading(number("1\u{202f}000mg"), to_french)
  expect not is_misleading(number("$1,050.50"), to_french)
}

test "only a number has figures" {
  token = Token { kind: each(:word, :name, :tag), text: "1,000mg" }
  expect not is_misleading(token, english_to_german)
}

test "finding a figure that misleads agrees with the model" (seed: u64) {
  var rng = random.new(seed)
  formats = samples.random_formats(edit rng)
  pieces: List<Text> = [
    "1",
    "000",
    "25",
    "x",
    "-",
    "{formats.source.decimal}",
    "{formats.source.group}",
    "{formats.target.decimal}",
    "{formats.target.group}",
  ]

  for size in 0..50 {
    token = number(List.filled_by(size % 12, _ => pieces[rng.below(pieces.size)]).join(""))
    expect is_misleading(token, formats) == model.misleads(token, formats)
  }
}
