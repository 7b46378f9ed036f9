// Sentences for the other tests.

import random { Rng }
import ./numbers { Formats, NumberFormat }
import ./tokens { Kind, Token }

// Reads a shorthand in which @Ann is a name, <b> is a tag, any other piece with a digit is a
// number, and the rest are words. '12 is the word 12.
pub fn sentence(text: Str) -> List<Token> {
  text.words().map(piece => {
    if piece.strip_prefix("@") is some(name) { return Token { kind: :name, text: name } }
    if piece.starts_with("<") { return Token { kind: :tag, text: piece } }
    if piece.strip_prefix("'") is some(word) { return Token { kind: :word, text: word } }
    is_number = piece.bytes.any(byte => byte.is_digit())
    Token { kind: if is_number { :number } else { :word }, text: piece }
  })
}

// There are few of these, so that generated sentences often share and repeat their tokens.
pub table Piece | shorthand: Str {
  red           | "red"
  box           | "box"
  ann_word      | "Ann"
  ann_capitals  | "ANN"
  one           | "1"
  two           | "2"
  three         | "3"
  ann           | "@Ann"
  bo            | "@Bo"
  bold          | "<b>"
  italic        | "<i>"
}

// Short enough for a test to try every way of editing one into another.
pub type Short = List<Piece> where it.size <= 5

pub fn built(pieces: [Piece]) -> List<Token> { pieces.flat_map(piece => sentence(piece.shorthand)) }

// Writes tokens as they'd be read, with an @ before each name.
pub fn shorthand(tokens: [Token]) -> Text {
  tokens.map(token => if token.kind == :name { "@{token.text}" } else { token.text }).join(" ")
}

// Half of these are words, of which there are enough for their hashes to collide. There are few
// values, so they often repeat, and they're spelled like each other and like the commonest words.
pub fn random_token(edit rng: Rng) -> Token {
  if rng.below(3) == 0 { return Token { kind: :word, text: "{rng.below(1000)}" } }
  kind = Kind.all[rng.below(Kind.all.size)]
  Token { kind, text: "{rng.below(5)}" }
}

pub fn random_sentence(edit rng: Rng, max_size: Size) -> List<Token> {
  size = rng.below(max_size + 1)
  List.filled_by(size, _ => random_token(edit rng))
}

// Adds, removes or respells up to four tokens.
pub fn edited(edit rng: Rng, original: [Token]) -> List<Token> {
  var tokens = copy original
  for _ in 0..rng.below(5) {
    at = rng.below(tokens.size + 1)
    token = random_token(edit rng)
    match if at == tokens.size { 0 } else { rng.below(4) } {
      0 => tokens.insert(at, token)
      1 => _ = tokens.remove(at)
      else => tokens[at].text = token.text
    }
  }

  tokens
}

// A letter for each digit, in all its cases, some of which differ in size. The Turkish ones, which
// follow i and I, only look like cases of those.
const letters: List<Text> = [
  "aA",
  "kK\u{212a}",
  "σςΣ",
  "ßẞ",
  "iIıİ",
  "üÜ",
  "uU",
  "sSſ",
  "жЖ",
  "ǆǅǄ",
]

// Spells all but the numbers with letters in place of digits, and mixes the case of about a third.
pub fn in_random_case(edit rng: Rng, original: [Token]) -> List<Token> {
  original.map(token => {
    if token.kind == :number { return token }
    is_mixed = rng.below(3) == 0
    chars = token.text.char_list().map(c => {
      digit = c.to_digit(10) else return c
      cases = letters[digit].char_list()
      cases[if is_mixed { rng.below(cases.size) } else { 0 }]
    })

    Token { ..token, text: Text.from_chars(chars) }
  })
}

fn number_format(decimal: Str, group: Str) -> NumberFormat {
  NumberFormat(decimal, group) catch _ { panic("the samples' separators are valid") }
}

pub const english = number_format(".", ",")
pub const german = number_format(",", ".")
pub const french = number_format(",", "\u{202f}")
const arabic = number_format("\u{66b}", "\u{66c}")
pub const english_to_german = Formats { source: english, target: german }

pub fn random_format(edit rng: Rng) -> NumberFormat {
  [english, german, french, arabic][rng.below(4)]
}

// In English. Many read alike, or nearly do, or look like one another in German, or don't read.
const amounts: List<Text> = [
  "1000", "1,000", "1.000", "+1000", "-1,000", "01000", "1000.0", "1,000.0", "1", "2.5", "2,5",
  "2.50", "12,345,678.9", "12345678.9", "0,500", "4.1.2", "10:30", "500mg", "1,000mg", "1.000mg",
  "2.5mg", "$1,050.50", "5-1,000",
]

// Puts a format's separators in place of the English ones.
pub fn localized(text: Str, format: NumberFormat) -> Text {
  text.split('.').map(part => part.replace(",", "{format.group}")).join("{format.decimal}")
}

// One of the amounts in this format, sometimes with a character added or removed.
pub fn random_number(edit rng: Rng, format: NumberFormat) -> Token {
  var chars = amounts[rng.below(amounts.size)].char_list()
  at = rng.below(chars.size + 1)
  match rng.below(8) {
    0 => chars.insert(at, "019.,+-x".char_list()[rng.below(8)])
    1 if at < chars.size => _ = chars.remove(at)
    else => {}
  }

  Token { kind: :number, text: localized(Text.from_chars(chars), format) }
}

pub fn random_formats(edit rng: Rng) -> Formats {
  source = random_format(edit rng)
  Formats { source, target: random_format(edit rng) }
}

// A sentence with one to four numbers in this format, among other tokens.
pub fn with_numbers(edit rng: Rng, format: NumberFormat) -> List<Token> {
  var tokens = random_sentence(edit rng, 6)
  for _ in 0..=rng.below(4) { tokens.push(random_number(edit rng, format)) }
  rng.shuffle(edit tokens)
  tokens
}

// Changes about half of the values. Names and tags come to be spelled like numbers too.
pub fn with_new_values(edit rng: Rng, original: [Token], format: NumberFormat) -> List<Token> {
  original.map(token => {
    if token.kind == :word or rng.below(2) == 0 { return token }
    Token { ..token, text: random_number(edit rng, format).text }
  })
}

// Mostly puts the numbers in the target's format, with or without groups. Some are copied as they
// are, given both ways, left out or converted.
pub fn translated(edit rng: Rng, source: [Token], formats: Formats) -> List<Token> {
  var tokens = List<Token>()
  for token in source {
    group = if rng.below(3) == 0 { "" } else { "{formats.target.group}" }
    parts = token.text.split_text("{formats.source.decimal}")
    regrouped = parts.map(part => part.replace("{formats.source.group}", group))
    rewritten = Token { ..token, text: regrouped.join("{formats.target.decimal}") }
    match if token.kind == :number { rng.below(20) } else { 0 } {
      0..=3 => tokens.push(token)
      4 => tokens += [rewritten, token]
      5 => {}
      6 => tokens.push(random_number(edit rng, formats.target))
      else => tokens.push(rewritten)
    }
  }

  if rng.below(2) == 0 { rng.shuffle(edit tokens) }
  tokens
}
