// Sentences for the other tests.

import random { Rng }
import ./tokens { Kind, Token }

// Reads a shorthand in which 12 is a number, @Ann is a name, <b> is a tag, and the rest are words.
pub fn sentence(text: Str) -> List<Token> {
  text.words().map(piece => {
    if piece.strip_prefix("@") is some(name) { return Token { kind: :name, text: name } }
    if piece.starts_with("<") { return Token { kind: :tag, text: piece } }
    Token { kind: if piece[0].is_digit() { :number } else { :word }, text: piece }
  })
}

// There are few of these, so that generated sentences often share and repeat their tokens.
pub table Piece | shorthand: Str {
  red           | "red"
  box           | "box"
  ann_word      | "Ann"
  one           | "1"
  two           | "2"
  three         | "3"
  ann           | "@Ann"
  bo            | "@Bo"
  bold          | "<b>"
  italic        | "<i>"
}

// Short enough for a test to try every way of editing one into another.
pub type Short = List<Piece> where it.size <= 5

pub fn built(pieces: [Piece]) -> List<Token> { pieces.flat_map(piece => sentence(piece.shorthand)) }

// The reverse of `sentence`.
pub fn shorthand(tokens: [Token]) -> Text {
  tokens.map(token => if token.kind == :name { "@{token.text}" } else { token.text }).join(" ")
}

// Half of these are words, of which there are enough for their hashes to collide. There are few
// values, so they often repeat, and they're spelled like each other and like the commonest words.
pub fn random_token(edit rng: Rng) -> Token {
  if rng.below(3) == 0 { return Token { kind: :word, text: "{rng.below(1000)}" } }
  kind = Kind.all[rng.below(Kind.all.size)]
  Token { kind, text: "{rng.below(5)}" }
}

pub fn random_sentence(edit rng: Rng, max_size: Size) -> List<Token> {
  size = rng.below(max_size + 1)
  List.filled_by(size, _ => random_token(edit rng))
}

// Adds, removes or respells up to four tokens.
pub fn edited(edit rng: Rng, original: [Token]) -> List<Token> {
  var tokens = copy original
  for _ in 0..rng.below(5) {
    at = rng.below(tokens.size + 1)
    token = random_token(edit rng)
    match if at == tokens.size { 0 } else { rng.below(4) } {
      0 => tokens.insert(at, token)
      1 => _ = tokens.remove(at)
      else => tokens[at].text = token.text
    }
  }

  tokens
}
