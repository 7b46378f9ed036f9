// Sentences for the other tests.

import ./tokens { Token }

// Reads a shorthand in which 12 is a number, @Ann is a name, <b> is a tag, and the rest are words.
pub fn sentence(text: Str) -> List<Token> {
  text.words().map(piece => {
    if piece.strip_prefix("@") is some(name) { return Token { kind: :name, text: name } }
    if piece.starts_with("<") { return Token { kind: :tag, text: piece } }
    Token { kind: if piece[0].is_digit() { :number } else { :word }, text: piece }
  })
}

// There are few of these, so that generated sentences often share and repeat their tokens.
pub table Piece | shorthand: Str {
  red           | "red"
  box           | "box"
  ann_word      | "Ann"
  one           | "1"
  two           | "2"
  three         | "3"
  ann           | "@Ann"
  bo            | "@Bo"
  bold          | "<b>"
  italic        | "<i>"
}

// Short enough for a test to try every way of editing one into another.
pub type Short = List<Piece> where it.size <= 5

pub fn built(pieces: [Piece]) -> List<Token> { pieces.flat_map(piece => sentence(piece.shorthand)) }

// The reverse of `sentence`.
pub fn shorthand(tokens: [Token]) -> Text {
  tokens.map(token => if token.kind == :name { "@{token.text}" } else { token.text }).join(" ")
}
