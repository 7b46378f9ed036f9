// Case is ignored by comparing folded copies of two sentences. Folding them first is faster than
// ignoring case each time that two of their words meet.

import unicode
import ./tokens { Token }

// Spells alike the words that differ only in case. Values keep their case.
pub fn folded(sentence: [Token]) -> List<Token> {
  claim result == stated_folded(sentence)

  sentence.map(token => {
    if token.is_replaceable() { return token }
    Token { kind: :word, text: unicode.fold_simple(token.text) }
  })
}

pub spec fn stated_folded(sentence: [Token]) -> [Token] { sentence.map(folded_token) }

pub spec fn folded_token(token: Token) -> Token {
  if token.kind == :word {
    Token { kind: :word, text: unicode.fold_simple(token.text) }
  } else {
    token
  }
}
