// Case is ignored by comparing folded copies of two sentences. Folding them first is faster than
// ignoring case each time that two of their words meet.

part proofs/letter_case

import unicode
import ./edits { least_cost }
import ./tokens { Token }

// Spells alike the words that differ only in case. Values keep their case.
pub fn folded(sentence: [Token]) -> List<Token> {
  // Other proofs suppose that folding a word returns.
  claim never panics
  claim terminates

  claim result == stated_folded(sentence)

  sentence.map(token => {
    if token.is_replaceable() { return token }
    Token { kind: :word, text: unicode.fold_simple(token.text) }
  })
}

// The tokens whose edits a lookup counts.
pub fn compared(sentence: [Token], ignore_case: Bool) -> List<Token> {
  claim result == stated_compared(sentence, ignore_case)

  if ignore_case { folded(sentence) } else { sentence }
}

pub fn is_change_of_case(earlier: Token, current: Token) -> Bool {
  claim result == differ_only_in_case(earlier, current)

  if earlier.is_replaceable() or current.is_replaceable() { return false }
  earlier != current and unicode.equals_no_case(earlier.text, current.text)
}

pub spec fn stated_compared(sentence: [Token], ignore_case: Bool) -> [Token] {
  if ignore_case { stated_folded(sentence) } else { sentence }
}

pub spec fn stated_cost(earlier: [Token], current: [Token], ignore_case: Bool) -> Int {
  least_cost(stated_compared(earlier, ignore_case), stated_compared(current, ignore_case), 0, 0)
}

pub spec fn stated_folded(sentence: [Token]) -> [Token] { sentence.map(folded_token) }

pub spec fn folded_token(token: Token) -> Token {
  if token.kind == :word {
    Token { kind: :word, text: unicode.fold_simple(token.text) }
  } else {
    token
  }
}

pub spec fn differ_only_in_case(a: Token, b: Token) -> Bool {
  a.kind == :word
    and b.kind == :word
    and a != b
    and unicode.folded(a.text) == unicode.folded(b.text)
}

// The cost of a change, from its tokens as they were written.
pub spec fn stated_pairing(a: Token, b: Token, ignore_case: Bool) -> Int {
  if ignore_case and differ_only_in_case(a, b) { 0 } else { edits.stated_change(a, b) }
}
