// The pieces that sentences are made of.

// Punctuation counts as a word. The other kinds are values, which can be replaced without a new
// translation. A target is expected to copy them, though it may write a number in its own format.
pub type Kind = word | number | name | tag

// Two tokens are the same only if they have the same kind and exactly the same text.
pub data Token { kind: Kind, text: Text }

pub fn Token.is_replaceable(self) -> Bool { @kind != :word }

// Whether the other token can take this one's place without a new translation, as one number can
// for another.
pub fn Token.is_replaceable_by(self, other: Token) -> Bool {
  @is_replaceable() and other.kind == @kind
}
