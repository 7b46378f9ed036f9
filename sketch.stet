// A small summary of a sentence, which rules out most stored sources without reading their tokens.

part proofs/sketch

import xxh
import ./edits { least_cost, value_gap_cost, word_cost }
import ./letter_case { folded, stated_folded }
import ./tokens { Token }

// Each word sets one of 256 bits, which its hash chooses. The words are folded first, so that one
// sketch serves a lookup whether or not it ignores case.
pub type Sketch {
  word_bits: [u64; 4],
  pub readonly size: Size,
  pub readonly sentence: ProofOnly<List<Token>>,
}
  claim @size == @sentence.size
  claim every lane in 0..4 { @word_bits[lane] == bits_of(stated_folded(@sentence), lane) }

pub fn Sketch.new(sentence: [Token]) -> Sketch {
  claim result.sentence == sentence

  tokens = folded(sentence)
  var word_bits = [u64(0); 4]
  for at, token in tokens {
    invariant every lane in 0..4 { word_bits[lane] == bits_of(tokens[..at], lane) }

    if token.is_replaceable() { continue }
    bit = xxh.xxh32(token.text) % 256
    word_bits[bit / 64] |= u64(1) << (bit % 64)
  }

  Sketch { word_bits, size: sentence.size, sentence: proof_only(sentence) }
}

// Sketches a sentence that's been folded already. `new` doesn't call this, since Stet would take
// that for a change in how memories are saved (see saving.stet). Both have to meet the type's
// claims.
pub fn Sketch.of_folded(sentence: [Token], tokens: [Token]) -> Sketch {
  proved require tokens == stated_folded(sentence)
  claim result.sentence == sentence

  var word_bits = [u64(0); 4]
  for at, token in tokens {
    invariant every lane in 0..4 { word_bits[lane] == bits_of(tokens[..at], lane) }

    if token.is_replaceable() { continue }
    bit = xxh.xxh32(token.text) % 256
    word_bits[bit / 64] |= u64(1) << (bit % 64)
  }

  Sketch { word_bits, size: sentence.size, sentence: proof_only(sentence) }
}

// Returns a cost that the distance between the two folded sentences can't be below. A bit that only
// one of them has stands for a word that the other lacks, and no edit removes or adds two words.
// Words whose hashes collide only make the bound lower.
pub fn Sketch.least_distance(self, other: Sketch) -> Int {
  spec here = stated_folded(@sentence)
  spec there = stated_folded(other.sentence)

  claim 0 <= result <= least_cost(here, there, 0, 0)

  var only_here = 0, only_there = 0
  for i in 0..4 {
    invariant 0 <= only_here <= lacking_below(here, there, i)
    invariant 0 <= only_there <= lacking_below(there, here, i)

    proof lone_bits_are_lacking_words(here, there, i)
    proof lone_bits_are_lacking_words(there, here, i)
    only_here += (@word_bits[i] & ~other.word_bits[i]).count_ones()
    only_there += (other.word_bits[i] & ~@word_bits[i]).count_ones()
  }

  proof lacking_words_are_paid_for(here, there, 0, 0)
  proof extra_tokens_are_paid_for(here, there, 0, 0)
  max(word_cost * max(only_here, only_there), value_gap_cost * (@size - other.size).abs())
}

// The 64 bits that a sentence's sketch has in one of its four lanes.
spec fn bits_of(sentence: [Token], lane: Int) -> u64 {
  last = sentence.last() else return 0
  before = bits_of(sentence[..sentence.size - 1], lane)
  if last.kind == :word and bit_of(last) / 64 == lane {
    with_bit(before, bit_of(last) % 64)
  } else {
    before
  }
}

spec fn bit_of(token: Token) -> Int {
  claim 0 <= result < 256

  xxh.xxh32_spec(token.text, 0) % 256
}

spec fn with_bit(bits: u64, k: Int) -> u64 {
  require 0 <= k < 64

  bits | (u64(1) <<% k)
}
