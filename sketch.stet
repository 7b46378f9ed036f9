// A small summary of a sentence, which rules out most stored sources without reading their tokens.

import xxh
import ./edits { value_gap_cost, word_cost }
import ./tokens { Token }

// Each word sets one of 256 bits, which its hash chooses.
pub type Sketch { word_bits: [u64; 4], pub readonly size: Size }

pub fn Sketch.new(sentence: [Token]) -> Sketch {
  var word_bits = [u64(0); 4]
  for token in sentence {
    if token.is_replaceable() { continue }
    bit = xxh.xxh32(token.text) % 256
    word_bits[bit / 64] |= u64(1) << (bit % 64)
  }

  Sketch { word_bits, size: sentence.size }
}

// Returns a cost that the distance between the two sentences can't be below. A bit that only one of
// them has stands for a word that the other lacks, and no edit removes or adds two words. Words
// whose hashes collide only make the bound lower.
pub fn Sketch.least_distance(self, other: Sketch) -> Int {
  var only_here = 0, only_there = 0
  for i in 0..4 {
    only_here += (@word_bits[i] & ~other.word_bits[i]).count_ones()
    only_there += (other.word_bits[i] & ~@word_bits[i]).count_ones()
  }

  max(word_cost * max(only_here, only_there), value_gap_cost * (@size - other.size).abs())
}
