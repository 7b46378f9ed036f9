// Why two sketches never overstate the distance between their sentences, whatever the hash is.

part of sketch

spec fn is_lacking(token: Token, other: [Token]) -> Bool {
  token.kind == :word and not other.has(token)
}

// Counts the words that the other sentence lacks, among those whose bits are in the first lanes.
spec fn lacking_below(sentence: [Token], other: [Token], lanes: Int) -> Int {
  claim 0 <= result <= sentence.count(token => is_lacking(token, other))

  last = sentence.last() else return 0
  lacking_below(sentence[..sentence.size - 1], other, lanes)
    + Int(is_lacking(last, other) and bit_of(last) / 64 < lanes)
}

proof fn lone_bits_are_lacking_words(a: [Token], b: [Token], lane: Int) {
  decreases a.size
  claim (bits_of(a, lane) & ~bits_of(b, lane)).count_ones()
    <= lacking_below(a, b, lane + 1) - lacking_below(a, b, lane)

  if a.last() is some(last) {
    lone_bits_are_lacking_words(a[..a.size - 1], b, lane)
    a_word_sets_its_bit(b, last)
    one_bit_adds_at_most_one(bits_of(a[..a.size - 1], lane), bits_of(b, lane), bit_of(last) % 64)
  }
}

proof fn a_word_sets_its_bit(sentence: [Token], token: Token) {
  decreases sentence.size
  claim if token.kind == :word and sentence.has(token) {
    has_bit(bits_of(sentence, bit_of(token) / 64), bit_of(token) % 64)
  }

  if sentence.last() is some(last) {
    before = sentence[..sentence.size - 1]
    a_word_sets_its_bit(before, token)
  }
}

proof fn one_bit_adds_at_most_one(bits: u64, mask: u64, k: Int) {
  require 0 <= k < 64
  claim (with_bit(bits, k) & ~mask).count_ones()
    <= (bits & ~mask).count_ones() + Int(not has_bit(mask, k))
}

// A word that the other sentence lacks costs 4, whether it's changed, removed or added.
proof fn lacking_words_are_paid_for(a: [Token], b: [Token], i: Int, j: Int) {
  require 0 <= i <= a.size, 0 <= j <= b.size
  decreases a.size - i + b.size - j
  claim 4 * a[i..].count(token => is_lacking(token, b)) <= least_cost(a, b, i, j)
  claim 4 * b[j..].count(token => is_lacking(token, a)) <= least_cost(a, b, i, j)

  if i < a.size { lacking_words_are_paid_for(a, b, i + 1, j) }
  if j < b.size { lacking_words_are_paid_for(a, b, i, j + 1) }
  if i < a.size and j < b.size { lacking_words_are_paid_for(a, b, i + 1, j + 1) }
}

// Each token by which one sentence is longer costs at least 2.
proof fn extra_tokens_are_paid_for(a: [Token], b: [Token], i: Int, j: Int) {
  require 0 <= i <= a.size, 0 <= j <= b.size
  claim 2 * ((a.size - i) - (b.size - j)).abs() <= least_cost(a, b, i, j)
}
