// Scores a stored source against a new sentence, and says which of two matches is better.

import ./edits { word_cost }
import ./sketch { Sketch }
import ./tokens { Token }

// A percentage. Only an identical source scores 100.
pub type Score = Int where 0 <= it <= 100

pub const perfect_score = 100

// The points that a close source gains for each side on which its surroundings match.
const bonus_per_side = 2

// The source sentences on either side of one. A side is none if it isn't known, and an empty list
// if nothing is there, as at the start of a document.
pub data Context { before: List<Token>? = none, after: List<Token>? = none }

pub type Sides = Int where 0 <= it <= 2

// Counts the sides that are known in both contexts and are identical.
pub fn Context.matching_sides(self, other: Context) -> Sides {
  claim result == stated_sides(self, other)

  is_same_before = @before is not none and @before == other.before
  is_same_after = @after is not none and @after == other.after
  Int(is_same_before) + Int(is_same_after)
}

// How well a stored pair fits a new sentence.
pub data Fit { score: Score, edit_cost: Int, matching_sides: Sides } where edit_cost >= 0

pub fn fit(earlier: [Token], current: [Token], matching_sides: Sides) -> Fit {
  claim (result.score == 100) == (earlier == current)
  claim result.edit_cost == edits.least_cost(earlier, current, 0, 0)
  claim result.matching_sides == matching_sides
  claim result.score == stated_score(earlier, current, matching_sides)

  edit_cost = edits.distance(earlier, current)
  score = score_for(edit_cost, max(earlier.size, current.size), matching_sides)
  Fit { score, edit_cost, matching_sides }
}

// A score that `fit` can't exceed for these two sentences, whatever their surroundings.
pub fn best_possible_score(earlier: Sketch, current: Sketch) -> Score {
  claim result >= stated_score(earlier.sentence, current.sentence, 2)

  least_distance = earlier.least_distance(current)
  longer_size = max(earlier.size, current.size)
  spec distance = edits.least_cost(earlier.sentence, current.sentence, 0, 0)
  proof closer_never_scores_less(longer_size, (least_distance, distance), (2, 2))
  score_for(least_distance, longer_size, 2)
}

// The share of the longer sentence that needs no edits, rounded down, plus the bonus.
fn score_for(edit_cost: Int, longer_size: Size, matching_sides: Sides) -> Score {
  proved require 0 <= edit_cost <= word_cost * longer_size
  claim (result == 100) == (edit_cost == 0)
  claim result == score_formula(edit_cost, longer_size, matching_sides)

  if edit_cost == 0 { return perfect_score }
  rewriting = word_cost * longer_size

  // The first division is exact, and keeps the product from overflowing at any size.
  similarity = perfect_score / word_cost * (rewriting - edit_cost) / longer_size
  min(similarity + bonus_per_side * matching_sides, perfect_score - 1)
}

// Better fits have smaller keys. Scores are rounded, so the exact cost settles a tie before the
// surroundings do. Identical sources all cost nothing, which leaves them to their surroundings.
pub fn Fit.sort_key(self) -> (Int, Int, Int) { (-@score, @edit_cost, -@matching_sides) }

// The score that README.md gives a source. These spell out its numbers, so that a slip in the
// code's own can't change both.
pub spec fn stated_score(earlier: [Token], current: [Token], sides: Int) -> Int {
  score_formula(edits.least_cost(earlier, current, 0, 0), max(earlier.size, current.size), sides)
}

spec fn score_formula(cost: Int, size: Int, sides: Int) -> Int {
  require 0 <= cost <= 4 * size

  if cost == 0 { 100 } else { min(100 * (4 * size - cost) / (4 * size) + 2 * sides, 99) }
}

pub spec fn stated_sides(stored: Context, asked: Context) -> Int {
  Int(stored.before is some(a) and asked.before is some(b) and a == b)
    + Int(stored.after is some(c) and asked.after is some(d) and c == d)
}

// Among sentences of one length, neither a smaller edit nor better surroundings can lower a score.
pub proof fn closer_never_scores_less(size: Int, costs: (Int, Int), sides: (Int, Int)) {
  require 0 <= costs.0 <= costs.1 <= 4 * size, sides.0 >= sides.1
  claim score_formula(costs.0, size, sides.0) >= score_formula(costs.1, size, sides.1)
}
