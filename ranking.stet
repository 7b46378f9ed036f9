// Scores a stored source against a new sentence, and says which of two matches is better.

import ./edits { word_cost }
import ./letter_case { folded, stated_cost, stated_folded }
import ./sketch { Sketch }
import ./tokens { Token }

// A percentage. Only an identical source scores 100.
pub type Score = Int where 0 <= it <= 100

pub const perfect_score = 100

// The points that a close source gains for each side on which its surroundings match.
const bonus_per_side = 2

// The source sentences on either side of one. A side is none if it isn't known, and an empty list
// if nothing is there, as at the start of a document.
pub data Context { before: List<Token>? = none, after: List<Token>? = none }

pub type Sides = Int where 0 <= it <= 2

// Counts the sides that are known in both contexts and are identical.
pub fn Context.matching_sides(self, other: Context) -> Sides {
  claim result == stated_sides(self, other)

  is_same_before = @before is not none and @before == other.before
  is_same_after = @after is not none and @after == other.after
  Int(is_same_before) + Int(is_same_after)
}

// How well a stored pair fits a new sentence.
pub data Fit { score: Score, edit_cost: Int, matching_sides: Sides } where edit_cost >= 0

// What a lookup asks for. Its sentence is compared with many sources, so it's folded and sketched
// in advance.
pub type Query {
  pub readonly sentence: [Token],
  pub readonly context: read Context,
  pub readonly ignore_case: Bool,
  pub readonly sketch: Sketch,
  folded: List<Token>,
}
  claim @sketch.sentence == @sentence
  claim @folded == stated_folded(@sentence)

pub fn Query.new(sentence: [Token], context: Context, ignore_case: Bool) -> Query {
  // The claims of a lookup suppose that this returns.
  claim never panics
  claim terminates

  claim result.sentence == sentence
    and result.context == context
    and result.ignore_case == ignore_case

  tokens = folded(sentence)
  sketch = Sketch.of_folded(sentence, tokens)
  Query { sentence, context, ignore_case, sketch, folded: tokens }
}

pub fn fit(earlier: [Token], query: Query, matching_sides: Sides) -> Fit {
  claim (result.score == 100) == (earlier == query.sentence)
  claim result.edit_cost == stated_cost(earlier, query.sentence, query.ignore_case)
  claim result.matching_sides == matching_sides
  claim result.score == stated_score(earlier, query.sentence, matching_sides, query.ignore_case)

  if earlier == query.sentence {
    return Fit { score: perfect_score, edit_cost: 0, matching_sides }
  }

  edit_cost = if query.ignore_case {
    edits.distance(folded(earlier), query.folded)
  } else {
    edits.distance(earlier, query.sentence)
  }

  score = close_score(edit_cost, max(earlier.size, query.sentence.size), matching_sides)
  Fit { score, edit_cost, matching_sides }
}

// A score that `fit` can't exceed for these two sentences, whatever their surroundings, and whether
// or not case is ignored.
pub fn best_possible_score(earlier: Sketch, current: Sketch) -> Score {
  claim result >= stated_score(earlier.sentence, current.sentence, 2, ignore_case: true)
  claim result >= stated_score(earlier.sentence, current.sentence, 2, ignore_case: false)

  least_distance = earlier.least_distance(current)
  if least_distance == 0 { return perfect_score }
  longer_size = max(earlier.size, current.size)
  spec distance = stated_cost(earlier.sentence, current.sentence, ignore_case: true)
  proof closer_never_scores_less(longer_size, (least_distance, distance), (2, 2))
  proof ignoring_case_never_scores_less(earlier.sentence, current.sentence, 2)
  close_score(least_distance, longer_size, 2)
}

// The share of the longer sentence that needs no edits, rounded down, plus the bonus. It's for a
// source that isn't identical, so it's never perfect, even if its changes of case cost nothing.
fn close_score(edit_cost: Int, longer_size: Size, matching_sides: Sides) -> Score {
  proved require longer_size > 0 and 0 <= edit_cost <= word_cost * longer_size
  claim result < 100
  claim result == score_formula(edit_cost, longer_size, matching_sides)

  rewriting = word_cost * longer_size

  // The first division is exact, and keeps the product from overflowing at any size.
  similarity = perfect_score / word_cost * (rewriting - edit_cost) / longer_size
  min(similarity + bonus_per_side * matching_sides, perfect_score - 1)
}

// Better fits have smaller keys. Scores are rounded, so the exact cost settles a tie before the
// surroundings do. Identical sources all cost nothing, which leaves them to their surroundings.
pub fn Fit.sort_key(self) -> (Int, Int, Int) { (-@score, @edit_cost, -@matching_sides) }

// The score that README.md gives a source. These spell out its numbers, so that a slip in the
// code's own can't change both.
pub spec fn stated_score(earlier: [Token], current: [Token], sides: Int, ignore_case: Bool) -> Int {
  if earlier == current { return 100 }
  score_formula(stated_cost(earlier, current, ignore_case), max(earlier.size, current.size), sides)
}

spec fn score_formula(cost: Int, size: Int, sides: Int) -> Int {
  require size > 0, 0 <= cost <= 4 * size

  min(100 * (4 * size - cost) / (4 * size) + 2 * sides, 99)
}

pub spec fn stated_sides(stored: Context, asked: Context) -> Int {
  Int(stored.before is some(a) and asked.before is some(b) and a == b)
    + Int(stored.after is some(c) and asked.after is some(d) and c == d)
}

// Among sentences of one length, neither a smaller edit nor better surroundings can lower a score.
pub proof fn closer_never_scores_less(size: Int, costs: (Int, Int), sides: (Int, Int)) {
  require size > 0, 0 <= costs.0 <= costs.1 <= 4 * size, sides.0 >= sides.1
  claim score_formula(costs.0, size, sides.0) >= score_formula(costs.1, size, sides.1)
}

pub proof fn ignoring_case_never_scores_less(earlier: [Token], current: [Token], sides: Int) {
  claim stated_score(earlier, current, sides, ignore_case: true)
    >= stated_score(earlier, current, sides, ignore_case: false)

  letter_case.folding_never_costs_more(earlier, current, 0, 0)
  if earlier != current {
    closer_never_scores_less(
      max(earlier.size, current.size),
      (stated_cost(earlier, current, true), stated_cost(earlier, current, false)),
      (sides, sides),
    )
  }
}
