// Why comparing folded copies is the same as ignoring case, and can only help a source.

part of letter_case

// Folding makes a change of case free, and leaves the cost of every other edit alone.
pub proof fn folding_frees_only_changes_of_case(a: Token, b: Token) {
  claim edits.stated_change(folded_token(a), folded_token(b))
    == stated_pairing(a, b, ignore_case: true)
  claim edits.stated_gap(folded_token(a)) == edits.stated_gap(a)
}

pub proof fn folding_never_costs_more(a: [Token], b: [Token], i: Int, j: Int) {
  require 0 <= i <= a.size, 0 <= j <= b.size
  decreases a.size - i + b.size - j
  claim least_cost(stated_folded(a), stated_folded(b), i, j) <= least_cost(a, b, i, j)

  if i < a.size { folding_never_costs_more(a, b, i + 1, j) }
  if j < b.size { folding_never_costs_more(a, b, i, j + 1) }
  if i < a.size and j < b.size { folding_never_costs_more(a, b, i + 1, j + 1) }
}
