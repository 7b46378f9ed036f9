// Lines two sentences up, token by token, along their cheapest edits.

part proofs/alignment

import ./edits { change_cost, gap_cost, least_cost, stated_change, stated_gap }
import ./letter_case { compared, stated_compared, stated_cost, stated_pairing }
import ./tokens { Token }

// Several alignments may be equally cheap. A pairing is certain if all of them have it.
pub type Step =
  | paired(earlier: Token, current: Token, is_certain: Bool)
  | removed(Token)
  | added(Token)

type Move = remove | pair | add

// Which move to make when several are equally cheap.
type Preference = removing | adding

// The steps have the tokens as they were written, even if case is ignored.
pub fn align(earlier: [Token], current: [Token], ignore_case: Bool) -> List<Step> {
  claim result.flat_map(earlier_part) == earlier
  claim result.flat_map(current_part) == current
  claim result.sum(step => step_cost(step, ignore_case))
    == stated_cost(earlier, current, ignore_case)
  claim tells_certainty(
    result,
    stated_compared(earlier, ignore_case),
    stated_compared(current, ignore_case),
  )

  (a, b) = (compared(earlier, ignore_case), compared(current, ignore_case))

  // Every cheapest path through the table lies between the one that removes as early as it can and
  // the one that adds as early as it can. So what those two share, all of them share.
  var costs = edits.cost_table(a, b)
  other_partners = partners_when_adding_first(edit costs, a, b)
  var steps = List<Step>(), i: Size = 0, j: Size = 0
  while i < earlier.size or j < current.size {
    invariant i <= earlier.size and j <= current.size
    invariant steps.flat_map(earlier_part) == earlier[..i]
    invariant steps.flat_map(current_part) == current[..j]
    invariant steps.sum(step => step_cost(step, ignore_case)) + least_cost(a, b, i, j)
      == least_cost(a, b, 0, 0)
    invariant tells_certainty(steps, a, b)
    invariant every p in i..earlier.size {
      exit(a, b, :removing, i, j, p) == exit(a, b, :removing, 0, 0, p)
    }

    decreases earlier.size - i + current.size - j

    match next_move(edit costs, a, b, i, j, :removing) {
      :remove => {
        steps.push(:removed(earlier[i]))
        i += 1
      }
      :pair => {
        proof two_walks_decide(a, b, 0, 0, i, j)
        prove (other_partners[i] == j) == always_pairs(a, b, 0, 0, i, j)
        steps.push(:paired(earlier[i], current[j], other_partners[i] == j))
        (i, j) = (i + 1, j + 1)
      }
      :add => {
        steps.push(:added(current[j]))
        j += 1
      }
    }
  }

  steps
}

// Returns, for each earlier token, the position of the current token that it's paired with.
fn partners_when_adding_first(
  edit costs: List<List<Int>>,
  earlier: [Token],
  current: [Token],
) -> List<Size?> {
  proved require edits.is_table(costs, earlier, current)
  claim edits.is_table(costs, earlier, current)
  claim result.size == earlier.size
  claim follows_adding_walk(result, earlier, current)

  var partners = List<Size?>(), j: Size = 0
  while partners.size < earlier.size {
    invariant every p in partners.size..earlier.size {
      exit(earlier, current, :adding, partners.size, j, p)
        == exit(earlier, current, :adding, 0, 0, p)
    }

    decreases earlier.size - partners.size + current.size - j

    match next_move(edit costs, earlier, current, partners.size, j, :adding) {
      :remove => partners.push(none)
      :pair => {
        partners.push(j)
        j += 1
      }
      :add => j += 1
    }
  }

  partners
}

// Returns a move that begins a cheapest way of turning earlier[i..] into current[j..].
fn next_move(
  edit costs: List<List<Int>>,
  earlier: [Token],
  current: [Token],
  i: Size,
  j: Size,
  preference: Preference,
) -> Move {
  proved require edits.is_table(costs, earlier, current)
  proved require i <= earlier.size and j <= current.size
  claim edits.is_table(costs, earlier, current)
  claim if i < earlier.size { result == preferred_move(earlier, current, preference, i, j) }

  if i == earlier.size { return :add }
  if j == current.size { return :remove }
  edits.load_rows(edit costs, earlier, current, i)
  can_remove = costs[i][j] == gap_cost(earlier[i]) + costs[i + 1][j]
  can_pair = costs[i][j] == change_cost(earlier[i], current[j]) + costs[i + 1][j + 1]
  can_add = costs[i][j] == gap_cost(current[j]) + costs[i][j + 1]
  match preference {
    :removing => if can_remove { :remove } else if can_pair { :pair } else { :add }
    :adding => if can_add { :add } else if can_pair { :pair } else { :remove }
  }
}

pub spec fn earlier_part(step: Step) -> [Token] {
  match step {
    :paired(token, _, _) | :removed(token) => [token]
    :added(_) => []
  }
}

pub spec fn current_part(step: Step) -> [Token] {
  match step {
    :paired(_, token, _) | :added(token) => [token]
    :removed(_) => []
  }
}

pub spec fn step_cost(step: Step, ignore_case: Bool) -> Int {
  match step {
    :paired(earlier, current, _) => stated_pairing(earlier, current, ignore_case)
    :removed(token) | :added(token) => stated_gap(token)
  }
}

// A pairing is called certain exactly when every cheapest alignment has it.
pub spec fn tells_certainty(steps: [Step], earlier: [Token], current: [Token]) -> Bool {
  every at in 0..steps.size {
    if steps[at] is :paired(_, _, is_certain) {
      is_certain == is_certain_after(steps[..at], earlier, current)
    }
  }
}

// Whether every cheapest alignment pairs the two tokens that follow these steps.
pub spec fn is_certain_after(steps: [Step], earlier: [Token], current: [Token]) -> Bool {
  (p, q) = (steps.flat_map(earlier_part).size, steps.flat_map(current_part).size)
  always_pairs(earlier, current, 0, 0, p, q)
}

// The definition of certainty: whichever cheapest moves turn a[i..] into b[j..], they pair a[p]
// with b[q].
pub spec fn always_pairs(a: [Token], b: [Token], i: Int, j: Int, p: Int, q: Int) -> Bool {
  require 0 <= i <= a.size, 0 <= j <= b.size
  decreases a.size - i + b.size - j

  if not (i <= p < a.size and j <= q < b.size) { return false }
  if is_cheapest(:remove, a, b, i, j) and not always_pairs(a, b, i + 1, j, p, q) { return false }
  if is_cheapest(:add, a, b, i, j) and not always_pairs(a, b, i, j + 1, p, q) { return false }
  not is_cheapest(:pair, a, b, i, j)
    or (i == p and j == q)
    or always_pairs(a, b, i + 1, j + 1, p, q)
}

// Whether some cheapest way of turning a[i..] into b[j..] begins with this move.
spec fn is_cheapest(move: Move, a: [Token], b: [Token], i: Int, j: Int) -> Bool {
  require 0 <= i < a.size, 0 <= j < b.size

  least_cost(a, b, i, j) == match move {
    :remove => stated_gap(a[i]) + least_cost(a, b, i + 1, j)
    :pair => stated_change(a[i], b[j]) + least_cost(a, b, i + 1, j + 1)
    :add => stated_gap(b[j]) + least_cost(a, b, i, j + 1)
  }
}
