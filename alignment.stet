// Lines two sentences up, token by token, along their cheapest edits.

import ./edits { change_cost, gap_cost }
import ./tokens { Token }

// Several alignments may be equally cheap. A pairing is certain if all of them have it.
pub type Step =
  | paired(earlier: Token, current: Token, is_certain: Bool)
  | removed(Token)
  | added(Token)

type Move = remove | pair | add

// Which move to make when several are equally cheap.
type Preference = removing | adding

pub fn align(earlier: [Token], current: [Token]) -> List<Step> {
  claim result.flat_map(earlier_part) == earlier
  claim result.flat_map(current_part) == current
  claim result.sum(step_cost) == edits.least_cost(earlier, current, 0, 0)

  // Every cheapest path through the table lies between the one that removes as early as it can and
  // the one that adds as early as it can. So what those two share, all of them share.
  costs = edits.cost_table(earlier, current)
  other_partners = partners_when_adding_first(costs, earlier, current)
  var steps = List<Step>(), i: Size = 0, j: Size = 0
  while i < earlier.size or j < current.size {
    invariant i <= earlier.size and j <= current.size
    invariant steps.flat_map(earlier_part) == earlier[..i]
    invariant steps.flat_map(current_part) == current[..j]
    invariant steps.sum(step_cost) + costs[i][j] == costs[0][0]
    decreases earlier.size - i + current.size - j

    match next_move(costs, earlier, current, i, j, :removing) {
      :remove => {
        steps.push(:removed(earlier[i]))
        i += 1
      }
      :pair => {
        steps.push(:paired(earlier[i], current[j], other_partners[i] == j))
        (i, j) = (i + 1, j + 1)
      }
      :add => {
        steps.push(:added(current[j]))
        j += 1
      }
    }
  }

  steps
}

// Returns, for each earlier token, the position of the current token that it's paired with.
fn partners_when_adding_first(
  costs: [List<Int>],
  earlier: [Token],
  current: [Token],
) -> List<Size?> {
  proved require edits.is_table(costs, earlier, current)
  claim result.size == earlier.size

  var partners = List<Size?>(), j: Size = 0
  while partners.size < earlier.size {
    decreases earlier.size - partners.size + current.size - j

    match next_move(costs, earlier, current, partners.size, j, :adding) {
      :remove => partners.push(none)
      :pair => {
        partners.push(j)
        j += 1
      }
      :add => j += 1
    }
  }

  partners
}

// Returns a move that begins a cheapest way of turning earlier[i..] into current[j..].
fn next_move(
  costs: [List<Int>],
  earlier: [Token],
  current: [Token],
  i: Size,
  j: Size,
  preference: Preference,
) -> Move {
  proved require edits.is_table(costs, earlier, current)
  proved require i <= earlier.size and j <= current.size

  if i == earlier.size { return :add }
  if j == current.size { return :remove }
  can_remove = costs[i][j] == gap_cost(earlier[i]) + costs[i + 1][j]
  can_pair = costs[i][j] == change_cost(earlier[i], current[j]) + costs[i + 1][j + 1]
  can_add = costs[i][j] == gap_cost(current[j]) + costs[i][j + 1]
  match preference {
    :removing => if can_remove { :remove } else if can_pair { :pair } else { :add }
    :adding => if can_add { :add } else if can_pair { :pair } else { :remove }
  }
}

pub spec fn earlier_part(step: Step) -> [Token] {
  match step {
    :paired(token, _, _) | :removed(token) => [token]
    :added(_) => []
  }
}

pub spec fn current_part(step: Step) -> [Token] {
  match step {
    :paired(_, token, _) | :added(token) => [token]
    :removed(_) => []
  }
}

spec fn step_cost(step: Step) -> Int {
  match step {
    :paired(earlier, current, _) => change_cost(earlier, current)
    :removed(token) | :added(token) => gap_cost(token)
  }
}
