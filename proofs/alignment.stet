// Why two walks through the table are enough to say what every cheapest alignment does. A walk
// makes the move that it prefers at each point, so it can meet another like it but never cross it.

part of alignment

spec fn preferred_move(a: [Token], b: [Token], preference: Preference, i: Int, j: Int) -> Move {
  require 0 <= i < a.size, 0 <= j <= b.size
  claim if j == b.size { result == :remove } else { is_cheapest(result, a, b, i, j) }

  if j == b.size { return :remove }
  first: Move = if preference == :removing { :remove } else { :add }
  last: Move = if preference == :removing { :add } else { :remove }
  if is_cheapest(first, a, b, i, j) { return first }
  if is_cheapest(:pair, a, b, i, j) { :pair } else { last }
}

// Where the walk from (i, j) leaves row p. That's 2q if it removes a[p] just before b[q], and
// 2q + 1 if it pairs the two.
spec fn exit(a: [Token], b: [Token], preference: Preference, i: Int, j: Int, p: Int) -> Int {
  require 0 <= i, p < a.size, 0 <= j <= b.size
  decreases max(a.size - i, 0) + b.size - j
  claim if i <= p { result >= 2 * j } else { result == -1 }

  if i > p { return -1 }
  match preferred_move(a, b, preference, i, j) {
    :remove => if i == p { 2 * j } else { exit(a, b, preference, i + 1, j, p) }
    :pair => if i == p { 2 * j + 1 } else { exit(a, b, preference, i + 1, j + 1, p) }
    :add => exit(a, b, preference, i, j + 1, p)
  }
}

spec fn follows_adding_walk(partners: [Size?], a: [Token], b: [Token]) -> Bool {
  partners.size <= a.size and every p in 0..partners.size {
    if partners[p] is some(q) {
      exit(a, b, :adding, 0, 0, p) == 2 * q + 1
    } else {
      exit(a, b, :adding, 0, 0, p) % 2 == 0
    }
  }
}

// A walk that starts at (k, l), which is below or to the left of (i, j), stays on that side.
proof fn walks_never_cross(
  a: [Token],
  b: [Token],
  preference: Preference,
  i: Int,
  j: Int,
  k: Int,
  l: Int,
  p: Int,
) {
  require 0 <= i <= k <= p < a.size, 0 <= l <= j <= b.size
  decreases 2 * (a.size + b.size) - i - j - k - l
  claim exit(a, b, preference, k, l, p) <= exit(a, b, preference, i, j, p)

  if i < k {
    match preferred_move(a, b, preference, i, j) {
      :remove => walks_never_cross(a, b, preference, i + 1, j, k, l, p)
      :pair => walks_never_cross(a, b, preference, i + 1, j + 1, k, l, p)
      :add => walks_never_cross(a, b, preference, i, j + 1, k, l, p)
    }
  } else if l < j {
    match preferred_move(a, b, preference, k, l) {
      :remove => if k < p { walks_never_cross(a, b, preference, i, j, k + 1, l, p) }
      :pair => if k < p { walks_never_cross(a, b, preference, i, j, k + 1, l + 1, p) }
      :add => walks_never_cross(a, b, preference, i, j, k, l + 1, p)
    }
  }
}

// After removing, a walk is no further right than after pairing, and then than after adding.
proof fn moves_are_in_order(
  a: [Token],
  b: [Token],
  preference: Preference,
  i: Int,
  j: Int,
  p: Int,
) {
  require 0 <= i < p < a.size, 0 <= j < b.size
  claim exit(a, b, preference, i + 1, j, p) <= exit(a, b, preference, i + 1, j + 1, p)
  claim exit(a, b, preference, i + 1, j + 1, p) <= exit(a, b, preference, i, j + 1, p)

  // Removing starts to the left of pairing.
  walks_never_cross(a, b, preference, i + 1, j + 1, i + 1, j, p)

  // Pairing starts below adding.
  walks_never_cross(a, b, preference, i, j + 1, i + 1, j + 1, p)
}

// Every cheapest alignment lies between the two walks, so it has any pairing that they share.
proof fn two_walks_decide(a: [Token], b: [Token], i: Int, j: Int, p: Int, q: Int) {
  require 0 <= i <= p < a.size, 0 <= j <= b.size, 0 <= q < b.size
  decreases a.size - i + b.size - j
  claim exit(a, b, :removing, i, j, p) <= exit(a, b, :adding, i, j, p)
  claim always_pairs(a, b, i, j, p, q)
    == (exit(a, b, :removing, i, j, p) == 2 * q + 1 and exit(a, b, :adding, i, j, p) == 2 * q + 1)

  if j < b.size { two_walks_decide(a, b, i, j + 1, p, q) }
  if i < p { two_walks_decide(a, b, i + 1, j, p, q) }
  if i < p and j < b.size {
    two_walks_decide(a, b, i + 1, j + 1, p, q)
    moves_are_in_order(a, b, :removing, i, j, p)
    moves_are_in_order(a, b, :adding, i, j, p)
  }
}

// A check on the definition of certainty, which doesn't look at moves. Any list of steps that lines
// up a[i..] with b[j..] at the least cost has each certain pairing.
pub proof fn no_rival_disagrees(
  rival: [Step],
  a: [Token],
  b: [Token],
  i: Int,
  j: Int,
  p: Int,
  q: Int,
) {
  spec cost = rival.sum(step => step_cost(step, ignore_case: false))

  require 0 <= i <= a.size, 0 <= j <= b.size
  require rival.flat_map(earlier_part) == a[i..], rival.flat_map(current_part) == b[j..]
  decreases rival.size

  claim cost >= least_cost(a, b, i, j)
  claim if cost == least_cost(a, b, i, j) and always_pairs(a, b, i, j, p, q) {
    has_pairing(rival, p - i, q - j)
  }

  if rival.first() is some(step) {
    prove rival == [step] + rival[1..]
    prove a[i..] == earlier_part(step) + rival[1..].flat_map(earlier_part)
    prove b[j..] == current_part(step) + rival[1..].flat_map(current_part)
    no_rival_disagrees(
      rival[1..],
      a,
      b,
      i + earlier_part(step).size,
      j + current_part(step).size,
      p,
      q,
    )
  }
}

// Whether the steps pair their earlier token at position p with their current one at q.
spec fn has_pairing(steps: [Step], p: Int, q: Int) -> Bool {
  step = steps.first() else return false
  if p == 0 and q == 0 { return step is :paired(_, _, _) }
  has_pairing(steps[1..], p - earlier_part(step).size, q - current_part(step).size)
}
