// Measures how far apart two sentences are, by the cheapest edits that turn one into the other.

import ./tokens { Token }

// The cost of adding, removing or changing a word. No single edit costs more.
pub const word_cost = 4

// The cost of adding or removing a value, which a person has to do but needn't translate.
pub const value_gap_cost = 2

// The cost of changing a value to another of its kind, which can often be carried over.
const value_change_cost = 1

// The cost of a token that only one of the sentences has.
pub fn gap_cost(token: Token) -> Int {
  if token.is_replaceable() { value_gap_cost } else { word_cost }
}

// The cost of putting one token in another's place.
pub fn change_cost(earlier: Token, current: Token) -> Int {
  if earlier == current { return 0 }
  if earlier.is_replaceable_by(current) { value_change_cost } else { word_cost }
}

// The cost of the cheapest edits that turn one sentence into the other.
pub fn distance(earlier: [Token], current: [Token]) -> Int {
  claim result == least_cost(earlier, current, 0, 0)

  var row = last_row(earlier, current)
  for i in reverse 0..earlier.size { move_up(edit row, earlier, current, i) }

  row[0]
}

// Starts a table of the rows that `distance` passes through, from which the edits themselves can be
// read. They'd take gigabytes for two long texts, so a row is empty until `load_rows` fills it.
pub fn cost_table(earlier: [Token], current: [Token]) -> List<List<Int>> {
  claim is_table(result, earlier, current)

  var rows = List.filled(earlier.size + 1, List<Int>())
  rows[earlier.size] = last_row(earlier, current)
  rows
}

// Fills rows i and i + 1 for a walk down the table. It keeps the stretch of rows that comes next,
// and the rows where stretches meet, from which the rest can be worked out again.
pub fn load_rows(edit rows: List<List<Int>>, earlier: [Token], current: [Token], i: Size) {
  proved require i < earlier.size and is_table(rows, earlier, current)
  claim is_table(rows, earlier, current)
  claim is_row(rows[i], earlier, current, i) and is_row(rows[i + 1], earlier, current, i + 1)

  if not rows[i].is_empty() and not rows[i + 1].is_empty() { return }
  stretch = earlier.size.isqrt() + 1
  for passed in max(i - stretch, 0)..i {
    if passed % stretch != 0 { rows[passed] = [] }
  }

  var known = i + 1
  while rows[known].is_empty() { known += 1 }

  var row = copy rows[known]
  for k in reverse i..known {
    move_up(edit row, earlier, current, k)
    if k <= i + stretch or k % stretch == 0 { rows[k] = row }
  }
}

// Row i holds, for each j, the cost of turning earlier[i..] into current[j..]. In the last row,
// nothing is left of the earlier sentence.
fn last_row(earlier: [Token], current: [Token]) -> List<Int> {
  claim is_row(result, earlier, current, earlier.size)

  var row = List.filled(current.size + 1, 0)
  for j in reverse 0..current.size { row[j] = row[j + 1] + gap_cost(current[j]) }

  row
}

// Turns row i + 1 into row i.
fn move_up(edit row: List<Int>, earlier: [Token], current: [Token], i: Size) {
  proved require i < earlier.size and is_row(row, earlier, current, i + 1)
  claim is_row(row, earlier, current, i)

  token = earlier[i]
  var diagonal = row[current.size]
  row[current.size] += gap_cost(token)
  for j in reverse 0..current.size {
    invariant diagonal == least_cost(earlier, current, i + 1, j)

    // The left of the list still holds the row below.
    invariant every k in 0..j { row[k] == least_cost(earlier, current, i + 1, k) }

    // The rest already holds the new row.
    invariant every k in j..=current.size { row[k] == least_cost(earlier, current, i, k) }

    removing = row[j] + gap_cost(token)
    adding = row[j + 1] + gap_cost(current[j])
    changing = diagonal + change_cost(token, current[j])
    diagonal = row[j]
    row[j] = min(changing, min(removing, adding))
  }
}

// The definition of the cost of turning earlier[i..] into current[j..]. It spells out the costs
// that README.md gives, so that a slip in the code's own can't change both.
pub spec fn least_cost(earlier: [Token], current: [Token], i: Int, j: Int) -> Int {
  require 0 <= i <= earlier.size, 0 <= j <= current.size
  decreases earlier.size - i + current.size - j
  claim 0 <= result <= 4 * max(earlier.size - i, current.size - j)
  claim (result == 0) == (earlier[i..] == current[j..])

  if i == earlier.size and j == current.size { return 0 }
  if i == earlier.size {
    return stated_gap(current[j]) + least_cost(earlier, current, i, j + 1)
  }

  removing = stated_gap(earlier[i]) + least_cost(earlier, current, i + 1, j)
  if j == current.size { return removing }
  adding = stated_gap(current[j]) + least_cost(earlier, current, i, j + 1)
  changing = stated_change(earlier[i], current[j]) + least_cost(earlier, current, i + 1, j + 1)
  min(changing, min(removing, adding))
}

pub spec fn stated_gap(token: Token) -> Int {
  if token.kind == :word { 4 } else { 2 }
}

pub spec fn stated_change(a: Token, b: Token) -> Int {
  if a == b { 0 } else if a.kind == b.kind and a.kind != :word { 1 } else { 4 }
}

spec fn is_row(row: [Int], earlier: [Token], current: [Token], i: Int) -> Bool {
  0 <= i <= earlier.size
    and row.size == current.size + 1
    and every j in 0..=current.size { row[j] == least_cost(earlier, current, i, j) }
}

// The last row is filled, and each row that's filled is right.
pub spec fn is_table(rows: [List<Int>], earlier: [Token], current: [Token]) -> Bool {
  rows.size == earlier.size + 1
    and not rows[earlier.size].is_empty()
    and every i in 0..=earlier.size { rows[i].is_empty() or is_row(rows[i], earlier, current, i) }
}
