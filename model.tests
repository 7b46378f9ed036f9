// A slow, plain version of the rules in README.md, which calls nothing of the package's.

import ./tokens { Token }

// One way of editing a sentence into another, with the positions of the tokens that it pairs.
pub data Script { cost: Int, pairings: List<(Int, Int)> }

// Tries every way, and keeps all that tie for the least cost.
pub fn cheapest_scripts(a: [Token], b: [Token]) -> List<Script> {
  scripts = scripts_from(a, b, 0, 0)
  least = scripts.map(script => script.cost).min()
  scripts.filter(script => script.cost == least)
}

fn scripts_from(a: [Token], b: [Token], i: Int, j: Int) -> List<Script> {
  if i == a.size and j == b.size { return [Script { cost: 0, pairings: [] }] }
  var scripts = List<Script>()
  if i < a.size {
    scripts += extended(scripts_from(a, b, i + 1, j), gap(a[i]), [])
  }

  if j < b.size {
    scripts += extended(scripts_from(a, b, i, j + 1), gap(b[j]), [])
  }

  if i < a.size and j < b.size {
    scripts += extended(scripts_from(a, b, i + 1, j + 1), change(a[i], b[j]), [(i, j)])
  }

  scripts
}

fn extended(scripts: [Script], cost: Int, pairings: [(Int, Int)]) -> List<Script> {
  scripts.map(rest => Script { cost: cost + rest.cost, pairings: pairings + rest.pairings })
}

fn gap(token: Token) -> Int {
  if token.kind == :word { 4 } else { 2 }
}

fn change(a: Token, b: Token) -> Int {
  if a == b { 0 } else if a.kind == b.kind and a.kind != :word { 1 } else { 4 }
}

// The pairings that every cheapest script has.
pub fn certain_pairings(a: [Token], b: [Token]) -> List<(Int, Int)> {
  scripts = cheapest_scripts(a, b)
  scripts[0].pairings.filter(pairing => scripts.all(script => script.pairings.has(pairing)))
}

// Decides for each token of the target by itself whether it's replaced.
pub fn repaired(source: [Token], target: [Token], sentence: [Token]) -> List<Token> {
  pairings = certain_pairings(source, sentence)
  target.map(token => {
    is_alone =
      source.count(other => other == token) == 1 and target.count(other => other == token) == 1
    if token.kind == :word or not is_alone { return token }
    for (i, j) in pairings {
      if source[i] == token and sentence[j].kind == token.kind { return sentence[j] }
    }

    token
  })
}

// One addition to a memory.
pub data Row {
  source: List<Token>,
  target: List<Token>,
  before: List<Token>? = none,
  after: List<Token>? = none,
}

pub data Answer {
  source: List<Token>,
  old_target: List<Token>,
  new_target: List<Token>,
  score: Int,
  sides: Int,
}

// Ranks every addition, and keeps the best one of each pair.
pub fn ranked(
  rows: [Row],
  sentence: [Token],
  before: List<Token>?,
  after: List<Token>?,
) -> List<Answer> {
  var answers = rows.reversed().map(row => {
    sides = Int(before is not none and row.before == before)
      + Int(after is not none and row.after == after)
    cost = cheapest_scripts(row.source, sentence)[0].cost
    whole = 4 * max(row.source.size, sentence.size)
    score = if row.source == sentence {
      100
    } else {
      min(99, 100 * (whole - cost) / whole + 2 * sides)
    }

    new_target = repaired(row.source, row.target, sentence)
    (cost, Answer { source: row.source, old_target: row.target, new_target, score, sides })
  })

  answers.sort_by(((cost, answer)) => (-answer.score, cost, -answer.sides))
  var kept = List<Answer>()
  for (_, answer) in answers {
    if not kept.any(
      other => other.source == answer.source and other.old_target == answer.old_target
    ) {
      kept.push(answer)
    }
  }

  kept
}
