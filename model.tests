// A slow, plain version of the rules in README.md, which calls nothing of the package's.

import unicode
import ./numbers { Formats, NumberFormat, Reading }
import ./repair { Mark, Reason }
import ./samples { Short, built }
import ./tokens { Token }

// One way of editing a sentence into another, with the positions of the tokens that it pairs.
pub data Script { cost: Int, pairings: List<(Int, Int)> }

// Tries every way, and keeps all that tie for the least cost.
pub fn cheapest_scripts(a: [Token], b: [Token], ignore_case: Bool = false) -> List<Script> {
  cheapest(scripts_from(a, b, 0, 0, ignore_case))
}

fn cheapest(scripts: [Script]) -> List<Script> {
  least = scripts.map(script => script.cost).min()
  scripts.filter(script => script.cost == least)
}

fn scripts_from(a: [Token], b: [Token], i: Int, j: Int, ignore_case: Bool) -> List<Script> {
  if i == a.size and j == b.size { return [Script { cost: 0, pairings: [] }] }
  var scripts = List<Script>()
  if i < a.size {
    scripts += extended(scripts_from(a, b, i + 1, j, ignore_case), gap(a[i]), [])
  }

  if j < b.size {
    scripts += extended(scripts_from(a, b, i, j + 1, ignore_case), gap(b[j]), [])
  }

  if i < a.size and j < b.size {
    scripts += extended(
      scripts_from(a, b, i + 1, j + 1, ignore_case),
      change(a[i], b[j], ignore_case),
      [(i, j)],
    )
  }

  scripts
}

fn extended(scripts: [Script], cost: Int, pairings: [(Int, Int)]) -> List<Script> {
  scripts.map(rest => Script { cost: cost + rest.cost, pairings: pairings + rest.pairings })
}

fn gap(token: Token) -> Int {
  if token.kind == :word { 4 } else { 2 }
}

fn change(a: Token, b: Token, ignore_case: Bool) -> Int {
  if ignore_case and differ_only_in_case(a, b) { return 0 }
  if a == b { 0 } else if a.kind == b.kind and a.kind != :word { 1 } else { 4 }
}

fn differ_only_in_case(a: Token, b: Token) -> Bool {
  if a.kind != :word or b.kind != :word or a == b { return false }
  a.text.chars.map(unicode.fold_char) == b.text.chars.map(unicode.fold_char)
}

// The pairings that every cheapest script has.
pub fn certain_pairings(a: [Token], b: [Token], ignore_case: Bool = false) -> List<(Int, Int)> {
  shared_pairings(cheapest_scripts(a, b, ignore_case))
}

fn shared_pairings(scripts: [Script]) -> List<(Int, Int)> {
  scripts[0].pairings.filter(pairing => scripts.all(script => script.pairings.has(pairing)))
}

// The least cost and the certain pairings, for sentences too long to try every script. It works
// back from their ends, and at each point keeps the pairings that all the ties share.
pub fn consensus(a: [Token], b: [Token], ignore_case: Bool = false) -> Script {
  var known = Map<(Int, Int), Script>()
  for i in reverse 0..=a.size {
    for j in reverse 0..=b.size {
      var ways = List<Script>()
      if i == a.size and j == b.size { ways.push(Script { cost: 0, pairings: [] }) }
      if i < a.size { ways += extended([known[(i + 1, j)]], gap(a[i]), []) }
      if j < b.size { ways += extended([known[(i, j + 1)]], gap(b[j]), []) }
      if i < a.size and j < b.size {
        ways += extended([known[(i + 1, j + 1)]], change(a[i], b[j], ignore_case), [(i, j)])
      }

      ties = cheapest(ways)
      known[(i, j)] = Script { cost: ties[0].cost, pairings: shared_pairings(ties) }
    }
  }

  known[(0, 0)]
}

test "the consensus is what trying every script finds" (earlier: Short, current: Short) {
  (a, b) = (built(earlier), built(current))
  ignore_case = each(false, true)
  expect consensus(a, b, ignore_case).cost == cheapest_scripts(a, b, ignore_case)[0].cost
  expect consensus(a, b, ignore_case).pairings == certain_pairings(a, b, ignore_case)
}

// Splits a number at its separators, and looks at each piece.
pub fn reading(token: Token, format: NumberFormat) -> Reading? {
  if token.kind != :number { return none }
  var sign: Char? = none
  if token.text.starts_with("+") { sign = '+' }
  if token.text.starts_with("-") { sign = '-' }
  parts = token.text[Int(sign is not none)..].split_text("{format.decimal}")
  groups = parts[0].split_text("{format.group}")
  if parts.size > 2 or not (groups + parts[1..]).all(is_digits) { return none }
  if groups.size > 1 {
    if groups[0].size > 3 or groups[0].starts_with("0") { return none }
    if groups[1..].any(group => group.size != 3) { return none }
  }

  Reading { sign, whole: groups.join("").char_list(), fraction: parts[1..].join("").char_list() }
}

fn is_digits(text: Str) -> Bool {
  text != "" and text.bytes.all(byte => "0123456789".has(byte))
}

fn read_alike(a: Token, a_format: NumberFormat, b: Token, b_format: NumberFormat) -> Bool {
  reading(a, a_format) is not none and reading(a, a_format) == reading(b, b_format)
}

fn is_label(token: Token, value: Token, formats: Formats) -> Bool {
  token == value and reading(token, formats.target) is none
}

fn is_counterpart(token: Token, value: Token, formats: Formats?) -> Bool {
  both = formats else return token == value
  read_alike(value, both.source, token, both.target) or is_label(token, value, both)
}

fn is_repeated(value: Token, source: [Token], formats: Formats?) -> Bool {
  1 < source.count(other => {
    other == value or (formats is some(both) and read_alike(value, both.source, other, both.source))
  })
}

// Splits a text at all but its digits and separators, and trims the separators off each piece.
fn figures(text: Str, formats: Formats) -> List<Text> {
  separators = [
    formats.source.decimal,
    formats.source.group,
    formats.target.decimal,
    formats.target.group,
  ]
  runs = text.char_list().split_where(c => not c.is_digit() and not separators.has(c))
  runs.filter_map(run => {
    first = try run.find_where(c => not separators.has(c))
    last = try run.find_last_where(c => not separators.has(c))
    Text.from_chars(run[first..last + 1])
  })
}

pub fn misleads(token: Token, formats: Formats) -> Bool {
  figures(token.text, formats).any(text => {
    figure = Token { ..token, text }
    reading(figure, formats.target) is not none
      and not read_alike(figure, formats.source, figure, formats.target)
  })
}

// What takes the counterpart's place when one value changes to another, if anything may.
fn written(earlier: Token, current: Token, counterpart: Token, formats: Formats?) -> Token? {
  both = formats else return current
  if current.kind != :number { return current }
  if is_label(counterpart, earlier, both) {
    if misleads(counterpart, both) or misleads(current, both) { return none }
    if reading(current, both.target) is none { return current }
    return if read_alike(current, both.source, current, both.target) { current } else { none }
  }

  is_grouped = current.text.contains("{both.source.group}")
  Token { kind: :number, text: spelled(try reading(current, both.source), is_grouped, both.target) }
}

fn spelled(number: Reading, is_grouped: Bool, format: NumberFormat) -> Text {
  var text = if number.sign is some(sign) { "{sign}" } else { "" }
  for at, digit in number.whole {
    if is_grouped and at > 0 and (number.whole.size - at) % 3 == 0 { text.push_char(format.group) }
    text.push_char(digit)
  }

  if number.fraction.is_empty() { return text }
  "{text}{format.decimal}{Text.from_chars(number.fraction)}"
}

// Replaces all that it can, and then puts back each kind of value that's in doubt.
pub fn repaired(
  source: [Token],
  target: [Token],
  sentence: [Token],
  formats: Formats?,
  ignore_case: Bool = false,
) -> List<Token> {
  certain = consensus(source, sentence, ignore_case).pairings
  var tokens = each_replaced(source, target, sentence, certain, formats)
  keeps_numbers = is_converted(source, target, formats)
  keeps_tags = tags_differ(tokens, sentence)
  keeps_names = has_extra_names(source, target)
  for at, token in target {
    if token.kind == :number and keeps_numbers { tokens[at] = token }
    if token.kind == :tag and keeps_tags { tokens[at] = token }
    if token.kind == :name and keeps_names { tokens[at] = token }
  }

  tokens
}

// Decides for each token of the target by itself whether it's replaced.
fn each_replaced(
  source: [Token],
  target: [Token],
  sentence: [Token],
  pairings: [(Int, Int)],
  formats: Formats?,
) -> List<Token> {
  target.map(token => {
    if token.kind == :word { return token }
    for (i, j) in pairings {
      if is_counterpart(token, source[i], formats)
          and sentence[j].kind == token.kind
          and sentence[j] != source[i]
          and not is_repeated(source[i], source, formats)
          and target.count(other => is_counterpart(other, source[i], formats)) == 1 {
        return written(source[i], sentence[j], token, formats) else token
      }
    }

    token
  })
}

fn is_converted(source: [Token], target: [Token], formats: Formats?) -> Bool {
  not target.all(token => {
    token.kind != :number or source.any(value => is_counterpart(token, value, formats))
  })
}

fn has_extra_names(source: [Token], target: [Token]) -> Bool {
  spellings(target).size > spellings(source).size
}

fn spellings(tokens: [Token]) -> List<Text> {
  var names = tokens.filter(token => token.kind == :name).map(token => token.text).sorted()
  names.dedup()
  names
}

fn tags_differ(a: [Token], b: [Token]) -> Bool {
  a.filter(token => token.kind == :tag) != b.filter(token => token.kind == :tag)
}

// The marks that go with a script's pairings. The rules don't say which of the cheapest scripts is
// shown, so the caller chooses. Between two pairings, what's removed comes before what's added.
pub fn marks(
  source: [Token],
  target: [Token],
  sentence: [Token],
  pairings: [(Int, Int)],
  formats: Formats?,
  ignore_case: Bool = false,
) -> List<Mark> {
  certain = consensus(source, sentence, ignore_case).pairings
  keeps_tags = tags_differ(each_replaced(source, target, sentence, certain, formats), sentence)
  var made = List<Mark>(), next = (0, 0)
  for (i, j) in pairings + [(source.size, sentence.size)] {
    for token in source[next.0..i] { made.push(:removed(token)) }
    for token in sentence[next.1..j] { made.push(:added(token)) }
    if i < source.size {
      made.push(
        pairing_mark(
          source[i],
          sentence[j],
          certain.has((i, j)),
          keeps_tags,
          source,
          target,
          formats,
          ignore_case,
        )
      )
    }

    next = (i + 1, j + 1)
  }

  made
}

fn pairing_mark(
  a: Token,
  b: Token,
  is_certain: Bool,
  keeps_tags: Bool,
  source: [Token],
  target: [Token],
  formats: Formats?,
  ignore_case: Bool,
) -> Mark {
  if a == b { return :same(a) }
  found = target.filter(token => is_counterpart(token, a, formats))
  doubts = Reason.all.filter(reason => match reason {
    :letter_case => ignore_case and differ_only_in_case(a, b)
    :wording => a.kind == :word or a.kind != b.kind
    :unclear_pairing => not is_certain
    :repeated_in_source => is_repeated(a, source, formats)
    :missing_from_target => found.size == 0
    :repeated_in_target => found.size > 1
    :converted_numbers => a.kind == :number and is_converted(source, target, formats)
    :tags_differ => a.kind == :tag and keeps_tags
    :number_format => found.any(token => written(a, b, token, formats) is none)
    :extra_names => a.kind == :name and has_extra_names(source, target)
  })

  if doubts.first() is some(reason) { return :changed(a, b, reason) }
  :replaced(a, b, target.find(found[0]) else panic("it isn't missing from the target"))
}

// The script that some marks spell out.
pub fn script_of(shown: [Mark], ignore_case: Bool = false) -> Script {
  var script = Script { cost: 0, pairings: [] }, i = 0, j = 0
  for mark in shown {
    script.cost += match mark {
      :same(_) => 0
      :replaced(a, b, _) | :changed(a, b, _) => change(a, b, ignore_case)
      :removed(token) | :added(token) => gap(token)
    }

    if mark is not :removed(_) | :added(_) { script.pairings.push((i, j)) }
    if mark is not :added(_) { i += 1 }
    if mark is not :removed(_) { j += 1 }
  }

  script
}

// One addition to a memory.
pub data Row {
  source: List<Token>,
  target: List<Token>,
  before: List<Token>? = none,
  after: List<Token>? = none,
}

pub data Answer {
  source: List<Token>,
  old_target: List<Token>,
  new_target: List<Token>,
  score: Int,
  sides: Int,
}

// Ranks every addition, and keeps the best one of each pair.
pub fn ranked(
  rows: [Row],
  sentence: [Token],
  before: List<Token>?,
  after: List<Token>?,
  formats: Formats? = none,
  ignore_case: Bool = false,
) -> List<Answer> {
  var answers = rows.reversed().map(row => {
    sides = Int(before is not none and row.before == before)
      + Int(after is not none and row.after == after)
    cost = consensus(row.source, sentence, ignore_case).cost
    whole = 4 * max(row.source.size, sentence.size)
    score = if row.source == sentence {
      100
    } else {
      min(99, 100 * (whole - cost) / whole + 2 * sides)
    }

    new_target = repaired(row.source, row.target, sentence, formats, ignore_case)
    (cost, Answer { source: row.source, old_target: row.target, new_target, score, sides })
  })

  answers.sort_by(((cost, answer)) => (-answer.score, cost, -answer.sides))
  var kept = List<Answer>()
  for (_, answer) in answers {
    if not kept.any(
      other => other.source == answer.source and other.old_target == answer.old_target
    ) {
      kept.push(answer)
    }
  }

  kept
}
