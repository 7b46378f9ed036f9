// Which pairs a lookup finds, and in what order.

import random { Rng }
import tasks
import ./edits
import ./memories {
  Side, Steps, Tiny, Twins, after_steps, between, context_of, listed, memory_of, pair, shipping,
}
import ./model
import ./samples { built, edited, random_sentence, random_token, sentence }

test "an empty memory suggests nothing" {
  expect Memory.new().suggest(sentence("hello"), min_score: 0).is_empty()
}

test "an identical source comes before a changed value, and that before a changed word" {
  found = shipping().suggest(sentence("send 7 big boxes"), min_score: 50)
  expect listed(found)
    == ["100 7 große Kisten senden", "93 schick 7 große Kisten", "68 7 rote Kisten senden"]
  expect found.map(one => one.needs_human()) == [false, false, true]
  expect found[1].pair == pair("send 4 big boxes", "schick 4 große Kisten")
  expect found[1].marks[1] == :replaced(number("4"), number("7"), 1)
  expect found[2].differences() == [:changed(word("red"), word("big"), :wording)]
}

fn count_found(min_score: Score, limit: Size) -> Int {
  shipping().suggest(sentence("send 7 big boxes"), Context {}, min_score, limit).size
}

test count_found {
  0, 9   => 4
  0, 2   => 2
  0, 0   => 0
  68, 9  => 3
  69, 9  => 2
  100, 9 => 1
}

test "an empty sentence is a sentence like any other" {
  var memory = shipping()
  memory.add(pair("", "leer"))
  expect listed(memory.suggest([])) == ["100 leer"]
}

test "surroundings choose between identical sources, and then the latest wins" {
  var memory = Memory.new()
  memory.add(pair("open", "geöffnet"), between("the shop is", "until six"))
  memory.add(pair("open", "öffnen"), between("new", "save"))
  memory.add(pair("open", "offen"))
  open = sentence("open")
  expect listed(memory.suggest(open)) == ["100 offen", "100 öffnen", "100 geöffnet"]
  expect listed(memory.suggest(open, between("the shop is", "save")))
    == ["100 öffnen", "100 geöffnet", "100 offen"]
  expect listed(memory.suggest(open, between("the shop is", "until six"), limit: 1))
    == ["100 geöffnet"]
}

test "surroundings lift a close source, but not past an identical one" {
  var memory = Memory.new()
  start = "word ".repeat(50)
  memory.add(pair("{start} 1", "identical"))
  memory.add(pair("{start} 2", "in context"), between("a", "b"))
  memory.add(pair("{start} 3", "elsewhere"))
  expect listed(memory.suggest(sentence("{start} 1"), between("a", "b")))
    == ["100 identical", "99 in context", "99 elsewhere"]
}

test "surroundings can lift a source past a closer one that isn't identical" {
  var memory = Memory.new()
  start = "word ".repeat(8)
  memory.add(pair("{start} 3 4", "in context"), between("a", "b"))
  memory.add(pair("{start} 1 4", "closer"))
  expect listed(memory.suggest(sentence("{start} 1 2"), between("a", "b")))
    == ["99 in context", "97 closer"]
}

test "the bonus counts toward the least score" {
  memory = memory_of("send 3 red boxes", "3 rote Kisten", context: between("a", "b"))
  expect memory.suggest(sentence("send 4 big boxes")).is_empty()
  expect listed(memory.suggest(sentence("send 4 big boxes"), between("a", "b")))
    == ["72 4 rote Kisten"]
}

fn as_answer(found: Suggestion) -> model.Answer {
  model.Answer {
    source: found.pair.source,
    old_target: found.pair.target,
    new_target: found.target,
    score: found.score,
    sides: found.matching_sides,
  }
}

test "suggestions agree with the model" (steps: Steps, asked: Tiny, sides: (Side, Side)) {
  Twins { memory, rows } = after_steps(steps)
  context = context_of(sides)
  for current in [built(asked)] + rows.last_items(2).map(row => row.source) {
    ranked = model.ranked(rows, current, context.before, context.after)
    for (min_score, limit) in [(0, 99), (0, 2), (52, 99), (70, 5), (100, 1)] {
      found = memory.suggest(current, context, min_score, limit)
      expect found.map(as_answer) == ranked.filter(one => one.score >= min_score).first_items(limit)
    }
  }
}

fn random_context(edit rng: Rng) -> Context {
  before = Side.all[rng.below(Side.all.size)]
  context_of((before, Side.all[rng.below(Side.all.size)]))
}

test "they agree for long sentences too, at each score that decides a match" (seed: u64) {
  var rng = random.new(seed), twins = Twins {}
  current = random_sentence(edit rng, 30)
  for _ in 0..6 {
    source = edited(edit rng, current)
    target = edited(edit rng, source.reversed())
    twins.add(Pair { source, target }, random_context(edit rng))
  }

  Twins { memory, rows } = twins
  context = random_context(edit rng)
  ranked = model.ranked(rows, current, context.before, context.after)
  for expected in ranked {
    for min_score in [expected.score, min(expected.score + 1, 100)] {
      expect memory.suggest(current, context, min_score, 99).map(as_answer)
        == ranked.filter(one => one.score >= min_score)
    }
  }
}

test "formats change the targets as the model says, and never the ranking" (seed: u64) {
  var rng = random.new(seed), twins = Twins {}
  formats = samples.random_formats(edit rng)
  current = samples.with_numbers(edit rng, formats.source)
  for _ in 0..8 {
    source = samples.with_new_values(edit rng, current, formats.source)
    target = samples.translated(edit rng, source, formats)
    twins.add(Pair { source, target }, random_context(edit rng))
  }

  context = random_context(edit rng)
  without = twins.memory.suggest(current, context)
  twins.memory.set_formats(formats)
  Twins { memory, rows } = twins
  expect memory.suggest(current, context).map(one => (one.pair, one.score, one.matching_sides))
    == without.map(one => (one.pair, one.score, one.matching_sides))
  expect memory.suggest(current, context, 0, 99).map(as_answer)
    == model.ranked(rows, current, context.before, context.after, formats)
}

test "lookups in mixed case agree with the model, and ignoring it lowers no score" (seed: u64) {
  var rng = random.new(seed), twins = Twins {}
  formats = samples.random_formats(edit rng)
  if rng.below(2) == 0 { twins.memory.set_formats(formats) }
  original = random_sentence(edit rng, 8) + samples.with_numbers(edit rng, formats.source)
  for _ in 0..6 {
    changed = edited(edit rng, original)
    source = samples.in_random_case(edit rng, changed)
    target = samples.translated(edit rng, source, formats)
    twins.add(Pair { source, target }, random_context(edit rng))
  }

  Twins { memory, rows } = twins
  current = samples.in_random_case(edit rng, original)
  context = random_context(edit rng)
  for ignore_case in [false, true] {
    ranked = model.ranked(rows, current, context.before, context.after, memory.formats, ignore_case)
    for expected in ranked {
      expect memory.suggest(current, context, expected.score, 99, ignore_case).map(as_answer)
        == ranked.filter(one => one.score >= expected.score)
    }
  }

  for found in memory.suggest(current, context, 0, 99) {
    ignoring = memory.suggest(current, context, found.score, 99, ignore_case: true)
    expect ignoring.any(one => one.pair == found.pair and one.score >= found.score)
  }
}

// Looks a sentence up with 8 MB to work in. A number for each pair of tokens in two sentences of
// 2,000 would take 32 MB.
fn suggest_in_8_mb(source: [Token], current: [Token]) -> Suggestion {
  var memory = Memory.new()
  memory.add(Pair { source, target: source.reversed() })
  limits = tasks.Limits { memory: 8 << 20 }
  tasks.isolated(limits, () => memory.suggest(current, min_score: 0)[0])
}

test "a long stored text is found again without running out of memory" {
  text = List.filled_by(2000, n => word("w{n}"))
  expect suggest_in_8_mb(text, text).score == 100
}

test "nor does a lookup run out of memory however two long texts differ" {
  var rng = random.new(1)
  source = List.filled_by(2000, _ => random_token(edit rng))
  close = edited(edit rng, source)
  unrelated = List.filled_by(2000, _ => random_token(edit rng))
  respelled = source.map(token => Token { ..token, text: "{token.text}!" })
  current = each(close, unrelated, respelled, source + source, copy source[1000..], [word("x")])
  found = suggest_in_8_mb(source, current)
  expect model.script_of(found.marks).cost == edits.distance(source, current)
}
