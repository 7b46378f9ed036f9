// Memories for the other tests, and ways to ask them.

import bytes
import json
import ./model
import ./numbers { Formats }
import ./samples { Piece, built, sentence, shorthand }
import ./transmem { Context, Entry, Memory, Pair, Score, Suggestion, Token, words }

pub fn pair(source: Str, target: Str) -> Pair {
  Pair { source: sentence(source), target: sentence(target) }
}

pub fn between(before: Str, after: Str) -> Context {
  Context { before: sentence(before), after: sentence(after) }
}

pub fn memory_of(
  source: Str,
  target: Str,
  formats: Formats? = none,
  context: Context = Context {},
) -> Memory {
  var memory = Memory.new()
  memory.set_formats(formats)
  memory.add(pair(source, target), context)
  memory
}

pub fn listed(suggestions: [Suggestion]) -> List<Text> {
  suggestions.map(found => "{found.score} {shorthand(found.target)}")
}

// Lists the suggestions, and then each mark of the first one that isn't :same.
pub fn answer(
  memory: Memory,
  asked: Str,
  min_score: Score = 70,
  ignore_case: Bool = false,
) -> List<Text> {
  found = memory.suggest(sentence(asked), min_score: min_score, ignore_case: ignore_case)
  var lines = listed(found)
  for mark in found[0].marks {
    match mark {
      :same(_) => {}
      :replaced(a, b, _) => lines.push("{a.text} to {b.text}: replaced")
      :changed(a, b, reason) => lines.push("{a.text} to {b.text}: {reason.name}")
      :removed(token) => lines.push("{token.text}: removed")
      :added(token) => lines.push("{token.text}: added")
    }
  }

  if not found[0].needs_human() { lines.push("needs nobody") }
  lines
}

pub fn shipping() -> Memory {
  var memory = Memory.new()
  memory.add(pair("send 3 red boxes", "3 rote Kisten senden"))
  memory.add(pair("send 7 big boxes", "7 große Kisten senden"))
  memory.add(pair("send 4 big boxes", "schick 4 große Kisten"))
  memory.add(pair("close the door", "Tür zu"))
  memory
}

pub fn check_round_trips(memory: Memory) {
  from_json = json.decode<Memory>(json.encode(memory))
  from_bytes = bytes.try_decode<Memory>(bytes.encode(memory))
  expect from_json.entries() == memory.entries() and from_json.formats == memory.formats
  expect from_bytes?.entries() == memory.entries() and from_bytes?.formats == memory.formats
}

pub type Tiny = List<Piece> where it.size <= 3
pub type Side = unknown | edge | hello

pub fn context_of(sides: (Side, Side)) -> Context {
  Context { before: neighbor(sides.0), after: neighbor(sides.1) }
}

table neighbor(side: Side) -> List<Token>? {
  :unknown => none
  :edge    => List<Token>()
  :hello   => words("hello")
}

// A step's number picks one of the earlier additions.
pub type Step =
  | add(Tiny, (Side, Side))
  | retranslate(u8, Tiny)
  | repeat(u8, (Side, Side))
  | remove(u8)

pub type Steps = List<Step> where it.size <= 16

// A memory, and the same additions as rows for the model.
pub data Twins { memory: Memory = Memory.new(), rows: List<model.Row> = [] }

pub fn Twins.add(edit self, stored: Pair, context: Context) {
  @memory.add(stored, context)
  @rows.push(model.Row {
    source: stored.source,
    target: stored.target,
    before: context.before,
    after: context.after,
  })
}

pub fn Twins.remove(edit self, stored: Pair) {
  _ = @memory.remove(stored)
  @rows.retain(row => row.source != stored.source or row.target != stored.target)
}

pub fn entry_of(row: model.Row) -> Entry {
  Entry {
    pair: Pair { source: row.source, target: row.target },
    context: Context { before: row.before, after: row.after },
  }
}

pub fn after_steps(steps: [Step]) -> Twins {
  var twins = Twins {}
  for step in steps {
    var entry = Entry { pair: pair("red box", "Kiste") }
    if step is :retranslate(pick, _) | :repeat(pick, _) | :remove(pick)
        and not twins.rows.is_empty() {
      entry = entry_of(twins.rows[Int(pick) % twins.rows.size])
    }

    if step is :add(source, _) {
      entry.pair = Pair { source: built(source), target: built(source).reversed() }
    }

    if step is :retranslate(_, target) { entry.pair.target = built(target) }
    if step is :add(_, sides) | :repeat(_, sides) { entry.context = context_of(sides) }
    if step is :remove(_) { twins.remove(entry.pair) } else { twins.add(entry.pair, entry.context) }
  }

  twins
}
