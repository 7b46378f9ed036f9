// Adding, removing and listing pairs, and setting formats.

import ./memories { Steps, Twins, after_steps, between, check_round_trips, entry_of, listed, pair }
import ./samples { english_to_german, french, german, sentence }

test "a pair that's added again is suggested once, and its contexts aren't mixed" {
  var memory = Memory.new()
  memory.add(pair("ok", "gut"), between("a", "b"))
  memory.add(pair("ok", "gut"), between("c", "d"))
  expect memory.size() == 1
  expect memory.suggest(sentence("ok"), between("a", "b")).map(one => one.matching_sides) == [2]
  expect memory.suggest(sentence("ok"), between("a", "d")).map(one => one.matching_sides) == [1]
}

test "using a pair elsewhere doesn't undo a correction that was made in one context" {
  var memory = Memory.new()
  memory.add(pair("open", "offen"), between("new", "save"))
  memory.add(pair("open", "öffnen"), between("new", "save"))
  memory.add(pair("open", "offen"), between("the door is", "wide"))
  expect listed(memory.suggest(sentence("open"), between("new", "save"), limit: 1))
    == ["100 öffnen"]
}

test "a removed pair isn't suggested, and comes back without its contexts" {
  var memory = Memory.new()
  memory.add(pair("ok", "gut"), between("a", "b"))
  expect not memory.remove(pair("ok", "schlecht"))
  expect memory.remove(pair("ok", "gut"))
  expect memory.suggest(sentence("ok")).is_empty()
  memory.add(pair("ok", "gut"))
  expect memory.suggest(sentence("ok"), between("a", "b"))[0].matching_sides == 0
}

test "a mistranslation outranks a correction with no context, until it's removed" {
  menu = between("new", "save")
  var memory = Memory.new()
  memory.add(pair("open", "offen"), menu)
  memory.add(pair("open", "öffnen"))
  found = memory.suggest(sentence("open"), menu)
  expect listed(found) == ["100 offen", "100 öffnen"]
  expect found.map(one => one.matching_sides) == [2, 0]
  expect memory.remove(pair("open", "offen"))
  expect listed(memory.suggest(sentence("open"), menu)) == ["100 öffnen"]
}

test "each of a thousand sources is still found after others are removed" {
  var memory = Memory.new()
  pairs = List.filled_by(1500, n => pair("open 'box{n} in room {n % 7}", "'Kiste{n}"))
  for stored in pairs { memory.add(stored) }
  for n in 0..pairs.size by 3 { expect memory.remove(pairs[n]) }
  expect memory.size() == 1000
  for n, stored in pairs {
    expected: List<Pair> = if n % 3 == 0 { [] } else { [stored] }
    expect memory.suggest(stored.source, min_score: 90).map(one => one.pair) == expected
  }
}

test "the entries are each addition that's still stored, oldest first" (steps: Steps) {
  Twins { memory, rows } = after_steps(steps)
  var expected = List<Entry>()
  for at, row in rows {
    if not rows[at + 1..].has(row) { expected.push(entry_of(row)) }
  }

  expect memory.entries() == expected
  expect memory.size() == Set.of(expected.map(entry => entry.pair)).size
}

test "formats can be set, changed and cleared, which changes no pair or date" (steps: Steps) {
  var memory = after_steps(steps).memory
  before = memory.entries()
  expect memory.formats is none
  changes: List<Formats?> = [english_to_german, Formats { source: german, target: french }, none]
  for formats in changes {
    memory.set_formats(formats)
    expect memory.formats == formats
    expect memory.entries() == before
    check_round_trips(memory)
  }
}
