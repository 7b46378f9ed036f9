import codec
import random { Rng }
import tasks
import ./edits
import ./model
import ./samples {
  Piece, built, edited, english_to_german, french, german, random_sentence, random_token, sentence,
  shorthand,
}

fn pair(source: Str, target: Str) -> Pair {
  Pair { source: sentence(source), target: sentence(target) }
}

fn between(before: Str, after: Str) -> Context {
  Context { before: sentence(before), after: sentence(after) }
}

fn listed(suggestions: [Suggestion]) -> List<Text> {
  suggestions.map(found => "{found.score} {shorthand(found.target)}")
}

fn shipping() -> Memory {
  var memory = Memory.new()
  memory.add(pair("send 3 red boxes", "3 rote Kisten senden"))
  memory.add(pair("send 7 big boxes", "7 große Kisten senden"))
  memory.add(pair("send 4 big boxes", "schick 4 große Kisten"))
  memory.add(pair("close the door", "Tür zu"))
  memory
}

test "the constructors mark their tokens" {
  expect words(" ask\tthe ") + [name("Ann"), number("3"), tag("<b>"), word("now")]
    == sentence("ask the @Ann 3 <b> now")
}

test "an empty memory suggests nothing" {
  expect Memory.new().suggest(sentence("hello"), min_score: 0).is_empty()
}

test "an identical source comes before a changed value, and that before a changed word" {
  found = shipping().suggest(sentence("send 7 big boxes"), min_score: 50)
  expect listed(found)
    == ["100 7 große Kisten senden", "93 schick 7 große Kisten", "68 7 rote Kisten senden"]
  expect found.map(one => one.needs_human()) == [false, false, true]
  expect found[1].pair == pair("send 4 big boxes", "schick 4 große Kisten")
  expect found[1].marks[1] == :replaced(number("4"), number("7"), 1)
  expect found[2].differences() == [:changed(word("red"), word("big"), :wording)]
}

test "each kind of difference needs a person, and a replacement doesn't" {
  memory = memory_of("please send 3 red boxes", "bitte 3 rote Kisten senden")
  found = memory.suggest(sentence("send 4 big boxes today"), min_score: 0)[0]
  expect found.differences() == [
    :removed(word("please")),
    :changed(word("red"), word("big"), :wording),
    :added(word("today")),
  ]
}

fn memory_of(
  source: Str,
  target: Str,
  formats: Formats? = none,
  context: Context = Context {},
) -> Memory {
  var memory = Memory.new()
  memory.set_formats(formats)
  memory.add(pair(source, target), context)
  memory
}

// Lists the suggestions, and then each mark of the first one that isn't :same.
fn answer(
  memory: Memory,
  asked: Str,
  min_score: Score = 70,
  ignore_case: Bool = false,
) -> List<Text> {
  found = memory.suggest(sentence(asked), min_score: min_score, ignore_case: ignore_case)
  var lines = listed(found)
  for mark in found[0].marks {
    match mark {
      :same(_) => {}
      :replaced(a, b, _) => lines.push("{a.text} to {b.text}: replaced")
      :changed(a, b, reason) => lines.push("{a.text} to {b.text}: {reason.name}")
      :removed(token) => lines.push("{token.text}: removed")
      :added(token) => lines.push("{token.text}: added")
    }
  }

  if not found[0].needs_human() { lines.push("needs nobody") }
  lines
}

test "floors that the translator renumbered are left for a person" {
  floors = memory_of("from floor 2 to floor 3", "vom 1 zum 2 Stock")
  expect answer(floors, "from floor 5 to floor 3")
    == ["95 vom 1 zum 2 Stock", "2 to 5: converted_numbers"]
  expect answer(floors, "from floor 2 to floor 6")
    == ["95 vom 1 zum 2 Stock", "3 to 6: missing_from_target"]
}

test "a converted unit holds back the numbers, but not a name or a perfect match" {
  miles = memory_of("@Ann ran 5 miles", "@Ann lief 5 Meilen ( 8 km )")
  expect answer(miles, "@Bo ran 7 miles")
    == ["87 @Bo lief 5 Meilen ( 8 km )", "Ann to Bo: replaced", "5 to 7: converted_numbers"]
  expect answer(miles, "@Ann ran 5 miles") == ["100 @Ann lief 5 Meilen ( 8 km )", "needs nobody"]
}

test "a number that only the source has holds nothing back" {
  expect answer(memory_of("pick 1 of 3 files", "eine von 3 Dateien wählen"), "pick 1 of 4 files")
    == ["95 eine von 4 Dateien wählen", "3 to 4: replaced", "needs nobody"]
}

test "a name that's translated holds nothing back" {
  expect answer(memory_of("@Ann flew to @Munich", "@Ann flog nach @München"), "@Bo flew to @Munich")
    == ["93 @Bo flog nach @München", "Ann to Bo: replaced", "needs nobody"]
}

test "a second spelling holds back the names, but not a number or a perfect match" {
  files = memory_of("@Ann opened her 3 files", "@Ann öffnete @Anns 3 Dateien", english_to_german)
  expect answer(files, "@Bo opened her 4 files")
    == ["90 @Ann öffnete @Anns 4 Dateien", "Ann to Bo: extra_names", "3 to 4: replaced"]
  expect answer(files, "@Ann opened her 3 files")
    == ["100 @Ann öffnete @Anns 3 Dateien", "needs nobody"]
  expect answer(memory_of("fly to @Munich", "nach @München ( @Munich ) fliegen"), "fly to @Cologne")
    == ["91 nach @München ( @Munich ) fliegen", "Munich to Cologne: extra_names"]
}

test "a name that the target repeats isn't an extra one" {
  told = memory_of("@Ann told @Bo she left", "@Ann sagte @Bo dass @Ann ging", english_to_german)
  expect answer(told, "@Ann told @Cy she left")
    == ["95 @Ann sagte @Cy dass @Ann ging", "Bo to Cy: replaced", "needs nobody"]
}

test "tags that would come out in the wrong order are left for a person" {
  reordered = memory_of("<b> red </b> wooden <i> box </i>", "<i> boîte </i> en bois <b> rouge </b>")
  expect answer(reordered, "<b> red <i> wooden </i> box </b>") == [
    "89 <i> boîte </i> en bois <b> rouge </b>",
    "</b> to <i>: tags_differ",
    "<i> to </i>: tags_differ",
    "</i> to </b>: tags_differ",
  ]
}

test "an opening tag isn't replaced without its closing tag, but a number still is" {
  links = memory_of(
    "see <a1> help </a> or <a2> page 4 </a>",
    "siehe <a1> Hilfe </a> oder <a2> Seite 4 </a>",
  )
  expect answer(links, "see <b> help </b> or <a2> page 9 </a>") == [
    "91 siehe <a1> Hilfe </a> oder <a2> Seite 9 </a>",
    "<a1> to <b>: tags_differ",
    "</a> to </b>: repeated_in_source",
    "4 to 9: replaced",
  ]

  expect answer(links, "see <a3> help </a> or <a2> page 4 </a>")
    == ["97 siehe <a3> Hilfe </a> oder <a2> Seite 4 </a>", "<a1> to <a3>: replaced", "needs nobody"]
}

test "tags are replaced only if the target then has all of the sentence's" {
  button = memory_of("click <b> Save </b> now", "jetzt <b> Speichern </b> klicken")
  expect answer(button, "click <i> Save </i> now") == [
    "90 jetzt <i> Speichern </i> klicken",
    "<b> to <i>: replaced",
    "</b> to </i>: replaced",
    "needs nobody",
  ]

  expect answer(button, "click <i> Save </i> now <br>") == [
    "83 jetzt <b> Speichern </b> klicken",
    "<b> to <i>: tags_differ",
    "</b> to </i>: tags_differ",
    "<br>: added",
  ]
}

fn count_found(min_score: Score, limit: Size) -> Int {
  shipping().suggest(sentence("send 7 big boxes"), Context {}, min_score, limit).size
}

test count_found {
  0, 9   => 4
  0, 2   => 2
  0, 0   => 0
  68, 9  => 3
  69, 9  => 2
  100, 9 => 1
}

test "surroundings choose between identical sources, and then the latest wins" {
  var memory = Memory.new()
  memory.add(pair("open", "geöffnet"), between("the shop is", "until six"))
  memory.add(pair("open", "öffnen"), between("new", "save"))
  memory.add(pair("open", "offen"))
  open = sentence("open")
  expect listed(memory.suggest(open)) == ["100 offen", "100 öffnen", "100 geöffnet"]
  expect listed(memory.suggest(open, between("the shop is", "save")))
    == ["100 öffnen", "100 geöffnet", "100 offen"]
  expect listed(memory.suggest(open, between("the shop is", "until six"), limit: 1))
    == ["100 geöffnet"]
}

test "surroundings lift a close source, but not past an identical one" {
  var memory = Memory.new()
  start = "word ".repeat(50)
  memory.add(pair("{start} 1", "identical"))
  memory.add(pair("{start} 2", "in context"), between("a", "b"))
  memory.add(pair("{start} 3", "elsewhere"))
  expect listed(memory.suggest(sentence("{start} 1"), between("a", "b")))
    == ["100 identical", "99 in context", "99 elsewhere"]
}

test "surroundings can lift a source past a closer one that isn't identical" {
  var memory = Memory.new()
  start = "word ".repeat(8)
  memory.add(pair("{start} 3 4", "in context"), between("a", "b"))
  memory.add(pair("{start} 1 4", "closer"))
  expect listed(memory.suggest(sentence("{start} 1 2"), between("a", "b")))
    == ["99 in context", "97 closer"]
}

test "the bonus counts toward the least score" {
  memory = memory_of("send 3 red boxes", "3 rote Kisten", context: between("a", "b"))
  expect memory.suggest(sentence("send 4 big boxes")).is_empty()
  expect listed(memory.suggest(sentence("send 4 big boxes"), between("a", "b")))
    == ["72 4 rote Kisten"]
}

test "a pair that's added again is suggested once, and its contexts aren't mixed" {
  var memory = Memory.new()
  memory.add(pair("ok", "gut"), between("a", "b"))
  memory.add(pair("ok", "gut"), between("c", "d"))
  expect memory.size() == 1
  expect memory.suggest(sentence("ok"), between("a", "b")).map(one => one.matching_sides) == [2]
  expect memory.suggest(sentence("ok"), between("a", "d")).map(one => one.matching_sides) == [1]
}

test "using a pair elsewhere doesn't undo a correction that was made in one context" {
  var memory = Memory.new()
  memory.add(pair("open", "offen"), between("new", "save"))
  memory.add(pair("open", "öffnen"), between("new", "save"))
  memory.add(pair("open", "offen"), between("the door is", "wide"))
  expect listed(memory.suggest(sentence("open"), between("new", "save"), limit: 1))
    == ["100 öffnen"]
}

test "an empty sentence is a sentence like any other" {
  var memory = shipping()
  memory.add(pair("", "leer"))
  expect listed(memory.suggest([])) == ["100 leer"]
}

test "an empty target is a translation like any other" {
  expect answer(memory_of("close the door", ""), "close the door") == ["100 ", "needs nobody"]
}

test "a removed pair isn't suggested, and comes back without its contexts" {
  var memory = Memory.new()
  memory.add(pair("ok", "gut"), between("a", "b"))
  expect not memory.remove(pair("ok", "schlecht"))
  expect memory.remove(pair("ok", "gut"))
  expect memory.suggest(sentence("ok")).is_empty()
  memory.add(pair("ok", "gut"))
  expect memory.suggest(sentence("ok"), between("a", "b"))[0].matching_sides == 0
}

type Tiny = List<Piece> where it.size <= 3
type Side = unknown | edge | hello

fn context_of(sides: (Side, Side)) -> Context {
  Context { before: neighbor(sides.0), after: neighbor(sides.1) }
}

table neighbor(side: Side) -> List<Token>? {
  :unknown => none
  :edge    => List<Token>()
  :hello   => words("hello")
}

// A step's number picks one of the earlier additions.
type Step = add(Tiny, (Side, Side)) | retranslate(u8, Tiny) | repeat(u8, (Side, Side)) | remove(u8)
type Steps = List<Step> where it.size <= 16

// A memory, and the same additions as rows for the model.
data Twins { memory: Memory = Memory.new(), rows: List<model.Row> = [] }

fn Twins.add(edit self, stored: Pair, context: Context) {
  @memory.add(stored, context)
  @rows.push(model.Row {
    source: stored.source,
    target: stored.target,
    before: context.before,
    after: context.after,
  })
}

fn Twins.remove(edit self, stored: Pair) {
  _ = @memory.remove(stored)
  @rows.retain(row => row.source != stored.source or row.target != stored.target)
}

fn entry_of(row: model.Row) -> Entry {
  Entry {
    pair: Pair { source: row.source, target: row.target },
    context: Context { before: row.before, after: row.after },
  }
}

fn after_steps(steps: [Step]) -> Twins {
  var twins = Twins {}
  for step in steps {
    var entry = Entry { pair: pair("red box", "Kiste") }
    if step is :retranslate(pick, _) | :repeat(pick, _) | :remove(pick)
        and not twins.rows.is_empty() {
      entry = entry_of(twins.rows[Int(pick) % twins.rows.size])
    }

    if step is :add(source, _) {
      entry.pair = Pair { source: built(source), target: built(source).reversed() }
    }

    if step is :retranslate(_, target) { entry.pair.target = built(target) }
    if step is :add(_, sides) | :repeat(_, sides) { entry.context = context_of(sides) }
    if step is :remove(_) { twins.remove(entry.pair) } else { twins.add(entry.pair, entry.context) }
  }

  twins
}

test "suggestions agree with the model" (steps: Steps, asked: Tiny, sides: (Side, Side)) {
  Twins { memory, rows } = after_steps(steps)
  context = context_of(sides)
  for current in [built(asked)] + rows.last_items(2).map(row => row.source) {
    ranked = model.ranked(rows, current, context.before, context.after)
    for (min_score, limit) in [(0, 99), (0, 2), (52, 99), (70, 5), (100, 1)] {
      found = memory.suggest(current, context, min_score, limit)
      expect found.map(as_answer) == ranked.filter(one => one.score >= min_score).first_items(limit)
    }
  }
}

fn random_context(edit rng: Rng) -> Context {
  before = Side.all[rng.below(Side.all.size)]
  context_of((before, Side.all[rng.below(Side.all.size)]))
}

test "they agree for long sentences too, at each score that decides a match" (seed: u64) {
  var rng = random.new(seed), twins = Twins {}
  current = random_sentence(edit rng, 30)
  for _ in 0..6 {
    source = edited(edit rng, current)
    target = edited(edit rng, source.reversed())
    twins.add(Pair { source, target }, random_context(edit rng))
  }

  Twins { memory, rows } = twins
  context = random_context(edit rng)
  ranked = model.ranked(rows, current, context.before, context.after)
  for expected in ranked {
    for min_score in [expected.score, min(expected.score + 1, 100)] {
      expect memory.suggest(current, context, min_score, 99).map(as_answer)
        == ranked.filter(one => one.score >= min_score)
    }
  }
}

test "each of a thousand sources is still found after others are removed" {
  var memory = Memory.new()
  pairs = List.filled_by(1500, n => pair("open 'box{n} in room {n % 7}", "'Kiste{n}"))
  for stored in pairs { memory.add(stored) }
  for n in 0..pairs.size by 3 { expect memory.remove(pairs[n]) }
  expect memory.size() == 1000
  for n, stored in pairs {
    expected: List<Pair> = if n % 3 == 0 { [] } else { [stored] }
    expect memory.suggest(stored.source, min_score: 90).map(one => one.pair) == expected
  }
}

// Looks a sentence up with 8 MB to work in. A number for each pair of tokens in two sentences of
// 2,000 would take 32 MB.
fn suggest_in_8_mb(source: [Token], current: [Token]) -> Suggestion {
  var memory = Memory.new()
  memory.add(Pair { source, target: source.reversed() })
  limits = tasks.Limits { memory: 8 << 20 }
  tasks.isolated(limits, () => memory.suggest(current, min_score: 0)[0])
}

test "a long stored text is found again without running out of memory" {
  text = List.filled_by(2000, n => word("w{n}"))
  expect suggest_in_8_mb(text, text).score == 100
}

test "nor does a lookup run out of memory however two long texts differ" {
  var rng = random.new(1)
  source = List.filled_by(2000, _ => random_token(edit rng))
  close = edited(edit rng, source)
  unrelated = List.filled_by(2000, _ => random_token(edit rng))
  respelled = source.map(token => Token { ..token, text: "{token.text}!" })
  current = each(close, unrelated, respelled, source + source, copy source[1000..], [word("x")])
  found = suggest_in_8_mb(source, current)
  expect model.script_of(found.marks).cost == edits.distance(source, current)
}

fn as_answer(found: Suggestion) -> model.Answer {
  model.Answer {
    source: found.pair.source,
    old_target: found.pair.target,
    new_target: found.target,
    score: found.score,
    sides: found.matching_sides,
  }
}

test "a memory that's saved and read back gives the same suggestions" (
  steps: Steps,
  asked: Tiny,
  sides: (Side, Side),
) {
  memory = after_steps(steps).memory
  restored = try each(
    bytes.try_decode<Memory>(bytes.encode(memory)),
    json.try_decode<Memory>(json.encode(memory)),
  )

  expect restored.entries() == memory.entries()
  expect restored.suggest(built(asked), context_of(sides), 0, 99)
    == memory.suggest(built(asked), context_of(sides), 0, 99)
}

fn check_round_trips(memory: Memory) {
  from_json = json.decode<Memory>(json.encode(memory))
  from_bytes = bytes.try_decode<Memory>(bytes.encode(memory))
  expect from_json.entries() == memory.entries() and from_json.formats == memory.formats
  expect from_bytes?.entries() == memory.entries() and from_bytes?.formats == memory.formats
}

test "tokens with any text are saved and read back" (entry: Entry) {
  var memory = Memory.new()
  memory.add(Pair { source: [word("")], target: [tag("<a b=\"\\\u{0}\u{feff}\u{1f600}\">")] })
  memory.add(entry.pair, entry.context)
  check_round_trips(memory)
}

test "so are thousands of pairs, and thousands of contexts of one pair" {
  var memory = Memory.new()
  for n in 0..3000 {
    memory.add(pair("box {n}", "Kiste {n}"))
    memory.add(pair("ok", "gut"), between("box {n}", ""))
  }

  expect memory.entries().size == 6000
  check_round_trips(memory)
}

test "the entries are each addition that's still stored, oldest first" (steps: Steps) {
  Twins { memory, rows } = after_steps(steps)
  var expected = List<Entry>()
  for at, row in rows {
    if not rows[at + 1..].has(row) { expected.push(entry_of(row)) }
  }

  expect memory.entries() == expected
  expect memory.size() == Set.of(expected.map(entry => entry.pair)).size
}

const saved_json =
  `[{"pair":{"source":[{"kind":"name","text":"Ann"}],"target":[]},"context":{"before":[]}}]`

test "the JSON is a list of entries" {
  memory = memory_of("@Ann", "", context: Context { before: List<Token>() })
  expect json.encode(memory) == saved_json
  expect json.decode<Memory>(saved_json).entries() == memory.entries()
  expect json.try_decode<Memory>(saved_json.replace("name", "date")) is none
}

test "JSON that isn't a memory is refused, with the place and the reason" {
  (text, message) = each(
    (`7`, `must be a list or an object`),
    (`[{}]`, `"[0].pair": is needed`),
    (`{"entries":[]}`, `"formats": is needed`),
    (`{"entries":[{}]}`, `"entries[0].pair": is needed`),
  )

  outcome = "{json.decode<Memory>(text).size()} pairs" catch e { e.public_message() }
  expect outcome == message
}

// The first version of the package wrote this.
const saved_hex = "a102f526fb9c82173228baa202503bd8f3c065834361736bc0df3043"
  + "416e6ea202503bd8f3c064bc433c623ec0766b413382a7667bc7e060"

test "bytes that were saved earlier are still read, and written the same way" {
  memory = memory_of("ask @Ann", "<b> 3", context: Context { before: List<Token>() })
  expect codec.hex(bytes.encode(memory)) == saved_hex
  restored = try bytes.try_decode<Memory>(try codec.from_hex(saved_hex))
  expect restored.entries() == memory.entries()
}

fn invoice() -> Memory {
  memory_of("pay 1,250.50 euros within 30 days", "binnen 30 Tagen 1.250,50 Euro zahlen")
}

test "formats can be set, changed and cleared, which changes no pair or date" (steps: Steps) {
  var memory = after_steps(steps).memory
  before = memory.entries()
  expect memory.formats is none
  changes: List<Formats?> = [english_to_german, Formats { source: german, target: french }, none]
  for formats in changes {
    memory.set_formats(formats)
    expect memory.formats == formats
    expect memory.entries() == before
    check_round_trips(memory)
  }
}

test "any separators are either refused, or saved and read back" (decimal: Char, group: Char) {
  target = NumberFormat("{decimal}", "{group}") catch _ {
    expect decimal == group or [decimal, group].any(c => c is '0'..='9' | '+' | '-')
    return
  }

  var memory = Memory.new()
  memory.set_formats(Formats { source: french, target })
  check_round_trips(memory)
}

const json_with_formats = `{"formats":{"source":{"decimal":".","group":","},`
  + `"target":{"decimal":",","group":"."}},"entries":`
  + saved_json
  + `}`

test "with formats, the JSON is an object that has them and the entries" {
  var memory = json.decode<Memory>(saved_json)
  memory.set_formats(english_to_german)
  expect json.encode(memory) == json_with_formats
  expect json.decode<Memory>(json_with_formats).formats == english_to_german
}

// The version that test/callers/versions.py calls ignoring_case wrote this.
const hex_with_formats = "820bc1abed82173228ba8235414492182c182e8235414492182e182ca102f526fb9c8217"
  + "3228baa102503bd8f3c0df3043416e6e6082a7667bc7e060"

test "bytes that were saved with formats are still read, and written the same way" {
  expect codec.hex(bytes.encode(json.decode<Memory>(json_with_formats))) == hex_with_formats
  restored = try bytes.try_decode<Memory>(try codec.from_hex(hex_with_formats))
  expect json.encode(restored) == json_with_formats
}

test "a saved memory doesn't open if one of its formats would be refused" {
  for separator in [`","`, `""`, `".."`, `"5"`, `"-"`] {
    expect json.try_decode<Memory>(json_with_formats.replace_first(`"."`, separator)) is none
  }

  var memory = Memory.new()
  memory.set_formats(english_to_german)
  for separator in [",", "5", "-"] {
    expect bytes.try_decode<Memory>(bytes.encode(memory).replace(".", separator)) is none
  }

  expect bytes.try_decode<Memory>(bytes.encode(memory).replace(".", "'")) is not none
}

// The last version without formats wrote these.
const invoice_hex = "a102f526fb9c82173228baa602503bd8f3c0658343706179c0766b48312c3235302e35"
  + "30c06583456575726f73c065834677697468696ec0766b423330c065834464617973a6"
  + "02503bd8f3c065834662696e6e656ec0766b423330c0658345546167656ec0766b4831"
  + "2e3235302c3530c06583444575726fc06583467a61686c656e82a7667bc7e0e0"

const invoice_json = `[{"pair":{"source":[{"kind":"word","text":"pay"},`
  + `{"kind":"number","text":"1,250.50"},{"kind":"word","text":"euros"},`
  + `{"kind":"word","text":"within"},{"kind":"number","text":"30"},{"kind":"word","text":"days"}],`
  + `"target":[{"kind":"word","text":"binnen"},{"kind":"number","text":"30"},`
  + `{"kind":"word","text":"Tagen"},{"kind":"number","text":"1.250,50"},`
  + `{"kind":"word","text":"Euro"},{"kind":"word","text":"zahlen"}]},"context":{}}]`

fn saved_invoices() -> List<Memory?> {
  saved = codec.from_hex(invoice_hex) else panic("that's hex")
  [bytes.try_decode<Memory>(saved), json.try_decode<Memory>(invoice_json)]
}

test "a memory that was saved before there were formats opens with none" {
  restored = try each(saved_invoices())
  expect restored.formats is none
  expect restored.entries() == invoice().entries()
  check_invoice_without_formats(restored)
}

test "memories with and without formats can be saved inside another value" {
  var formatted = invoice()
  formatted.set_formats(english_to_german)
  memories: List<Memory> = [Memory.new(), formatted, invoice()]
  restored = try each(
    bytes.try_decode<List<Memory>>(bytes.encode(memories)),
    json.try_decode<List<Memory>>(json.encode(memories)),
  )

  expect restored.map(one => (one.formats, one.entries()))
    == memories.map(one => (one.formats, one.entries()))
}

fn check_invoice_without_formats(memory: Memory) {
  expect answer(memory, "pay 12,300.70 euros within 14 days") == [
    "91 binnen 30 Tagen 1.250,50 Euro zahlen",
    "1,250.50 to 12,300.70: missing_from_target",
    "30 to 14: converted_numbers",
  ]
}

test "an amount is carried over in the target's format, saved or not, until that's cleared" {
  var original = invoice()
  original.set_formats(english_to_german)
  var memory = try each(
    some(original),
    bytes.try_decode<Memory>(bytes.encode(original)),
    json.try_decode<Memory>(json.encode(original)),
  )

  expect memory.formats == english_to_german
  expect answer(memory, "pay 12,300.70 euros within 14 days") == [
    "91 binnen 14 Tagen 12.300,70 Euro zahlen",
    "1,250.50 to 12,300.70: replaced",
    "30 to 14: replaced",
    "needs nobody",
  ]

  expect memory.suggest(sentence("pay 12,300.70 euros within 14 days"))[0].marks[1]
    == :replaced(number("1,250.50"), number("12,300.70"), 3)
  expect answer(memory, "pay 1250.50 euros within 30 days")
    == ["95 binnen 30 Tagen 1250,50 Euro zahlen", "1,250.50 to 1250.50: replaced", "needs nobody"]

  memory.set_formats(none)
  check_invoice_without_formats(memory)
}

fn balance() -> Memory {
  memory_of("the balance is 950 euros", "der Saldo beträgt 950 Euro", english_to_german)
}

test "a new number keeps its sign, its digits and its grouping" {
  (amount, written) = each(
    ("1,050", "1.050"),
    ("2025", "2025"),
    ("-0.50", "-0,50"),
    ("007", "007"),
    ("123,456,789,012,345,678,901.10", "123.456.789.012.345.678.901,10"),
  )

  expect answer(balance(), "the balance is {amount} euros")
    == ["95 der Saldo beträgt {written} Euro", "950 to {amount}: replaced", "needs nobody"]
}

test "one that doesn't read in the source's format is left for a person" {
  amount = each("1,05", "0,500", "10:30")
  expect answer(balance(), "the balance is {amount} euros")
    == ["95 der Saldo beträgt 950 Euro", "950 to {amount}: number_format"]
}

test "a number's counterpart is the one that reads alike, and not the one that looks alike" {
  recipe = memory_of("mix 1,500 g with 1.500 l", "1.500 g mit 1,500 l mischen", english_to_german)
  expect answer(recipe, "mix 2,000 g with 1.500 l")
    == ["95 2.000 g mit 1,500 l mischen", "1,500 to 2,000: replaced", "needs nobody"]
}

fn reference() -> Memory {
  memory_of("see section 3.2 on page 14", "siehe Abschnitt 3.2 auf Seite 14", english_to_german)
}

test "a number that replaces a label is copied" {
  section = each("4.1", "4.1.2", "4")
  expect answer(reference(), "see section {section} on page 15") == [
    "91 siehe Abschnitt {section} auf Seite 15",
    "3.2 to {section}: replaced",
    "14 to 15: replaced",
    "needs nobody",
  ]
}

test "a copy that would read as another number is left for a person, and holds nothing back" {
  expect answer(reference(), "see section 4.100 on page 15")
    == ["91 siehe Abschnitt 3.2 auf Seite 15", "3.2 to 4.100: number_format", "14 to 15: replaced"]
}

fn prescription(formats: Formats?) -> Memory {
  memory_of("take 500mg daily", "täglich 500mg nehmen", formats)
}

fn copied_dose(dose: Str) -> List<Text> {
  ["91 täglich {dose} nehmen", "500mg to {dose}: replaced", "needs nobody"]
}

test "a number isn't copied if it has a figure that misleads" {
  dose = each("1,000mg", "1.125%", "$1,050", "\u{2212}1,050", "5-1,000mg", "1,05mg", "v4.100")
  expect answer(prescription(english_to_german), "take {dose} daily")
    == ["91 täglich 500mg nehmen", "500mg to {dose}: number_format"]
}

test "it's copied if each figure reads alike, or doesn't read in the target's format" {
  dose = each("250mg", "1000mg", "2.5mg", "10:30", "$1,050.50", "v4.1.2")
  expect answer(prescription(english_to_german), "take {dose} daily") == copied_dose(dose)
}

test "no figure misleads without formats, or with the same one on both sides" {
  formats = each(none, some(Formats { source: samples.english, target: samples.english }))
  expect answer(prescription(formats), "take 1,000mg daily") == copied_dose("1,000mg")
}

test "a figure that misleads holds back no other number" {
  course = memory_of("take 500mg for 3 days", "3 Tage 500mg nehmen", english_to_german)
  expect answer(course, "take 1,000mg for 5 days")
    == ["90 5 Tage 500mg nehmen", "500mg to 1,000mg: number_format", "3 to 5: replaced"]
}

test "a label whose own figure misleads isn't replaced, since it may be another amount" {
  recipe = memory_of("mix 1,500g with 1.500g", "1.500g mit 1,500g mischen", english_to_german)
  expect answer(recipe, "mix 800g with 1.500g")
    == ["93 1.500g mit 1,500g mischen", "1,500g to 800g: number_format"]
}

test "two numbers of a source that read alike are a repeated one" {
  parts = memory_of("send 1,000 of 1000 parts", "1.000 Teile senden", english_to_german)
  expect answer(parts, "send 900 of 1000 parts")
    == ["95 1.000 Teile senden", "1,000 to 900: repeated_in_source"]
}

test "a number needs exactly one counterpart, in a target whose numbers all are one" {
  (target, reason) = each(
    ("2,50 cm schneiden", "missing_from_target"),
    ("2,5 cm ( 2.5 ) schneiden", "repeated_in_target"),
    ("2,5 cm ( 25 mm ) schneiden", "converted_numbers"),
  )

  expect answer(memory_of("cut 2.5 cm", target, english_to_german), "cut 3.5 cm")
    == ["91 {target}", "2.5 to 3.5: {reason}"]
}

test "a number that's grouped with spaces is still one token" {
  to_french = Formats { source: german, target: french }
  memory = memory_of("noch 1.000 Stück", "encore 1000 pièces", to_french)
  found = memory.suggest(sentence("noch 12.500,5 Stück"))[0]
  expect found.score == 91 and not found.needs_human()
  expect found.target == [word("encore"), number("12\u{202f}500,5"), word("pièces")]
}

test "formats change the targets as the model says, and never the ranking" (seed: u64) {
  var rng = random.new(seed), twins = Twins {}
  formats = samples.random_formats(edit rng)
  current = samples.with_numbers(edit rng, formats.source)
  for _ in 0..8 {
    source = samples.with_new_values(edit rng, current, formats.source)
    target = samples.translated(edit rng, source, formats)
    twins.add(Pair { source, target }, random_context(edit rng))
  }

  context = random_context(edit rng)
  without = twins.memory.suggest(current, context)
  twins.memory.set_formats(formats)
  Twins { memory, rows } = twins
  expect memory.suggest(current, context).map(one => (one.pair, one.score, one.matching_sides))
    == without.map(one => (one.pair, one.score, one.matching_sides))
  expect memory.suggest(current, context, 0, 99).map(as_answer)
    == model.ranked(rows, current, context.before, context.after, formats)
}

test "a change of case costs nothing, in just the lookup that asks" {
  memory = memory_of("Delete 3 files", "3 Dateien löschen")
  found = memory.suggest(sentence("Delete 12 Files"), ignore_case: true)
  expect listed(found) == ["91 12 Dateien löschen"]
  expect found[0].differences() == [:changed(word("files"), word("Files"), :letter_case)]
  expect answer(memory, "Delete 12 Files", min_score: 0)
    == ["58 12 Dateien löschen", "3 to 12: replaced", "files to Files: wording"]
}

test "words that differ only in case are lined up" {
  memory = memory_of("Save changes", "Änderungen speichern")
  found = memory.suggest(sentence("Save All Changes"), min_score: 0, ignore_case: true)
  expect listed(found) == ["66 Änderungen speichern"]
  expect found[0].marks == [
    :same(word("Save")),
    :added(word("All")),
    :changed(word("changes"), word("Changes"), :letter_case),
  ]
  expect listed(memory.suggest(sentence("Save All Changes"), min_score: 0))
    == ["33 Änderungen speichern"]
}

test "an amount among capitals is carried over in the target's format" {
  memory = memory_of("pay 1,250.50 euros now", "jetzt 1.250,50 Euro zahlen", english_to_german)
  expect answer(memory, "PAY 2,000.75 EUROS NOW", ignore_case: true) == [
    "93 jetzt 2.000,75 Euro zahlen",
    "pay to PAY: letter_case",
    "1,250.50 to 2,000.75: replaced",
    "euros to EUROS: letter_case",
    "now to NOW: letter_case",
  ]

  expect memory.suggest(sentence("PAY 2,000.75 EUROS NOW"), min_score: 0)[0].score == 18
}

test "accents count when case doesn't" {
  memory = memory_of("Tür 3 öffnen", "open door 3")
  (door, score, reason) = each(("TÜR", 91, "letter_case"), ("TUR", 58, "wording"))
  expect answer(memory, "{door} 4 ÖFFNEN", min_score: 0, ignore_case: true) == [
    "{score} open door 4",
    "Tür to {door}: {reason}",
    "3 to 4: replaced",
    "öffnen to ÖFFNEN: letter_case",
  ]
}

test "one letter is never folded into two" {
  memory = memory_of("Straße 3 sperren", "close road 3")
  expect answer(memory, "STRASSE 4 SPERREN", min_score: 0, ignore_case: true) == [
    "58 close road 4",
    "Straße to STRASSE: wording",
    "3 to 4: replaced",
    "sperren to SPERREN: letter_case",
  ]
}

test "case counts in a name, and a word never matches one" {
  memory = memory_of("call @Ann now", "ruf @Ann jetzt an")
  expect answer(memory, "Call @ANN now", ignore_case: true)
    == ["91 ruf @ANN jetzt an", "call to Call: letter_case", "Ann to ANN: replaced"]
  expect answer(memory, "Call ann now", min_score: 0, ignore_case: true)
    == ["66 ruf @Ann jetzt an", "call to Call: letter_case", "Ann to ann: wording"]
}

test "ignoring case can change which pair comes first" {
  var memory = memory_of("print the 3 pages", "die 3 Seiten drucken")
  memory.add(pair("Print The 3 Labels", "die 3 Etiketten drucken"))
  asked = sentence("Print The 5 Pages")
  expect listed(memory.suggest(asked, min_score: 0, ignore_case: true))
    == ["93 die 5 Seiten drucken", "68 die 5 Etiketten drucken"]
  expect listed(memory.suggest(asked, min_score: 0))
    == ["68 die 5 Etiketten drucken", "18 die 5 Seiten drucken"]
}

test "case counts in the surroundings" {
  memory = memory_of("Delete 3 files", "3 Dateien löschen", context: between("Warning", "Cancel"))
  context = between("WARNING", "Cancel")
  found = memory.suggest(sentence("Delete 12 Files"), context, min_score: 0, ignore_case: true)
  expect found.map(one => (one.matching_sides, one.score)) == [(1, 93)]
}

test "a source that differs only in case scores 99, needs a person, and follows an identical one" {
  var memory = memory_of("CLOSE THE DOOR", "TÜR ZU")
  memory.add(pair("close the door", "Tür zu"), between("a", "b"))
  asked = sentence("CLOSE THE DOOR")
  found = memory.suggest(asked, between("a", "b"), min_score: 99, ignore_case: true)
  expect listed(found) == ["100 TÜR ZU", "99 Tür zu"]
  expect found.map(one => one.needs_human()) == [false, true]
  expect listed(memory.suggest(asked, min_score: 100, ignore_case: true)) == ["100 TÜR ZU"]
}

test "a change of case costs nothing in a tie" {
  (lower, upper) = ("word ".repeat(50), "WORD ".repeat(50))
  var memory = memory_of("{lower} Page 1", "one change of case")
  memory.add(pair("{upper} PAGE 1", "many"))
  memory.add(pair("{lower} page 2", "a new number"))
  expect listed(memory.suggest(sentence("{lower} page 1"), ignore_case: true))
    == ["99 many", "99 one change of case", "99 a new number"]
}

test "a memory that was saved by an earlier version can be asked to ignore case" {
  restored = try each(saved_invoices())
  asked = sentence("PAY 1,250.50 EUROS WITHIN 30 DAYS")
  expect restored.suggest(asked, ignore_case: true).map(one => one.score) == [99]
  expect restored.suggest(asked).is_empty()
}

test "lookups in mixed case agree with the model, and ignoring it lowers no score" (seed: u64) {
  var rng = random.new(seed), twins = Twins {}
  formats = samples.random_formats(edit rng)
  if rng.below(2) == 0 { twins.memory.set_formats(formats) }
  original = random_sentence(edit rng, 8) + samples.with_numbers(edit rng, formats.source)
  for _ in 0..6 {
    changed = edited(edit rng, original)
    source = samples.in_random_case(edit rng, changed)
    target = samples.translated(edit rng, source, formats)
    twins.add(Pair { source, target }, random_context(edit rng))
  }

  Twins { memory, rows } = twins
  current = samples.in_random_case(edit rng, original)
  context = random_context(edit rng)
  for ignore_case in [false, true] {
    ranked = model.ranked(rows, current, context.before, context.after, memory.formats, ignore_case)
    for expected in ranked {
      expect memory.suggest(current, context, expected.score, 99, ignore_case).map(as_answer)
        == ranked.filter(one => one.score >= expected.score)
    }
  }

  for found in memory.suggest(current, context, 0, 99) {
    ignoring = memory.suggest(current, context, found.score, 99, ignore_case: true)
    expect ignoring.any(one => one.pair == found.pair and one.score >= found.score)
  }
}

test "each kind of value can be held back at once, for its own reason" {
  miles = memory_of(
    "<b> @Ann ran 5 miles </b>",
    "<b> @Ann lief @Anns 5 Meilen ( 8 km ) </b> <br>",
    english_to_german,
  )
  expect answer(miles, "<i> @Bo ran 7 miles </i>") == [
    "83 <b> @Ann lief @Anns 5 Meilen ( 8 km ) </b> <br>",
    "<b> to <i>: tags_differ",
    "Ann to Bo: extra_names",
    "5 to 7: converted_numbers",
    "</b> to </i>: tags_differ",
  ]
}

test "a number is replaced beside an extra name, a change of case and a figure that misleads" {
  memory =
    memory_of("@Ann takes 500mg for 3 days", "@Ann nimmt @Anns 500mg 3 Tage", english_to_german)
  expect answer(memory, "@Bo TAKES 1,000mg for 5 days", ignore_case: true) == [
    "87 @Ann nimmt @Anns 500mg 5 Tage",
    "Ann to Bo: extra_names",
    "takes to TAKES: letter_case",
    "500mg to 1,000mg: number_format",
    "3 to 5: replaced",
  ]
}

test "which figures mislead depends on the direction of the translation" {
  to_english = Formats { source: german, target: samples.english }
  dose = memory_of("täglich 500mg nehmen", "take 500mg daily", to_english)
  expect answer(dose, "täglich 1.000mg nehmen")
    == ["91 take 500mg daily", "500mg to 1.000mg: number_format"]
  expect answer(dose, "täglich 2,5mg nehmen")
    == ["91 take 2,5mg daily", "500mg to 2,5mg: replaced", "needs nobody"]
}

test "a conversion that changed nothing is taken for a copy, unless it's stored as a word" {
  expect answer(memory_of("opens at 12 pm", "öffnet um 12 Uhr", english_to_german), "opens at 3 pm")
    == ["93 öffnet um 3 Uhr", "12 to 3: replaced", "needs nobody"]
  expect answer(
    memory_of("opens at 12 pm", "öffnet um '12 Uhr", english_to_german),
    "opens at 3 pm",
  ) == ["93 öffnet um 12 Uhr", "12 to 3: missing_from_target"]
}

test "storing a converted number as a word only helps if the others are words too" {
  expect answer(
    memory_of("run 5 miles", "5 Meilen ( '8 km ) laufen", english_to_german),
    "run 7 miles",
  ) == ["91 7 Meilen ( 8 km ) laufen", "5 to 7: replaced", "needs nobody"]
  expect answer(
    memory_of("run 5 miles", "'5 Meilen ( '8 km ) laufen", english_to_german),
    "run 7 miles",
  ) == ["91 5 Meilen ( 8 km ) laufen", "5 to 7: missing_from_target"]
}

test "a new name or date is copied untranslated" {
  flight =
    memory_of("fly to @Paris on 01/01/2027", "am 01/01/2027 nach @Paris fliegen", english_to_german)
  expect answer(flight, "fly to @Munich on 03/04/2027") == [
    "90 am 03/04/2027 nach @Munich fliegen",
    "Paris to Munich: replaced",
    "01/01/2027 to 03/04/2027: replaced",
    "needs nobody",
  ]
}

test "a mistranslation outranks a correction with no context, until it's removed" {
  menu = between("new", "save")
  var memory = Memory.new()
  memory.add(pair("open", "offen"), menu)
  memory.add(pair("open", "öffnen"))
  found = memory.suggest(sentence("open"), menu)
  expect listed(found) == ["100 offen", "100 öffnen"]
  expect found.map(one => one.matching_sides) == [2, 0]
  expect memory.remove(pair("open", "offen"))
  expect listed(memory.suggest(sentence("open"), menu)) == ["100 öffnen"]
}

// The JSON of a memory that has "open" as each of these words.
fn json_of_open(targets: [Text]) -> Text {
  entries = targets.map(target => {
    `{"pair":{"source":[{"kind":"word","text":"open"}],"target":[{"kind":"word","text":"`
      + target
      + `"}]},"context":{}}`
  })

  "[{entries.join(",")}]"
}

test "an entry that a saved list repeats is kept once, in its last place" {
  memory = json.decode<Memory>(json_of_open(["offen", "öffnen", "offen"]))
  expect listed(memory.suggest(sentence("open"))) == ["100 offen", "100 öffnen"]
  expect json.encode(memory) == json_of_open(["öffnen", "offen"])
}
