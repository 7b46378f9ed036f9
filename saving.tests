// Saving as JSON and as bytes. tests/store.tests has the store, and test/ and slow/ the upgrades.

import codec
import ./memories {
  Side, Steps, Tiny, after_steps, answer, between, check_round_trips, context_of, listed, memory_of,
  pair,
}
import ./samples { built, english_to_german, french, sentence }

test "a memory that's saved and read back gives the same suggestions" (
  steps: Steps,
  asked: Tiny,
  sides: (Side, Side),
) {
  memory = after_steps(steps).memory
  restored = try each(
    bytes.try_decode<Memory>(bytes.encode(memory)),
    json.try_decode<Memory>(json.encode(memory)),
  )

  expect restored.entries() == memory.entries()
  expect restored.suggest(built(asked), context_of(sides), 0, 99)
    == memory.suggest(built(asked), context_of(sides), 0, 99)
}

test "tokens with any text are saved and read back" (entry: Entry) {
  var memory = Memory.new()
  memory.add(Pair { source: [word("")], target: [tag("<a b=\"\\\u{0}\u{feff}\u{1f600}\">")] })
  memory.add(entry.pair, entry.context)
  check_round_trips(memory)
}

test "so are thousands of pairs, and thousands of contexts of one pair" {
  var memory = Memory.new()
  for n in 0..3000 {
    memory.add(pair("box {n}", "Kiste {n}"))
    memory.add(pair("ok", "gut"), between("box {n}", ""))
  }

  expect memory.entries().size == 6000
  check_round_trips(memory)
}

test "any separators are either refused, or saved and read back" (decimal: Char, group: Char) {
  target = NumberFormat("{decimal}", "{group}") catch _ {
    expect decimal == group or [decimal, group].any(c => c is '0'..='9' | '+' | '-')
    return
  }

  var memory = Memory.new()
  memory.set_formats(Formats { source: french, target })
  check_round_trips(memory)
}

const saved_json =
  `[{"pair":{"source":[{"kind":"name","text":"Ann"}],"target":[]},"context":{"before":[]}}]`

test "the JSON is a list of entries" {
  memory = memory_of("@Ann", "", context: Context { before: List<Token>() })
  expect json.encode(memory) == saved_json
  expect json.decode<Memory>(saved_json).entries() == memory.entries()
  expect json.try_decode<Memory>(saved_json.replace("name", "date")) is none
}

test "JSON that isn't a memory is refused, with the place and the reason" {
  (text, message) = each(
    (`7`, `must be a list or an object`),
    (`[{}]`, `"[0].pair": is needed`),
    (`{"entries":[]}`, `"formats": is needed`),
    (`{"entries":[{}]}`, `"entries[0].pair": is needed`),
  )

  outcome = "{json.decode<Memory>(text).size()} pairs" catch e { e.public_message() }
  expect outcome == message
}

// The JSON of a memory that has "open" as each of these words.
fn json_of_open(targets: [Text]) -> Text {
  entries = targets.map(target => {
    `{"pair":{"source":[{"kind":"word","text":"open"}],"target":[{"kind":"word","text":"`
      + target
      + `"}]},"context":{}}`
  })

  "[{entries.join(",")}]"
}

test "an entry that a saved list repeats is kept once, in its last place" {
  memory = json.decode<Memory>(json_of_open(["offen", "öffnen", "offen"]))
  expect listed(memory.suggest(sentence("open"))) == ["100 offen", "100 öffnen"]
  expect json.encode(memory) == json_of_open(["öffnen", "offen"])
}

const json_with_formats = `{"formats":{"source":{"decimal":".","group":","},`
  + `"target":{"decimal":",","group":"."}},"entries":`
  + saved_json
  + `}`

test "with formats, the JSON is an object that has them and the entries" {
  var memory = json.decode<Memory>(saved_json)
  memory.set_formats(english_to_german)
  expect json.encode(memory) == json_with_formats
  expect json.decode<Memory>(json_with_formats).formats == english_to_german
}

test "a saved memory doesn't open if one of its formats would be refused" {
  for separator in [`","`, `""`, `".."`, `"5"`, `"-"`] {
    expect json.try_decode<Memory>(json_with_formats.replace_first(`"."`, separator)) is none
  }

  var memory = Memory.new()
  memory.set_formats(english_to_german)
  for separator in [",", "5", "-"] {
    expect bytes.try_decode<Memory>(bytes.encode(memory).replace(".", separator)) is none
  }

  expect bytes.try_decode<Memory>(bytes.encode(memory).replace(".", "'")) is not none
}

// The first version of the package wrote this.
const saved_hex = "a102f526fb9c82173228baa202503bd8f3c065834361736bc0df3043"
  + "416e6ea202503bd8f3c064bc433c623ec0766b413382a7667bc7e060"

test "bytes that were saved earlier are still read, and written the same way" {
  memory = memory_of("ask @Ann", "<b> 3", context: Context { before: List<Token>() })
  expect codec.hex(bytes.encode(memory)) == saved_hex
  restored = try bytes.try_decode<Memory>(try codec.from_hex(saved_hex))
  expect restored.entries() == memory.entries()
}

// The version that test/callers/versions.py calls ignoring_case wrote this.
const hex_with_formats = "820bc1abed82173228ba8235414492182c182e8235414492182e182ca102f526fb9c8217"
  + "3228baa102503bd8f3c0df3043416e6e6082a7667bc7e060"

test "bytes that were saved with formats are still read, and written the same way" {
  expect codec.hex(bytes.encode(json.decode<Memory>(json_with_formats))) == hex_with_formats
  restored = try bytes.try_decode<Memory>(try codec.from_hex(hex_with_formats))
  expect json.encode(restored) == json_with_formats
}

fn invoice() -> Memory {
  memory_of("pay 1,250.50 euros within 30 days", "binnen 30 Tagen 1.250,50 Euro zahlen")
}

// The last version without formats wrote these.
const invoice_hex = "a102f526fb9c82173228baa602503bd8f3c0658343706179c0766b48312c3235302e35"
  + "30c06583456575726f73c065834677697468696ec0766b423330c065834464617973a6"
  + "02503bd8f3c065834662696e6e656ec0766b423330c0658345546167656ec0766b4831"
  + "2e3235302c3530c06583444575726fc06583467a61686c656e82a7667bc7e0e0"

const invoice_json = `[{"pair":{"source":[{"kind":"word","text":"pay"},`
  + `{"kind":"number","text":"1,250.50"},{"kind":"word","text":"euros"},`
  + `{"kind":"word","text":"within"},{"kind":"number","text":"30"},{"kind":"word","text":"days"}],`
  + `"target":[{"kind":"word","text":"binnen"},{"kind":"number","text":"30"},`
  + `{"kind":"word","text":"Tagen"},{"kind":"number","text":"1.250,50"},`
  + `{"kind":"word","text":"Euro"},{"kind":"word","text":"zahlen"}]},"context":{}}]`

fn saved_invoices() -> List<Memory?> {
  saved = codec.from_hex(invoice_hex) else panic("that's hex")
  [bytes.try_decode<Memory>(saved), json.try_decode<Memory>(invoice_json)]
}

fn check_invoice_without_formats(memory: Memory) {
  expect answer(memory, "pay 12,300.70 euros within 14 days") == [
    "91 binnen 30 Tagen 1.250,50 Euro zahlen",
    "1,250.50 to 12,300.70: missing_from_target",
    "30 to 14: converted_numbers",
  ]
}

test "a memory that was saved before there were formats opens with none" {
  restored = try each(saved_invoices())
  expect restored.formats is none
  expect restored.entries() == invoice().entries()
  check_invoice_without_formats(restored)
}

test "a memory that was saved by an earlier version can be asked to ignore case" {
  restored = try each(saved_invoices())
  asked = sentence("PAY 1,250.50 EUROS WITHIN 30 DAYS")
  expect restored.suggest(asked, ignore_case: true).map(one => one.score) == [99]
  expect restored.suggest(asked).is_empty()
}

test "memories with and without formats can be saved inside another value" {
  var formatted = invoice()
  formatted.set_formats(english_to_german)
  memories: List<Memory> = [Memory.new(), formatted, invoice()]
  restored = try each(
    bytes.try_decode<List<Memory>>(bytes.encode(memories)),
    json.try_decode<List<Memory>>(json.encode(memories)),
  )

  expect restored.map(one => (one.formats, one.entries()))
    == memories.map(one => (one.formats, one.entries()))
}

test "an amount is carried over in the target's format, saved or not, until that's cleared" {
  var original = invoice()
  original.set_formats(english_to_german)
  var memory = try each(
    some(original),
    bytes.try_decode<Memory>(bytes.encode(original)),
    json.try_decode<Memory>(json.encode(original)),
  )

  expect memory.formats == english_to_german
  expect answer(memory, "pay 12,300.70 euros within 14 days") == [
    "91 binnen 14 Tagen 12.300,70 Euro zahlen",
    "1,250.50 to 12,300.70: replaced",
    "30 to 14: replaced",
    "needs nobody",
  ]

  expect memory.suggest(sentence("pay 12,300.70 euros within 14 days"))[0].marks[1]
    == :replaced(number("1,250.50"), number("12,300.70"), 3)
  expect answer(memory, "pay 1250.50 euros within 30 days")
    == ["95 binnen 30 Tagen 1250,50 Euro zahlen", "1,250.50 to 1250.50: replaced", "needs nobody"]

  memory.set_formats(none)
  check_invoice_without_formats(memory)
}
