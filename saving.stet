// Saves a memory as its entries and any formats, so that its layout in memory can change without
// breaking a file. These are the forms that are written:
//
//   Where                    With no formats   With formats   Read by
//   JSON                     List<Entry>       WithFormats    hand, in `Saved is Json`
//   Bytes, outside a store   List<Entry>       WithFormats    hand, in `Saved is Bytes<Anywhere>`
//   A store                  Contents          Contents       Stet, which upgrades a List<Entry>
//
// Every version before formats wrote a List<Entry> in all three places.
//
// Stet compares this code, and all that it calls, with what a caller was released with. That takes
// in `Memory.add`, `Memory.entries` and `Sketch.new`. If any of it changes, every caller that saves
// has to confirm the upgrade, and a store can't go back without a backup. The confirmations name
// `Memory` and `Saved`, so keep those names too.

part of transmem

pub Memory is Json, Bytes<bytes.Anywhere>
pub Memory is Bytes<bytes.InStore>

pub Memory is StandIn {
  // Reading renumbers the additions, but only their order shows. Without this, a store would
  // compare the private fields, and refuse any memory whose pair was added again or removed.
  is_lossless = true

  fn stand_in(self) -> Saved {
    claim result.value.entries == @entries() and result.value.formats == @formats

    Saved(Contents { formats: @formats, entries: @entries() })
  }

  fn from_stand_in(take saved: Saved) -> Memory? {
    spec listed = (old saved).value.entries

    claim result is some(restored) and restored.formats == (old saved).value.formats
    claim result is some(restored) and every entry: Entry {
      (restored.added_at(entry.pair, entry.context) is not none) == listed.has(entry)
    }

    // Each is dated by its last place in the list, so a correction still wins its ties.
    claim result is some(restored) and every at, entry in listed {
      restored.added_at(entry.pair, entry.context) is some(date)
        and date >= at
        and listed.get(date) == entry
    }

    var memory = Memory.new()
    memory.set_formats(saved.value.formats)
    for done, entry in take saved.value.entries {
      invariant memory.additions == done and memory.formats == (old saved).value.formats
      invariant every one: Entry {
        if memory.added_at(one.pair, one.context) is some(date) { listed.get(date) == one }
      }

      invariant every at in 0..done {
        memory.added_at(listed[at].pair, listed[at].context) is some(date) and date >= at
      }

      memory.add(entry.pair, entry.context)
    }

    memory
  }
}

data Contents { formats: Formats?, entries: List<Entry> }

// A store saves this record. Before there were formats, it saved just the list. Without `is_saved`,
// Stet would refuse the upgrade as unused in demo/ and bench/, which have no store.
pub Contents is Bytes {
  is_saved = true
  version = 2
  fn upgrade(take entries: List<Entry>) -> Contents { Contents { formats: none, entries } }
}

// What stands in for a memory wherever it's saved.
//
// A store refuses a line that's written by hand, and other bytes need one, since they have no
// versions to tell their forms apart. So each of the two uses has its own line.
type Saved = distinct Contents

pub Saved is Bytes<bytes.InStore>

// Outside a store, a memory with no formats is just a list of entries, and any other is this
// record. A writer borrows the entries, and a reader owns them.
data WithFormats<Entries> { formats: Formats, entries: Entries }

// An untagged variant would read and write the same. But Stet doesn't see that it reads a plain
// list, and only lets a caller vouch for a reader that's written by hand.
pub Saved is Json {
  fn put_to(self, edit out: json.Out, depth: Levels) {
    formats = @value.formats else return put_json(@value.entries, edit out, depth)
    put_json(WithFormats<[Entry]> { formats, entries: @value.entries }, edit out, depth)
  }

  fn get_from<I: Reader of json.In>(edit input: I, depth: Levels) -> Saved? {
    if try is_at_object(edit input) {
      record = try get_json<WithFormats<List<Entry>>, I>(edit input, depth)
      Saved(Contents { formats: record.formats, entries: record.entries })
    } else {
      Saved(Contents { formats: none, entries: try get_json<List<Entry>, I>(edit input, depth) })
    }
  }
}

pub Saved is Bytes<bytes.Anywhere> {
  fn put_to(self, edit out: bytes.Out, depth: Levels) {
    formats = @value.formats else return put_bytes(@value.entries, edit out, depth)
    put_bytes(WithFormats<[Entry]> { formats, entries: @value.entries }, edit out, depth)
  }

  fn get_from<I: Reader of bytes.In>(edit input: I, depth: Levels) -> Saved? {
    if try input.own(own => some(is_at_record(own))) {
      record = try get_bytes<WithFormats<List<Entry>>, I>(edit input, depth)
      Saved(Contents { formats: record.formats, entries: record.entries })
    } else {
      Saved(Contents { formats: none, entries: try get_bytes<List<Entry>, I>(edit input, depth) })
    }
  }
}

// A reader only tells what kind of value is next through `case_by_kind`, which is meant for an
// untagged variant. It takes the kinds that are allowed, which its error lists, and for every kind
// the case that it selects. Here a case is a position in `json_kinds`.
const json_kinds: [format.Kind; 2] = [:list, :map]
const json_cases: List<Int?> = format.Kind.all.map(kind => json_kinds.find(kind).map(at => Int(at)))

// Returns none, and tells the reader why, unless a list or an object is next.
fn is_at_object<I: Reader of json.In>(edit input: I) -> Bool? {
  json_kinds[try input.case_by_kind(json_cases, json_kinds)] == :map
}

// A record begins with the names of its fields, and a list doesn't.
fn is_at_record(input: bytes.In) -> Bool {
  var ahead = copy input
  ahead.names() is not none
}

// These four choose a format's own line for a type that has lines for both JSON and bytes.
fn put_json<T: Json>(value: T, edit out: json.Out, depth: Levels) { value.put_to(edit out, depth) }

fn get_json<T: Json, I: Reader of json.In>(edit input: I, depth: Levels) -> T? {
  T.get_from(edit input, depth)
}

fn put_bytes<T: Bytes<bytes.Anywhere>>(value: T, edit out: bytes.Out, depth: Levels) {
  value.put_to(edit out, depth)
}

fn get_bytes<T: Bytes<bytes.Anywhere>, I: Reader of bytes.In>(edit input: I, depth: Levels) -> T? {
  T.get_from(edit input, depth)
}
