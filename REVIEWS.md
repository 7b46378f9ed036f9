# Reviews

## 2027-01-08, of f35a4ed
**No bug found.**

### What I tried
All of it went through callers that aren't committed.
- 56,000 lookups in 5,000 random memories, compared with a model of README.md's rules that I wrote in Python. They mixed adding, removing, contexts, formats, ignoring case, limits, odd text and both ways of saving. Every score, order, mark and target agreed.
- Every cased letter of Unicode 14 against its other cases, and every code point saved and read back.
- Saved memories cut at every byte, doubled, nested, or lacking a field that they need. All were refused.
- 100,000 tied pairs, 100,000 contexts of one pair, 10,000 changed numbers in one sentence, and a number of three million digits. None took over 3 s.
- README.md's three examples, from another project. They print what it says.

### Gaps for the owner to decide
These all follow the written rules, but could hurt a user. The worst come first. `@Ann` is a name, and formats are English to German. In 1 to 7, **`needs_human()` is false**.

1. **With formats, an amount that has a unit or a symbol in its token is copied as a label.** Store `take 500mg daily` as `täglich 500mg nehmen`, with `500mg` as a number. Asking `take 1,000mg daily` gives `täglich 1,000mg nehmen`, which a German reads as 1 mg. The same goes for `$950` to `$1,050`, `5%` to `1.125%`, and `−950` to `−1,050` with the Unicode minus. With no formats, a plain `950` to `1,050` does it too. Should a label that contains such an amount be left for a person?
2. **A conversion that brings in no new number changes the wrong one.** Store `from floor 1 to floor 2` as `vom Erdgeschoss zum 1 Stock`. Asking `from floor 5 to floor 2` gives `vom Erdgeschoss zum 5 Stock`. An earlier ticket accepts this.
3. **A second spelling of a value is left behind.** Store `fly to @Munich` as `nach @München ( @Munich ) fliegen`. Asking `fly to @Cologne` gives `nach München ( Cologne ) fliegen`. Likewise `@Ann öffnete @Anns Datei` becomes `Bo öffnete Anns Datei`, and `drei ( 3 ) Tage warten` becomes `drei ( 5 ) Tage warten`. README.md says not to mark such tokens as values. Should a name be held back where the target has more names than its source?
4. **A label that looks like a quantity is rewritten.** With formats, `see section 3` changed to `3.2` gives `siehe Abschnitt 3,2`. An earlier ticket accepts this.
5. **An empty target outranks a real one.** Store `Save changes` with a translation and then with none, and the empty one comes first, at 100. An earlier ticket accepts this.
6. **A new value may itself need translating, or change the grammar.** `@Paris` to `@Munich` gives `nach Munich fliegen`, `01/01/2027` to `03/04/2027` keeps the source's order of day and month, and 3 to 1 gives `1 Dateien löschen`. README.md warns only of the grammar.
7. **A sentence's own broken tags are carried over.** `click <b> Save </b>` changed to `click </i> Save <i>` gives `</i> Speichern <i> klicken`.
8. **Long texts are slow, even for an exact match.** Finding an identical source of 50,000 words took 65 s. In a memory of a million words, a lookup took 1 ms if its sources had 100 words each, 0.8 s with 200, and 4.6 s with 1,000. README.md says to split documents into sentences.

## 2027-01-08, of a6c5fd8
**Two bugs found.** Each stops a program that saved memories with an earlier version from building with this one. Neither damages the data. The ticket on formats (4b0c13e) says that "Memories saved before this ticket still open", and README.md says that older files do. Both programs work with the package at 979f19b, and fail from 69c30d2.

### Bug 1: a memory in Stet's store can't be opened any more, or put there
**Input.** Make this src/main.stet in a new project, and `stet add` a checkout of 979f19b as local/transmem. Run it twice, and it prints 0 and then 1. Now `stet add` today's package, and run it again.
```stet
import local/transmem { Memory, Pair, words }
import server/rules
import server/saved_state
import server/store

data Project { memory: Memory }
type State { projects: store.Table<Text, Project> = store.Table() }
State is store.Tables
State is saved_state.Stored {
  fn rules(_: State, _: State, edit _: saved_state.Tx) {}
}

const database = saved_state.Database<State>.new()

fn main() {
  with saved_state.Store = database.open() {
    Console.print("{database.state().projects.get("a")?.memory.size() else 0}")
    var memory = Memory.new()
    memory.add(Pair { source: words("Save"), target: words("Speichern") })
    database.change(rules.no_caller(), (state, _) => state.projects.put("a", Project { memory }))
  }
}
```
**Right answer.** It prints 1, since that memory was saved before there were formats.

**What happened.** It doesn't build: "refused: The field `projects` can't be saved, because it contains `Saved`, whose line writes it by hand." The error asks for a change to a type that's private to the package, and accepting `Memory:same` doesn't help. A new project with no old data is refused too. With the old package put back, it prints 1 again.

### Bug 2: a program whose saved JSON is checked is asked to give up its memories
**Input.** With the package at 979f19b, write a program that saves `json.encode(memory)` to a file, and reads it with `json.decode_saved<Memory>`, which is Stet's call for a program's own files. Run `stet accept`, as a release requires. Then `stet add` today's package, and build. A `Memory` in a record that says `is Json { is_saved = true }` does the same.

**Right answer.** It builds and opens the file, at worst after its author confirms that old data reads as it did. That's all that a program which saves bytes has to do.

**What happened.** It doesn't build: "old-bytes: `Memory` may have been saved as `List<Entry>`, which `Saved` may reject or misread." `stet accept src/main.stet from_deps/local_transmem/transmem.Memory:same` is refused with the same error. It tells the author to write a migration, or to declare by `Memory:lost` that nothing has to read the old memories. If they declare that, the file does still open. Plain `json.decode`, which README.md shows, isn't affected.

### What else I tried
All of it went through callers that aren't committed, and found nothing wrong.
- Builds from before formats and from before ignoring case. They save the same JSON and bytes as today's, and give the same answers to 5,000 lookups, at about the same speed. The one without formats refuses a memory that has them, even an empty one.
- A million pairs with contexts, saved and read back as 2.2 GB of JSON and 570 MB of bytes.
- A million randomly damaged saves, with no panic. Also 20,000 records with memories in their optionals, maps, tuples and lists.
- Sentences of up to 1,200 tokens that were built from a known target, with amounts, rotated names, capitals and added words all at once.
- Adding, listing and removing 200,000 nearly equal entries, in eight shapes, and two million additions that keep just the last 5,000. Time grew in proportion.
- Lookups in one memory from several cores, `stet release`, and `stet prove deps` from another project.

### More gaps for the owner to decide
These follow the written rules. Formats are English to German unless it says otherwise. In 1 to 5, **`needs_human()` is false**.

1. **A conversion that happened to change nothing is taken for a copy.** Store `opens at 12 pm` as `öffnet um 12 Uhr`. Asking `opens at 3 pm` gives `öffnet um 3 Uhr`, which is twelve hours early. It's an everyday form of the first review's gap 2.
2. **With no formats, a number that only looks the same is replaced.** Store `mix 1,500 g with 1.500 l` as `1.500 g mit 1,500 l mischen`. Asking for `2,000 g` gives `1.500 g mit 2,000 l mischen`, which changes the liters and not the grams.
3. **Storing just a converted number as a word turns the protection off.** Store `run 5 miles` as `5 Meilen ( 8 km ) laufen`, with the 8 as a word. Asking for 7 miles gives `7 Meilen ( 8 km ) laufen`. README.md's "store the target's numbers as words" has to mean all of them.
4. **A damaged save may open, with other contents.** In the bytes of one pair, 168 of the 768 single-bit changes did. One of them answers `take 5 mg` with `7 mg nehmen`, at 100. In JSON, `json.decode` drops a misspelled `context` without a word.
5. **A correction may not come first.** Store a wrong translation with its context, and then the right one with none. In that context, the wrong one still comes first, at 100. Should README.md say to `remove` a mistranslation?
6. **Even the upgrade to ignoring case stops a released caller's build,** if it saves bytes or checked JSON. Stet says that some saved memories may not be read, until the author accepts `Memory:same`. That's safe, but README.md doesn't say so.
