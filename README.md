# transmem
A translation memory for Stet programs. You store source and target sentences as lists of tokens, with numbers, names and formatting tags marked as replaceable. For a new sentence, it ranks the earlier pairs, carries changed values into each old target where that's safe, and marks what still needs a person.

Add it to your project with `stet add PATH/TO/THIS/FOLDER local/transmem`.

```stet
import local/transmem { Memory, Pair, name, number, words }

fn main() {
  var memory = Memory.new()
  memory.add(Pair {
    source: words("Send") + [number("3")] + words("copies to") + [name("Ann")],
    target: words("Schick") + [name("Ann"), number("3")] + words("Kopien"),
  })

  sentence = words("Send") + [number("12")] + words("signed copies to") + [name("Bo")]
  for found in memory.suggest(sentence) {
    Console.print("{found.score}%")                                  // 75%
    Console.print(found.target.map(token => token.text).join(" "))   // Schick Bo 12 Kopien
    if found.needs_human() {
      Console.print("{found.differences().size} difference to translate")  // 1, for "signed"
    }
  }
}
```
demo/main.stet goes on to print each mark.

| Call | What it does |
|-|-|
| `word`, `number`, `name`, `tag` | Make one token. `words` makes a list of words by splitting at spaces. |
| `memory.add(pair, context)` | Stores a pair. The context is optional. A pair that's added again is kept once, with all its contexts. |
| `memory.suggest(sentence, context, min_score: 70, limit: 5, ignore_case: false)` | Returns suggestions, best first. Only the sentence is required. For no limit, pass `memory.size()`. |
| `memory.remove(pair)`, `has(pair)`, `size()`, `entries()` | Forget a pair, or see what's stored. |
| `memory.set_formats(formats)`, `memory.formats` | Set or read how the two languages write numbers. A new memory has none, and `set_formats(none)` clears them. |
| `json.encode(memory)`, `json.decode<Memory>(text)` | Save a memory, with any formats, and read it back. `bytes.encode` and `bytes.try_decode` work too, and so does Stet's store. See Saving and upgrading. |

A `Suggestion` has the stored `pair`, its `score`, its `matching_sides`, the repaired `target`, and `marks` that cover the old source and the new sentence in order. `:same` and `:replaced` marks need nobody. `:changed` (with a reason), `:removed` and `:added` do, and `differences()` returns just those.

Don't store a sentence that isn't translated yet. An empty target counts as a translation, since a sentence may be left out on purpose. So for the same source it scores 100, needs nobody, and wins a tie against an earlier translation.

## Ranking
| Edit | Cost |
|-|-:|
| Changing just the case of a word, if the lookup ignores case | 0 |
| Changing a number, name or tag to another of its kind | 1 |
| Adding or removing a number, name or tag | 2 |
| Adding or removing a word, or any other change | 4 |

An identical source scores 100. Any other scores 100 × (1 − cost ÷ (4 × the longer sentence's tokens)), rounded down, plus 2 for each side of its surroundings that matches, and never more than 99. Equal scores go to the lower cost, then to more matching sides, and then to the latest addition.

The surroundings are a `Context { before, after }` of the neighboring source sentences. A side matches if both contexts know it and it's identical. Leave a side out if it's unknown, and pass an empty list at the start or end of a document.

## Replacing
A value is replaced only if all of these hold. Otherwise the old target keeps it, and the difference is marked.
- It changed to a value of the same kind.
- Every cheapest way of lining up the two sentences pairs it with that new value.
- The old source has it exactly once, and the old target has exactly one *counterpart* of it. That's a token of the same kind and text, except for a number in a memory with formats (below).
- If it's a number, every number of the old target is a counterpart of one in the old source. Otherwise no number is replaced, and the reason is `converted_numbers`. A number that only the source has, such as one that was spelled out, holds nothing back.
- If it's a tag, making every tag replacement that the first three conditions allow would leave the target with exactly the new sentence's tags, in the same order. Otherwise no tag is replaced, and the reason is `tags_differ`.
- If it's a number and the memory has formats, the new one can be written in its counterpart's place (below). Otherwise the reason is `number_format`, which holds back no other number.
- If it's a name, the old target has no more different names than the old source. Otherwise no name is replaced, and the reason is `extra_names`. Names are compared byte for byte, and a repeated one counts once.

The first reason that applies is given. `converted_numbers`, `tags_differ` and `extra_names` each hold back their own kind of value alone.

Without formats, the new value is copied as it's written, so set them if your languages write numbers differently. The package knows no grammar, so a plural or a case ending may need to change even when nothing is marked.

Only mark a target's token as a value if it's copied from the source and nothing else depends on it, or it's another spelling of a name. Tags have no syntax, so the package doesn't check that your sentence's or a stored target's are well formed.

The rules for numbers, tags and names can't always be right:
- Some good replacements are left for a person, such as the 9 in "9 to 5" stored as "9 bis 17", a tag in a target that reorders its tags, or a name in a target that adds an unrelated one.
- A conversion that brings in no new number isn't noticed. With "from floor 1 to floor 2" stored as "vom Erdgeschoss zum 1 Stock", changing the 1 replaces the wrong floor, with no mark. If you know of a conversion, store the target's numbers as words, and any change to them is marked.
- A name's second spelling isn't noticed if it's stored as a word, or if the target also leaves out one of the source's names. "Ann öffnete Anns Datei" then becomes "Bo öffnete Anns Datei", with no mark. So store every spelling as a name.

## Number formats
```stet
import local/transmem { Formats, Memory, NumberFormat, Pair, number, words }

fn main() {
  english = NumberFormat(decimal: ".", group: ",")
  german = NumberFormat(decimal: ",", group: ".")
  var memory = Memory.new()
  memory.set_formats(Formats { source: english, target: german })
  memory.add(Pair {
    source: words("pay") + [number("1,250.50")] + words("euros"),
    target: [number("1.250,50")] + words("Euro zahlen"),
  })

  for found in memory.suggest(words("pay") + [number("12,300.70")] + words("euros")) {
    Console.print(found.target.map(token => token.text).join(" "))  // 12.300,70 Euro zahlen
  }
}
```
Each mark is one Unicode code point, other than an ASCII digit, `+` or `-`, and the two differ. Anything else fails with a `FormatError`.

A number *reads* in a format if its whole text is an optional `+` or `-`, a whole part, and optionally the decimal mark with digits. The whole part is ASCII digits, either plain or grouped: one to three, not starting with 0, and then groups of three. Two numbers *read alike* if each reads in its own side's format, with the same written sign and the same digits before and after the decimal mark. So "1,000" and "1000" do, but "2.5" and "2.50" don't. Two numbers of a source that read alike count as a repeated one.

| A number's counterpart | The new number |
|-|-|
| Reads alike with it | Has to read in the source's format. It gets the target's marks, and keeps its sign, its digits and your sentence's grouping. |
| Or is a *label*, such as section 3.2, which has the same text and doesn't read in the target's format | Is copied. The copy has to either not read in the target's format, or read alike with your sentence's number. Neither it nor the label may have a figure that misleads. |

A *figure* in a number token is a longest run of ASCII digits and either format's marks, with any marks at its ends left off. It *misleads* if it reads in the target's format, but doesn't read alike with the same text in the source's. A German would read "1,000mg" as 1 mg, so that doesn't replace the label "500mg".

Marks show the old source's and your sentence's tokens as they were written. A `:replaced` mark's position says where the target has the new one.

The limits:
- Only groups of three are known, so "12,34,567" doesn't read.
- A label that looks like a quantity is taken for one. "section 3" changed to 3.2 gives "Abschnitt 3,2", unless it's stored as a name. Words, names and tags are never read as numbers.
- Labels are never rewritten. "2.5mg" is still copied with its English point, and "1,000,000mg" with its commas, since neither figure reads in German. So give units and symbols as tokens of their own.

## Ignoring case
```stet
import local/transmem { Memory, Pair, number, words }

fn main() {
  var memory = Memory.new()
  memory.add(Pair {
    source: words("Delete") + [number("3")] + words("files"),
    target: [number("3")] + words("Dateien löschen"),
  })

  sentence = words("Delete") + [number("12")] + words("Files")
  for found in memory.suggest(sentence, ignore_case: true) {
    Console.print("{found.score}%")                                 // 91%, and not 58%
    Console.print(found.target.map(token => token.text).join(" "))  // 12 Dateien löschen
  }
}
```
Case counts unless you ask. `ignore_case` belongs to that lookup alone, and isn't stored or saved.
- Changing a word to one that differs only in case costs nothing, in the score, in ties and in lining up the sentences. A source that differs in no other way scores 99, since it isn't identical.
- The two words are marked `:changed`, as they were written, with the reason `letter_case` in place of `wording`. The target's capitals are left for a person.
- Case still counts in numbers, names, tags and the surroundings. A word never matches a name.
- Values are replaced on the same conditions. The sentences may line up differently, which can make a value's pairing clear, or put it in doubt.

Two words *differ only in case* if they aren't the same, but are equal under Unicode's simple case folding, by the tables of Stet's unicode package. The limits:
- One code point folds to one. "Tür" matches "TÜR", but "Straße" doesn't match "STRASSE".
- Accents count, so "Tür" doesn't match "TUR". Nor does "ü" match a "u" with a combining mark, so give all your text one normal form.
- No language has rules of its own. "I" matches "i" even in Turkish, and "İ" and "ı" match neither.

## Saving and upgrading
A memory can be saved as JSON, as bytes or in Stet's store, alone or inside your own types. Whatever an earlier version saved opens with the same contents, and has no formats if it's from before there were any.

If you've run `stet accept`, Stet asks you after an upgrade to confirm that old data reads as it did. It does, so run this, with your own main file and name for the package. **Never declare a memory `lost`.**
```
stet accept src/main.stet from_deps/local_transmem/transmem.Memory:same
```
If you saved bytes with a version that had formats, Stet also asks for `from_deps/local_transmem/transmem.Saved:same`. Add that to the same command, which may take a few minutes.

One kind of caller has to change a line first. If a type of yours holds a memory and says a bare `is Bytes`, Stet reports that "`Memory` only has lines for some arguments of `Bytes`". Name both uses, each with any options that the line had. Your saved data is unaffected.
```diff
 data Project { memory: Memory }
-Project is Bytes
+Project is Bytes<bytes.Anywhere>
+Project is Bytes<bytes.InStore>
```
A new type only needs the line for the use that it has, and a store's `data` row needs none.

To go back to an older version of the package:
- JSON and bytes are written as they always were, but a version from before formats can't open a memory that has them.
- A store now keeps each memory in a new form, so take a backup before you upgrade.

## What's proved
These hold for every call that returns, at any length of sentence, whether or not it ignores case. The proofs rely on the claims of Stet's standard library and its unicode and xxh packages. The longer arguments are in proofs/.

**Finding and ranking**
- `suggest` always returns, and never panics, unless memory runs out. A `min_score` outside 0 to 100, or a `limit` that isn't a `Size`, panics in the caller.
- A suggestion scores 100 exactly when its source is identical to the sentence. Any other score follows the formula above, from the least possible edit cost.
- `matching_sides` is the most sides that any one of the pair's stored contexts shares with the one that you asked with.
- Suggestions are stored pairs, within `min_score` and `limit`, and none comes twice. They're in the order given under Ranking, with all its tie-breaks.
- No match is missed. A pair that reaches `min_score` is only left out if `limit` others rank at least as high. That holds even though a quick filter skips distant sources.
- If an identical source is stored and `limit` isn't 0, the first suggestion has an identical source, and no other such pair has more matching sides.
- Setting formats never changes which pairs are suggested, their order or their scores.
- Ignoring case makes a change of case in a word cost nothing, and changes no other cost. A lookup with `ignore_case: false` compares tokens as they're written, and has no `letter_case` mark.
- Ignoring case never lowers a pair's score. A pair that's suggested without it is only lost if the list fills up with others that score at least as much.

**Replacing and marking**
- Both the old source and the new sentence can be read back from the marks, so no difference is left out. The marks' edits add up to the least possible cost.
- A value is replaced exactly when the seven conditions under Replacing hold. The target then has the new value in its counterpart's place, either copied or written as Number formats describes.
- A number that's carried over keeps its value, if the result reads in the target's format.
- Any other number that's carried over keeps just its text, which may mean something else in the target's language. That only happens with no formats, or in place of a label.
- With formats, a number that's copied in a label's place has no figure that misleads, and nor had the label.
- Every target token that isn't replaced is untouched and in its place. A value that's marked `:same` is never rewritten. A perfect match has the stored target and only `:same` marks.
- If the old target has a number that isn't the counterpart of any in the old source, its numbers come back as they were, and every change to a number is left for a person.
- If the old target has more different names than the old source, its names come back as they were, and every change to a name is left for a person.
- A suggestion's tags, read in order, are either exactly the stored target's or exactly the sentence's.
- A `:changed` mark has two different tokens, and gives the first reason that applies. `differences()` and `needs_human()` count just the `:changed`, `:removed` and `:added` marks.

**Storing**
- `add` keeps the pair and its context as the latest addition, and `remove` forgets the pair. Neither changes any other pair or its contexts, and `add` keeps the pair's earlier ones. `size()` starts at 0, and counts each pair that's gained or lost.
- `entries()` has every stored pair with each of its contexts, once each, in the order that they were last added, and nothing else.
- Saving starts from that list and any formats. A memory that's rebuilt from them has the same formats and entries, in the same order. Writing and reading the JSON, the bytes or a store's rows is only tested.
- `NumberFormat` accepts exactly the decimal and group marks given under Number formats, and never panics.
- A new memory has no formats. `set_formats` sets them and changes nothing else, and `add` and `remove` leave them alone.

## What's only tested
- That the JSON and bytes read back, including those of earlier versions, and that a saved memory then gives the same suggestions.
- That a store has the same memory after a restart.
- That a program which imports the package can upgrade as described, and open what it saved. The scripts in test/ and slow/ build such programs with earlier commits, so they need Python and this repository's history. Those in slow/ try five ways of saving with seven versions, so run them by hand whenever saved/ gains a file.
- The functions that make tokens.
- That `ignore_case` is off if you leave it out.
- Which letters fold alike, on examples. The proofs take the folding from the unicode package.
- That calls other than `suggest`, `remove`, `entries` and `NumberFormat` don't panic.
- How much memory a lookup takes, on texts of a few thousand tokens.
- Which of several equally cheap ways of lining up two sentences the marks show. That never changes the target.
- That the quick filter's bound is high enough to be useful, on a few examples. A low one would only make lookups slower.

Scores, order, certainty, marks and targets are also compared with a separate, slow model, on sentences of up to about 30 tokens, with case ignored and not. So are reading and writing numbers, and finding their figures, in four formats.

## Speed and memory
bench/main.stet makes up sentences of 5 to 30 tokens, each with both neighbors as its context. With 100,000 pairs, a lookup took about 1 ms, and with a million about 25 ms. A `min_score` of 0 turns the filter off, and took 125 ms for 100,000. Each such pair takes about 4 KB. Ignoring case costs nothing more in the filter, and about a third more for each source that gets past it.

Comparing two sentences takes time in proportion to the product of their lengths: two of 10,000 tokens took 2 s and 26 MB, and two of 50,000 about a minute and 210 MB. So split documents into sentences, and limit the length of any that come from strangers.
