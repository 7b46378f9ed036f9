# transmem
transmem is a translation memory for Stet programs. Software that's offered in several languages keeps meeting sentences that were almost translated before, and this package helps you reuse that work. You store sentences with their translations. For a new sentence, it finds the closest earlier ones, carries changed numbers, names and formatting tags over into their translations, and marks what still needs a person. It doesn't translate any words itself.

This page starts with [a first lookup](#a-first-lookup) and [the calls](#the-calls). Read [the limits](#limits) before you use a suggestion that nobody has checked. [What's proved](#whats-proved) and [what's only tested](#whats-only-tested) come next, and [the exact rules](#the-exact-rules) are at the end.

## A first lookup
In your project's folder, add the package with `stet add PATH/TO/THIS/FOLDER local/transmem`. Then save this program as src/main.stet, and run it with `stet run src/main.stet`.

```stet
import local/transmem { Memory, Pair, name, number, words }

fn main() {
  var memory = Memory.new()
  memory.add(Pair {
    source: words("Send") + [number("3")] + words("copies to") + [name("Ann")],
    target: words("Schick") + [name("Ann"), number("3")] + words("Kopien"),
  })

  sentence = words("Send") + [number("12")] + words("signed copies to") + [name("Bo")]
  for found in memory.suggest(sentence) {
    Console.print("{found.score}%")
    Console.print(found.target.map(token => token.text).join(" "))
    if found.needs_human() { Console.print("{found.differences().size} difference to translate") }
  }
}
```
It prints:
```text
75%
Schick Bo 12 Kopien
1 difference to translate
```
The program stores one *pair*, which is an English *source* sentence and its German translation, the *target*. Each is a list of *tokens*, and you say whether a token is a word, a number, a name or a tag. The last three kinds are *values*, which the package may replace.

The new sentence scores 75 against the stored source, where only an identical sentence would score 100. The package has changed 3 to 12 and Ann to Bo in the target. The word "signed" is new, so that's left for a person to translate.

For a longer example, run `stet run demo/main.stet` in this folder. It prints each change that was made, and each that's left to do.

## The calls
| Call | What it does |
|-|-|
| `word`, `number`, `name`, `tag` | Make one token. `words` makes a list of words by splitting at spaces. |
| `memory.add(pair, context)` | Stores a pair. The context is optional, and has the sentences on either side of its source. A pair that's added again is kept once, with all its contexts. |
| `memory.suggest(sentence, context, min_score: 70, limit: 5, ignore_case: false)` | Returns suggestions, best first. Only the sentence is required. For no limit, pass `memory.size()`. |
| `memory.remove(pair)`, `has(pair)`, `size()`, `entries()` | Forget a pair, or see what's stored. |
| `memory.set_formats(formats)`, `memory.formats` | Set or read how the two languages write numbers. A new memory has none, and `set_formats(none)` clears them. |
| `json.encode(memory)`, `json.decode<Memory>(text)` | Save a memory, with any formats, and read it back. `bytes.encode` and `bytes.try_decode` work too, and so does Stet's store. See [Saving and upgrading](#saving-and-upgrading). |

A `Suggestion` has the stored `pair`, its `score`, the repaired `target`, and `matching_sides`, which counts the neighboring sentences that match. It also has `marks`, which go through the old source and the new sentence in order, and say what became of each token.

| Mark | What it means |
|-|-|
| `:same` | The token didn't change. |
| `:replaced` | A value changed, and the target now has the new one. |
| `:changed` | A token changed, and the target wasn't updated. The mark gives the reason. |
| `:removed` | Only the old source has the token, and nothing was taken out of the target. |
| `:added` | Only the new sentence has the token, and nothing was put into the target. |

The last three need a person. `differences()` returns just those marks, and `needs_human()` says whether there are any.

## Limits
The package compares tokens, and doesn't know what they mean. So in all but the last group of these limits, a target can be wrong even though `needs_human()` is false.

**Numbers**
- A conversion that brings in no new number isn't noticed. "12 pm" as "12 Uhr" is an everyday one, and "3 pm" then becomes "3 Uhr", which is twelve hours early. With "from floor 1 to floor 2" stored as "vom Erdgeschoss zum 1 Stock", changing the 1 replaces the wrong floor. Where a number is converted, store *all* of the target's numbers as words, and any change to them is marked. If just the 8 of "5 Meilen ( 8 km )" is a word, the 5 is still replaced.
- With no formats, a number that only looks the same is taken for the counterpart. If "1,500 g with 1.500 l" is stored as "1.500 g mit 1,500 l", a change to the grams replaces the liters. The new number is also copied just as it's written. So [set formats](#number-formats) if your languages write numbers differently.
- With formats, a label that looks like a quantity is taken for one. "section 3" changed to 3.2 gives "Abschnitt 3,2", unless you store it as a name.
- A number that has a unit or a symbol in its token is never rewritten. "2.5mg" is copied into German with its English point, and "1,000,000mg" with its commas. So give units and symbols as tokens of their own.

**Names, dates, tags and grammar**
- New names and dates are copied untranslated. "Munich" doesn't become "München", and "03/04/2027" keeps its order of day and month.
- A name's second spelling isn't noticed if it's stored as a word, or if the target also leaves out one of the source's names. "Ann öffnete Anns Datei" then becomes "Bo öffnete Anns Datei". So store every spelling as a name.
- The package knows no grammar, so a plural or a case ending may need to change. Other than a name's spellings, only store a target's token as a value if it's copied from the source and nothing else depends on it.
- Tags have no syntax, so the package doesn't check that your sentence's or a stored target's are well formed.

**What you store**
- Remove a mistranslation with `memory.remove`. Adding a correction isn't enough, since one with no context may rank below it.
- Don't store a sentence that isn't translated yet. An empty target counts as a translation, since a sentence may be left out on purpose. So for the same source it scores 100, needs nobody, and wins a tie against an earlier translation.
- A save has no checksum, so a damaged one may open with other contents. Keep a checksum of your own if that matters.

**Missed matches and slow lookups**
- Some good replacements are left for a person, such as the 9 in "9 to 5" stored as "9 bis 17", a tag in a target that reorders its tags, or a name in a target that adds an unrelated one.
- Formats only know groups of three digits, so "12,34,567" isn't read as an amount.
- When case is ignored, one code point folds to one, so "Tür" matches "TÜR", but "Straße" doesn't match "STRASSE". No language has rules of its own, so "I" matches "i" even in Turkish, and "İ" and "ı" match neither.
- Accents always count, so "Tür" doesn't match "TUR". Nor does "ü" match a "u" with a combining accent, so give all your text one normal form.
- Comparing two sentences takes time in proportion to the product of their lengths. Two of 10,000 tokens took 2 s and 26 MB, and two of 50,000 about a minute and 210 MB. So split documents into sentences, and limit the length of any that come from strangers.

## What's proved
In short, it's proved that a lookup finds the best stored pairs, replaces a value only as [the exact rules](#the-exact-rules) allow, and marks every other difference. That doesn't show that a translation is right, as the limits above explain.

The statements below hold for every call that returns, at any length of sentence, whether or not it ignores case. The proofs rely on the claims of Stet's standard library and its unicode and xxh packages. The longer arguments are in proofs/.

**Finding and ranking**
- `suggest` always returns, and never panics, unless memory runs out. A `min_score` outside 0 to 100, or a `limit` that isn't a `Size`, panics in the caller.
- A suggestion scores 100 exactly when its source is identical to the sentence. Any other score follows the formula under Ranking, from the least possible edit cost.
- `matching_sides` is the most sides that any one of the pair's stored contexts shares with the one that you asked with.
- Suggestions are stored pairs, within `min_score` and `limit`, and none comes twice. They're in the order given under Ranking, with all its tie-breaks.
- No match is missed. A pair that reaches `min_score` is only left out if `limit` others rank at least as high. That holds even though a quick filter skips distant sources.
- If an identical source is stored and `limit` isn't 0, the first suggestion has an identical source, and no other such pair has more matching sides.
- Setting formats never changes which pairs are suggested, their order or their scores.
- Ignoring case makes a change of case in a word cost nothing, and changes no other cost. A lookup with `ignore_case: false` compares tokens as they're written, and has no `letter_case` mark.
- Ignoring case never lowers a pair's score. A pair that's suggested without it is only lost if the list fills up with others that score at least as much.

**Replacing and marking**
- Both the old source and the new sentence can be read back from the marks, so no difference is left out. The marks' edits add up to the least possible cost.
- A value is replaced exactly when the seven conditions under Replacing hold. The target then has the new value in its counterpart's place, either copied or written as Number formats describes.
- A number that's carried over keeps its value, if the result reads in the target's format.
- Any other number that's carried over keeps just its text, which may mean something else in the target's language. That only happens with no formats, or in place of a label.
- With formats, a number that's copied in a label's place has no figure that misleads, and nor had the label.
- Every target token that isn't replaced is untouched and in its place. A value that's marked `:same` is never rewritten. A perfect match has the stored target and only `:same` marks.
- If the old target has a number that isn't the counterpart of any in the old source, its numbers come back as they were, and every change to a number is left for a person.
- If the old target has more different names than the old source, its names come back as they were, and every change to a name is left for a person.
- A suggestion's tags, read in order, are either exactly the stored target's or exactly the sentence's.
- A `:changed` mark has two different tokens, and gives the first reason that applies. `differences()` and `needs_human()` count just the `:changed`, `:removed` and `:added` marks.

**Storing**
- `add` keeps the pair and its context as the latest addition, and `remove` forgets the pair. Neither changes any other pair or its contexts, and `add` keeps the pair's earlier ones. `size()` starts at 0, and counts each pair that's gained or lost.
- `entries()` has every stored pair with each of its contexts, once each, in the order that they were last added, and nothing else.
- Saving starts from that list and any formats. A memory that's rebuilt from them has the same formats and entries, in the same order. Writing and reading the JSON, the bytes or a store's rows is only tested.
- `NumberFormat` accepts exactly the decimal and group separators given under Number formats, and never panics.
- A new memory has no formats. `set_formats` sets them and changes nothing else, and `add` and `remove` leave them alone.

## What's only tested
Tests check the following, and no proof does.
- That the JSON and bytes read back, including those of earlier versions, and that a saved memory then gives the same suggestions.
- That a store has the same memory after a restart.
- That a program which imports the package can upgrade as described, and open what it saved. The scripts in test/ and slow/ build such programs with earlier commits, so they need Python and this repository's history. Those in slow/ try five ways of saving with the versions in test/callers/versions.py, leaving out the store for two that couldn't use one. Run them by hand whenever saved/ gains a file.
- The functions that make tokens.
- That `ignore_case` is off if you leave it out.
- Which letters fold alike, on examples. The proofs take the folding from the unicode package.
- That calls other than `suggest`, `remove`, `entries` and `NumberFormat` don't panic.
- How much memory a lookup takes, on texts of a few thousand tokens.
- Which of several equally cheap ways of lining up two sentences the marks show. That never changes the target.
- That the quick filter's bound is high enough to be useful, on a few examples. A low one would only make lookups slower.

Scores, order, certainty, marks and targets are also compared with a separate, slow model, on sentences of up to about 30 tokens, with case ignored and not. So are reading and writing numbers, and finding their figures, in four formats.

## The exact rules

### Ranking
A source is scored by the cheapest edits that turn it into the new sentence.

| Edit | Cost |
|-|-:|
| Changing just the case of a word, if the lookup ignores case | 0 |
| Changing a number, name or tag to another of its kind | 1 |
| Adding or removing a number, name or tag | 2 |
| Adding or removing a word, or any other change | 4 |

An identical source scores 100. Any other scores 100 × (1 − cost ÷ (4 × the longer sentence's tokens)), rounded down, plus 2 for each side of its surroundings that matches, and never more than 99. That whole score counts toward `min_score`. Equal scores go to the lower cost, then to more matching sides, and then to the latest addition.

The surroundings are a `Context { before, after }` of the neighboring source sentences. A side matches if both contexts know it and it's identical. Leave a side out if it's unknown, and pass an empty list at the start or end of a document.

### Replacing
A value is replaced only if all of these hold. Otherwise the old target keeps it, and the difference is marked.
- It changed to a value of the same kind.
- Every cheapest way of lining up the two sentences pairs it with that new value.
- The old source has it exactly once, and the old target has exactly one *counterpart* of it. That's a token of the same kind and text, except for a number in a memory with formats (below).
- If it's a number, every number of the old target is a counterpart of one in the old source. Otherwise no number is replaced, and the reason is `converted_numbers`. A number that only the source has, such as one that was spelled out, holds nothing back.
- If it's a tag, making every tag replacement that the first three conditions allow would leave the target with exactly the new sentence's tags, in the same order. Otherwise no tag is replaced, and the reason is `tags_differ`.
- If it's a number and the memory has formats, the new one can be written in its counterpart's place (below). Otherwise the reason is `number_format`, which holds back no other number.
- If it's a name, the old target has no more different names than the old source. Otherwise no name is replaced, and the reason is `extra_names`. Names are compared byte for byte, and a repeated one counts once.

The first reason that applies is given. `converted_numbers`, `tags_differ` and `extra_names` each hold back their own kind of value alone.

### Number formats
Without formats, a new value is copied as it's written. With them, a number is found by what it says, and is written as the target's language writes it.
```stet
import local/transmem { Formats, Memory, NumberFormat, Pair, number, words }

fn main() {
  english = NumberFormat(decimal: ".", group: ",")
  german = NumberFormat(decimal: ",", group: ".")
  var memory = Memory.new()
  memory.set_formats(Formats { source: english, target: german })
  memory.add(Pair {
    source: words("pay") + [number("1,250.50")] + words("euros"),
    target: [number("1.250,50")] + words("Euro zahlen"),
  })

  for found in memory.suggest(words("pay") + [number("12,300.70")] + words("euros")) {
    Console.print(found.target.map(token => token.text).join(" "))  // 12.300,70 Euro zahlen
  }
}
```
A format has a decimal and a group *separator*. Each is one Unicode code point, other than an ASCII digit, `+` or `-`, and the two differ. Anything else fails with a `FormatError`. The errors call a separator a mark, which has nothing to do with a suggestion's marks.

A number *reads* in a format if its whole text is an optional `+` or `-`, a whole part, and optionally the decimal separator with digits. The whole part is ASCII digits, either plain or grouped: one to three, not starting with 0, and then groups of three. Two numbers *read alike* if each reads in its own side's format, with the same written sign and the same digits before and after the decimal separator. So "1,000" and "1000" do, but "2.5" and "2.50" don't. Two numbers of a source that read alike count as a repeated one. Words, names and tags are never read as numbers.

| A number's counterpart | The new number |
|-|-|
| Reads alike with it | Has to read in the source's format. It gets the target's separators, and keeps its sign, its digits and your sentence's grouping. |
| Or is a *label*, such as section 3.2, which has the same text and doesn't read in the target's format | Is copied. The copy has to either not read in the target's format, or read alike with your sentence's number. Neither it nor the label may have a figure that misleads. |

A *figure* in a number token is a longest run of ASCII digits and either format's separators, with any separators at its ends left off. It *misleads* if it reads in the target's format, but doesn't read alike with the same text in the source's. A German would read "1,000mg" as 1 mg, so that doesn't replace the label "500mg".

Marks show the old source's and your sentence's tokens as they were written. A `:replaced` mark's position says where the target has the new one.

### Ignoring case
Case counts unless you pass `ignore_case`, which belongs to that lookup alone, and isn't stored or saved.
```stet
import local/transmem { Memory, Pair, number, words }

fn main() {
  var memory = Memory.new()
  memory.add(Pair {
    source: words("Delete") + [number("3")] + words("files"),
    target: [number("3")] + words("Dateien löschen"),
  })

  sentence = words("Delete") + [number("12")] + words("Files")
  for found in memory.suggest(sentence, ignore_case: true) {
    Console.print("{found.score}%")                                 // 91%, and not 58%
    Console.print(found.target.map(token => token.text).join(" "))  // 12 Dateien löschen
  }
}
```
- Changing a word to one that differs only in case costs nothing, in the score, in ties and in lining up the sentences. A source that differs in no other way scores 99, since it isn't identical.
- The two words are marked `:changed`, as they were written, with the reason `letter_case` in place of `wording`. The target's capitals are left for a person.
- Case still counts in numbers, names, tags and the surroundings. A word never matches a name.
- Values are replaced on the same conditions. The sentences may line up differently, which can make a value's pairing clear, or put it in doubt.

Two words *differ only in case* if they aren't the same, but are equal under Unicode's simple case folding, by the tables of Stet's unicode package.

### Saving and upgrading
A memory can be saved as JSON, as bytes or in Stet's store, alone or inside your own types. Whatever an earlier version saved opens with the same contents, and has no formats if it's from before there were any.

If you've run `stet accept`, Stet may ask you after an upgrade to confirm that old data reads as it did. It does, so if you're asked, run this, with your own main file and name for the package. **Never declare a memory `lost`.**
```
stet accept src/main.stet from_deps/local_transmem/transmem.Memory:same
```
If you saved bytes with a version that had formats, Stet may also ask for `from_deps/local_transmem/transmem.Saved:same`. If so, add that to the same command, which may take a few minutes.

One kind of caller has to change a line first. If a type of yours holds a memory and says a bare `is Bytes`, Stet reports that "`Memory` only has lines for some arguments of `Bytes`". Name both uses, each with any options that the line had. Your saved data is unaffected.
```diff
 data Project { memory: Memory }
-Project is Bytes
+Project is Bytes<bytes.Anywhere>
+Project is Bytes<bytes.InStore>
```
A new type only needs the line for the use that it has, and a store's `data` row needs none.

Two things matter if you go back to an older version of the package.
- JSON and bytes are written as they always were, but a version from before formats can't open a memory that has them.
- A store may not start with the older one, so take a backup before any upgrade that you have to confirm.

### Speed and memory
bench/main.stet makes up sentences of 5 to 30 tokens, each with both neighbors as its context. With 100,000 pairs, a lookup took about 1 ms, and with a million about 25 ms. A `min_score` of 0 turns the filter off, and took 125 ms for 100,000. Each such pair takes about 4 KB. Ignoring case costs nothing more in the filter, and about a third more for each source that gets past it.
