# transmem
A translation memory for Stet programs. You store source and target sentences as lists of tokens, with numbers, names and formatting tags marked as replaceable. For a new sentence, it ranks the earlier pairs, carries changed values into each old target where that's safe, and marks what still needs a person.

Add it to your project with `stet add PATH/TO/THIS/FOLDER local/transmem`.

```stet
import local/transmem { Memory, Pair, name, number, words }

fn main() {
  var memory = Memory.new()
  memory.add(Pair {
    source: words("Send") + [number("3")] + words("copies to") + [name("Ann")],
    target: words("Schick") + [name("Ann"), number("3")] + words("Kopien"),
  })

  sentence = words("Send") + [number("12")] + words("signed copies to") + [name("Bo")]
  for found in memory.suggest(sentence) {
    Console.print("{found.score}%")                                  // 75%
    Console.print(found.target.map(token => token.text).join(" "))   // Schick Bo 12 Kopien
    if found.needs_human() {
      Console.print("{found.differences().size} difference to translate")  // 1, for "signed"
    }
  }
}
```
demo/main.stet goes on to print each mark.

| Call | What it does |
|-|-|
| `word`, `number`, `name`, `tag` | Make one token. `words` makes a list of words by splitting at spaces. |
| `memory.add(pair, context)` | Stores a pair. The context is optional. A pair that's added again is kept once, with all its contexts. |
| `memory.suggest(sentence, context, min_score: 70, limit: 5)` | Returns suggestions, best first. Only the sentence is required. For no limit, pass `memory.size()`. |
| `memory.remove(pair)`, `has(pair)`, `size()`, `entries()` | Forget a pair, or see what's stored. |
| `json.encode(memory)`, `json.decode<Memory>(text)` | Save a memory and read it back. `bytes.encode` and `bytes.try_decode` work too. |

A `Suggestion` has the stored `pair`, its `score`, its `matching_sides`, the repaired `target`, and `marks` that cover the old source and the new sentence in order. `:same` and `:replaced` marks need nobody. `:changed` (with a reason), `:removed` and `:added` do, and `differences()` returns just those.

Don't store a sentence that isn't translated yet. An empty target counts as a translation, since a sentence may be left out on purpose. So for the same source it scores 100, needs nobody, and wins a tie against an earlier translation.

## Ranking
| Edit | Cost |
|-|-:|
| Changing a number, name or tag to another of its kind | 1 |
| Adding or removing a number, name or tag | 2 |
| Adding or removing a word, or any other change | 4 |

An identical source scores 100. Any other scores 100 × (1 − cost ÷ (4 × the longer sentence's tokens)), rounded down, plus 2 for each side of its surroundings that matches, and never more than 99. Equal scores go to the lower cost, then to more matching sides, and then to the latest addition.

The surroundings are a `Context { before, after }` of the neighboring source sentences. A side matches if both contexts know it and it's identical. Leave a side out if it's unknown, and pass an empty list at the start or end of a document.

## Replacing
A value is replaced only if all of these hold. Otherwise the old target keeps it, and the difference is marked.
- It changed to a value of the same kind.
- Every cheapest way of lining up the two sentences pairs it with that new value.
- The old source has it exactly once, and so does the old target, with the same kind and text.
- If it's a number, the old target has no number that the old source lacks. Otherwise no number is replaced, and the reason is `converted_numbers`. A number that only the source has, such as one that was spelled out, holds nothing back.
- If it's a tag, making every tag replacement that the first three conditions allow would leave the target with exactly the new sentence's tags, in the same order. Otherwise no tag is replaced, and the reason is `tags_differ`.

Each of the last two holds back its own kind of value alone, and its reason is only given for a change that meets the first three.

The new value is copied as it's written. The package knows no grammar or number formats, so a plural or a case ending may need to change even when nothing is marked. If your languages write numbers differently, store them in one neutral form and format them afterward.

Only mark a target's token as a value if it's copied from the source and nothing else depends on it. Tags have no syntax, so the package doesn't check that your sentence's or a stored target's are well formed.

The rules for numbers and tags can't always be right:
- Some good replacements are left for a person, such as the 9 in "9 to 5" stored as "9 bis 17", or a tag in a target that reorders its tags.
- A conversion that brings in no new number isn't noticed. With "from floor 1 to floor 2" stored as "vom Erdgeschoss zum 1 Stock", changing the 1 replaces the wrong floor, with no mark. If you know of a conversion, store the target's numbers as words, and any change to them is marked.

## What's proved
These hold for every call that returns, at any length of sentence. The proofs rely on the claims of Stet's standard library and its xxh package. The longer arguments are in proofs/.

**Finding and ranking**
- `suggest` always returns, and never panics, unless memory runs out. A `min_score` outside 0 to 100, or a `limit` that isn't a `Size`, panics in the caller.
- A suggestion scores 100 exactly when its source is identical to the sentence. Any other score follows the formula above, from the least possible edit cost.
- `matching_sides` is the most sides that any one of the pair's stored contexts shares with the one that you asked with.
- Suggestions are stored pairs, within `min_score` and `limit`, and none comes twice. They're in the order given above, with all its tie-breaks.
- No match is missed. A pair that reaches `min_score` is only left out if `limit` others rank at least as high. That covers the quick filter, which skips distant sources.
- If an identical source is stored and `limit` isn't 0, the first suggestion is one, and no other has more matching sides.

**Replacing and marking**
- Both the old source and the new sentence can be read back from the marks, so no difference is left out. The marks' edits add up to the least possible cost.
- A value is replaced exactly when the five conditions above hold, and the target then has the new value in the old one's place.
- Every other target token is untouched and in its place. A perfect match has the stored target and only `:same` marks.
- If the old target has a number that its source doesn't, its numbers come back as they were, and every change to a number is left for a person.
- A suggestion's tags, read in order, are either exactly the stored target's or exactly the sentence's.
- A `:changed` mark has two different tokens, and gives the first reason that applies. `differences()` and `needs_human()` count just the `:changed`, `:removed` and `:added` marks.

**Storing**
- `add` keeps the pair and its context as the latest addition, and `remove` forgets the pair. Neither changes any other pair or its contexts, and `add` keeps the pair's earlier ones. `size()` starts at 0, and counts each pair that's gained or lost.
- `entries()` has every stored pair with each of its contexts, once each and oldest first, and nothing else. That list is what's saved. A memory that's rebuilt from such a list has just those entries, dated in its order.

## What's only tested
- That the list's JSON and bytes read back, and that a saved memory then gives the same suggestions.
- The functions that make tokens.
- That calls other than `suggest`, `remove` and `entries` don't panic.
- How much memory a lookup takes, on texts of a few thousand tokens.
- Which of several equally cheap ways of lining up two sentences the marks show. That never changes the target.
- That the quick filter's bound is high enough to be useful, on a few examples. A low one would only make lookups slower.

Scores, order, certainty, marks and targets are also compared with a separate, slow model, on sentences of up to about 30 tokens.

## Speed and memory
bench/main.stet makes up sentences of 5 to 30 tokens, each with both neighbors as its context. With 100,000 pairs, a lookup took about 1 ms, and with a million about 25 ms. A `min_score` of 0 turns the filter off, and took 125 ms for 100,000. Each such pair takes about 4 KB.

Comparing two sentences takes time in proportion to the product of their lengths: two of 10,000 tokens took 2 s and 26 MB, and two of 50,000 about a minute and 210 MB. So split documents into sentences, and limit the length of any that come from strangers.
