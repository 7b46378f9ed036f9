# Notes

## Open questions about the spec
- **Is an empty target a translation?** We accept it, since a sentence may be left out on purpose. So an untranslated sentence that's stored by mistake scores 100 and needs nobody, and wins a tie against an earlier translation. `add` could refuse it instead.
- **Is a repeated value unambiguous if every copy changes alike?** "5 of 5" becoming "7 of 7" has only one sensible result, but neither 5 has a counterpart of its own. We take the safer reading, and leave both for a person.
- **Can the bonus for surroundings reorder sources that aren't identical?** The spec gives a bonus, and also says that surroundings break ties between identical sources. We do both: the bonus adds points to a close source, but never enough for a perfect score.
- **Should a value be found in the target when it's spelled differently there,** as "1,000" and "1.000" are? The package knows no language's formats, so we don't guess. It's left for a person.

## Rules that must always hold
1. A perfect score means that the source is identical to my sentence, and an identical source always gets one.
2. Among identical sources, the one whose surroundings match best comes first.
3. A value is replaced only when there's no doubt which token of the target it is, or what it became. Each of these counts as doubt:
   - It became a word or another kind of value, or an equally cheap way of lining up the sentences doesn't pair it with the new one.
   - The old source has it more than once, or the old target doesn't have it exactly once, with the same kind and text.
   - It's a number, and the old target has a number that the old source lacks.
   - It's a tag, and replacing every tag that's otherwise free of doubt wouldn't leave the target with exactly my sentence's tags, in the same order.
4. Every other token of the old target comes back untouched, in its place.
5. Every difference between the old source and my sentence is either carried over or marked for a person.
6. I get the best matches that are stored, best first. None is missed.
7. If the old translation has a number that its source doesn't, its numbers come back as they were, and every change to a number is marked.
8. A suggestion's tags, read in order, are either exactly the stored target's or exactly my sentence's.

## Other rules that a user would notice
- Tokens are compared byte for byte. Case, punctuation and Unicode forms all count, and the word "May" isn't the name "May".
- A token that moved is counted as edits, and isn't recognized as a move.
- A removed value stays in the target, and an added one isn't put there. Both are marked.
- A pair with several contexts is judged by the one that matches best. Sides from different contexts aren't combined. In a tie, its date is the latest that it was added with such a context, so using it elsewhere doesn't undo a correction made here.
- The bonus counts toward `min_score`.
- Empty sources, targets and sentences are accepted, and two empty sentences are identical.
