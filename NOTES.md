# Notes

## Open questions about the spec
- May a caller from before formats be asked to change a line? If its own type holds a memory and says a bare `is Bytes`, it has to name the use, as README.md shows. The ticket only allows such a change in so many words for callers of 94ef590. The alternative would leave bytes that were saved with formats unreadable by `bytes.try_decode<Memory>`, against rule 15.

## Rules that must always hold
1. A perfect score means that the source is identical to my sentence, and an identical source always gets one.
2. Among identical sources, the one whose surroundings match best comes first.
3. A value is replaced only when there's no doubt which token of the target it is, or what it became. Each of these counts as doubt:
   - It became a word or another kind of value, or an equally cheap way of lining up the sentences doesn't pair it with the new one.
   - The old source has it more than once. With formats, another number there that reads alike counts too.
   - It doesn't have exactly one counterpart in the old target. That's a token of the same kind and text, except that with formats a number's counterpart either reads alike with it, or is a label: it has the same text, and doesn't read in the target's format.
   - It's a number, and some number of the old target is nobody's counterpart.
   - It's a tag, and replacing every tag that's otherwise free of doubt wouldn't leave the target with exactly my sentence's tags, in the same order.
   - It's a number, and with the memory's formats it can't be written as rule 9 asks.
   - Its counterpart is a label, and that or the new number has a figure that misleads, as README.md defines it.
   - It's a name, and the old target has more different names than the old source.
4. Every other token of the old target comes back untouched, in its place.
5. Every difference between the old source and my sentence is either carried over or marked for a person.
6. I get the best matches that are stored, best first. None is missed.
7. If the old translation has a number that's nobody's counterpart, its numbers come back as they were, and every change to a number is marked.
8. A suggestion's tags, read in order, are either exactly the stored target's or exactly my sentence's.
9. A number that's carried over never changes its value. With formats, it reads alike with my sentence's, or it replaces a label, has my sentence's text, and doesn't read in the target's format.
10. Setting formats never changes which pairs are suggested, their order or their scores.
11. Ignoring case never lowers a pair's score.
12. Case is ignored only in a lookup that asks for it, and only between two words. It always counts in numbers, names, tags and the surroundings.
13. With formats, a number that's copied into my translation has no figure that reads there as another value.
14. If the old translation has more different names than its source, its names come back as they were, and every change to a name is marked.
15. Upgrading the package never costs me a saved memory, whether it's in JSON, in bytes or in a store.

## Other rules that a user would notice
- Tokens are compared byte for byte, except where formats find a number's repeats and counterparts, or a lookup ignores the case of words. Punctuation and Unicode forms always count, and the word "May" isn't the name "May".
- When case is ignored, changing a word to one that's equal under Unicode's simple case folding costs nothing, and is marked `letter_case`. A source that differs in no other way isn't identical, so by rule 1 it scores 99.
- The package doesn't guess at a value that the target spells differently, as with "1,000" and "1.000" in a memory with no formats. A change to it is left for a person.
- A format's marks are exact. A number that's grouped by a no-break space doesn't read in a format whose group mark is the narrow one.
- A saved memory whose formats would be refused doesn't open.
- A repeated value is left for a person, even if every copy changes alike, as when "5 of 5" becomes "7 of 7".
- A token that moved is counted as edits, and isn't recognized as a move.
- A removed value stays in the target, and an added one isn't put there. Both are marked.
- A pair with several contexts is judged by the one that matches best. Sides from different contexts aren't combined. In a tie, its date is the latest that it was added with such a context, so using it elsewhere doesn't undo a correction made here.
- The bonus for surroundings may reorder sources that aren't identical, up to a score of 99. It counts toward `min_score`.
- Empty sources and sentences are accepted, and two empty sentences are identical.
- An empty target is a translation, since a sentence may be left out on purpose.
