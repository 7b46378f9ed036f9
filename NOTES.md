# Notes

## Rules that must always hold
1. A perfect score means that the source is identical to my sentence, and an identical source always gets one.
2. I get the best matches that are stored, best first, and none is missed. Among identical sources, the one whose surroundings match best comes first.
3. A value is replaced only when there's no doubt which token of the target it is, or what it became. README.md defines a counterpart, a label, reading alike and a figure that misleads. Each of these counts as doubt:
   - It became a word or another kind of value, or an equally cheap way of lining up the sentences doesn't pair it with the new one.
   - The old source has it more than once. With formats, another number there that reads alike counts too.
   - It doesn't have exactly one counterpart in the old target.
   - It's a number, and some number of the old target is nobody's counterpart. All the numbers then come back as they were.
   - It's a tag, and replacing every tag that's otherwise free of doubt wouldn't leave the target with exactly my sentence's tags, in the same order. So a suggestion's tags, read in order, are either exactly the stored target's or exactly my sentence's.
   - It's a number, and carrying it over would change its value. With formats, what's written has to read alike with my sentence's number, or else replace a label, have my sentence's text, and not read in the target's format.
   - Its counterpart is a label, and that or the new number has a figure that misleads. So with formats, no number that's copied into my translation has a figure that reads there as another value.
   - It's a name, and the old target has more different names than the old source. All the names then come back as they were.
4. Every other token of the old target comes back untouched, in its place.
5. Every difference between the old source and my sentence is either carried over or marked for a person.
6. The formats have no say in which pairs are suggested, their order or their scores.
7. Case is ignored only in a lookup that asks for it, and only between two words, so it always counts in numbers, names, tags and the surroundings. Ignoring it never lowers a pair's score.
8. Upgrading the package never costs me a saved memory, whether it's in JSON, in bytes or in a store. If my program is from before formats, I may have to change the one line that README.md shows.

## Other rules that a user would notice
- Tokens are compared by their kind and their bytes, except where formats find a number's repeats and counterparts, or a lookup ignores the case of words. So punctuation always counts, and the word "May" isn't the name "May".
- A token that moved is counted as edits, and isn't recognized as a move.
- Empty sources and sentences are accepted, and two empty sentences are identical.
- In a tie, a pair with several contexts is dated by the latest time that it was added with one that matches best. So using it elsewhere doesn't undo a correction made here.
- A format's separators are exact. A number that's grouped by a no-break space doesn't read in a format that groups by the narrow one.
- A saved memory whose formats would be refused doesn't open.
