# Reviews

## 2027-01-08, of f35a4ed
**No bug found.**

### What I tried
All of it went through callers that aren't committed.
- 56,000 lookups in 5,000 random memories, compared with a model of README.md's rules that I wrote in Python. They mixed adding, removing, contexts, formats, ignoring case, limits, odd text and both ways of saving. Every score, order, mark and target agreed.
- Every cased letter of Unicode 14 against its other cases, and every code point saved and read back.
- Saved memories cut at every byte, doubled, nested, or lacking a field that they need. All were refused.
- 100,000 tied pairs, 100,000 contexts of one pair, 10,000 changed numbers in one sentence, and a number of three million digits. None took over 3 s.
- README.md's three examples, from another project. They print what it says.

### Gaps for the owner to decide
These all follow the written rules, but could hurt a user. The worst come first. `@Ann` is a name, and formats are English to German. In 1 to 7, **`needs_human()` is false**.

1. **With formats, an amount that has a unit or a symbol in its token is copied as a label.** Store `take 500mg daily` as `täglich 500mg nehmen`, with `500mg` as a number. Asking `take 1,000mg daily` gives `täglich 1,000mg nehmen`, which a German reads as 1 mg. The same goes for `$950` to `$1,050`, `5%` to `1.125%`, and `−950` to `−1,050` with the Unicode minus. With no formats, a plain `950` to `1,050` does it too. Should a label that contains such an amount be left for a person?
2. **A conversion that brings in no new number changes the wrong one.** Store `from floor 1 to floor 2` as `vom Erdgeschoss zum 1 Stock`. Asking `from floor 5 to floor 2` gives `vom Erdgeschoss zum 5 Stock`. An earlier ticket accepts this.
3. **A second spelling of a value is left behind.** Store `fly to @Munich` as `nach @München ( @Munich ) fliegen`. Asking `fly to @Cologne` gives `nach München ( Cologne ) fliegen`. Likewise `@Ann öffnete @Anns Datei` becomes `Bo öffnete Anns Datei`, and `drei ( 3 ) Tage warten` becomes `drei ( 5 ) Tage warten`. README.md says not to mark such tokens as values. Should a name be held back where the target has more names than its source?
4. **A label that looks like a quantity is rewritten.** With formats, `see section 3` changed to `3.2` gives `siehe Abschnitt 3,2`. An earlier ticket accepts this.
5. **An empty target outranks a real one.** Store `Save changes` with a translation and then with none, and the empty one comes first, at 100. An earlier ticket accepts this.
6. **A new value may itself need translating, or change the grammar.** `@Paris` to `@Munich` gives `nach Munich fliegen`, `01/01/2027` to `03/04/2027` keeps the source's order of day and month, and 3 to 1 gives `1 Dateien löschen`. README.md warns only of the grammar.
7. **A sentence's own broken tags are carried over.** `click <b> Save </b>` changed to `click </i> Save <i>` gives `</i> Speichern <i> klicken`.
8. **Long texts are slow, even for an exact match.** Finding an identical source of 50,000 words took 65 s. In a memory of a million words, a lookup took 1 ms if its sources had 100 words each, 0.8 s with 200, and 4.6 s with 1,000. README.md says to split documents into sentences.
