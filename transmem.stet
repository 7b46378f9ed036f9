// A translation memory. It stores pairs of source and target sentences, and for a new sentence it
// finds the closest earlier sources. Each suggestion has the old target with changed numbers, names
// and tags carried over, and marks the differences that still need a person.
//
// This file has the public types and calls, with their claims. Its parts have the rest:
// - storing.stet has what's kept beside each pair.
// - saving.stet writes and reads a memory.
// - search.stet finds and ranks the pairs for `suggest`.
// - promises.stet has the specs of a suggestion, and the public lemmas.

pub module

part storing, saving, search, promises

import bytes { Bytes }
import format { Levels, Reader }
import json { Json }
import ./counterparts { OldPair, different_names, is_counterpart }
import ./letter_case
import ./numbers
import ./ranking { Fit, Query }
import ./repair
import ./sketch { Sketch }
import ./tokens

pub type Kind = tokens.Kind
pub type Token = tokens.Token
pub type Context = ranking.Context
pub type Score = ranking.Score
pub type Sides = ranking.Sides
pub type Mark = repair.Mark
pub type Reason = repair.Reason
pub type NumberFormat = numbers.NumberFormat
pub type FormatError = numbers.FormatError
pub type Formats = numbers.Formats

pub fn word(text: Str) -> Token { Token { kind: :word, text } }
pub fn number(text: Str) -> Token { Token { kind: :number, text } }
pub fn name(text: Str) -> Token { Token { kind: :name, text } }
pub fn tag(text: Str) -> Token { Token { kind: :tag, text } }

// Makes a word of each run between ASCII spaces, tabs and line ends. It doesn't look for values.
pub fn words(text: Str) -> List<Token> { text.words().map(word) }

pub data Pair { source: List<Token>, target: List<Token> }

pub data Suggestion {
  pair: Pair,  // As it was stored.
  score: Score,
  matching_sides: Sides,
  target: List<Token>,  // The pair's target, with the safe replacements made.
  marks: List<Mark>,    // These cover the pair's source and the new sentence, both in order.
}

// The marks for what wasn't carried over. If there are none, each changed value is in the target,
// though its grammar may no longer fit.
pub fn Suggestion.differences(self) -> List<Mark> {
  claim result == @marks.filter(mark => not (mark is :same(_) | :replaced(_, _, _)))

  @marks.filter(mark => mark.needs_human())
}

pub fn Suggestion.needs_human(self) -> Bool {
  claim result == any mark in @marks { not (mark is :same(_) | :replaced(_, _, _)) }

  @marks.any(mark => mark.needs_human())
}

// Holds the pairs for one source language and one target language.
pub type Memory { pairs: Map<Pair, Details>, additions: Int, pub readonly formats: Formats? }
  claim every pair, details in @pairs { details.source_sketch.sentence == pair.source }
  claim every _, details in @pairs { details.added_at.size > 0 }
  // So the next addition is later than all that are stored.
  claim @additions >= 0 and every _, details in @pairs {
    every _, added_at in details.added_at { 0 <= added_at < @additions }
  }

pub fn Memory.new() -> Memory {
  claim every pair: Pair { not result.has(pair) }
  claim result.size() == 0
  claim result.formats is none

  Memory { pairs: Map(), additions: 0, formats: none }
}

// Says how the sources and the targets write their numbers. Pass none to clear that.
pub fn Memory.set_formats(edit self, formats: Formats?) {
  claim @formats == formats
  claim identical(@pairs, old @pairs) and @additions == old @additions

  @formats = formats
}

// The number of different pairs.
pub fn Memory.size(self) -> Size { @pairs.size }

pub fn Memory.has(self, pair: Pair) -> Bool { @pairs.has(pair) }

// Stores a pair. One that's already there isn't stored twice, but it gains this context.
pub fn Memory.add(edit self, pair: Pair, context: Context = Context {}) {
  claim every other: Pair { @has(other) == (other == pair or (old self).has(other)) }
  claim @size() == (old self).size() + Int(not (old self).has(pair))
  claim @formats == old @formats

  // The context is kept as the latest addition, and no other is gained, lost or redated.
  claim @added_at(pair, context) == old @additions
  claim every other: Entry {
    if other.pair != pair or other.context != context {
      @added_at(other.pair, other.context) == (old self).added_at(other.pair, other.context)
    }
  }

  edit details = @pairs.get_or_insert_by(pair, () => Details {
    source_sketch: Sketch(pair.source),
    added_at: Map(),
  })

  details.added_at[context] = @additions
  @additions += 1
}

// Forgets a pair and all its contexts, as for a mistranslation. Returns whether it was there.
pub fn Memory.remove(edit self, pair: Pair) -> Bool {
  claim never panics
  claim result == (old self).has(pair)
  claim every other: Pair { @has(other) == (other != pair and (old self).has(other)) }
  claim @size() == (old self).size() - Int(result)
  claim @formats == old @formats

  // The other pairs keep their contexts.
  claim every other: Entry {
    if other.pair != pair {
      @added_at(other.pair, other.context) == (old self).added_at(other.pair, other.context)
    }
  }

  @pairs.swap_remove(pair) is not none
}

// Returns the best pairs that score at least min_score, best first, and at most `limit` of them.
// With ignore_case, changing just the case of a word costs nothing, though it's still marked.
pub fn Memory.suggest(
  self,
  sentence: [Token],
  context: Context = Context {},
  min_score: Score = 70,
  limit: Size = 5,
  ignore_case: Bool = false,
) -> List<Suggestion> {
  spec asked = Query(sentence, context, ignore_case)

  // The other claims would hold for a lookup that crashed or hung.
  claim never panics
  claim terminates

  claim result.size <= limit
  claim every found in result { @has(found.pair) and found.score >= min_score }
  claim every found in result { is_faithful(found, asked, @formats) }
  claim every found in result {
    @pairs.get(found.pair) is some(details) and found.matching_sides == details.most_sides(context)
  }

  // The best come first, no pair comes twice, and every tie is broken as README.md says.
  claim every j in 0..result.size {
    every i in 0..j {
      result[i].pair != result[j].pair and @ranks_as_high(result[i].pair, result[j].pair, asked)
    }
  }

  // A pair that scores enough is only left out if the list is full of ones that rank as high.
  claim every pair, details in @pairs {
    if ranking.stated_score(pair.source, sentence, details.most_sides(context), ignore_case)
        >= min_score {
      (any found in result { found.pair == pair })
        or (result.size == limit
          and every found in result { @ranks_as_high(found.pair, pair, asked) })
    }
  }

  // Nobody has to translate a stored sentence again, or is first offered a translation from
  // surroundings that fit worse.
  claim every pair, details in @pairs {
    if pair.source == sentence and limit > 0 {
      result.size > 0
        and result[0].pair.source == sentence
        and result[0].matching_sides >= details.most_sides(context)
    }
  }

  // A perfect match is the stored translation, and needs nobody.
  claim every found in result {
    if found.score == 100 { is_as_stored(found) }
  }

  // A change of case is only told apart on request, and never in a value.
  claim every found in result { marks_case_only_in_words(found, ignore_case) }

  // Nobody is handed a target whose numbers are only partly converted.
  claim every found in result { keeps_converted_numbers(found, @formats) }

  // Nor a number whose value isn't the one in their sentence.
  claim every found in result { keeps_values(found, @formats) }

  // Nor a copied number that has a figure which their readers would take for another value.
  claim every found in result { copies_nothing_misleading(found, @formats) }

  // Nor a target in which only one spelling of a name has changed.
  claim every found in result { keeps_extra_names(found) }

  // Nor markup that neither they nor the translator wrote.
  claim every found in result { has_whole_markup(found, sentence) }

  // A value that didn't change stays as the translator wrote it.
  claim every found in result { keeps_unchanged_values(found, @formats) }

  // The pairs, their order and their scores come from a search that never sees the formats.
  claim result.size == min(limit, ranked_candidates(@pairs, asked, min_score).size)
  claim every at, found in result {
    candidate = ranked_candidates(@pairs, asked, min_score)[at]
    found.pair == @pairs.key_at(candidate.position) and found.score == candidate.fit.score
  }

  query = Query(sentence, context, ignore_case)
  candidates = ranked_candidates(@pairs, query, min_score)
  prove every candidate in candidates { is_measured(@pairs, candidate, query) }
  prove every j in 0..candidates.size {
    every i in 0..j {
      @ranks_as_high(
        @pairs.key_at(candidates[i].position),
        @pairs.key_at(candidates[j].position),
        query,
      )
    }
  }

  candidates.first_items(limit)
    .map(candidate => suggestion(@pairs.key_at(candidate.position), candidate.fit, query, @formats))
}

pub data Entry { pair: Pair, context: Context = Context {} }

// Returns each pair with each of its contexts, oldest first. Adding them in that order to a new
// memory makes one that gives the same suggestions.
pub fn Memory.entries(self) -> List<Entry> {
  claim never panics
  claim every entry in result { @added_at(entry.pair, entry.context) is not none }
  claim every pair, details in @pairs {
    every context, _ in details.added_at { result.has(Entry { pair, context }) }
  }

  claim result.all_distinct(entry => entry)
  claim every j in 0..result.size {
    every i in 0..j { @is_no_newer(result[i], result[j]) }
  }

  var dated = List<(Int, Entry)>()
  for pair, details in @pairs {
    invariant every done, its in @pairs { _rest.has(done) or its.is_listed(done, dated) }
    invariant every one in dated { @added_at(one.1.pair, one.1.context) == one.0 }
    invariant every one in dated { not _rest.has(one.1.pair) }
    invariant dated.all_distinct(one => one.1)

    spec before = dated
    for context, added_at in details.added_at {
      invariant every one in before { dated.has(one) }
      invariant every one in dated { @added_at(one.1.pair, one.1.context) == one.0 }
      invariant every one in dated {
        before.has(one) or (one.1.pair == pair and not _rest.has(one.1.context))
      }

      invariant dated.all_distinct(one => one.1)

      dated.push((added_at, Entry { pair, context }))
    }
  }

  dated.sort_by_int(((added_at, _)) => added_at)
  var entries = List<Entry>()
  spec sorted = dated
  prove sorted.all_distinct(one => one.1)
  prove every one in sorted { @added_at(one.1.pair, one.1.context) == one.0 }
  prove every j in 0..sorted.size {
    every i in 0..j { sorted[i].0 <= sorted[j].0 }
  }

  for (_, entry) in take dated {
    invariant every k in 0..entries.size { entries[k] == sorted[k].1 }

    entries.push(entry)
  }

  entries
}
