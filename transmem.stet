// A translation memory. It stores pairs of source and target sentences, and for a new sentence it
// finds the closest earlier sources. Each suggestion has the old target with changed numbers, names
// and tags carried over, and marks the differences that still need a person.

pub module

part saving

import bytes { Bytes }
import format { Levels, Reader }
import json { Json }
import ./counterparts { different_names, is_counterpart }
import ./letter_case
import ./numbers
import ./ranking { Fit, Query }
import ./repair
import ./sketch { Sketch }
import ./tokens

pub type Kind = tokens.Kind
pub type Token = tokens.Token
pub type Context = ranking.Context
pub type Score = ranking.Score
pub type Sides = ranking.Sides
pub type Mark = repair.Mark
pub type Reason = repair.Reason
pub type NumberFormat = numbers.NumberFormat
pub type FormatError = numbers.FormatError
pub type Formats = numbers.Formats

pub fn word(text: Str) -> Token { Token { kind: :word, text } }
pub fn number(text: Str) -> Token { Token { kind: :number, text } }
pub fn name(text: Str) -> Token { Token { kind: :name, text } }
pub fn tag(text: Str) -> Token { Token { kind: :tag, text } }

// Makes a word of each run between ASCII spaces, tabs and line ends. It doesn't look for values.
pub fn words(text: Str) -> List<Token> { text.words().map(word) }

pub data Pair { source: List<Token>, target: List<Token> }

pub data Suggestion {
  pair: Pair,  // As it was stored.
  score: Score,
  matching_sides: Sides,
  target: List<Token>,  // The pair's target, with the safe replacements made.
  marks: List<Mark>,    // These cover the pair's source and the new sentence, both in order.
}

// The marks for what wasn't carried over. If there are none, each changed value is in the target,
// though its grammar may no longer fit.
pub fn Suggestion.differences(self) -> List<Mark> {
  claim result == @marks.filter(mark => not (mark is :same(_) | :replaced(_, _, _)))

  @marks.filter(mark => mark.needs_human())
}

pub fn Suggestion.needs_human(self) -> Bool {
  claim result == any mark in @marks { not (mark is :same(_) | :replaced(_, _, _)) }

  @marks.any(mark => mark.needs_human())
}

// What's kept beside a pair.
type Details {
  source_sketch: Sketch,
  added_at: Map<Context, Int>,  // For each context, how many additions came before its latest.
}

// Holds the pairs for one source language and one target language.
pub type Memory { pairs: Map<Pair, Details>, additions: Int, pub readonly formats: Formats? }
  claim every pair, details in @pairs { details.source_sketch.sentence == pair.source }
  claim every _, details in @pairs { details.added_at.size > 0 }
  // So the next addition is later than all that are stored.
  claim @additions >= 0 and every _, details in @pairs {
    every _, added_at in details.added_at { 0 <= added_at < @additions }
  }

pub fn Memory.new() -> Memory {
  claim every pair: Pair { not result.has(pair) }
  claim result.size() == 0
  claim result.formats is none

  Memory { pairs: Map(), additions: 0, formats: none }
}

// Says how the sources and the targets write their numbers. Pass none to clear that.
pub fn Memory.set_formats(edit self, formats: Formats?) {
  claim @formats == formats
  claim identical(@pairs, old @pairs) and @additions == old @additions

  @formats = formats
}

// The number of different pairs.
pub fn Memory.size(self) -> Size { @pairs.size }

pub fn Memory.has(self, pair: Pair) -> Bool { @pairs.has(pair) }

// When the pair was last added with this context, or none if they aren't stored together.
spec fn Memory.added_at(self, pair: Pair, context: Context) -> Int? {
  if @pairs.get(pair) is some(details) { details.added_at.get(context) } else { none }
}

spec fn Memory.is_no_newer(self, entry: Entry, other: Entry) -> Bool {
  @added_at(entry.pair, entry.context) is some(date)
    and @added_at(other.pair, other.context) is some(other_date)
    and date <= other_date
}

// Stores a pair. One that's already there isn't stored twice, but it gains this context.
pub fn Memory.add(edit self, pair: Pair, context: Context = Context {}) {
  claim every other: Pair { @has(other) == (other == pair or (old self).has(other)) }
  claim @size() == (old self).size() + Int(not (old self).has(pair))
  claim @formats == old @formats

  // The context is kept as the latest addition, and no other is gained, lost or redated.
  claim @added_at(pair, context) == old @additions
  claim every other: Entry {
    if other.pair != pair or other.context != context {
      @added_at(other.pair, other.context) == (old self).added_at(other.pair, other.context)
    }
  }

  edit details = @pairs.get_or_insert_by(pair, () => Details {
    source_sketch: Sketch(pair.source),
    added_at: Map(),
  })

  details.added_at[context] = @additions
  @additions += 1
}

// Forgets a pair and all its contexts, as for a mistranslation. Returns whether it was there.
pub fn Memory.remove(edit self, pair: Pair) -> Bool {
  claim never panics
  claim result == (old self).has(pair)
  claim every other: Pair { @has(other) == (other != pair and (old self).has(other)) }
  claim @size() == (old self).size() - Int(result)
  claim @formats == old @formats

  // The other pairs keep their contexts.
  claim every other: Entry {
    if other.pair != pair {
      @added_at(other.pair, other.context) == (old self).added_at(other.pair, other.context)
    }
  }

  @pairs.swap_remove(pair) is not none
}

pub data Entry { pair: Pair, context: Context = Context {} }

// Returns each pair with each of its contexts, oldest first. Adding them in that order to a new
// memory makes one that gives the same suggestions.
pub fn Memory.entries(self) -> List<Entry> {
  claim never panics
  claim every entry in result { @added_at(entry.pair, entry.context) is not none }
  claim every pair, details in @pairs {
    every context, _ in details.added_at { result.has(Entry { pair, context }) }
  }

  claim result.all_distinct(entry => entry)
  claim every j in 0..result.size {
    every i in 0..j { @is_no_newer(result[i], result[j]) }
  }

  var dated = List<(Int, Entry)>()
  for pair, details in @pairs {
    invariant every done, its in @pairs { _rest.has(done) or its.is_listed(done, dated) }
    invariant every one in dated { @added_at(one.1.pair, one.1.context) == one.0 }
    invariant every one in dated { not _rest.has(one.1.pair) }
    invariant dated.all_distinct(one => one.1)

    spec before = dated
    for context, added_at in details.added_at {
      invariant every one in before { dated.has(one) }
      invariant every one in dated { @added_at(one.1.pair, one.1.context) == one.0 }
      invariant every one in dated {
        before.has(one) or (one.1.pair == pair and not _rest.has(one.1.context))
      }

      invariant dated.all_distinct(one => one.1)

      dated.push((added_at, Entry { pair, context }))
    }
  }

  dated.sort_by_int(((added_at, _)) => added_at)
  var entries = List<Entry>()
  spec sorted = dated
  prove sorted.all_distinct(one => one.1)
  prove every one in sorted { @added_at(one.1.pair, one.1.context) == one.0 }
  prove every j in 0..sorted.size {
    every i in 0..j { sorted[i].0 <= sorted[j].0 }
  }

  for (_, entry) in take dated {
    invariant every k in 0..entries.size { entries[k] == sorted[k].1 }

    entries.push(entry)
  }

  entries
}

// Returns the best pairs that score at least min_score, best first, and at most `limit` of them.
// With ignore_case, changing just the case of a word costs nothing, though it's still marked.
pub fn Memory.suggest(
  self,
  sentence: [Token],
  context: Context = Context {},
  min_score: Score = 70,
  limit: Size = 5,
  ignore_case: Bool = false,
) -> List<Suggestion> {
  // The other claims would hold for a lookup that crashed or hung.
  claim never panics
  claim terminates

  claim result.size <= limit
  claim every found in result { @has(found.pair) and found.score >= min_score }
  claim every found in result { is_faithful(found, sentence, @formats, ignore_case) }
  claim every found in result {
    @pairs.get(found.pair) is some(details) and found.matching_sides == details.most_sides(context)
  }

  claim every j in 0..result.size {
    every i in 0..j { may_precede(result[i], result[j]) }
  }

  // No pair comes twice, and every tie is broken as README.md says.
  claim every j in 0..result.size {
    every i in 0..j {
      result[i].pair != result[j].pair
        and @ranks_as_high(result[i].pair, result[j].pair, sentence, context, ignore_case)
    }
  }

  // A pair that scores enough is only left out if the list is full of ones that rank as high.
  claim every pair, details in @pairs {
    if ranking.stated_score(pair.source, sentence, details.most_sides(context), ignore_case)
        >= min_score {
      (any found in result { found.pair == pair })
        or (result.size == limit and every found in result {
          @ranks_as_high(found.pair, pair, sentence, context, ignore_case)
        })
    }
  }

  // Nobody has to translate a stored sentence again, or is first offered a translation from
  // surroundings that fit worse.
  claim every pair, details in @pairs {
    if pair.source == sentence and limit > 0 {
      result.size > 0
        and result[0].pair.source == sentence
        and result[0].matching_sides >= details.most_sides(context)
    }
  }

  // A perfect match is the stored translation, and needs nobody.
  claim every found in result {
    if found.score == 100 { is_as_stored(found) }
  }

  // A change of case is only told apart on request, and never in a value.
  claim every found in result { marks_case_only_in_words(found, ignore_case) }

  // Nobody is handed a target whose numbers are only partly converted.
  claim every found in result { keeps_converted_numbers(found, @formats) }

  // Nor a number whose value isn't the one in their sentence.
  claim every found in result { keeps_values(found, @formats) }

  // Nor a copied number that has a figure which their readers would take for another value.
  claim every found in result { copies_nothing_misleading(found, @formats) }

  // Nor a target in which only one spelling of a name has changed.
  claim every found in result { keeps_extra_names(found) }

  // Nor markup that neither they nor the translator wrote.
  claim every found in result { has_whole_markup(found, sentence) }

  // A value that didn't change stays as the translator wrote it.
  claim every found in result {
    repair.keeps_unchanged(found.target, found.pair.target, found.marks, @formats)
  }

  // The pairs, their order and their scores come from a search that never sees the formats.
  claim result.size
    == min(limit, ranked_candidates(@pairs, sentence, context, min_score, ignore_case).size)
  claim every at, found in result {
    candidate = ranked_candidates(@pairs, sentence, context, min_score, ignore_case)[at]
    found.pair == @pairs.key_at(candidate.position) and found.score == candidate.fit.score
  }

  candidates = ranked_candidates(@pairs, sentence, context, min_score, ignore_case)
  prove every candidate in candidates {
    is_measured(@pairs, candidate, sentence, context, ignore_case)
  }

  prove every j in 0..candidates.size {
    every i in 0..j {
      @ranks_as_high(
        @pairs.key_at(candidates[i].position),
        @pairs.key_at(candidates[j].position),
        sentence,
        context,
        ignore_case,
      )
    }
  }

  candidates.first_items(limit).map(
    candidate => suggestion(
      @pairs.key_at(candidate.position),
      candidate.fit,
      sentence,
      @formats,
      ignore_case,
    )
  )
}

// Two memories that differ only in their formats, as before and after `set_formats`, suggest the
// same pairs in the same order, with the same scores.
pub proof fn formats_never_change_the_ranking(
  a: Memory,
  b: Memory,
  sentence: [Token],
  context: Context,
  min_score: Score,
  limit: Size,
) {
  require identical(a.pairs, b.pairs)
  claim ranking_of(a.suggest(sentence, context, min_score, limit))
    == ranking_of(b.suggest(sentence, context, min_score, limit))
  claim ranking_of(a.suggest(sentence, context, min_score, limit, ignore_case: true))
    == ranking_of(b.suggest(sentence, context, min_score, limit, ignore_case: true))
}

spec fn ranking_of(suggestions: [Suggestion]) -> [(Pair, Int)] {
  suggestions.map(found => (found.pair, found.score))
}

// A pair that's suggested when case counts scores at least as much when it's ignored. It's only
// lost if the list fills up with others that do.
pub proof fn ignoring_case_never_lowers_a_score(
  memory: Memory,
  sentence: [Token],
  context: Context,
  min_score: Score,
  limit: Size,
) {
  spec counting = memory.suggest(sentence, context, min_score, limit)
  spec ignoring = memory.suggest(sentence, context, min_score, limit, ignore_case: true)

  claim every before in counting {
    every after in ignoring {
      if after.pair == before.pair { after.score >= before.score }
    }
  } by {
    ranking.ignoring_case_never_scores_less(before.pair.source, sentence, before.matching_sides)
  }

  claim every before in counting {
    (any after in ignoring { after.pair == before.pair })
      or (ignoring.size == limit and every after in ignoring { after.score >= before.score })
  } by {
    ranking.ignoring_case_never_scores_less(before.pair.source, sentence, before.matching_sides)
  }
}

// A stored pair that's close enough to be suggested.
type Candidate { position: Size, fit: Fit, added_at: Int } where added_at >= 0

// It's given just the memory's pairs, so that the formats can't change its result.
fn ranked_candidates(
  pairs: Map<Pair, Details>,
  sentence: [Token],
  context: Context,
  min_score: Score,
  ignore_case: Bool,
) -> List<Candidate> {
  proved require every pair, details in pairs { details.source_sketch.sentence == pair.source }
  proved require every _, details in pairs {
    every _, added_at in details.added_at { added_at >= 0 }
  }

  claim every candidate in result {
    is_measured(pairs, candidate, sentence, context, ignore_case)
  }

  claim every candidate in result { candidate.fit.score >= min_score }
  claim result.all_distinct(candidate => candidate.position)
  claim every j in 0..result.size {
    every i in 0..j {
      (result[i].fit.sort_key(), -result[i].added_at)
        <= (result[j].fit.sort_key(), -result[j].added_at)
    }
  }

  claim every position in 0..pairs.size {
    if score_at(pairs, position, sentence, context, ignore_case) >= min_score {
      any candidate in result { candidate.position == position }
    }
  }

  query = Query(sentence, ignore_case)
  sentence_sketch = Sketch(sentence)
  var candidates = List<Candidate>()
  for position in 0..pairs.size {
    invariant every candidate in candidates { candidate.position < position }
    invariant every passed in 0..position {
      if score_at(pairs, passed, sentence, context, ignore_case) >= min_score {
        any candidate in candidates { candidate.position == passed }
      }
    }

    details = pairs.value_at(position)
    if ranking.best_possible_score(details.source_sketch, sentence_sketch) < min_score { continue }
    (sides, added_at) = details.closest_to(context)
    fit = ranking.fit(pairs.key_at(position).source, query, sides)
    if fit.score >= min_score { candidates.push(Candidate { position, fit, added_at }) }
  }

  candidates.sort_by(candidate => (candidate.fit.sort_key(), -candidate.added_at))
  candidates
}

// The most sides that one of the pair's contexts matches, and the latest time that such a one was
// added.
fn Details.closest_to(self, context: Context) -> (Sides, Int) {
  proved require every _, added_at in @added_at { added_at >= 0 }
  claim result.0 == @most_sides(context)
  claim result.1 == @latest_closest(context)

  var best: (Sides, Int) = (0, 0)
  for stored, added_at in @added_at {
    invariant every seen, at in @added_at {
      _rest.has(seen) or (ranking.stated_sides(seen, context), at) <= best
    }

    invariant best == (0, 0) or any seen, at in @added_at {
      ranking.stated_sides(seen, context) == best.0 and at == best.1
    }

    found = (stored.matching_sides(context), added_at)
    if found > best { best = found }
  }

  best
}

fn suggestion(
  pair: Pair,
  fit: Fit,
  sentence: [Token],
  formats: Formats?,
  ignore_case: Bool,
) -> Suggestion {
  proved require fit.score
    == ranking.stated_score(pair.source, sentence, fit.matching_sides, ignore_case)
  claim is_faithful(result, sentence, formats, ignore_case)
  claim if result.score == 100 { is_as_stored(result) }
  claim marks_case_only_in_words(result, ignore_case)
  claim keeps_converted_numbers(result, formats)
  claim keeps_values(result, formats)
  claim copies_nothing_misleading(result, formats)
  claim keeps_extra_names(result)
  claim has_whole_markup(result, sentence)
  claim repair.keeps_unchanged(result.target, pair.target, result.marks, formats)
  claim result.pair == pair
  claim result.score == fit.score and result.matching_sides == fit.matching_sides

  marks = repair.marks_for(pair.source, pair.target, sentence, formats, ignore_case)
  target = repair.repaired(pair.target, marks, formats)
  proof repair.replacements_never_collide(marks, pair.source, pair.target, sentence, formats)
  proof repair.identical_sentences_have_no_differences(
    marks, pair.source, pair.target, sentence, formats, ignore_case,
  )
  proof repair.unreplaced_kind_is_kept(:number, target, marks, pair.source, pair.target, formats)
  proof repair.unreplaced_kind_is_kept(:tag, target, marks, pair.source, pair.target, formats)
  proof repair.unreplaced_kind_is_kept(:name, target, marks, pair.source, pair.target, formats)
  proof repair.replaced_tags_match_the_sentence(
    target, marks, pair.source, pair.target, sentence, formats, ignore_case,
  )
  proof repair.replaced_values_are_kept(target, marks, pair.source, pair.target, formats)
  proof repair.unchanged_values_are_kept(target, marks, pair.source, pair.target, sentence, formats)
  Suggestion { pair, score: fit.score, matching_sides: fit.matching_sides, target, marks }
}

spec fn is_faithful(
  found: Suggestion,
  sentence: [Token],
  formats: Formats?,
  ignore_case: Bool,
) -> Bool {
  (found.score == 100) == (found.pair.source == sentence)
    and found.score
      == ranking.stated_score(found.pair.source, sentence, found.matching_sides, ignore_case)
    and repair.covers(found.marks, found.pair.source, sentence)
    and (every mark in found.marks {
      repair.is_safe(mark, found.pair.source, found.pair.target, formats)
    })
    and repair.follow_the_rules(
      found.marks, found.pair.source, found.pair.target, sentence, formats, ignore_case,
    )
    and repair.is_repair(found.target, found.pair.target, found.marks, formats)
    and repair.has_new_values(found.target, found.pair.target, found.marks, formats)
}

spec fn is_as_stored(found: Suggestion) -> Bool {
  found.target == found.pair.target and every mark in found.marks { mark is :same(_) }
}

spec fn marks_case_only_in_words(found: Suggestion, ignore_case: Bool) -> Bool {
  every mark in found.marks {
    if mark is :changed(earlier, current, :letter_case) {
      ignore_case and earlier.kind == :word and current.kind == :word
    }
  }
}

// If the old target has a number that's nobody's counterpart, its numbers come back as they were,
// and no change to a number is passed off as done.
spec fn keeps_converted_numbers(found: Suggestion, formats: Formats?) -> Bool {
  old_numbers = repair.of_kind(found.pair.target, :number)
  are_all_found = every token in old_numbers {
    any value in found.pair.source { is_counterpart(token, value, formats) }
  }

  if are_all_found { return true }
  repair.of_kind(found.target, :number) == old_numbers and every mark in found.marks {
    if mark is :replaced(earlier, current, _) {
      earlier.kind != :number and current.kind != :number
    }
  }
}

spec fn keeps_values(found: Suggestion, formats: Formats?) -> Bool {
  every mark in found.marks {
    if mark is :replaced(earlier, current, at) {
      is_label =
        found.pair.target.get(at) == earlier and numbers.stated_in_target(earlier, formats) is none
      found.target.get(at) is some(written)
        and numbers.keeps_value(written, current, is_label, formats)
    }
  }
}

spec fn copies_nothing_misleading(found: Suggestion, formats: Formats?) -> Bool {
  every at, written in found.target {
    found.pair.target.get(at) is some(stored)
      and if written != stored and numbers.stated_in_target(stored, formats) is none {
        not numbers.stated_misleading(written, formats)
      }
  }
}

// If the old target has more different names than its source, its names come back as they were,
// and no change to a name is passed off as done.
spec fn keeps_extra_names(found: Suggestion) -> Bool {
  if different_names(found.pair.target) <= different_names(found.pair.source) { return true }
  repair.of_kind(found.target, :name) == repair.of_kind(found.pair.target, :name)
    and every mark in found.marks {
      if mark is :replaced(earlier, current, _) { earlier.kind != :name and current.kind != :name }
    }
}

// The tags, read in order, are either exactly the stored target's or exactly the sentence's.
spec fn has_whole_markup(found: Suggestion, sentence: [Token]) -> Bool {
  tags = repair.of_kind(found.target, :tag)
  tags == repair.of_kind(found.pair.target, :tag) or tags == repair.of_kind(sentence, :tag)
}

spec fn may_precede(first: Suggestion, second: Suggestion) -> Bool {
  first.score >= second.score
    and (second.score < 100 or first.matching_sides >= second.matching_sides)
}

// The most sides that any one of the pair's contexts has in common with the one that's asked with.
spec fn Details.most_sides(self, asked: Context) -> Int {
  if any stored, _ in @added_at { ranking.stated_sides(stored, asked) == 2 } { return 2 }
  Int(any stored, _ in @added_at { ranking.stated_sides(stored, asked) == 1 })
}

// The latest time that the pair was added with a context that has that many sides in common.
spec fn Details.latest_closest(self, asked: Context) -> Int {
  latest_with(@added_at.entry_list(), asked, @most_sides(asked))
}

spec fn latest_with(dated: [MapEntry<Context, Int>], asked: Context, sides: Int) -> Int {
  claim result >= 0
  claim every one in dated {
    if ranking.stated_sides(one.key, asked) == sides { one.value <= result }
  }

  claim result == 0 or any one in dated {
    ranking.stated_sides(one.key, asked) == sides and one.value == result
  }

  last = dated.last() else return 0
  before = latest_with(dated[..dated.size - 1], asked, sides)
  if ranking.stated_sides(last.key, asked) == sides { max(before, last.value) } else { before }
}

// What a stored pair is ranked by.
spec data Rank { score: Int, cost: Int, sides: Int, added_at: Int }

spec fn Details.rank(
  self,
  source: [Token],
  sentence: [Token],
  context: Context,
  ignore_case: Bool,
) -> Rank {
  Rank {
    score: ranking.stated_score(source, sentence, @most_sides(context), ignore_case),
    cost: letter_case.stated_cost(source, sentence, ignore_case),
    sides: @most_sides(context),
    added_at: @latest_closest(context),
  }
}

spec fn Rank.is_as_high_as(self, other: Rank) -> Bool {
  if @score != other.score { return @score > other.score }
  if @cost != other.cost { return @cost < other.cost }
  if @sides != other.sides { return @sides > other.sides }
  @added_at >= other.added_at
}

spec fn Memory.ranks_as_high(
  self,
  a: Pair,
  b: Pair,
  sentence: [Token],
  context: Context,
  ignore_case: Bool,
) -> Bool {
  @pairs.get(a) is some(of_a)
    and @pairs.get(b) is some(of_b)
    and of_a.rank(a.source, sentence, context, ignore_case)
      .is_as_high_as(of_b.rank(b.source, sentence, context, ignore_case))
}

spec fn score_at(
  pairs: Map<Pair, Details>,
  position: Int,
  sentence: [Token],
  context: Context,
  ignore_case: Bool,
) -> Int {
  require 0 <= position < pairs.size

  pairs.value_at(position).rank(pairs.key_at(position).source, sentence, context, ignore_case).score
}

spec fn is_measured(
  pairs: Map<Pair, Details>,
  candidate: Candidate,
  sentence: [Token],
  context: Context,
  ignore_case: Bool,
) -> Bool {
  if candidate.position >= pairs.size { return false }
  source = pairs.key_at(candidate.position).source
  details = pairs.value_at(candidate.position)
  candidate.fit.matching_sides == details.most_sides(context)
    and candidate.added_at == details.latest_closest(context)
    and candidate.fit.edit_cost == letter_case.stated_cost(source, sentence, ignore_case)
    and candidate.fit.score
      == ranking.stated_score(source, sentence, candidate.fit.matching_sides, ignore_case)
}

spec fn Details.is_listed(self, pair: Pair, dated: [(Int, Entry)]) -> Bool {
  every context, added_at in @added_at { dated.has((added_at, Entry { pair, context })) }
}
