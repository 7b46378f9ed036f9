// The two steps of a lookup: ranking the stored pairs, and making a suggestion of each of the best.

part of transmem

// A stored pair that's close enough to be suggested.
type Candidate { position: Size, fit: Fit, added_at: Int } where added_at >= 0

// It's given just the memory's pairs, so that the formats can't change its result.
fn ranked_candidates(pairs: Map<Pair, Details>, query: Query, min_score: Score) -> List<Candidate> {
  proved require every pair, details in pairs { details.source_sketch.sentence == pair.source }
  proved require every _, details in pairs {
    every _, added_at in details.added_at { added_at >= 0 }
  }

  claim every candidate in result { is_measured(pairs, candidate, query) }
  claim every candidate in result { candidate.fit.score >= min_score }
  claim result.all_distinct(candidate => candidate.position)
  claim every j in 0..result.size {
    every i in 0..j {
      (result[i].fit.sort_key(), -result[i].added_at)
        <= (result[j].fit.sort_key(), -result[j].added_at)
    }
  }

  claim every position in 0..pairs.size {
    if score_at(pairs, position, query) >= min_score {
      any candidate in result { candidate.position == position }
    }
  }

  var candidates = List<Candidate>()
  for position in 0..pairs.size {
    invariant every passed in 0..position {
      if score_at(pairs, passed, query) >= min_score {
        any candidate in candidates { candidate.position == passed }
      }
    }

    details = pairs.value_at(position)
    if ranking.best_possible_score(details.source_sketch, query.sketch) < min_score { continue }
    (sides, added_at) = details.closest_to(query.context)
    fit = ranking.fit(pairs.key_at(position).source, query, sides)
    if fit.score >= min_score { candidates.push(Candidate { position, fit, added_at }) }
  }

  candidates.sort_by(candidate => (candidate.fit.sort_key(), -candidate.added_at))
  candidates
}

fn suggestion(pair: Pair, fit: Fit, query: Query, formats: Formats?) -> Suggestion {
  proved require fit.score
    == ranking.stated_score(pair.source, query.sentence, fit.matching_sides, query.ignore_case)
  claim is_faithful(result, query, formats)
  claim if result.score == 100 { is_as_stored(result) }
  claim marks_case_only_in_words(result, query.ignore_case)
  claim keeps_converted_numbers(result, formats)
  claim keeps_values(result, formats)
  claim copies_nothing_misleading(result, formats)
  claim keeps_extra_names(result)
  claim has_whole_markup(result, query.sentence)
  claim keeps_unchanged_values(result, formats)
  claim result.pair == pair
  claim result.score == fit.score and result.matching_sides == fit.matching_sides

  old_pair = OldPair(pair.source, pair.target, formats)
  marks = repair.marks_for(old_pair, query.sentence, query.ignore_case)
  target = repair.repaired(old_pair, marks)
  proof repair.replacements_never_collide(marks, old_pair, query.sentence)
  proof repair.identical_sentences_have_no_differences(
    marks, old_pair, query.sentence, query.ignore_case,
  )
  proof repair.unreplaced_kind_is_kept(:number, target, marks, old_pair)
  proof repair.unreplaced_kind_is_kept(:name, target, marks, old_pair)

  // Either no tag is replaced, or they all come out as the sentence's.
  proof repair.unreplaced_kind_is_kept(:tag, target, marks, old_pair)
  proof repair.replaced_tags_match_the_sentence(
    target, marks, old_pair, query.sentence, query.ignore_case,
  )

  proof repair.replaced_values_are_kept(target, marks, old_pair)
  proof repair.unchanged_values_are_kept(target, marks, old_pair, query.sentence)
  Suggestion { pair, score: fit.score, matching_sides: fit.matching_sides, target, marks }
}

// What a stored pair is ranked by.
spec data Rank { score: Int, cost: Int, sides: Int, added_at: Int }

spec fn Details.rank(self, source: [Token], query: Query) -> Rank {
  sides = @most_sides(query.context)
  Rank {
    score: ranking.stated_score(source, query.sentence, sides, query.ignore_case),
    cost: letter_case.stated_cost(source, query.sentence, query.ignore_case),
    sides,
    added_at: @latest_closest(query.context),
  }
}

spec fn Rank.is_as_high_as(self, other: Rank) -> Bool {
  if @score != other.score { return @score > other.score }
  if @cost != other.cost { return @cost < other.cost }
  if @sides != other.sides { return @sides > other.sides }
  @added_at >= other.added_at
}

spec fn Memory.ranks_as_high(self, a: Pair, b: Pair, query: Query) -> Bool {
  @pairs.get(a) is some(of_a)
    and @pairs.get(b) is some(of_b)
    and of_a.rank(a.source, query).is_as_high_as(of_b.rank(b.source, query))
}

spec fn score_at(pairs: Map<Pair, Details>, position: Int, query: Query) -> Int {
  require 0 <= position < pairs.size

  pairs.value_at(position).rank(pairs.key_at(position).source, query).score
}

// The candidate has the rank of the pair at its position.
spec fn is_measured(pairs: Map<Pair, Details>, candidate: Candidate, query: Query) -> Bool {
  if candidate.position >= pairs.size { return false }
  rank = pairs.value_at(candidate.position).rank(pairs.key_at(candidate.position).source, query)
  candidate.fit.score == rank.score
    and candidate.fit.edit_cost == rank.cost
    and candidate.fit.matching_sides == rank.sides
    and candidate.added_at == rank.added_at
}
