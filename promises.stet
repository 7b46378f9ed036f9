// What `suggest` promises of each suggestion, and how two lookups compare. None of this ever runs.

part of transmem

spec fn is_faithful(found: Suggestion, query: Query, formats: Formats?) -> Bool {
  pair = OldPair(found.pair.source, found.pair.target, formats)
  (found.score == 100) == (pair.source == query.sentence)
    and found.score
      == ranking.stated_score(pair.source, query.sentence, found.matching_sides, query.ignore_case)
    and repair.covers(found.marks, pair.source, query.sentence)
    and (every mark in found.marks { repair.is_safe(mark, pair) })
    and repair.follow_the_rules(found.marks, pair, query.sentence, query.ignore_case)
    and repair.is_repair(found.target, pair, found.marks)
    and repair.has_new_values(found.target, pair, found.marks)
}

spec fn is_as_stored(found: Suggestion) -> Bool {
  found.target == found.pair.target and every mark in found.marks { mark is :same(_) }
}

spec fn marks_case_only_in_words(found: Suggestion, ignore_case: Bool) -> Bool {
  every mark in found.marks {
    if mark is :changed(earlier, current, :letter_case) {
      ignore_case and earlier.kind == :word and current.kind == :word
    }
  }
}

// If the old target has a number that's nobody's counterpart, its numbers are left alone.
spec fn keeps_converted_numbers(found: Suggestion, formats: Formats?) -> Bool {
  are_all_found = every token in repair.of_kind(found.pair.target, :number) {
    any value in found.pair.source { is_counterpart(token, value, formats) }
  }

  are_all_found or leaves_alone(found, :number)
}

// If the old target has more different names than its source, its names are left alone.
spec fn keeps_extra_names(found: Suggestion) -> Bool {
  different_names(found.pair.target) <= different_names(found.pair.source)
    or leaves_alone(found, :name)
}

// The target's values of this kind come back as they were, and no change to one is passed off as
// done.
spec fn leaves_alone(found: Suggestion, kind: Kind) -> Bool {
  repair.of_kind(found.target, kind) == repair.of_kind(found.pair.target, kind)
    and every mark in found.marks {
      if mark is :replaced(earlier, current, _) { earlier.kind != kind and current.kind != kind }
    }
}

spec fn keeps_values(found: Suggestion, formats: Formats?) -> Bool {
  every mark in found.marks {
    if mark is :replaced(earlier, current, at) {
      is_label =
        found.pair.target.get(at) == earlier and numbers.stated_in_target(earlier, formats) is none
      found.target.get(at) is some(written)
        and numbers.keeps_value(written, current, is_label, formats)
    }
  }
}

spec fn copies_nothing_misleading(found: Suggestion, formats: Formats?) -> Bool {
  every at, written in found.target {
    found.pair.target.get(at) is some(stored)
      and if written != stored and numbers.stated_in_target(stored, formats) is none {
        not numbers.stated_misleading(written, formats)
      }
  }
}

spec fn keeps_unchanged_values(found: Suggestion, formats: Formats?) -> Bool {
  pair = OldPair(found.pair.source, found.pair.target, formats)
  repair.keeps_unchanged(found.target, pair, found.marks)
}

// The tags, read in order, are either exactly the stored target's or exactly the sentence's.
spec fn has_whole_markup(found: Suggestion, sentence: [Token]) -> Bool {
  tags = repair.of_kind(found.target, :tag)
  tags == repair.of_kind(found.pair.target, :tag) or tags == repair.of_kind(sentence, :tag)
}

// Two memories that differ only in their formats, as before and after `set_formats`, suggest the
// same pairs in the same order, with the same scores.
pub proof fn formats_never_change_the_ranking(
  a: Memory,
  b: Memory,
  sentence: [Token],
  context: Context,
  min_score: Score,
  limit: Size,
) {
  require identical(a.pairs, b.pairs)
  claim ranking_of(a.suggest(sentence, context, min_score, limit))
    == ranking_of(b.suggest(sentence, context, min_score, limit))
  claim ranking_of(a.suggest(sentence, context, min_score, limit, ignore_case: true))
    == ranking_of(b.suggest(sentence, context, min_score, limit, ignore_case: true))
}

spec fn ranking_of(suggestions: [Suggestion]) -> [(Pair, Int)] {
  suggestions.map(found => (found.pair, found.score))
}

// A pair that's suggested when case counts scores at least as much when it's ignored. It's only
// lost if the list fills up with others that do.
pub proof fn ignoring_case_never_lowers_a_score(
  memory: Memory,
  sentence: [Token],
  context: Context,
  min_score: Score,
  limit: Size,
) {
  spec counting = memory.suggest(sentence, context, min_score, limit)
  spec ignoring = memory.suggest(sentence, context, min_score, limit, ignore_case: true)

  claim every before in counting {
    every after in ignoring {
      if after.pair == before.pair { after.score >= before.score }
    }
  } by {
    ranking.ignoring_case_never_scores_less(before.pair.source, sentence, before.matching_sides)
  }

  claim every before in counting {
    (any after in ignoring { after.pair == before.pair })
      or (ignoring.size == limit and every after in ignoring { after.score >= before.score })
  } by {
    ranking.ignoring_case_never_scores_less(before.pair.source, sentence, before.matching_sides)
    asked = Query(sentence, context, ignore_case: true)
    prove memory.pairs.get(before.pair) is some(details)
      and details.rank(before.pair.source, asked).score >= before.score >= min_score
    prove every after in ignoring {
      if memory.ranks_as_high(after.pair, before.pair, asked) { after.score >= before.score }
    }
  }
}
