// What follows from marks that keep the rules.

part of repair

// Two marks that replaced one position would have the same old value, which the source has once.
pub proof fn replacements_never_collide(marks: [Mark], pair: OldPair, sentence: [Token]) {
  require covers(marks, pair.source, sentence), every mark in marks { is_placed(mark, pair) }
  claim every j in 0..marks.size {
    every i in 0..j { not collide(marks[i], marks[j]) }
  }

  prove every j in 0..marks.size {
    every i in 0..j { not collide(marks[i], marks[j]) }
  } by {
    if marks[j] is :replaced(value, _, _) {
      prove marks == marks[..j] + [marks[j]] + marks[j + 1..]
      prove pair.source
        == marks[..j].flat_map(earlier_part) + [value] + marks[j + 1..].flat_map(earlier_part)
      prove marks[..j].flat_map(earlier_part).count(token => is_repeat(token, value, pair.formats))
        == 0
      prove every mark in marks[..j] {
        every token in earlier_part(mark) { not is_repeat(token, value, pair.formats) }
      }
    }
  }
}

// Two values that shared a counterpart would repeat each other, so neither would be replaced.
pub proof fn unchanged_values_are_kept(
  tokens: [Token],
  marks: [Mark],
  pair: OldPair,
  sentence: [Token],
) {
  require covers(marks, pair.source, sentence), is_repair(tokens, pair, marks)
  require every mark in marks { is_safe(mark, pair) }
  claim keeps_unchanged(tokens, pair, marks)

  prove every j in 0..marks.size {
    every mark in marks {
      not (marks[j] is :replaced(value, _, _)
        and mark is :same(other)
        and is_repeat(other, value, pair.formats))
    }
  } by {
    if marks[j] is :replaced(value, _, _) {
      prove pair.source
        == marks[..j].flat_map(earlier_part) + [value] + marks[j + 1..].flat_map(earlier_part)
      absent_value_is_not_marked_same(marks[..j], value, pair.formats)
      absent_value_is_not_marked_same(marks[j + 1..], value, pair.formats)
    }
  }
}

proof fn absent_value_is_not_marked_same(marks: [Mark], value: Token, formats: Formats?) {
  require marks.flat_map(earlier_part).count(token => is_repeat(token, value, formats)) == 0
  claim every mark in marks {
    if mark is :same(other) { not is_repeat(other, value, formats) }
  }

  if marks.size > 0 {
    absent_value_is_not_marked_same(marks[..marks.size - 1], value, formats)
  }
}

spec fn collide(a: Mark, b: Mark) -> Bool {
  a is :replaced(_, _, a_at) and b is :replaced(_, _, b_at) and a_at == b_at
}

pub proof fn identical_sentences_have_no_differences(
  marks: [Mark],
  pair: OldPair,
  sentence: [Token],
  ignore_case: Bool,
) {
  require covers(marks, pair.source, sentence)
  require follow_the_rules(marks, pair, sentence, ignore_case)
  claim if pair.source == sentence {
    every mark in marks { mark is :same(_) }
  } by {
    prove every mark in marks { mark_cost(mark, ignore_case) == 0 }
    pairings_keep_in_step(marks)
  }
}

// A change of case is free, but without a gap no word of a sentence can be paired with another.
proof fn pairings_keep_in_step(marks: [Mark]) {
  require every mark in marks { mark is not :removed(_) | :added(_) }
  require marks.flat_map(earlier_part) == marks.flat_map(current_part)
  claim every mark in marks { earlier_part(mark) == current_part(mark) }

  if marks.first() is some(first) {
    prove marks == [first] + marks[1..]
    pairings_keep_in_step(marks[1..])
  }
}

// Marks that differ only in what's held back line the sentences up in the same way.
proof fn holding_back_keeps_the_edits(
  before: [Mark],
  after: [Mark],
  source: [Token],
  sentence: [Token],
  ignore_case: Bool,
) {
  require after.size == before.size
  require every at in 0..before.size { is_same_edit(before[at], after[at], ignore_case) }
  claim covers(after, source, sentence) == covers(before, source, sentence)
  claim after.sum(mark => mark_cost(mark, ignore_case))
    == before.sum(mark => mark_cost(mark, ignore_case))
  claim every at in 0..before.size {
    is_certain_after(after[..at], source, sentence, ignore_case)
      == is_certain_after(before[..at], source, sentence, ignore_case)
  } by {
    // Certainty depends only on how far the marks have come in each sentence.
    flat_map_same(before[..at], earlier_part, after[..at], earlier_part)
    flat_map_same(before[..at], current_part, after[..at], current_part)  // And in the new one.
  }

  flat_map_same(before, earlier_part, after, earlier_part)
  flat_map_same(before, current_part, after, current_part)
}

spec fn is_same_edit(a: Mark, b: Mark, ignore_case: Bool) -> Bool {
  earlier_part(a) == earlier_part(b)
    and current_part(a) == current_part(b)
    and mark_cost(a, ignore_case) == mark_cost(b, ignore_case)
}

proof fn holding_back_keeps_the_proposals(before: [Mark], after: [Mark]) {
  require after.size == before.size
  require every at in 0..before.size {
    every token: Token { proposal(after[at], token) == proposal(before[at], token) }
  }

  claim every token: Token {
    unless_held_back(token, after) == unless_held_back(token, before)
  }

  if before.size > 0 {
    holding_back_keeps_the_proposals(before[..before.size - 1], after[..after.size - 1])
  }
}

// A repair goes by position and a proposal by value. They agree, as the target has that value once.
// Only a number may be spelled in another way there.
proof fn repair_makes_the_proposals(
  tokens: [Token],
  marks: [Mark],
  pair: OldPair,
  sentence: [Token],
) {
  require covers(marks, pair.source, sentence), every mark in marks { is_placed(mark, pair) }
  require is_repair(tokens, pair, marks)
  claim every at in 0..pair.target.size {
    if pair.target[at].kind == :number and pair.formats is not none {
      tokens[at].kind == :number
    } else {
      is_held_back(pair.target[at], marks) or tokens[at] == unless_held_back(pair.target[at], marks)
    }
  }

  replacements_never_collide(marks, pair, sentence)
}

spec fn is_held_back(token: Token, marks: [Mark]) -> Bool {
  any mark in marks {
    mark is :changed(a, _, reason) and a == token and holds_back(reason)
  }
}

// If one tag is replaced, none was held back, and holding back another value changes no tag.
pub proof fn replaced_tags_match_the_sentence(
  tokens: [Token],
  marks: [Mark],
  pair: OldPair,
  sentence: [Token],
  ignore_case: Bool,
) {
  require covers(marks, pair.source, sentence), every mark in marks { is_safe(mark, pair) }
  require is_repair(tokens, pair, marks), follow_the_rules(marks, pair, sentence, ignore_case)
  claim if replaces_any(marks, :tag) { of_kind(tokens, :tag) == of_kind(sentence, :tag) } by {
    trial = pair.target.map(token => unless_held_back(token, marks))
    prove every mark in marks {
      if mark is :changed(a, _, :number_format) { a.kind == :number }
    } by {
      if mark is :changed(a, b, :number_format) { other_values_always_fit(a, b, pair) }
    }

    prove every mark in marks {
      if mark is :changed(a, b, reason) and holds_back(reason) {
        a.kind != :tag and b.kind == a.kind
      }
    }

    repair_makes_the_proposals(tokens, marks, pair, sentence)
    other_kinds_are_ignored(:tag, tokens, trial)
  }
}

proof fn other_values_always_fit(earlier: Token, current: Token, pair: OldPair) {
  claim if earlier.kind != :number
      and current.kind != :number
      and counterparts_in_target(pair, earlier) > 0 {
    any token in pair.target {
      is_counterpart(token, earlier, pair.formats) and numbers.fits(current, token, pair.formats)
    }
  }
}

pub proof fn replaced_values_are_kept(tokens: [Token], marks: [Mark], pair: OldPair) {
  require has_new_values(tokens, pair, marks)
  require every mark in marks { is_safe(mark, pair) }
  claim every mark in marks {
    if mark is :replaced(earlier, current, at) {
      is_label =
        pair.target[at] == earlier and numbers.stated_in_target(earlier, pair.formats) is none
      numbers.keeps_value(tokens[at], current, is_label, pair.formats)
    }
  } by {
    if mark is :replaced(_, current, at) {
      numbers.carrying_keeps_the_value(tokens[at], current, pair.target[at], pair.formats)
    }
  }
}

spec fn replaces_any(marks: [Mark], kind: Kind) -> Bool {
  any mark in marks { mark is :replaced(earlier, _, _) and earlier.kind == kind }
}

// If no value of a kind is replaced, the target has the same ones as before.
pub proof fn unreplaced_kind_is_kept(kind: Kind, tokens: [Token], marks: [Mark], pair: OldPair) {
  require is_repair(tokens, pair, marks), every mark in marks { is_safe(mark, pair) }
  claim if not replaces_any(marks, kind) {
    of_kind(tokens, kind) == of_kind(pair.target, kind)
  } by {
    other_kinds_are_ignored(kind, tokens, pair.target)
  }
}

proof fn other_kinds_are_ignored(kind: Kind, a: [Token], b: [Token]) {
  require a.size == b.size
  require every at in 0..a.size {
    a[at] == b[at] or (a[at].kind != kind and b[at].kind != kind)
  }

  claim of_kind(a, kind) == of_kind(b, kind)

  if a.size > 0 {
    other_kinds_are_ignored(kind, a[..a.size - 1], b[..b.size - 1])
  }
}
