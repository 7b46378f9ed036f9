// What follows from marks that keep the rules.

part of repair

// Two marks that replaced one position would have the same old value, which the source has once.
pub proof fn replacements_never_collide(
  marks: [Mark],
  source: [Token],
  target: [Token],
  sentence: [Token],
) {
  require covers(marks, source, sentence), every mark in marks { is_safe(mark, source, target) }
  claim every j in 0..marks.size {
    every i in 0..j { not collide(marks[i], marks[j]) }
  }

  prove every j in 0..marks.size {
    every i in 0..j { not collide(marks[i], marks[j]) }
  } by {
    if marks[j] is :replaced(value, _, _) {
      prove marks == marks[..j] + [marks[j]] + marks[j + 1..]
      prove source
        == marks[..j].flat_map(earlier_part) + [value] + marks[j + 1..].flat_map(earlier_part)
      prove marks[..j].flat_map(earlier_part).count(token => token == value) == 0
      prove every mark in marks[..j] { not earlier_part(mark).has(value) }
    }
  }
}

spec fn collide(a: Mark, b: Mark) -> Bool {
  a is :replaced(_, _, a_at) and b is :replaced(_, _, b_at) and a_at == b_at
}

pub proof fn identical_sentences_have_no_differences(
  marks: [Mark],
  source: [Token],
  target: [Token],
  sentence: [Token],
) {
  require follow_the_rules(marks, source, target, sentence)
  claim if source == sentence {
    every mark in marks { mark is :same(_) }
  }

  prove every mark in marks { mark_cost(mark) >= 0 }
}

// Marks that differ only in what's held back line the sentences up in the same way.
proof fn holding_back_keeps_the_edits(
  before: [Mark],
  after: [Mark],
  source: [Token],
  sentence: [Token],
) {
  require after.size == before.size
  require every at in 0..before.size { is_same_edit(before[at], after[at]) }
  claim covers(after, source, sentence) == covers(before, source, sentence)
  claim after.sum(mark_cost) == before.sum(mark_cost)
  claim every at in 0..before.size {
    is_certain_after(after[..at], source, sentence)
      == is_certain_after(before[..at], source, sentence)
  } by {
    flat_map_same(before[..at], earlier_part, after[..at], earlier_part)
    flat_map_same(before[..at], current_part, after[..at], current_part)
  }

  flat_map_same(before, earlier_part, after, earlier_part)
  flat_map_same(before, current_part, after, current_part)
}

spec fn is_same_edit(a: Mark, b: Mark) -> Bool {
  earlier_part(a) == earlier_part(b)
    and current_part(a) == current_part(b)
    and mark_cost(a) == mark_cost(b)
}
