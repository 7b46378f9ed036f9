// Carries changed values over into an old target, and marks the differences that remain.
//
// That takes two passes. The first proposes to replace each changed value whose place in the target
// is clear. The second holds back the proposals that still aren't safe.

part proofs/repair

import ./alignment { Step }
import ./counterparts {
  OldPair, counterparts_in_target, is_counterpart, is_repeat, stated_converted_numbers,
  stated_extra_names, times_in_source,
}
import ./edits { stated_gap }
import ./letter_case {
  differ_only_in_case, is_change_of_case, stated_compared, stated_cost, stated_pairing,
}
import ./numbers { Formats, is_carried }
import ./tokens { Kind, Token }

// What became of one token of the old source, of the new sentence, or of one from each.
pub type Mark =
  | same(Token)
  | replaced(earlier: Token, current: Token, target_at: Size)
  | changed(earlier: Token, current: Token, reason: Reason)
  | removed(Token)
  | added(Token)

// Why a change wasn't carried over. If several apply, the first of them is given. The reasons not
// to propose a replacement come before the reasons to hold one back.
pub table Reason      | description: Str {
  letter_case         | "the words differ only in case, so the target's capitals may need to change"
  wording             | "it isn't a value changing to another of its kind"
  unclear_pairing     | "the sentences could be lined up in another way"
  repeated_in_source  | "the old source has that value more than once"
  missing_from_target | "the old target doesn't have that value"
  repeated_in_target  | "the old target has that value more than once"
  converted_numbers   | "the old target has a number that the old source doesn't"
  tags_differ         | "the target's tags wouldn't be the new sentence's, in the same order"
  number_format       | "the new number can't safely be written in the target's format"
  extra_names         | "the old target has more different names than the old source"
}

pub fn Mark.needs_human(self) -> Bool {
  claim result == not (self is :same(_) | :replaced(_, _, _))

  match self {
    :same(_) | :replaced(_, _, _) => false
    :changed(_, _, _) | :removed(_) | :added(_) => true
  }
}

// Returns marks that cover the old source and the new sentence, both in order.
pub fn marks_for(pair: OldPair, sentence: [Token], ignore_case: Bool) -> List<Mark> {
  claim covers(result, pair.source, sentence)
  claim every mark in result { is_safe(mark, pair) }
  claim follow_the_rules(result, pair, sentence, ignore_case)

  var marks = proposed_marks(pair, sentence, ignore_case)
  spec proposed = marks

  // Nothing says which tag closes which, so the sentence's is the only new markup that we trust.
  trial = repaired(pair, marks)
  doubts = Doubts {
    converted_numbers: pair.has_converted_numbers(),
    tags_differ: tags_of(trial) != tags_of(sentence),
    extra_names: pair.has_extra_names(),
  }

  hold_back(edit marks, doubts, pair)

  proof holding_back_keeps_the_edits(proposed, marks, pair.source, sentence, ignore_case)
  proof holding_back_keeps_the_proposals(proposed, marks)
  proof repair_makes_the_proposals(trial, proposed, pair, sentence)
  proof other_kinds_are_ignored(
    :tag,
    trial,
    pair.target.map(token => unless_held_back(token, marks)),
  )
  marks
}

// Returns the marks as they are before anything is held back, so each :replaced is just a proposal.
fn proposed_marks(pair: OldPair, sentence: [Token], ignore_case: Bool) -> List<Mark> {
  claim covers(result, pair.source, sentence)
  claim every mark in result { is_placed(mark, pair) }
  claim are_right(result, none, pair, sentence, ignore_case)

  steps = alignment.align(pair.source, sentence, ignore_case)
  var marks = List<Mark>()
  for at, step in steps {
    invariant marks.flat_map(earlier_part) == steps[..at].flat_map(alignment.earlier_part)
    invariant marks.flat_map(current_part) == steps[..at].flat_map(alignment.current_part)
    invariant marks.sum(mark => mark_cost(mark, ignore_case))
      == steps[..at].sum(one => alignment.step_cost(one, ignore_case))
    invariant every k in 0..marks.size {
      is_right(
        marks[k],
        is_certain_after(marks[..k], pair.source, sentence, ignore_case),
        none,
        pair,
        ignore_case,
      )
    }

    marks.push(mark_for(step, pair, ignore_case))
  }

  marks
}

fn mark_for(step: Step, pair: OldPair, ignore_case: Bool) -> Mark {
  match step {
    :removed(token) => :removed(token)
    :added(token) => :added(token)
    :paired(earlier, current, is_certain) =>
      mark_pairing(earlier, current, is_certain, pair, ignore_case)
  }
}

fn mark_pairing(
  earlier: Token,
  current: Token,
  is_certain: Bool,
  pair: OldPair,
  ignore_case: Bool,
) -> Mark {
  claim is_placed(result, pair)
  claim if pair.source.has(earlier) { is_right(result, is_certain, none, pair, ignore_case) }
  claim (result is :replaced(_, _, _))
    == (is_certain and earlier != current and is_unambiguous(earlier, current, pair))

  if earlier == current { return :same(earlier) }
  if ignore_case and is_change_of_case(earlier, current) {
    return :changed(earlier, current, :letter_case)
  }

  if not earlier.is_replaceable_by(current) { return :changed(earlier, current, :wording) }
  if not is_certain { return :changed(earlier, current, :unclear_pairing) }
  if pair.count_in_source(earlier) != 1 { return :changed(earlier, current, :repeated_in_source) }

  at = pair.find_counterpart(earlier) else return :changed(earlier, current, :missing_from_target)
  if pair.count_counterparts(earlier) > 1 { return :changed(earlier, current, :repeated_in_target) }
  :replaced(earlier, current, at)
}

fn tags_of(tokens: [Token]) -> List<Token> { tokens.filter(token => token.kind == :tag) }

// Each of these holds back a whole kind of value.
data Doubts { converted_numbers: Bool, tags_differ: Bool, extra_names: Bool }

// Leaves a proposal for a person if there's a reason to hold it back.
fn hold_back(edit marks: List<Mark>, doubts: Doubts, pair: OldPair) {
  proved require every mark in marks { is_placed(mark, pair) }
  claim marks.size == (old marks).size
  claim every at, mark in old marks {
    marks[at]
      == if mark is :replaced(a, b, _)
          and stated_reason_to_hold_back(a, b, doubts, pair) is some(reason) {
            :changed(a, b, reason)
          } else {
            mark
          }
  }

  claim every mark in marks { is_safe(mark, pair) }

  for edit mark in marks {
    if mark is :replaced(earlier, current, at)
        and reason_to_hold_back(current, pair.target[at], doubts, pair.formats) is some(reason) {
      mark = :changed(earlier, current, reason)
    }
  }
}

fn reason_to_hold_back(
  current: Token,
  counterpart: Token,
  doubts: Doubts,
  formats: Formats?,
) -> Reason? {
  if current.kind == :number and doubts.converted_numbers { return :converted_numbers }
  if current.kind == :tag and doubts.tags_differ { return :tags_differ }
  if not numbers.can_carry(current, counterpart, formats) { return :number_format }
  if current.kind == :name and doubts.extra_names { return :extra_names }
  none
}

// Returns the target with the marks' replacements made. Their positions were all found in the old
// target, so two values can trade places.
pub fn repaired(pair: OldPair, marks: [Mark]) -> List<Token> {
  proved require every mark in marks {
    if mark is :replaced(_, _, at) { at < pair.target.size }
  }

  claim is_repair(result, pair, marks)

  var tokens = copy pair.target
  for mark in marks {
    if mark is :replaced(_, current, at) {
      tokens[at] = numbers.carried(current, pair.target[at], pair.formats)
    }
  }

  tokens
}

// Both sentences can be read back from the marks, so no difference goes unreported.
pub spec fn covers(marks: [Mark], source: [Token], sentence: [Token]) -> Bool {
  marks.flat_map(earlier_part) == source and marks.flat_map(current_part) == sentence
}

spec fn earlier_part(mark: Mark) -> [Token] {
  match mark {
    :same(token) | :replaced(token, _, _) | :changed(token, _, _) | :removed(token) => [token]
    :added(_) => []
  }
}

spec fn current_part(mark: Mark) -> [Token] {
  match mark {
    :same(token) | :replaced(_, token, _) | :changed(_, token, _) | :added(token) => [token]
    :removed(_) => []
  }
}

pub spec fn follow_the_rules(
  marks: [Mark],
  pair: OldPair,
  sentence: [Token],
  ignore_case: Bool,
) -> Bool {
  doubts = Doubts {
    converted_numbers: stated_converted_numbers(pair),
    tags_differ: of_kind(pair.target.map(token => unless_held_back(token, marks)), :tag)
      != of_kind(sentence, :tag),
    extra_names: stated_extra_names(pair),
  }

  are_right(marks, doubts, pair, sentence, ignore_case)
}

// What a token of the target would become if every proposal were carried out.
spec fn unless_held_back(token: Token, marks: [Mark]) -> Token {
  claim (any mark in marks { proposal(mark, token) == result })
    or (result == token and every mark in marks { proposal(mark, token) is none })

  last = marks.last() else return token
  proposal(last, token) else unless_held_back(token, marks[..marks.size - 1])
}

// The token's new value, if this mark replaces it, or would if it weren't held back.
spec fn proposal(mark: Mark, token: Token) -> Token? {
  match mark {
    :replaced(a, b, _) if a == token => b
    :changed(a, b, reason) if a == token and holds_back(reason) => b
    else => none
  }
}

spec fn holds_back(reason: Reason) -> Bool {
  reason is :converted_numbers | :tags_differ | :number_format | :extra_names
}

pub spec fn of_kind(tokens: [Token], kind: Kind) -> [Token] {
  tokens.filter(token => token.kind == kind)
}

// The marks are a cheapest way of editing the source into the sentence, and each is the right one
// for its tokens. Pass none for the doubts to judge marks before anything is held back.
spec fn are_right(
  marks: [Mark],
  doubts: Doubts?,
  pair: OldPair,
  sentence: [Token],
  ignore_case: Bool,
) -> Bool {
  marks.sum(mark => mark_cost(mark, ignore_case)) == stated_cost(pair.source, sentence, ignore_case)
    and every at in 0..marks.size {
      is_right(
        marks[at],
        is_certain_after(marks[..at], pair.source, sentence, ignore_case),
        doubts,
        pair,
        ignore_case,
      )
    }
}

spec fn mark_cost(mark: Mark, ignore_case: Bool) -> Int {
  match mark {
    :same(_) => 0
    :replaced(earlier, current, _) | :changed(earlier, current, _) =>
      stated_pairing(earlier, current, ignore_case)
    :removed(token) | :added(token) => stated_gap(token)
  }
}

// Whether every cheapest alignment pairs the two tokens that follow these marks.
spec fn is_certain_after(
  marks: [Mark],
  source: [Token],
  sentence: [Token],
  ignore_case: Bool,
) -> Bool {
  (p, q) = (marks.flat_map(earlier_part).size, marks.flat_map(current_part).size)
  (a, b) = (stated_compared(source, ignore_case), stated_compared(sentence, ignore_case))
  alignment.always_pairs(a, b, 0, 0, p, q)
}

// A change is carried over exactly when there's no reason not to, and otherwise gives the first.
spec fn is_right(
  mark: Mark,
  is_certain: Bool,
  doubts: Doubts?,
  pair: OldPair,
  ignore_case: Bool,
) -> Bool {
  match mark {
    :replaced(a, b, _) =>
      a != b and first_reason(a, b, is_certain, doubts, pair, ignore_case) is none
    :changed(a, b, reason) =>
      a != b and first_reason(a, b, is_certain, doubts, pair, ignore_case) == reason
    :same(_) | :removed(_) | :added(_) => true
  }
}

spec fn first_reason(
  earlier: Token,
  current: Token,
  is_certain: Bool,
  doubts: Doubts?,
  pair: OldPair,
  ignore_case: Bool,
) -> Reason? {
  if ignore_case and differ_only_in_case(earlier, current) { return :letter_case }
  if earlier.kind == :word or current.kind != earlier.kind { return :wording }
  if not is_certain { return :unclear_pairing }
  if times_in_source(pair, earlier) > 1 { return :repeated_in_source }
  if counterparts_in_target(pair, earlier) == 0 { return :missing_from_target }
  if counterparts_in_target(pair, earlier) > 1 { return :repeated_in_target }
  stated_reason_to_hold_back(earlier, current, try doubts, pair)
}

spec fn stated_reason_to_hold_back(
  earlier: Token,
  current: Token,
  doubts: Doubts,
  pair: OldPair,
) -> Reason? {
  if earlier.kind == :number and doubts.converted_numbers { return :converted_numbers }
  if earlier.kind == :tag and doubts.tags_differ { return :tags_differ }
  has_a_place = any token in pair.target {
    is_counterpart(token, earlier, pair.formats) and numbers.fits(current, token, pair.formats)
  }

  if not has_a_place { return :number_format }
  if earlier.kind == :name and doubts.extra_names { return :extra_names }
  none
}

// If the mark is a replacement, it's in its place, and the new value fits there.
pub spec fn is_safe(mark: Mark, pair: OldPair) -> Bool {
  is_placed(mark, pair)
    and if mark is :replaced(_, current, at) {
      numbers.fits(current, pair.target[at], pair.formats)
    }
}

// If the mark is a replacement, it's unambiguous, and it points at the old value's counterpart.
spec fn is_placed(mark: Mark, pair: OldPair) -> Bool {
  if mark is :replaced(earlier, current, at) {
    is_unambiguous(earlier, current, pair)
      and at < pair.target.size
      and is_counterpart(pair.target[at], earlier, pair.formats)
  } else {
    true
  }
}

spec fn is_unambiguous(earlier: Token, current: Token, pair: OldPair) -> Bool {
  earlier.kind != :word
    and current.kind == earlier.kind
    and times_in_source(pair, earlier) == 1
    and counterparts_in_target(pair, earlier) == 1
}

// A position that a mark replaces has the new value, and every other position is untouched.
pub spec fn is_repair(tokens: [Token], pair: OldPair, marks: [Mark]) -> Bool {
  tokens.size == pair.target.size and every position in 0..pair.target.size {
    if any mark in marks { mark is :replaced(_, _, at) and at == position } {
      any mark in marks {
        mark is :replaced(_, current, at)
          and at == position
          and is_carried(tokens[position], current, pair.target[position], pair.formats)
      }
    } else {
      tokens[position] == pair.target[position]
    }
  }
}

// Nobody is told that a value was carried over when the target doesn't have it.
pub spec fn has_new_values(tokens: [Token], pair: OldPair, marks: [Mark]) -> Bool {
  every mark in marks {
    if mark is :replaced(_, current, at) {
      at < tokens.size
        and at < pair.target.size
        and is_carried(tokens[at], current, pair.target[at], pair.formats)
    }
  }
}

pub spec fn keeps_unchanged(tokens: [Token], pair: OldPair, marks: [Mark]) -> Bool {
  every mark in marks {
    every at, token in pair.target {
      if mark is :same(value) and is_counterpart(token, value, pair.formats) {
        tokens.get(at) == token
      }
    }
  }
}
