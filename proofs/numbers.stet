// Why a number that's rewritten with another format's separators says the same.

part of numbers

proof fn code_points_decide_the_chars(text: Str, chars: [Char]) {
  require utf8_chars(text) == chars.map(c => Int(u32(c)))
  claim chars_of(text) == chars

  prove text.char_list() == chars_of(text)
}

pub proof fn carrying_keeps_the_value(
  written: Token,
  current: Token,
  counterpart: Token,
  formats: Formats?,
) {
  require is_carried(written, current, counterpart, formats)
  require fits(current, counterpart, formats)
  claim keeps_value(written, current, stated_in_target(counterpart, formats) is none, formats)

  if formats is some(both) and stated_in_target(counterpart, formats) is not none {
    rewriting_keeps_the_reading(both, chars_of(current.text), chars_of(written.text))
  }
}

// The two texts have their signs, digits and separators in the same places.
proof fn rewriting_keeps_the_reading(both: Formats, before: [Char], after: [Char]) {
  require both.is_rewriting(before, after)
  claim if both.source.stated_signed(before) is some(reading) {
    both.target.stated_signed(after) == reading
  }

  if before.size > 0 and before[0] is '+' | '-' {
    rewriting_keeps_the_digits(both, before[0], before[1..], after[1..])
  } else {
    // No separator is a sign, so rewriting can't add one.
    rewriting_keeps_the_digits(both, none, before, after)
  }
}

proof fn rewriting_keeps_the_digits(both: Formats, sign: Char?, before: [Char], after: [Char]) {
  require both.is_rewriting(before, after)
  claim if both.source.stated_unsigned(sign, before) is some(reading) {
    both.target.stated_unsigned(sign, after) == reading
  } by {
    point = before.find(both.source.decimal) else before.size
    rewriting_keeps_the_whole_part(both, before[..point], after[..point])
  }
}

proof fn rewriting_keeps_the_whole_part(both: Formats, before: [Char], after: [Char]) {
  require both.is_rewriting(before, after)
  require stated_digits(before) or stated_groups(before, both.source.group)
  claim if stated_digits(before) { after == before }
  claim if stated_groups(before, both.source.group) { stated_groups(after, both.target.group) }
  claim after.filter(c => c.is_digit()) == before.filter(c => c.is_digit())
  claim not after.has(both.target.decimal)

  if not stated_digits(before) {
    at = before.size - 4
    rewriting_keeps_the_whole_part(both, before[..at], after[..at])
    prove after[at + 1..] == before[at + 1..]
    prove after == after[..at] + [both.target.group] + before[at + 1..]
  }
}
