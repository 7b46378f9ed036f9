// How a language writes its numbers, and what a number says in it.
//
// The decimal and group characters are called separators, since a `Mark` is what became of a token.
// The errors that callers see call them marks, and are left so for those who match on them.

part proofs/numbers

import bytes { Bytes }
import json { Json }
import ./tokens { Token }

pub type NumberFormat { pub readonly decimal: Char, pub readonly group: Char }
  claim @decimal is not '0'..='9' | '+' | '-', "the decimal mark can't be a digit or a sign"
  claim @group is not '0'..='9' | '+' | '-', "the group mark can't be a digit or a sign"
  claim @decimal != @group, "the two marks must differ"

pub NumberFormat is Json, Bytes

// The formats of a memory's sources and of its targets.
pub data Formats { source: NumberFormat, target: NumberFormat }

pub table FormatError | description: Str {
  not_one_code_point  | "a mark must be one Unicode code point"
  digit_or_sign       | "a mark can't be a digit or a sign"
  same_marks          | "the two marks must differ"
}

pub fn NumberFormat.new(decimal: Str, group: Str) -> NumberFormat fails FormatError {
  claim never panics
  claim succeeds
    == (is_separator(decimal) and is_separator(group) and chars_of(decimal) != chars_of(group))
  claim if succeeds {
    chars_of(decimal) == [result.decimal] and chars_of(group) == [result.group]
  }

  (decimal_separator, group_separator) = (separator_of(decimal), separator_of(group))
  if decimal_separator == group_separator { fail :same_marks }
  NumberFormat { decimal: decimal_separator, group: group_separator }
}

fn separator_of(text: Str) -> Char {
  [separator] = text.char_list() else fail FormatError.not_one_code_point
  if separator.is_digit() or separator is '+' | '-' { fail FormatError.digit_or_sign }
  separator
}

// What a number says: its written sign, and its digits before and after the decimal separator.
// Numbers read alike if these are equal. The digits are kept as they are, since zeros count.
pub data Reading { sign: Char?, whole: List<Char>, fraction: List<Char> }

// Returns none unless the token is a number, and all of its text is in this format.
fn NumberFormat.reading(self, token: Token) -> Reading? {
  claim result == @stated_reading(token)

  if token.kind != :number { return none }
  @reading_of(token.text.char_list())
}

fn NumberFormat.reading_of(self, chars: [Char]) -> Reading? {
  claim result == @stated_signed(chars)

  sign = if chars.first() is some('+' | '-') { chars.first() } else { none }
  unsigned = chars[Int(sign is not none)..]
  point = unsigned.find(@decimal) else unsigned.size
  whole = unsigned[..point]
  fraction = unsigned[min(point + 1, unsigned.size)..]
  if not (are_digits(whole) or is_grouped(whole, @group)) { return none }
  if point < unsigned.size and not are_digits(fraction) { return none }
  Reading { sign, whole: whole.filter(c => c.is_digit()), fraction }
}

// How a token reads on each side of a memory. With no formats, nothing reads.
pub fn in_source(token: Token, formats: Formats?) -> Reading? {
  claim result == stated_in_source(token, formats)

  (try formats).source.reading(token)
}

pub fn in_target(token: Token, formats: Formats?) -> Reading? {
  claim result == stated_in_target(token, formats)

  (try formats).target.reading(token)
}

fn are_digits(chars: [Char]) -> Bool {
  claim result == stated_digits(chars)

  not chars.is_empty() and chars.all(c => c.is_digit())
}

fn is_grouped(whole: [Char], separator: Char) -> Bool {
  claim result == stated_groups(whole, separator)

  var end = whole.size
  while end > 3 {
    invariant stated_groups(whole[..end], separator) == stated_groups(whole, separator)

    if whole[end - 4] != separator or not are_digits(whole[end - 3..end]) { return false }
    end -= 4
  }

  are_digits(whole[..end]) and whole[0] != '0'
}

// Whether a new value would still say the same in this counterpart's place. A counterpart that
// doesn't read is one that the translator copied, such as a label or a name.
pub fn can_carry(current: Token, counterpart: Token, formats: Formats?) -> Bool {
  claim result == fits(current, counterpart, formats)

  if in_target(counterpart, formats) is not none { return in_source(current, formats) is not none }
  if is_misleading(counterpart, formats) or is_misleading(current, formats) { return false }
  as_copied = in_target(current, formats)
  as_copied is none or as_copied == in_source(current, formats)
}

// Whether it's a number that has a figure which the target's readers would misread, as a German
// would the 1,000 of "1,000mg".
fn is_misleading(token: Token, formats: Formats?) -> Bool {
  claim result == stated_misleading(token, formats)

  both = formats else return false
  token.kind == :number and both.has_misleading_figure(token.text.char_list())
}

fn Formats.has_misleading_figure(self, chars: [Char]) -> Bool {
  claim result == @any_figure_misleads(chars)

  var start = 0
  while start < chars.size {
    // No figure spans this position, and none before it misleads.
    invariant every a in 0..start {
      every b in start..chars.size {
        not (chars[a].is_digit() and chars[b].is_digit() and @is_run(chars, a, b))
      }
    }

    invariant every a in 0..start {
      every b in a + 1..=chars.size { not (@is_figure(chars, a, b) and @is_misread(chars[a..b])) }
    }

    if not chars[start].is_digit() {
      start += 1
      continue
    }

    end = @end_of_figure(chars, start)
    as_read = @target.reading_of(chars[start..end])
    if as_read is not none and as_read != @source.reading_of(chars[start..end]) { return true }
    start = end
  }

  false
}

// Follows the digits and separators from a digit, and returns the position after the last digit.
fn Formats.end_of_figure(self, chars: [Char], start: Size) -> Size {
  proved require start < chars.size and chars[start].is_digit()
  claim start < result <= chars.size and chars[result - 1].is_digit()
  claim @is_run(chars, start, result)
  claim every at in result..chars.size { not (chars[at].is_digit() and @is_run(chars, result, at)) }

  var end = start + 1
  for at in start + 1..chars.size {
    if chars[at].is_digit() {
      end = at + 1
    } else if not @source.has_separator(chars[at]) and not @target.has_separator(chars[at]) {
      break
    }
  }

  end
}

fn NumberFormat.has_separator(self, c: Char) -> Bool { c == @decimal or c == @group }

// Returns a new value as it's written in this counterpart's place.
pub fn carried(current: Token, counterpart: Token, formats: Formats?) -> Token {
  claim is_carried(result, current, counterpart, formats)

  both = formats else return current
  if both.target.reading(counterpart) is none { return current }
  chars = current.text.char_list().map(c => both.for_target(c))
  text = Text.from_chars(chars)
  proof code_points_decide_the_chars(text, chars)
  Token { ..current, text }
}

fn Formats.for_target(self, c: Char) -> Char {
  if c == @source.decimal {
    @target.decimal
  } else if c == @source.group {
    @target.group
  } else {
    c
  }
}

spec fn chars_of(text: Str) -> [Char] { text.chars.remaining() }

spec fn is_separator(text: Str) -> Bool {
  chars_of(text) is [separator] and separator is not '0'..='9' | '+' | '-'
}

pub spec fn stated_in_source(token: Token, formats: Formats?) -> Reading? {
  if formats is some(both) { both.source.stated_reading(token) } else { none }
}

pub spec fn stated_in_target(token: Token, formats: Formats?) -> Reading? {
  if formats is some(both) { both.target.stated_reading(token) } else { none }
}

pub spec fn read_alike(of_source: Token, of_target: Token, formats: Formats?) -> Bool {
  stated_in_source(of_source, formats) is some(reading)
    and stated_in_target(of_target, formats) == reading
}

// In place of a counterpart that reads, a new number has to read in the source's format. The copy
// that takes a label's place has to either not read in the target's, or read alike, and neither it
// nor the label may have a figure that misleads.
pub spec fn fits(current: Token, counterpart: Token, formats: Formats?) -> Bool {
  if stated_in_target(counterpart, formats) is not none {
    return stated_in_source(current, formats) is not none
  }

  if stated_misleading(counterpart, formats) or stated_misleading(current, formats) { return false }
  stated_in_target(current, formats) is none or read_alike(current, current, formats)
}

// In place of a number that reads, each of the source's separators becomes the target's, and
// nothing else changes. Any other value is copied.
pub spec fn is_carried(
  written: Token,
  current: Token,
  counterpart: Token,
  formats: Formats?,
) -> Bool {
  written.kind == current.kind
    and if formats is some(both) and stated_in_target(counterpart, formats) is not none {
      both.is_rewriting(chars_of(current.text), chars_of(written.text))
    } else {
      written == current
    }
}

// It reads alike with the new number, or it replaces a label, has the new number's text, and
// doesn't read in the target's format. With no formats, that's just having the new number's text.
pub spec fn keeps_value(
  written: Token,
  current: Token,
  replaces_label: Bool,
  formats: Formats?,
) -> Bool {
  read_alike(current, written, formats)
    or (replaces_label and written == current and stated_in_target(written, formats) is none)
}

// Some figure of this number reads in the target's format, and doesn't read alike in the source's.
pub spec fn stated_misleading(token: Token, formats: Formats?) -> Bool {
  token.kind == :number and formats is some(both) and both.any_figure_misleads(chars_of(token.text))
}

spec fn Formats.any_figure_misleads(self, chars: [Char]) -> Bool {
  opaque

  any start in 0..chars.size {
    any end in start + 1..=chars.size {
      @is_figure(chars, start, end) and @is_misread(chars[start..end])
    }
  }
}

spec fn Formats.is_misread(self, figure: [Char]) -> Bool {
  @target.stated_signed(figure) is some(reading) and @source.stated_signed(figure) != reading
}

// A figure is a run of digits and separators that has a digit at each end, and that no longer run
// joins to another digit.
spec fn Formats.is_figure(self, chars: [Char], start: Int, end: Int) -> Bool {
  0 <= start < end <= chars.size
    and chars[start].is_digit()
    and chars[end - 1].is_digit()
    and @is_run(chars, start, end)
    and (every at in 0..start { not (chars[at].is_digit() and @is_run(chars, at, start)) })
    and (every at in end..chars.size { not (chars[at].is_digit() and @is_run(chars, end, at)) })
}

spec fn Formats.is_run(self, chars: [Char], start: Int, end: Int) -> Bool {
  require 0 <= start <= end <= chars.size

  every at in start..end {
    c = chars[at]
    c is '0'..='9'
      or c == @source.decimal
      or c == @source.group
      or c == @target.decimal
      or c == @target.group
  }
}

spec fn Formats.is_rewriting(self, before: [Char], after: [Char]) -> Bool {
  after.size == before.size and every at in 0..before.size {
    if before[at] == @source.decimal {
      after[at] == @target.decimal
    } else if before[at] == @source.group {
      after[at] == @target.group
    } else {
      after[at] == before[at]
    }
  }
}

// A number is an optional sign, a whole part, and optionally the decimal separator with digits.
spec fn NumberFormat.stated_reading(self, token: Token) -> Reading? {
  if token.kind == :number { @stated_signed(chars_of(token.text)) } else { none }
}

spec fn NumberFormat.stated_signed(self, chars: [Char]) -> Reading? {
  opaque

  if chars.size > 0 and chars[0] is '+' | '-' { return @stated_unsigned(chars[0], chars[1..]) }
  @stated_unsigned(none, chars)
}

spec fn NumberFormat.stated_unsigned(self, sign: Char?, chars: [Char]) -> Reading? {
  point = chars.find(@decimal) else return @stated_parts(sign, chars, [])
  if not stated_digits(chars[point + 1..]) { return none }
  @stated_parts(sign, chars[..point], chars[point + 1..])
}

spec fn NumberFormat.stated_parts(self, sign: Char?, whole: [Char], fraction: [Char]) -> Reading? {
  if not stated_digits(whole) and not stated_groups(whole, @group) { return none }
  Reading { sign, whole: whole.filter(c => c.is_digit()), fraction }
}

spec fn stated_digits(chars: [Char]) -> Bool {
  chars.size >= 1 and every c in chars { c is '0'..='9' }
}

// One to three digits, not starting with 0, and then groups of exactly three, each after the
// separator.
spec fn stated_groups(chars: [Char], separator: Char) -> Bool {
  if chars.size <= 3 { return stated_digits(chars) and chars[0] != '0' }
  at = chars.size - 4
  stated_groups(chars[..at], separator)
    and chars[at] == separator
    and stated_digits(chars[at + 1..])
}
