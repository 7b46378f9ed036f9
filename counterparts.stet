// Finds the tokens of a stored target that stand for a value of its source.

import ./numbers { Formats, Reading, in_source, in_target, stated_in_source, stated_in_target }
import ./tokens { Token }

// A pair whose target is being repaired, with its memory's formats. Each change searches both of
// its sides, so their numbers are read in advance.
pub type OldPair {
  pub readonly source: [Token],
  pub readonly target: [Token],
  pub readonly formats: Formats?,
  source_readings: List<Reading?> = [],
  target_readings: List<Reading?> = [],
}
  claim if @formats is not none {
    @source_readings == @source.map(token => stated_in_source(token, @formats))
      and @target_readings == @target.map(token => stated_in_target(token, @formats))
  }

pub fn OldPair.new(source: [Token], target: [Token], formats: Formats?) -> OldPair {
  // The specs of a suggestion suppose that this returns.
  claim never panics
  claim terminates

  claim result.source == source and result.target == target and result.formats == formats

  if formats is none { return OldPair { source, target, formats } }
  OldPair {
    source,
    target,
    formats,
    source_readings: source.map(token => in_source(token, formats)),
    target_readings: target.map(token => in_target(token, formats)),
  }
}

pub fn OldPair.count_in_source(self, value: Token) -> Int {
  claim result == times_in_source(self, value)

  reading = in_source(value, @formats)
  if reading is none { return @source.count(token => token == value) }
  @source_readings.count(other => other == reading)
}

pub fn OldPair.count_counterparts(self, value: Token) -> Int {
  claim result == counterparts_in_target(self, value)

  reading = in_source(value, @formats)
  alike = if reading is none { 0 } else { @target_readings.count(other => other == reading) }
  if in_target(value, @formats) is not none { return alike }
  alike + @target.count(token => token == value)
}

pub fn OldPair.find_counterpart(self, value: Token) -> Size? {
  claim (result is none) == (counterparts_in_target(self, value) == 0)
  claim if result is some(at) {
    at < @target.size and is_counterpart(@target[at], value, @formats)
  }

  reading = in_source(value, @formats)
  if reading is not none and @target_readings.find(reading) is some(at) { return at }
  if in_target(value, @formats) is none { @target.find(value) } else { none }
}

// A number that only the target has was probably worked out from one of the source's, as for a
// floor or a unit. It would go stale if that one changed, and any that do match may do so by
// chance.
pub fn OldPair.has_converted_numbers(self) -> Bool {
  claim result == stated_converted_numbers(self)

  written = Set.of(@source.filter(token => token.kind == :number))
  readings = Set.of(@source_readings)
  @target.any(token => {
    if token.kind != :number { return false }
    reading = in_target(token, @formats)
    if reading is none { not written.has(token) } else { not readings.has(reading) }
  })
}

// An extra name is probably another spelling of one of the source's, such as its possessive. It
// would be left behind if that one changed.
pub fn OldPair.has_extra_names(self) -> Bool {
  claim result == stated_extra_names(self)

  count_names(@target) > count_names(@source)
}

fn count_names(tokens: [Token]) -> Int {
  claim result == different_names(tokens)

  var names = Set<Token>()
  for at, token in tokens {
    invariant every one: Token {
      names.has(one) == (one.kind == :name and tokens[..at].has(one))
    }

    if token.kind == :name { names.add(token) }
  }

  names.size
}

// They read alike, or the target's token is a copy that doesn't read. With no formats nothing
// reads, and nor does a name or a tag, so the counterpart of any of those is just a copy.
pub spec fn is_counterpart(token: Token, value: Token, formats: Formats?) -> Bool {
  numbers.read_alike(value, token, formats)
    or (token == value and stated_in_target(token, formats) is none)
}

// Whether two tokens of a source count as one value.
pub spec fn is_repeat(a: Token, b: Token, formats: Formats?) -> Bool {
  a == b
    or (stated_in_source(a, formats) is some(reading) and stated_in_source(b, formats) == reading)
}

pub spec fn times_in_source(pair: OldPair, value: Token) -> Int {
  pair.source.count(token => is_repeat(token, value, pair.formats))
}

pub spec fn counterparts_in_target(pair: OldPair, value: Token) -> Int {
  pair.target.count(token => is_counterpart(token, value, pair.formats))
}

// Some number of the target is nobody's counterpart.
pub spec fn stated_converted_numbers(pair: OldPair) -> Bool {
  any token in pair.target {
    token.kind == :number
      and not any value in pair.source { is_counterpart(token, value, pair.formats) }
  }
}

pub spec fn stated_extra_names(pair: OldPair) -> Bool {
  different_names(pair.target) > different_names(pair.source)
}

// How many names there are, if a repeated one counts once.
pub spec fn different_names(tokens: [Token]) -> Int {
  last = tokens.last() else return 0
  before = tokens[..tokens.size - 1]
  different_names(before) + Int(last.kind == :name and not before.has(last))
}
