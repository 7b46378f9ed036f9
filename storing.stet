// What a memory keeps beside each pair, and the specs of when a pair was added, and with what.

part of transmem

// What's kept beside a pair.
type Details {
  source_sketch: Sketch,
  added_at: Map<Context, Int>,  // For each context, how many additions came before its latest.
}

// The most sides that one of the pair's contexts matches, and the latest time that such a one was
// added.
fn Details.closest_to(self, context: Context) -> (Sides, Int) {
  proved require every _, added_at in @added_at { added_at >= 0 }
  claim result.0 == @most_sides(context)
  claim result.1 == @latest_closest(context)

  var best: (Sides, Int) = (0, 0)
  for stored, added_at in @added_at {
    invariant every seen, at in @added_at {
      _rest.has(seen) or (ranking.stated_sides(seen, context), at) <= best
    }

    invariant best == (0, 0) or any seen, at in @added_at {
      ranking.stated_sides(seen, context) == best.0 and at == best.1
    }

    found = (stored.matching_sides(context), added_at)
    if found > best { best = found }
  }

  best
}

// The most sides that any one of the pair's contexts has in common with the one that's asked with.
spec fn Details.most_sides(self, asked: Context) -> Int {
  if any stored, _ in @added_at { ranking.stated_sides(stored, asked) == 2 } { return 2 }
  Int(any stored, _ in @added_at { ranking.stated_sides(stored, asked) == 1 })
}

// The latest time that the pair was added with a context that has that many sides in common.
spec fn Details.latest_closest(self, asked: Context) -> Int {
  latest_with(@added_at.entry_list(), asked, @most_sides(asked))
}

spec fn latest_with(dated: [MapEntry<Context, Int>], asked: Context, sides: Int) -> Int {
  claim result >= 0
  claim every one in dated {
    if ranking.stated_sides(one.key, asked) == sides { one.value <= result }
  }

  claim result == 0 or any one in dated {
    ranking.stated_sides(one.key, asked) == sides and one.value == result
  }

  last = dated.last() else return 0
  before = latest_with(dated[..dated.size - 1], asked, sides)
  if ranking.stated_sides(last.key, asked) == sides { max(before, last.value) } else { before }
}

spec fn Details.is_listed(self, pair: Pair, dated: [(Int, Entry)]) -> Bool {
  every context, added_at in @added_at { dated.has((added_at, Entry { pair, context })) }
}

// When the pair was last added with this context, or none if they aren't stored together.
spec fn Memory.added_at(self, pair: Pair, context: Context) -> Int? {
  if @pairs.get(pair) is some(details) { details.added_at.get(context) } else { none }
}

spec fn Memory.is_no_newer(self, entry: Entry, other: Entry) -> Bool {
  @added_at(entry.pair, entry.context) is some(date)
    and @added_at(other.pair, other.context) is some(other_date)
    and date <= other_date
}
