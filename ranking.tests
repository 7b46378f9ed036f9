import ./samples { sentence }

fn score(earlier: Str, current: Str, sides: Sides) -> Score {
  fit(sentence(earlier), Query(sentence(current), Context {}, ignore_case: false), sides).score
}

test score {
  "", "", 0                                 => 100
  "open the red box", "open the red box", 0 => 100
  "open the red box", "open the red box", 2 => 100
  "open the red box", "open the big box", 0 => 75
  "open the red box", "open the big box", 1 => 77
  "open the red box", "open the big box", 2 => 79
  "open the 2 boxes", "open the 3 boxes", 0 => 93
  "open the box", "open the red box", 0     => 75
  "open the red box", "open the box", 0     => 75
  "open it", "close that", 0                => 0
  "open it", "", 0                          => 0
}

test "neither rounding nor the bonus makes a long sentence perfect" {
  start = "word ".repeat(500)
  expect score("{start} 1", "{start} 2", each(0..=2)) == 99
}

// Returns the score and the cost.
fn ignoring_case(earlier: Str, current: Str, sides: Sides) -> (Int, Int) {
  found = fit(sentence(earlier), Query(sentence(current), Context {}, ignore_case: true), sides)
  (found.score, found.edit_cost)
}

test ignoring_case {
  "", "", 0                             => (100, 0)
  "Open the box", "Open the box", 0     => (100, 0)
  "Open the box", "open the BOX", 0     => (99, 0)
  "Open the box", "open the BOX", 2     => (99, 0)
  "Open the box", "OPEN THE RED BOX", 1 => (77, 4)
  "Ask @Ann", "ask @ANN", 0             => (87, 1)
  "Add 1e3", "add 1E3", 0               => (87, 1)
  "Stop <br>", "stop <BR>", 0           => (87, 1)
  "Ask Ann", "ask @ann", 0              => (50, 4)
  "Open it", "", 0                      => (0, 8)
}

test "each side counts by itself" {
  (hello, bye) = (sentence("hello"), sentence("bye"))
  stored = Context { before: hello, after: bye }
  expect stored.matching_sides(stored) == 2
  expect stored.matching_sides(Context { before: hello }) == 1
  expect stored.matching_sides(Context { before: bye, after: bye }) == 1
  expect stored.matching_sides(Context { before: bye, after: hello }) == 0
}

test "two starts of a document match, and two unknown sides don't" {
  start = Context { before: List<Token>() }
  expect start.matching_sides(start) == 1
  expect start.matching_sides(Context {}) == 0
  expect Context {}.matching_sides(Context {}) == 0
}

test "fits are ordered by score, then by cost, then by surroundings" {
  best_first = [
    Fit { score: 100, edit_cost: 0, matching_sides: 2 },
    Fit { score: 100, edit_cost: 0, matching_sides: 0 },
    Fit { score: 99, edit_cost: 1, matching_sides: 1 },
    Fit { score: 99, edit_cost: 1, matching_sides: 0 },
    Fit { score: 99, edit_cost: 4, matching_sides: 2 },
    Fit { score: 75, edit_cost: 1, matching_sides: 0 },
  ]

  expect best_first.reversed().sorted_by(one => one.sort_key()) == best_first
}
