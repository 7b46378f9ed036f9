import random
import ./samples { Piece, built, edited, in_random_case, random_sentence, sentence }

fn bound(a: Str, b: Str) -> Int { Sketch(sentence(a)).least_distance(Sketch(sentence(b))) }

test bound {
  "open the box", "open the box"  => 0
  "open the box", "box the open"  => 0
  "open the box", "Open THE box"  => 0
  "open 2 boxes", "open 3 boxes"  => 0
  "open the box", "shut the door" => 8
  "open the box", "open"          => 8
  "stop", "<b> stop </b>"         => 4
}

test "a sentence has the same sketch if it's folded in advance" (seed: u64) {
  var rng = random.new(seed)
  original = random_sentence(edit rng, 30)
  tokens = in_random_case(edit rng, original)
  expect Sketch.of_folded(tokens, folded(tokens)).word_bits == Sketch(tokens).word_bits
}

test "the bound is never above the distance" (a: List<Piece>, b: List<Piece>) {
  expect Sketch(built(a)).least_distance(Sketch(built(b))) <= edits.distance(built(a), built(b))
}

test "nor is it for long sentences, whose hashes collide, after a few edits" (seed: u64) {
  var rng = random.new(seed)
  earlier = random_sentence(edit rng, 180)  // That's up to about 60 different words.
  close = edited(edit rng, earlier)
  for current in [close, edited(edit rng, close)] {
    expect Sketch(earlier).least_distance(Sketch(current)) <= edits.distance(earlier, current)
  }
}

test "nor is it above the distance when case is ignored" (seed: u64) {
  var rng = random.new(seed)
  original = random_sentence(edit rng, 30)
  changed = edited(edit rng, original)
  earlier = in_random_case(edit rng, original)
  current = in_random_case(edit rng, changed)
  expect Sketch(earlier).least_distance(Sketch(current))
    <= edits.distance(folded(earlier), folded(current))
}
