import ./samples { Piece, built, sentence }

fn cost(earlier: Str, current: Str) -> Int { distance(sentence(earlier), sentence(current)) }

test cost {
  "", ""                             => 0
  "open the box", "open the box"     => 0
  "open the box", "open a box"       => 4
  "open the box", "Open the box"     => 4
  "open the box", "open the red box" => 4
  "open the box", ""                 => 12
  "red box", "box red"               => 8
  "open 2 boxes", "open 3 boxes"     => 1
  "ask @Ann", "ask @Bo"              => 1
  "<b> stop </b>", "<i> stop </i>"   => 2
  "stop", "<b> stop </b>"            => 4
  "open 2 boxes", "open boxes"       => 2
  "open 2 boxes", "open the boxes"   => 4
  "room 2", "room @Ann"              => 4
  "ask Ann", "ask @Ann"              => 4
}

test "the distance is the same in both directions" (a: List<Piece>, b: List<Piece>) {
  expect distance(built(a), built(b)) == distance(built(b), built(a))
}
