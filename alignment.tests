import random
import ./model
import ./samples { Short, built, edited, random_sentence, sentence }

// Writes a pairing as a=b, or as a?b if it isn't certain.
fn drawn(earlier: Str, current: Str) -> Text {
  drawing(align(sentence(earlier), sentence(current), ignore_case: false))
}

fn drawing(steps: [Step]) -> Text {
  steps
    .map(step => match step {
      :paired(a, b, is_certain) => "{a.text}{if is_certain { "=" } else { "?" }}{b.text}"
      :removed(token) => "-{token.text}"
      :added(token) => "+{token.text}"
    })
    .join(" ")
}

test drawn {
  "", ""                        => ""
  "", "go"                      => "+go"
  "go", ""                      => "-go"
  "pay 5 now", "pay 7 now"      => "pay=pay 5=7 now=now"
  "pay 5 now", "pay just 7"     => "pay=pay -5 now?just +7"
  "pay 5 now", "pay just 7 now" => "pay=pay +just 5=7 now=now"
  "pay 5 now", "pay 7 8 now"    => "pay=pay 5?7 +8 now=now"
  "pay 5 6 now", "pay 7 now"    => "pay=pay -5 6?7 now=now"
}

test "ignoring case can settle how two sentences line up, and leaves their words as written" {
  expect drawn("Save changes", "Save All Changes") == "Save=Save changes?All +Changes"
  expect drawing(align(sentence("Save changes"), sentence("Save All Changes"), ignore_case: true))
    == "Save=Save +All changes=Changes"
}

fn certain_pairings(steps: [Step]) -> List<(Int, Int)> {
  var pairings = List<(Int, Int)>(), i = 0, j = 0
  for step in steps {
    if step is :paired(_, _, true) { pairings.push((i, j)) }
    if step is not :added(_) { i += 1 }
    if step is not :removed(_) { j += 1 }
  }

  pairings
}

test "a pairing is certain exactly when every cheapest script has it" (a: Short, b: Short) {
  (earlier, current) = (built(a), built(b))
  expect certain_pairings(align(earlier, current, ignore_case: false))
    == model.certain_pairings(earlier, current)
}

test "the same holds for all sentences of three tokens out of four, where ties are common" {
  choices = ["red", "1", "2", "@Ann"]
  var sentences = List<List<Token>>()
  for n in 0..64 {
    sentences.push(sentence("{choices[n % 4]} {choices[n / 4 % 4]} {choices[n / 16]}"))
  }

  for earlier in sentences {
    for whole in sentences {
      for current in [whole[..], whole[1..]] {
        expect certain_pairings(align(earlier, current, ignore_case: false))
          == model.certain_pairings(earlier, current)
      }
    }
  }
}

test "it holds for long sentences too, whether they're close or not" (seed: u64) {
  var rng = random.new(seed)
  earlier = random_sentence(edit rng, 30)
  close = edited(edit rng, earlier)
  for current in [close, random_sentence(edit rng, 30)] {
    expect certain_pairings(align(earlier, current, ignore_case: false))
      == model.consensus(earlier, current).pairings
  }
}
