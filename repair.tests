import random
import ./model
import ./samples { Short, built, edited, english_to_german, random_sentence, sentence, shorthand }

// Returns the repaired target, and then each difference that's left for a person.
fn reuse(
  source: Str,
  target: Str,
  current: Str,
  formats: Formats? = none,
  ignore_case: Bool = false,
) -> Text {
  (old_source, old_target) = (sentence(source), sentence(target))
  pair = OldPair(old_source, old_target, formats)
  marks = marks_for(pair, sentence(current), ignore_case)
  var text = shorthand(repaired(pair, marks))
  for mark in marks.filter(mark => mark.needs_human()) {
    text += match mark {
      :changed(earlier, _, reason) => " [{earlier.text}: {reason.name}]"
      :removed(token) => " [-{token.text}]"
      :added(token) => " [+{token.text}]"
      :same(_) | :replaced(_, _, _) => panic("those need nobody")
    }
  }

  text
}

test "numbers, names and tags are carried over, wherever the target has them" {
  expect reuse("send 3 to @Ann", "@Ann 3 senden", "send 12 to @Bo") == "@Bo 12 senden"
  expect reuse("<b> stop </b>", "<b> halt </b>", "<i> stop </i>") == "<i> halt </i>"
}

test "one replacement is never replaced by the next" {
  expect reuse("from 1 to 2", "bis 2 von 1", "from 2 to 1") == "bis 1 von 2"
  expect reuse("from 1 to 2", "von 1 bis 2", "from 2 to 3") == "von 2 bis 3"
}

test "a value is carried over beside other differences, which are marked" {
  expect reuse("send 3 red boxes", "3 rote Kisten", "now send 4 big boxes")
    == "4 rote Kisten [+now] [red: wording]"
}

test "a word is never replaced, even if the target has it too" {
  expect reuse("the hotel", "das hotel", "the motel") == "das hotel [hotel: wording]"
  expect reuse("the 3", "die 3", "the end") == "die 3 [3: wording]"
}

test "a value isn't replaced by one of another kind" {
  expect reuse("room 3", "Raum 3", "room @Ann") == "Raum 3 [-3] [+Ann]"
}

test "a value that's repeated is left alone, and the others still change" {
  expect reuse("5 of 5", "5 von 5", "5 of 7") == "5 von 5 [5: repeated_in_source]"
  expect reuse("5 of 5", "alle 5", "5 of 7") == "alle 5 [5: repeated_in_source]"
  expect reuse("5 of 5", "5 von 5", "7 of 7")
    == "5 von 5 [5: repeated_in_source] [5: repeated_in_source]"
  expect reuse("5 for @Ann", "5 , ja 5 für @Ann", "7 for @Bo")
    == "5 , ja 5 für @Bo [5: repeated_in_target]"
}

test "a value that the target spells another way is left alone" {
  expect reuse("1,000 km", "1.000 km", "2,000 km") == "1.000 km [1,000: missing_from_target]"
  expect reuse("ask @Ann", "frag Ann", "ask @Bo") == "frag Ann [Ann: missing_from_target]"
}

test "a converted number that's stored as a word is left for a person" {
  (source, target) = (sentence("from floor 2 to floor 3"), sentence("vom '1 zum '2 Stock"))
  pair = OldPair(source, target, none)
  marks = marks_for(pair, sentence("from floor 5 to floor 3"), ignore_case: false)
  expect repaired(pair, marks) == target
  expect marks[2] is :changed(_, _, :missing_from_target)
}

test "one converted number holds back every number, and no other kind of value" {
  expect reuse("<b> 2 laps of 5 miles", "<b> 2 Runden zu 5 Meilen 8 km", "<i> 3 laps of 7 miles")
    == "<i> 2 Runden zu 5 Meilen 8 km [2: converted_numbers] [5: converted_numbers]"
}

test "a number is converted unless the old source has it as a number" {
  expect reuse("9 to 5", "9 bis 17", "17 to 5") == "9 bis 17 [9: converted_numbers]"
  expect reuse("5 on @8", "5 auf 8", "7 on @8") == "5 auf 8 [5: converted_numbers]"
  expect reuse("5 on 8", "5 auf 8 , ja 8", "7 on 8") == "7 auf 8 , ja 8"
}

test "a conversion that brings in no new number isn't noticed, as README.md warns" {
  expect reuse("from floor 1 to floor 2", "vom Erdgeschoss zum 1 Stock", "from floor 5 to floor 2")
    == "vom Erdgeschoss zum 5 Stock"
}

test "no tag is replaced if the target would lack one, have an extra one or reorder them" {
  expect reuse("<b> go <br>", "<b> los", "<i> go <br>") == "<b> los [<b>: tags_differ]"
  expect reuse("<b> go", "<b> los <br>", "<i> go") == "<b> los <br> [<b>: tags_differ]"
  expect reuse("<b> go <br>", "<b> los <br>", "<i> go") == "<b> los <br> [<b>: tags_differ] [-<br>]"
  expect reuse("<x> of <y>", "<y> no <x>", "<z> of <y>") == "<y> no <x> [<x>: tags_differ]"
}

test "the target's tags have to match the new sentence's, and needn't match the old source's" {
  expect reuse("<b> go", "<b> los <br>", "<i> go <br>") == "<i> los <br> [+<br>]"
  expect reuse("<b> go <br>", "<b> los", "<i> go") == "<i> los [-<br>]"
}

test "a name is still replaced when both the numbers and the tags are held back" {
  expect reuse("<b> @Ann ran 5", "<b> @Ann lief 5 ( 8 ) <br>", "<i> @Bo ran 7")
    == "<b> @Bo lief 5 ( 8 ) <br> [<b>: tags_differ] [5: converted_numbers]"
}

test "one extra name holds back every name, and no other kind of value" {
  expect reuse("<b> @Ann @Bo 5", "<b> @Ann @Anns @Bo 5", "<i> @Cy @Di 7")
    == "<i> @Ann @Anns @Bo 7 [Ann: extra_names] [Bo: extra_names]"
}

test "names are counted byte for byte, and a repeated one counts once" {
  expect ignoring_case("ask @Ann", "@Ann ( @ANN )", "ask @Bo") == "@Ann ( @ANN ) [Ann: extra_names]"
  expect reuse("@Cy , @Cy or @Ann", "@Cy oder @Ann @Anns", "@Cy , @Cy or @Bo")
    == "@Cy oder @Ann @Anns [Ann: extra_names]"
}

test "extra_names comes after every other reason" {
  expect reuse("ask @Ann", "@Anns @Bo", "ask @Cy") == "@Anns @Bo [Ann: missing_from_target]"
  expect reuse("ask @Ann", "@Ann @Ann @Bo", "ask @Cy") == "@Ann @Ann @Bo [Ann: repeated_in_target]"
}

test "a second spelling that adds to no count of names isn't noticed, as README.md warns" {
  expect reuse("@Ann opened her file", "@Ann öffnete Anns Datei", "@Bo opened her file")
    == "@Bo öffnete Anns Datei"
  expect reuse("@Ann gave @Cy hers", "@Ann gab ihm @Anns", "@Bo gave @Cy hers")
    == "@Bo gab ihm @Anns"
}

test "a word that's spelled like a name isn't its counterpart" {
  expect reuse("ask @May", "im May @May fragen", "ask @Bo") == "im May @Bo fragen"
}

test "a value that could have become either of two is left alone" {
  expect reuse("pay 5", "zahle 5", "pay 7 8") == "zahle 5 [5: unclear_pairing] [+8]"
  expect reuse("pay 5 6", "zahle 5 6", "pay 7") == "zahle 5 6 [-5] [6: unclear_pairing]"
}

test "a removed value stays in the target, and an added one isn't put there" {
  expect reuse("<b> stop </b>", "<b> halt </b>", "stop") == "<b> halt </b> [-<b>] [-</b>]"
  expect reuse("stop", "halt", "stop 2") == "halt [+2]"
}

test "if several reasons apply, the first is given" {
  expect reuse("go go", "los", "go stop") == "los [go: wording]"
  expect reuse("5 or 5", "fünf", "5 or 7 8") == "fünf [5: unclear_pairing] [+8]"
  expect reuse("5 or 5", "fünf", "5 or 7") == "fünf [5: repeated_in_source]"
  expect reuse("pay 5", "5 , ja 5 , also 8", "pay 7") == "5 , ja 5 , also 8 [5: repeated_in_target]"
}

fn to_german(source: Str, target: Str, current: Str) -> Text {
  reuse(source, target, current, english_to_german)
}

test "number_format comes after every other reason that a number can have" {
  expect to_german("pay 5", "zahle 5", "pay 1,05") == "zahle 5 [5: number_format]"
  expect to_german("pay 5", "zahle 5 ( 8 )", "pay 1,05") == "zahle 5 ( 8 ) [5: converted_numbers]"
  expect to_german("pay 5", "5 ja 5", "pay 1,05") == "5 ja 5 [5: repeated_in_target]"
  expect Reason.all.last_items(2) == [:number_format, :extra_names]
}

test "tags that are held back don't change a number's reason" {
  expect to_german("<b> 5", "<b> 5 <br>", "<i> 1,05")
    == "<b> 5 <br> [<b>: tags_differ] [5: number_format]"
}

test "a label isn't replaced by a number that only the target's format reads" {
  expect to_german("see 3.2", "siehe 3.2", "see 1,05") == "siehe 3.2 [3.2: number_format]"
}

test "a label that looks like a quantity is taken for one, unless it's stored as a name" {
  expect to_german("section 3", "Abschnitt 3", "section 3.2") == "Abschnitt 3,2"
  expect to_german("section @3", "Abschnitt @3", "section @3.2") == "Abschnitt @3.2"
}

test "a number that didn't change is never rewritten" {
  expect to_german("1,000 by 2.5 for 7", "1000 mal 2.5 für 7", "1,000 by 2.5 for +8.5")
    == "1000 mal 2.5 für +8,5"
}

fn ignoring_case(source: Str, target: Str, current: Str) -> Text {
  reuse(source, target, current, ignore_case: true)
}

test "letter_case comes before wording, and only if case is ignored" {
  expect ignoring_case("the hotel", "das hotel", "The motel")
    == "das hotel [the: letter_case] [hotel: wording]"
  expect reuse("the hotel", "das hotel", "The hotel") == "das hotel [the: wording]"
  expect Reason.all[..2] == [:letter_case, :wording]
}

test "the target's capitals are left alone, even on a word that it shares with the source" {
  expect ignoring_case("the hotel", "das hotel", "the HOTEL") == "das hotel [hotel: letter_case]"
}

test "case still counts in a value, its repeats and its counterparts" {
  expect ignoring_case("<b> @Ann 1e3", "<b> 1e3 @Ann", "<B> @ANN 1E3") == "<B> 1E3 @ANN"
  expect ignoring_case("@Ann or @ANN", "@Ann oder @ANN", "@Bo or @ANN") == "@Bo oder @ANN"
  expect ignoring_case("ask @Ann", "frag @ANN", "ask @Bo") == "frag @ANN [Ann: missing_from_target]"
}

test "ignoring case can make a value's pairing clear, or put it in doubt" {
  expect reuse("5 boxes", "5 Kisten", "7 BOXES 8 BAGS")
    == "5 Kisten [5: unclear_pairing] [boxes: wording] [+8] [+BAGS]"
  expect ignoring_case("5 boxes", "5 Kisten", "7 BOXES 8 BAGS")
    == "7 Kisten [boxes: letter_case] [+8] [+BAGS]"
  expect reuse("5 boxes", "5 Kisten", "7 boxes 8 BOXES") == "7 Kisten [+8] [+BOXES]"
  expect ignoring_case("5 boxes", "5 Kisten", "7 boxes 8 BOXES")
    == "5 Kisten [5: unclear_pairing] [+8] [+BOXES]"
}

fn check_against_model(
  source: [Token],
  target: [Token],
  current: [Token],
  formats: Formats? = none,
  ignore_case: Bool = false,
) {
  pair = OldPair(source, target, formats)
  marks = marks_for(pair, current, ignore_case)
  script = model.script_of(marks, ignore_case)
  expect script.cost == model.consensus(source, current, ignore_case).cost
  expect marks == model.marks(source, target, current, script.pairings, formats, ignore_case)
  expect repaired(pair, marks) == model.repaired(source, target, current, formats, ignore_case)
}

test "the repair agrees with the model" (earlier: Short, extra: Short, current: Short) {
  source = built(earlier)
  target = each(built(extra), source.reversed(), source.reversed() + built(extra))
  check_against_model(source, target, built(current))
}

test "it agrees for long sentences, whether they're close or not" (seed: u64) {
  var rng = random.new(seed)
  source = random_sentence(edit rng, 30)
  target = edited(edit rng, source.reversed())
  check_against_model(source, target, edited(edit rng, source))
  check_against_model(source, target, random_sentence(edit rng, 30))
}

// The targets above are mostly reversed, so they seldom have several tags replaced.
test "it agrees when many values change, in a target that keeps their order" (seed: u64) {
  var rng = random.new(seed)
  source = random_sentence(edit rng, 20)
  current = source.map(token => {
    if token.kind == :word { token } else { Token { ..token, text: "{rng.below(9)}" } }
  })

  check_against_model(source, edited(edit rng, source), current)
}

test "it agrees for numbers in any two formats, whether or not those are set" (seed: u64) {
  var rng = random.new(seed)
  for _ in 0..10 {
    formats = samples.random_formats(edit rng)
    source = samples.with_numbers(edit rng, formats.source)
    target = samples.translated(edit rng, source, formats)
    current = samples.with_new_values(edit rng, source, formats.source)
    check_against_model(source, target, current, formats)
    check_against_model(source, target, edited(edit rng, current), formats)
    check_against_model(source, target, current)
  }
}

test "it agrees for sentences in mixed case, whether or not that's ignored" (seed: u64) {
  var rng = random.new(seed)
  original = random_sentence(edit rng, 20)
  versions = [original, edited(edit rng, original), edited(edit rng, original)]
  mixed = versions.map(version => samples.in_random_case(edit rng, version))
  for ignore_case in [false, true] {
    check_against_model(mixed[0], mixed[1], mixed[2], none, ignore_case)
  }
}
