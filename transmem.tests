// What a suggestion carries over, and what it holds back.

import ./memories { answer, memory_of }
import ./samples { english_to_german, sentence }

test "the constructors mark their tokens" {
  expect words(" ask\tthe ") + [name("Ann"), number("3"), tag("<b>"), word("now")]
    == sentence("ask the @Ann 3 <b> now")
}

test "each kind of difference needs a person, and a replacement doesn't" {
  memory = memory_of("please send 3 red boxes", "bitte 3 rote Kisten senden")
  found = memory.suggest(sentence("send 4 big boxes today"), min_score: 0)[0]
  expect found.differences() == [
    :removed(word("please")),
    :changed(word("red"), word("big"), :wording),
    :added(word("today")),
  ]
}

test "an empty target is a translation like any other" {
  expect answer(memory_of("close the door", ""), "close the door") == ["100 ", "needs nobody"]
}

test "floors that the translator renumbered are left for a person" {
  floors = memory_of("from floor 2 to floor 3", "vom 1 zum 2 Stock")
  expect answer(floors, "from floor 5 to floor 3")
    == ["95 vom 1 zum 2 Stock", "2 to 5: converted_numbers"]
  expect answer(floors, "from floor 2 to floor 6")
    == ["95 vom 1 zum 2 Stock", "3 to 6: missing_from_target"]
}

test "a converted unit holds back the numbers, but not a name or a perfect match" {
  miles = memory_of("@Ann ran 5 miles", "@Ann lief 5 Meilen ( 8 km )")
  expect answer(miles, "@Bo ran 7 miles")
    == ["87 @Bo lief 5 Meilen ( 8 km )", "Ann to Bo: replaced", "5 to 7: converted_numbers"]
  expect answer(miles, "@Ann ran 5 miles") == ["100 @Ann lief 5 Meilen ( 8 km )", "needs nobody"]
}

test "a number that only the source has holds nothing back" {
  expect answer(memory_of("pick 1 of 3 files", "eine von 3 Dateien wählen"), "pick 1 of 4 files")
    == ["95 eine von 4 Dateien wählen", "3 to 4: replaced", "needs nobody"]
}

test "a name that's translated holds nothing back" {
  expect answer(memory_of("@Ann flew to @Munich", "@Ann flog nach @München"), "@Bo flew to @Munich")
    == ["93 @Bo flog nach @München", "Ann to Bo: replaced", "needs nobody"]
}

test "a second spelling holds back the names, but not a number or a perfect match" {
  files = memory_of("@Ann opened her 3 files", "@Ann öffnete @Anns 3 Dateien", english_to_german)
  expect answer(files, "@Bo opened her 4 files")
    == ["90 @Ann öffnete @Anns 4 Dateien", "Ann to Bo: extra_names", "3 to 4: replaced"]
  expect answer(files, "@Ann opened her 3 files")
    == ["100 @Ann öffnete @Anns 3 Dateien", "needs nobody"]
  expect answer(memory_of("fly to @Munich", "nach @München ( @Munich ) fliegen"), "fly to @Cologne")
    == ["91 nach @München ( @Munich ) fliegen", "Munich to Cologne: extra_names"]
}

test "a name that the target repeats isn't an extra one" {
  told = memory_of("@Ann told @Bo she left", "@Ann sagte @Bo dass @Ann ging", english_to_german)
  expect answer(told, "@Ann told @Cy she left")
    == ["95 @Ann sagte @Cy dass @Ann ging", "Bo to Cy: replaced", "needs nobody"]
}

test "tags that would come out in the wrong order are left for a person" {
  reordered = memory_of("<b> red </b> wooden <i> box </i>", "<i> boîte </i> en bois <b> rouge </b>")
  expect answer(reordered, "<b> red <i> wooden </i> box </b>") == [
    "89 <i> boîte </i> en bois <b> rouge </b>",
    "</b> to <i>: tags_differ",
    "<i> to </i>: tags_differ",
    "</i> to </b>: tags_differ",
  ]
}

test "an opening tag isn't replaced without its closing tag, but a number still is" {
  links = memory_of(
    "see <a1> help </a> or <a2> page 4 </a>",
    "siehe <a1> Hilfe </a> oder <a2> Seite 4 </a>",
  )
  expect answer(links, "see <b> help </b> or <a2> page 9 </a>") == [
    "91 siehe <a1> Hilfe </a> oder <a2> Seite 9 </a>",
    "<a1> to <b>: tags_differ",
    "</a> to </b>: repeated_in_source",
    "4 to 9: replaced",
  ]

  expect answer(links, "see <a3> help </a> or <a2> page 4 </a>")
    == ["97 siehe <a3> Hilfe </a> oder <a2> Seite 4 </a>", "<a1> to <a3>: replaced", "needs nobody"]
}

test "tags are replaced only if the target then has all of the sentence's" {
  button = memory_of("click <b> Save </b> now", "jetzt <b> Speichern </b> klicken")
  expect answer(button, "click <i> Save </i> now") == [
    "90 jetzt <i> Speichern </i> klicken",
    "<b> to <i>: replaced",
    "</b> to </i>: replaced",
    "needs nobody",
  ]

  expect answer(button, "click <i> Save </i> now <br>") == [
    "83 jetzt <b> Speichern </b> klicken",
    "<b> to <i>: tags_differ",
    "</b> to </i>: tags_differ",
    "<br>: added",
  ]
}

test "each kind of value can be held back at once, for its own reason" {
  miles = memory_of(
    "<b> @Ann ran 5 miles </b>",
    "<b> @Ann lief @Anns 5 Meilen ( 8 km ) </b> <br>",
    english_to_german,
  )
  expect answer(miles, "<i> @Bo ran 7 miles </i>") == [
    "83 <b> @Ann lief @Anns 5 Meilen ( 8 km ) </b> <br>",
    "<b> to <i>: tags_differ",
    "Ann to Bo: extra_names",
    "5 to 7: converted_numbers",
    "</b> to </i>: tags_differ",
  ]
}

test "a number is replaced beside an extra name, a change of case and a figure that misleads" {
  memory =
    memory_of("@Ann takes 500mg for 3 days", "@Ann nimmt @Anns 500mg 3 Tage", english_to_german)
  expect answer(memory, "@Bo TAKES 1,000mg for 5 days", ignore_case: true) == [
    "87 @Ann nimmt @Anns 500mg 5 Tage",
    "Ann to Bo: extra_names",
    "takes to TAKES: letter_case",
    "500mg to 1,000mg: number_format",
    "3 to 5: replaced",
  ]
}

test "a conversion that changed nothing is taken for a copy, unless it's stored as a word" {
  expect answer(memory_of("opens at 12 pm", "öffnet um 12 Uhr", english_to_german), "opens at 3 pm")
    == ["93 öffnet um 3 Uhr", "12 to 3: replaced", "needs nobody"]
  expect answer(
    memory_of("opens at 12 pm", "öffnet um '12 Uhr", english_to_german),
    "opens at 3 pm",
  ) == ["93 öffnet um 12 Uhr", "12 to 3: missing_from_target"]
}

test "storing a converted number as a word only helps if the others are words too" {
  expect answer(
    memory_of("run 5 miles", "5 Meilen ( '8 km ) laufen", english_to_german),
    "run 7 miles",
  ) == ["91 7 Meilen ( 8 km ) laufen", "5 to 7: replaced", "needs nobody"]
  expect answer(
    memory_of("run 5 miles", "'5 Meilen ( '8 km ) laufen", english_to_german),
    "run 7 miles",
  ) == ["91 5 Meilen ( 8 km ) laufen", "5 to 7: missing_from_target"]
}

test "a new name or date is copied untranslated" {
  flight =
    memory_of("fly to @Paris on 01/01/2027", "am 01/01/2027 nach @Paris fliegen", english_to_german)
  expect answer(flight, "fly to @Munich on 03/04/2027") == [
    "90 am 03/04/2027 nach @Munich fliegen",
    "Paris to Munich: replaced",
    "01/01/2027 to 03/04/2027: replaced",
    "needs nobody",
  ]
}
