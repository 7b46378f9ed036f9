// Lookups in a memory that has formats.

import transmem { Formats, Memory, number, word }
import ../memories { answer, memory_of }
import ../samples { english, english_to_german, french, german, sentence }

fn balance() -> Memory {
  memory_of("the balance is 950 euros", "der Saldo beträgt 950 Euro", english_to_german)
}

test "a new number keeps its sign, its digits and its grouping" {
  (amount, written) = each(
    ("1,050", "1.050"),
    ("2025", "2025"),
    ("-0.50", "-0,50"),
    ("007", "007"),
    ("123,456,789,012,345,678,901.10", "123.456.789.012.345.678.901,10"),
  )

  expect answer(balance(), "the balance is {amount} euros")
    == ["95 der Saldo beträgt {written} Euro", "950 to {amount}: replaced", "needs nobody"]
}

test "one that doesn't read in the source's format is left for a person" {
  amount = each("1,05", "0,500", "10:30")
  expect answer(balance(), "the balance is {amount} euros")
    == ["95 der Saldo beträgt 950 Euro", "950 to {amount}: number_format"]
}

test "a number that's grouped with spaces is still one token" {
  to_french = Formats { source: german, target: french }
  memory = memory_of("noch 1.000 Stück", "encore 1000 pièces", to_french)
  found = memory.suggest(sentence("noch 12.500,5 Stück"))[0]
  expect found.score == 91 and not found.needs_human()
  expect found.target == [word("encore"), number("12\u{202f}500,5"), word("pièces")]
}

test "a number's counterpart is the one that reads alike, and not the one that looks alike" {
  recipe = memory_of("mix 1,500 g with 1.500 l", "1.500 g mit 1,500 l mischen", english_to_german)
  expect answer(recipe, "mix 2,000 g with 1.500 l")
    == ["95 2.000 g mit 1,500 l mischen", "1,500 to 2,000: replaced", "needs nobody"]
}

test "two numbers of a source that read alike are a repeated one" {
  parts = memory_of("send 1,000 of 1000 parts", "1.000 Teile senden", english_to_german)
  expect answer(parts, "send 900 of 1000 parts")
    == ["95 1.000 Teile senden", "1,000 to 900: repeated_in_source"]
}

test "a number needs exactly one counterpart, in a target whose numbers all are one" {
  (target, reason) = each(
    ("2,50 cm schneiden", "missing_from_target"),
    ("2,5 cm ( 2.5 ) schneiden", "repeated_in_target"),
    ("2,5 cm ( 25 mm ) schneiden", "converted_numbers"),
  )

  expect answer(memory_of("cut 2.5 cm", target, english_to_german), "cut 3.5 cm")
    == ["91 {target}", "2.5 to 3.5: {reason}"]
}

fn reference() -> Memory {
  memory_of("see section 3.2 on page 14", "siehe Abschnitt 3.2 auf Seite 14", english_to_german)
}

test "a number that replaces a label is copied" {
  section = each("4.1", "4.1.2", "4")
  expect answer(reference(), "see section {section} on page 15") == [
    "91 siehe Abschnitt {section} auf Seite 15",
    "3.2 to {section}: replaced",
    "14 to 15: replaced",
    "needs nobody",
  ]
}

test "a copy that would read as another number is left for a person, and holds nothing back" {
  expect answer(reference(), "see section 4.100 on page 15")
    == ["91 siehe Abschnitt 3.2 auf Seite 15", "3.2 to 4.100: number_format", "14 to 15: replaced"]
}

fn prescription(formats: Formats?) -> Memory {
  memory_of("take 500mg daily", "täglich 500mg nehmen", formats)
}

fn copied_dose(dose: Str) -> List<Text> {
  ["91 täglich {dose} nehmen", "500mg to {dose}: replaced", "needs nobody"]
}

test "a number isn't copied if it has a figure that misleads" {
  dose = each("1,000mg", "1.125%", "$1,050", "\u{2212}1,050", "5-1,000mg", "1,05mg", "v4.100")
  expect answer(prescription(english_to_german), "take {dose} daily")
    == ["91 täglich 500mg nehmen", "500mg to {dose}: number_format"]
}

test "it's copied if each figure reads alike, or doesn't read in the target's format" {
  dose = each("250mg", "1000mg", "2.5mg", "10:30", "$1,050.50", "v4.1.2")
  expect answer(prescription(english_to_german), "take {dose} daily") == copied_dose(dose)
}

test "no figure misleads without formats, or with the same one on both sides" {
  formats = each(none, some(Formats { source: english, target: english }))
  expect answer(prescription(formats), "take 1,000mg daily") == copied_dose("1,000mg")
}

test "which figures mislead depends on the direction of the translation" {
  to_english = Formats { source: german, target: english }
  dose = memory_of("täglich 500mg nehmen", "take 500mg daily", to_english)
  expect answer(dose, "täglich 1.000mg nehmen")
    == ["91 take 500mg daily", "500mg to 1.000mg: number_format"]
  expect answer(dose, "täglich 2,5mg nehmen")
    == ["91 take 2,5mg daily", "500mg to 2,5mg: replaced", "needs nobody"]
}

test "a figure that misleads holds back no other number" {
  course = memory_of("take 500mg for 3 days", "3 Tage 500mg nehmen", english_to_german)
  expect answer(course, "take 1,000mg for 5 days")
    == ["90 5 Tage 500mg nehmen", "500mg to 1,000mg: number_format", "3 to 5: replaced"]
}

test "a label whose own figure misleads isn't replaced, since it may be another amount" {
  recipe = memory_of("mix 1,500g with 1.500g", "1.500g mit 1,500g mischen", english_to_german)
  expect answer(recipe, "mix 800g with 1.500g")
    == ["93 1.500g mit 1,500g mischen", "1,500g to 800g: number_format"]
}
