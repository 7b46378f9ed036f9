// Lookups that ignore case.

import transmem { word }
import ../memories { answer, between, listed, memory_of, pair }
import ../samples { english_to_german, sentence }

test "a change of case costs nothing, in just the lookup that asks" {
  memory = memory_of("Delete 3 files", "3 Dateien löschen")
  found = memory.suggest(sentence("Delete 12 Files"), ignore_case: true)
  expect listed(found) == ["91 12 Dateien löschen"]
  expect found[0].differences() == [:changed(word("files"), word("Files"), :letter_case)]
  expect answer(memory, "Delete 12 Files", min_score: 0)
    == ["58 12 Dateien löschen", "3 to 12: replaced", "files to Files: wording"]
}

test "words that differ only in case are lined up" {
  memory = memory_of("Save changes", "Änderungen speichern")
  found = memory.suggest(sentence("Save All Changes"), min_score: 0, ignore_case: true)
  expect listed(found) == ["66 Änderungen speichern"]
  expect found[0].marks == [
    :same(word("Save")),
    :added(word("All")),
    :changed(word("changes"), word("Changes"), :letter_case),
  ]
  expect listed(memory.suggest(sentence("Save All Changes"), min_score: 0))
    == ["33 Änderungen speichern"]
}

test "an amount among capitals is carried over in the target's format" {
  memory = memory_of("pay 1,250.50 euros now", "jetzt 1.250,50 Euro zahlen", english_to_german)
  expect answer(memory, "PAY 2,000.75 EUROS NOW", ignore_case: true) == [
    "93 jetzt 2.000,75 Euro zahlen",
    "pay to PAY: letter_case",
    "1,250.50 to 2,000.75: replaced",
    "euros to EUROS: letter_case",
    "now to NOW: letter_case",
  ]

  expect memory.suggest(sentence("PAY 2,000.75 EUROS NOW"), min_score: 0)[0].score == 18
}

test "accents count when case doesn't" {
  memory = memory_of("Tür 3 öffnen", "open door 3")
  (door, score, reason) = each(("TÜR", 91, "letter_case"), ("TUR", 58, "wording"))
  expect answer(memory, "{door} 4 ÖFFNEN", min_score: 0, ignore_case: true) == [
    "{score} open door 4",
    "Tür to {door}: {reason}",
    "3 to 4: replaced",
    "öffnen to ÖFFNEN: letter_case",
  ]
}

test "one letter is never folded into two" {
  memory = memory_of("Straße 3 sperren", "close road 3")
  expect answer(memory, "STRASSE 4 SPERREN", min_score: 0, ignore_case: true) == [
    "58 close road 4",
    "Straße to STRASSE: wording",
    "3 to 4: replaced",
    "sperren to SPERREN: letter_case",
  ]
}

test "case counts in a name, and a word never matches one" {
  memory = memory_of("call @Ann now", "ruf @Ann jetzt an")
  expect answer(memory, "Call @ANN now", ignore_case: true)
    == ["91 ruf @ANN jetzt an", "call to Call: letter_case", "Ann to ANN: replaced"]
  expect answer(memory, "Call ann now", min_score: 0, ignore_case: true)
    == ["66 ruf @Ann jetzt an", "call to Call: letter_case", "Ann to ann: wording"]
}

test "ignoring case can change which pair comes first" {
  var memory = memory_of("print the 3 pages", "die 3 Seiten drucken")
  memory.add(pair("Print The 3 Labels", "die 3 Etiketten drucken"))
  asked = sentence("Print The 5 Pages")
  expect listed(memory.suggest(asked, min_score: 0, ignore_case: true))
    == ["93 die 5 Seiten drucken", "68 die 5 Etiketten drucken"]
  expect listed(memory.suggest(asked, min_score: 0))
    == ["68 die 5 Etiketten drucken", "18 die 5 Seiten drucken"]
}

test "case counts in the surroundings" {
  memory = memory_of("Delete 3 files", "3 Dateien löschen", context: between("Warning", "Cancel"))
  context = between("WARNING", "Cancel")
  found = memory.suggest(sentence("Delete 12 Files"), context, min_score: 0, ignore_case: true)
  expect found.map(one => (one.matching_sides, one.score)) == [(1, 93)]
}

test "a source that differs only in case scores 99, needs a person, and follows an identical one" {
  var memory = memory_of("CLOSE THE DOOR", "TÜR ZU")
  memory.add(pair("close the door", "Tür zu"), between("a", "b"))
  asked = sentence("CLOSE THE DOOR")
  found = memory.suggest(asked, between("a", "b"), min_score: 99, ignore_case: true)
  expect listed(found) == ["100 TÜR ZU", "99 Tür zu"]
  expect found.map(one => one.needs_human()) == [false, true]
  expect listed(memory.suggest(asked, min_score: 100, ignore_case: true)) == ["100 TÜR ZU"]
}

test "a change of case costs nothing in a tie" {
  (lower, upper) = ("word ".repeat(50), "WORD ".repeat(50))
  var memory = memory_of("{lower} Page 1", "one change of case")
  memory.add(pair("{upper} PAGE 1", "many"))
  memory.add(pair("{lower} page 2", "a new number"))
  expect listed(memory.suggest(sentence("{lower} page 1"), ignore_case: true))
    == ["99 many", "99 one change of case", "99 a new number"]
}
