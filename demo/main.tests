import system { FakeStdout }

test "the demo prints what was carried over and what's left" {
  var stdout = FakeStdout.new()
  with Console = edit stdout { main() }
  expect stdout.out.utf8_lossy().lines() == [
    "Send 12 signed copies to Bo",
    "  75%: Schick Bo 12 Kopien",
    "  done: 3 -> 12",
    "  to do: add signed",
    "  done: Ann -> Bo",
    "Page 5 of 9",
    "  93%: Seite 5 von 5",
    "  to do: 5 -> 9, as the old source has that value more than once",
    "Close the door",
    "  nothing is close",
  ]
}

test "a user of the package can set formats, as README.md shows" {
  english = transmem.NumberFormat(decimal: ".", group: ",")
  german = transmem.NumberFormat(decimal: ",", group: ".")
  var memory = Memory.new()
  memory.set_formats(transmem.Formats { source: english, target: german })
  memory.add(Pair {
    source: words("pay") + [number("1,250.50")] + words("euros"),
    target: [number("1.250,50")] + words("Euro zahlen"),
  })

  found = memory.suggest(words("pay") + [number("12,300.70")] + words("euros"))
  expect spelled(found[0].target) == "12.300,70 Euro zahlen"
  expect memory.formats?.target == german and german.decimal == ','
}

test "a user of the package can ignore case, as README.md shows" {
  var memory = Memory.new()
  memory.add(Pair {
    source: words("Delete") + [number("3")] + words("files"),
    target: [number("3")] + words("Dateien löschen"),
  })

  sentence = words("Delete") + [number("12")] + words("Files")
  found = memory.suggest(sentence, ignore_case: true)
  expect found[0].score == 91 and spelled(found[0].target) == "12 Dateien löschen"
  expect memory.suggest(sentence).is_empty()
}
