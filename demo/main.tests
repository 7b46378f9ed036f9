import system { FakeStdout }

test "the demo prints what was carried over and what's left" {
  var stdout = FakeStdout.new()
  with Console = edit stdout { main() }
  expect stdout.out.utf8_lossy().lines() == [
    "Send 12 signed copies to Bo",
    "  75%: Schick Bo 12 Kopien",
    "  done: 3 -> 12",
    "  to do: add signed",
    "  done: Ann -> Bo",
    "Page 5 of 9",
    "  93%: Seite 5 von 5",
    "  to do: 5 -> 9, as the old source has that value more than once",
    "Close the door",
    "  nothing is close",
  ]
}
