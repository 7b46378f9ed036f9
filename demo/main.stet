// Stores two English sentences with their German, and looks up three new ones.

import transmem { Memory, Pair, Token, name, number, words }

fn spelled(sentence: [Token]) -> Text { sentence.map(token => token.text).join(" ") }

fn print_best(memory: Memory, sentence: [Token]) {
  Console.print(spelled(sentence))
  best = memory.suggest(sentence).first() else {
    Console.print("  nothing is close")
    return
  }

  Console.print("  {best.score}%: {spelled(best.target)}")
  for mark in best.marks {
    match mark {
      :same(_) => {}
      :replaced(earlier, current, _) => Console.print("  done: {earlier.text} -> {current.text}")
      :changed(earlier, current, reason) =>
        Console.print("  to do: {earlier.text} -> {current.text}, as {reason.description}")
      :removed(token) => Console.print("  to do: remove {token.text}")
      :added(token) => Console.print("  to do: add {token.text}")
    }
  }
}

fn main() {
  var memory = Memory.new()
  memory.add(Pair {
    source: words("Send") + [number("3")] + words("copies to") + [name("Ann")],
    target: words("Schick") + [name("Ann"), number("3")] + words("Kopien"),
  })

  memory.add(Pair {
    source: words("Page") + [number("5")] + words("of") + [number("5")],
    target: words("Seite") + [number("5")] + words("von") + [number("5")],
  })

  print_best(memory, words("Send") + [number("12")] + words("signed copies to") + [name("Bo")])
  print_best(memory, words("Page") + [number("5")] + words("of") + [number("9")])
  print_best(memory, words("Close the door"))
}
