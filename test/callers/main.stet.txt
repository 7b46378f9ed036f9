// A caller that builds with every version of the package. Given a JSON list of memories, it saves
// them in the way of way.stet. Given nothing, it prints those that it saved, and their answers.

import json
import local/transmem { Memory, number, words }
import ./way

fn answer(memory: Memory) -> List<Text> {
  asked = words("take") + [number("1,000mg")] + words("for") + [number("5")] + words("days")
  memory.suggest(asked).map(found => {
    "{found.score} {found.target.map(token => token.text).join(" ")}"
  })
}

fn main() {
  if Env.args() is [given] { return way.save(json.decode<List<Memory>>("{given}")) }
  memories = way.open()
  Console.print(json.encode((memories, memories.map(answer))))
}
