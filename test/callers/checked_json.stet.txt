// Saves each memory as a JSON file of its own, which Stet checks that later builds can read.

import io
import json
import local/transmem { Memory }

pub fn save(memories: [Memory]) {
  io.make_folders("memories")
  for n, memory in memories { io.save("memories/{n}", json.encode(memory)) }
}

pub fn open() -> List<Memory> {
  names = io.list_names("memories").sorted()
  names.map(name => json.decode_saved<Memory>(io.read("memories/{name}")))
}
