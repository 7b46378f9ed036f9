// Saves each memory as a field of a JSON record, which Stet checks that later builds can read.

import io
import json { Json }
import local/transmem { Memory }

data Project { memory: Memory }
Project is Json { is_saved = true }

pub fn save(memories: [Memory]) {
  io.make_folders("projects")
  for n, memory in memories { io.save("projects/{n}", json.encode(Project { memory })) }
}

pub fn open() -> List<Memory> {
  names = io.list_names("projects").sorted()
  names.map(name => json.decode<Project>(io.read("projects/{name}")).memory)
}
