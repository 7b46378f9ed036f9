// Saves each memory as a file of bytes.

import bytes
import io
import local/transmem { Memory }

pub fn save(memories: [Memory]) {
  io.make_folders("memories")
  for n, memory in memories { io.save("memories/{n}", bytes.encode(memory)) }
}

pub fn open() -> List<Memory> {
  names = io.list_names("memories").sorted()
  names.map(name => bytes.try_decode<Memory>(io.read("memories/{name}")) else panic("it's lost"))
}
