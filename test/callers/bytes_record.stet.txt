// Saves all the memories in one record of bytes, which has the versions of the records inside it.

import bytes { Bytes }
import io
import local/transmem { Memory }

data Project { memories: List<Memory> }
Project is Bytes { is_saved = true }

pub fn save(memories: [Memory]) { io.save("project", bytes.encode(Project { memories })) }

pub fn open() -> List<Memory> {
  bytes.try_decode<Project>(io.read("project"))?.memories else panic("they're lost")
}
