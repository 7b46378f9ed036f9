// Keeps memories in Stet's store, as a user's server would.

import system { FakeDisk, FakeEnv }
import transmem { Entry, Formats, Memory, Pair }
import server/rules
import server/saved_state
import server/store

data Project { memory: Memory, maybe: Memory?, listed: List<Memory>, by_name: Map<Text, Memory> }

type State {
  projects: store.Table<Int, Project> = store.Table(),
  memories: store.Table<Int, Memory> = store.Table(),
  common: Memory = Memory.new(),
}

State is store.Tables

State is saved_state.Stored {
  fn rules(_: State, _: State, edit _: saved_state.Tx) {}
}

const database = saved_state.Database<State>.new()

with Env = FakeEnv.new(), Fs, Disk, FileInfo, FileControl = FakeDisk.new()

fn State.put_everywhere(edit self, memory: Memory) {
  by_name = Map<Text, Memory>.of_pairs([("a", memory)])
  @projects.put(1, Project { memory, maybe: memory, listed: [memory, memory], by_name })
  @memories.put(1, memory)
  @common = memory
}

fn State.found_everywhere(self) -> List<Memory>? {
  project = try @projects.get(1)
  alone: List<Memory> = [project.memory, try project.maybe, try @memories.get(1), @common]
  alone + project.listed + project.by_name.values()
}

fn check_after_restart(memory: Memory) {
  with saved_state.Store = database.open_in("data") {
    database.change(rules.no_caller(), (state, _) => state.put_everywhere(memory))
    database.close()
  }

  with saved_state.Store = database.open_in("data") {
    found = database.state().found_everywhere() else panic("a memory is lost")
    expect found.map(one => (one.formats, one.entries()))
      == List.filled(7, (memory.formats, memory.entries()))
  }
}

test "any memory is the same after a restart, wherever in a store it's kept" (
  entries: List<Entry>,
  formats: Formats?,
) {
  var memory = Memory.new()
  memory.set_formats(formats)
  for entry in entries + entries.reversed() { memory.add(entry.pair, entry.context) }
  if entries.get(1) is some(entry) { _ = memory.remove(entry.pair) }
  check_after_restart(memory)
}

test "so is one whose pair was added again, or removed" {
  var memory = Memory.new()
  pair = Pair { source: [], target: [] }
  memory.add(pair)
  if each(true, false) { memory.add(pair) } else { _ = memory.remove(pair) }
  check_after_restart(memory)
}
