// Keeps each memory in a row of Stet's store.

import local/transmem { Memory }
import server/rules
import server/saved_state
import server/store

data Project { memory: Memory }
type State { projects: store.Table<Int, Project> = store.Table() }
State is store.Tables
State is saved_state.Stored {
  fn rules(_: State, _: State, edit _: saved_state.Tx) {}
}

const database = saved_state.Database<State>.new()

pub fn save(memories: [Memory]) {
  with saved_state.Store = database.open() {
    database.change(rules.no_caller(), (state, _) => {
      for n, memory in memories { state.projects.put(n, Project { memory }) }
    })
  }
}

pub fn open() -> List<Memory> {
  with saved_state.Store = database.open() {
    var memories = List<Memory>()
    for row in database.state().projects.all() { memories.push(row.value().memory) }
    memories
  }
}
