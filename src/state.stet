// The stored data, and the rules that every change to it has to follow.
import server/saved_state
import server/store
import ./names { Name }

// A run is one pass of a suite over one build of the browser.
pub data Run { build: Name, previous_build: Name }

pub type State { pub runs: store.Table<Name, Run> = store.Table() }

pub State is store.Tables

pub const database = saved_state.Database<State>.new()

pub State is saved_state.Stored {
  fn rules(_before: State, _after: State, edit _tx: saved_state.Tx) {}
}
