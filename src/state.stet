// The saved state, and the one function that changes it.
import server/rules
import server/saved_state
import server/store
import ./network { Network }

pub type State { pub readonly network: Network = Network {} }

pub State is store.Tables

pub State is saved_state.Stored {
  fn rules(_before: State, _after: State, edit _tx: saved_state.Tx) {}
}

pub const database = saved_state.Database<State>.new()

// Returns once the change is on disk.
pub fn change(apply: pure fn(edit Network) uses nothing) {
  database.change(rules.no_caller(), (state, _) => apply(edit state.network))
}
