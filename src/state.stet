// The stored data. Each change is synced to disk before its response is sent.
import server/saved_state { Tx }
import server/store
import ./archive { Archive }

pub type State { pub archive: Archive = Archive() }
pub State is store.Tables

pub const database = saved_state.Database<State>.new()

pub State is saved_state.Stored {
  // The archive keeps its own rules.
  fn rules(_before: State, _after: State, edit _tx: Tx) {}
}
