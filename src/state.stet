// The stored data. Each change is synced to disk before its response is sent.
import server/saved_state { Tx }
import server/store
import ./archive { Archive }
import ./equipment { Change }
import ./flags { Flag }

pub type State {
  pub archive: Archive = Archive(),
  pub changes: store.Table<Text, Change, store.InMemory, ChangeIndexes> = store.Table(),  // by id
  pub flags: store.Table<Text, Flag, store.InMemory, FlagIndexes> = store.Table(),        // by id
}

pub State is store.Tables

pub const database = saved_state.Database<State>.new()

pub data ChangeIndexes { at: store.Index<Moment>, moved_at: store.Index<Moment> }

ChangeIndexes is store.Indexes<Text, Change> {
  fn add_keys(edit self, _id: Text, change: Change) {
    @at.add(change.at)

    // Two moves at one instant would leave it unclear where the antenna pointed afterward.
    if change.moved_to is not none { @moved_at.add_unique(change.at) }
  }
}

pub data FlagIndexes { start: store.Index<Moment> }

FlagIndexes is store.Indexes<Text, Flag> {
  fn add_keys(edit self, _id: Text, flag: Flag) { @start.add(flag.start) }
}

const max_changes = 10_000
const max_flags = 1000

pub State is saved_state.Stored {
  fn rules(before: State, after: State, edit tx: Tx) {
    State { changes, flags, archive } = after
    tx.guard_rule(
      "the log is within its quota",
      changes.size() <= max_changes,
      message: "The equipment log is full.",
    )

    tx.guard_rule(
      "the flags are within their quota",
      flags.size() <= max_flags,
      message: "The list of flags is full.",
    )

    // No route loses or changes a sample, or puts one where a read wouldn't find it.
    if not tx.skips_proof {
      proved require archive.holds_all_of(before.archive)
      proved require if before.archive.is_valid() { archive.is_valid() }
    }
  }
}

pub proof fn new_archive_is_valid() { claim State {}.archive.is_valid() }
