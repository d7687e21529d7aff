fn may_hold(count: Int) -> Bool {
  var after = State {}, tx = saved_state.fake_tx("ann", Moment.epoch())
  for id in 0..count {
    after.changes.insert("{id}", Change { at: tx.now, moved_to: none, note: "cable", by: "ann" })
  }

  saved_state.run_rules(State {}, after, edit tx)
  tx.broken_rule is none
}

test "the log holds up to 10,000 changes" { expect may_hold(10_000) and not may_hold(10_001) }
