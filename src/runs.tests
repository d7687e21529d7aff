import sim
import ./helpers { History, moment, new_york, south }

test "the runs hold each sample once, and are cut only at midnights and changes" (
  history: History,
) {
  (archive, changes, site) = (history.archive(), history.changes(), new_york())
  found = all_runs(archive, changes, [], site).map(run => archive.between(run.start, run.end))

  samples = history.samples()
  expected = samples.chunks_by(sample => {
    (site.date(sample.at), changes.count(change => change.at <= sample.at))
  })

  expect found == expected.map(run => copy run)
}

test "cutting the runs doesn't copy the log for each of them" {
  (start, site) = (moment("2027-01-01T00:00:00-05:00"), new_york())
  note = "x".repeat(2000)
  changes =
    List.filled_by(200, i => Change { at: start + 10m * i, moved_to: south, note, by: "ann" })
  var archive = Archive()
  for change in changes { _ = archive.add(Sample { at: change.at, strength: 0 }) }

  copied = sim.bytes_allocated(() => { expect all_runs(archive, changes, [], site).size == 200 })
  expect copied < 200 * 2000
}
