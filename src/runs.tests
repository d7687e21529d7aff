import ./helpers { History, new_york }

test "the runs hold each sample once, and are cut only at midnights and changes" (
  history: History,
) {
  (archive, changes, site) = (history.archive(), history.changes(), new_york())
  found = all_runs(archive, changes, site).map(run => archive.between(run.start, run.end))

  samples = history.samples()
  expected = samples.chunks_by(sample => {
    (site.date(sample.at), changes.count(change => change.at <= sample.at))
  })

  expect found == expected.map(run => copy run)
}
