import ./helpers { History, known_site, moment, new_york, south }
import ./pointing { straight_up }

// A plain model, which replays the log up to that moment.
fn replayed_pointing(changes: [Change], at: Moment) -> Pointing {
  var pointing = straight_up
  for change in changes.sorted_by(change => change.at) {
    if change.at <= at and change.moved_to is some(moved_to) { pointing = moved_to }
  }

  pointing
}

test "each sample is in one bin on each timescale, in its own pointing's stack" (history: History) {
  (changes, site) = (history.changes(), new_york())
  for pointing in [straight_up, south] {
    stack = stack_of(history.archive(), changes, [], site, Selection { pointing })
    own = history.samples().filter(sample => replayed_pointing(changes, sample.at) == pointing)
    for index in 0..360 {
      expect stack.star[index].samples == own.count(sample => site.bin(:star, sample.at) == index)
      expect stack.clock[index].samples == own.count(sample => site.bin(:clock, sample.at) == index)
    }
  }
}

test "neither a new day's baseline nor a new amplifier leaves a step in the curves" {
  start = moment("2027-01-01T00:00:00-05:00")
  amplifier = Change { at: start + 30h, moved_to: none, note: "new amplifier", by: "ann" }
  var archive = Archive()
  for minute in 0..3 * 1440 {
    at = start + 1m * minute
    gain = if at >= amplifier.at { 20_000 } else { 0 }
    _ = archive.add(Sample { at, strength: minute / 1440 * 700 + gain })
  }

  stack = stack_of(archive, [amplifier], [], new_york(), Selection { pointing: straight_up })
  expect (stack.star + stack.clock).all(bin => bin.mean() == 0.0)
}

// This is the case that the claims about dates leave out.
test "where the clocks go back across midnight, the repeated hour is in the new day" {
  st_johns = known_site(-52.7, "America/St_Johns")
  var archive = Archive()
  for at in ["06T23:30:00-02:30", "07T00:00:30-02:30", "06T23:30:00-03:30"] {
    _ = archive.add(Sample { at: moment("2010-11-{at}"), strength: 0 })
  }

  (day, count) = each((6, 1), (7, 2))
  date = time.Date.of(2010, 11, day)
  selection = Selection { pointing: straight_up, from: date, to: date }
  expect stack_of(archive, [], [], st_johns, selection).samples == count
}
