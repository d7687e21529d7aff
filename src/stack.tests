import random
import ./helpers {
  History, clock_changes, known_site, moment, new_york, plainly_flagged, random_flag, south,
}
import ./pointing { straight_up }

// A plain model, which replays the log up to that moment.
fn replayed_pointing(changes: [Change], at: Moment) -> Pointing {
  var pointing = straight_up
  for change in changes.sorted_by(change => change.at) {
    if change.at <= at and change.moved_to is some(moved_to) { pointing = moved_to }
  }

  pointing
}

test "each sample is in one bin on each timescale, in its own pointing's stack" (history: History) {
  (changes, site) = (history.changes(), new_york())
  for pointing in [straight_up, south] {
    stack = stack_of(history.archive(), changes, [], site, Selection { pointing })
    own = history.samples().filter(sample => replayed_pointing(changes, sample.at) == pointing)
    for index in 0..360 {
      expect stack.star[index].samples == own.count(sample => site.bin(:star, sample.at) == index)
      expect stack.clock[index].samples == own.count(sample => site.bin(:clock, sample.at) == index)
    }
  }
}

test "neither a new day's baseline nor a new amplifier leaves a step in the curves" {
  start = moment("2027-01-01T00:00:00-05:00")
  amplifier = Change { at: start + 30h, moved_to: none, note: "new amplifier", by: "ann" }
  var archive = Archive()
  for minute in 0..3 * 1440 {
    at = start + 1m * minute
    gain = if at >= amplifier.at { 20_000 } else { 0 }
    _ = archive.add(Sample { at, strength: minute / 1440 * 700 + gain })
  }

  stack = stack_of(archive, [amplifier], [], new_york(), Selection { pointing: straight_up })
  expect (stack.star + stack.clock).all(bin => bin.mean() == 0.0)
}

// This is the case that the claims about dates leave out.
test "where the clocks go back across midnight, the repeated hour is in the new day" {
  st_johns = known_site(-52.7, "America/St_Johns")
  var archive = Archive()
  for at in ["06T23:30:00-02:30", "07T00:00:30-02:30", "06T23:30:00-03:30"] {
    _ = archive.add(Sample { at: moment("2010-11-{at}"), strength: 0 })
  }

  (day, count) = each((6, 1), (7, 2))
  date = time.Date.of(2010, 11, day)
  selection = Selection { pointing: straight_up, from: date, to: date }
  expect stack_of(archive, [], [], st_johns, selection).samples == count
}

fn archive_of(samples: [Sample]) -> Archive {
  var archive = Archive()
  for sample in samples { _ = archive.add(sample) }
  archive
}

fn without_flagged(bins: [Bin]) -> List<Bin> {
  bins.map(bin => Bin { ..bin, samples: bin.samples - bin.flagged, flagged: 0 })
}

// The twin has no flags, and only the unflagged samples. The bumps depend on nothing but the days.
fn expect_twin(
  samples: [Sample],
  changes: [Change],
  flags: [Flag],
  site: Site,
  selection: Selection,
) {
  stack = stack_of(archive_of(samples), changes, flags, site, selection)
  unflagged = samples.filter(sample => not plainly_flagged(flags, site, sample.at))
  twin = stack_of(archive_of(unflagged), changes, [], site, selection)
  expect stack.days == twin.days
  expect without_flagged(stack.star) == twin.star and without_flagged(stack.clock) == twin.clock
}

test "a stack is what it would be had its flagged samples never been posted" (seed: u64) {
  var rng = random.new(seed)
  (site, change) = clock_changes()[rng.below(clock_changes().size)]
  samples = List.filled_by(200, number => Sample {
    at: change + 30m * (number - 100) - 30s,
    strength: rng.below([1000, 1000, 1000, 100_000][rng.below(4)]),
  })

  changes = List.filled_by(rng.below(3), number => Change {
    at: change + 30m * rng.between(-100, 100) + 1s * number,
    moved_to: [none, some(south), some(straight_up)][rng.below(3)],
    note: "moved",
    by: "ann",
  })

  flags = List.filled_by(rng.between(1, 4), _ => random_flag(edit rng, change))
  date = site.date(change)
  for pointing in [straight_up, south] {
    expect_twin(samples, changes, flags, site, Selection { pointing })
    expect_twin(samples, changes, flags, site, Selection { pointing, from: date })
    expect_twin(samples, changes, flags, site, Selection { pointing, to: date })

    // The flags take no sample out of its bins.
    stack = stack_of(archive_of(samples), changes, flags, site, Selection { pointing })
    plain = stack_of(archive_of(samples), changes, [], site, Selection { pointing })
    expect (stack.star + stack.clock).map(bin => bin.samples)
      == (plain.star + plain.clock).map(bin => bin.samples)
  }
}

test "a flagged sample doesn't take the repeated hour into the new day" {
  times = ["06T23:30:00-02:30", "07T00:00:30-02:30", "06T23:30:00-03:30", "07T00:30:00-03:30"]
  samples = List.filled_by(4, i => Sample { at: moment("2010-11-{times[i]}"), strength: 1000 * i })
  flag = Flag {
    start: samples[1].at,
    end: samples[1].at + 1s,
    weekly: none,
    note: "bad",
    by: "ann",
  }

  date = each(none, time.Date.of(2010, 11, 6), time.Date.of(2010, 11, 7))
  selection = Selection { pointing: straight_up, from: date, to: date }
  expect_twin(samples, [], [flag], known_site(-52.7, "America/St_Johns"), selection)
}

test "each flag's figure counts just the samples of the stack's own pointing and days" (
  history: History,
  seed: u64,
) {
  var rng = random.new(seed)
  (changes, site, date) = (history.changes(), new_york(), time.Date.of(2026, 11, 1))
  flags = List.filled_by(4, _ => random_flag(edit rng, moment("2026-11-01T00:00:00-04:00")))
  for pointing in [straight_up, south] {
    own = history.samples().filter(sample => replayed_pointing(changes, sample.at) == pointing)
    for day in [none, date] {
      samples = own.filter(sample => day is none or site.date(sample.at) == day)
      selection = Selection { pointing, from: day, to: day }
      expect stack_of(history.archive(), changes, flags, site, selection).by_flag
        == flags.map(flag => samples.count(sample => plainly_flagged([flag], site, sample.at)))
    }
  }
}
