import random
import ./helpers {
  clock_changes, moment, new_york, plainly_flagged, random_flag, samples_from, weekly_flag,
}

fn counts_of(flags: [Flag], samples: [Sample]) -> List<Int> {
  site = new_york()
  var tally = Tally(flags, site)
  tally.add(samples)
  tally.counts()
}

const monday = moment("2024-05-06T00:00:00-04:00")

fn stretch(start: Duration, end: Duration) -> Flag {
  Flag { start: monday + start, end: monday + end, weekly: none, note: "storm", by: "ann" }
}

test "a sample counts for each flag that covers it, to the microsecond" {
  flags = [stretch(1us, 3us), stretch(2us, 1h), stretch(-1h, 1us), stretch(1us, 3us)]
  expect counts_of(flags, samples_from(monday, 5, 1us)) == [2, 3, 1, 2]
}

test "a flag before, between or after the samples covers none" {
  flags = [stretch(-1h, 0s), stretch(10s, 50s), stretch(61s, 1h)]
  expect counts_of(flags, samples_from(monday, 2)) == [0, 0, 0]
}

test "hours that meet the next day's, or a day that's named twice, count a sample once" {
  flags = [weekly_flag([:sun, :mon], "22:00", "22:00"), weekly_flag([:mon, :mon], "07:30", "15:30")]
  expect counts_of(flags, samples_from(monday - 72h, 14 * 1440)) == [4 * 1440, 2 * 480]
}

test "a tally agrees with asking each flag about each sample, over weeks with a clock change" (
  seed: u64,
) {
  var rng = random.new(seed)
  (site, change) = clock_changes()[rng.below(clock_changes().size)]
  flags = List.filled_by(rng.below(6), _ => random_flag(edit rng, change))
  gap = [30m, 29m + 59s, 2h][rng.below(3)]
  samples = samples_from(change - gap * 200, 400, gap)

  var tally = Tally(flags, site), expected = List.filled(flags.size, 0)
  for run in samples.chunks(rng.between(1, 100)) {
    tally.add(run)
    for index, flag in flags {
      expected[index] += run.count(sample => plainly_flagged([flag], site, sample.at))
    }

    expect tally.counts() == expected
  }
}
