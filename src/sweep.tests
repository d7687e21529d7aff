import random
import ./flags { ClockTime, Weekday, Weekly }
import ./helpers {
  clock_changes, moment, new_york, plainly_flagged, random_flag, samples_from, weekly_flag,
}

fn flagged_times(flags: [Flag], samples: [Sample]) -> List<Moment> {
  site = new_york()
  var sweep = Sweep(flags, site)
  sweep.part(samples).flagged.map(sample => sample.at)
}

const monday = moment("2024-05-06T00:00:00-04:00")

test "a flag covers its start and not its end, to the microsecond" {
  flag = Flag { start: monday + 1us, end: monday + 3us, weekly: none, note: "storm", by: "ann" }
  expect flagged_times([flag], samples_from(monday, 5, 1us)) == [monday + 1us, monday + 2us]
}

test "weekly hours include `from` and not `to`" {
  flag = weekly_flag([:mon], "07:30", "15:30")
  times = [450m - 1us, 450m, 930m - 1us, 930m].map(delay => monday + delay)
  expect flagged_times([flag], times.map(at => Sample { at, strength: 0 })) == times[1..3]
}

test "hours that begin on Sunday run on into Monday, and equal times are a whole turn" {
  (to, count) = each(("00:00", 120), ("02:30", 270), ("22:00", 1440))
  flagged = flagged_times([weekly_flag([:sun], "22:00", to)], samples_from(monday - 72h, 7 * 1440))
  expect flagged == List.filled_by(count, minute => monday - 2h + 1m * minute)
}

test "a sweep agrees with asking each flag about each sample, around clock changes" (seed: u64) {
  var rng = random.new(seed)
  (site, change) = clock_changes()[rng.below(clock_changes().size)]
  flags = List.filled_by(rng.below(6), _ => random_flag(edit rng, change))
  samples = samples_from(change - 96h, 400, [30m, 29m + 59s][rng.below(2)])

  var sweep = Sweep(flags, site)
  for run in samples.chunks(rng.between(1, 100)) {
    parted = sweep.part(run)
    expect parted.flagged == run.filter(sample => plainly_flagged(flags, site, sample.at))
    expect parted.unflagged == run.filter(sample => not plainly_flagged(flags, site, sample.at))
  }
}
