import random
import ./bumps { find_bumps }
import ./fake_sky { Sky, Source, between }
import ./findings { expect_just_its_stars }
import ./helpers { moment }
import ./skies { calibration, from_may, in_any_season, random_dip, the_star }

// It fills exactly five bins of the clock curve.
const five_bin_dip = between("03:00", "03:20", -10.0)

fn samples_in(days: [Day]) -> F64 { days.sum(day => day.cells.sum(cell => cell.level.weight)) }

test "just a dip's own samples are left out of the days, and they stay in the curves" {
  start = moment(each("2024-05-01T00:00:00-04:00", "2024-10-20T00:00:00-04:00"))
  stack = Sky { days: 30, sources: [five_bin_dip], start }.stack()
  expect samples_in(stack.days) == 30.0 * 1420.0
  expect stack.samples == 30 * 1440 and stack.clock[46].samples == 30 * 4
  expect stack.clock[46].mean() is some(level) and (level + 10.0).abs() < 0.1
}

test "noise, a long dip and a timer's pauses are kept" {
  timer = List.filled_by(72, turn => Source { ..five_bin_dip, hour: F64(turn) / 3.0, minutes: 6.0 })
  sources: List<Source> = each([], [between("23:10", "07:10", -10.0)], timer)
  expect samples_in(Sky { days: 30, sources }.stack().days) == 30.0 * 1440.0
}

test "a day that's all in a dip still counts, and the search can do without it" {
  sky = Sky { days: 30, sources: [five_bin_dip] }
  var days = sky.stack().days
  days[0].drop_bins(:clock, List.filled(bin_count, true))
  drop_dips(edit days)
  expect days.size == 30 and find_bumps(days, sky.site).is_empty()
}

test "a daily calibration doesn't cost a star its verdict, and isn't a bump" {
  (days, source) = each(
    (120, calibration),
    (180, calibration),
    (365, calibration),
    (365, between("03:00", "03:30", -3.0)),
  )
  expect expect_just_its_stars(from_may(days, [the_star, source])).size == 1
}

test "a star is found in spite of any daily dip of up to an hour, which gets no verdict itself" {
  set_time_limit(120s)
  var rng = random.new(u64(each(0..40)))
  sources = [Source { ..the_star, hour: 24.0 * rng.float() }, random_dip(edit rng)]
  bumps = expect_just_its_stars(in_any_season(edit rng, rng.between(50, 300), sources))
  expect bumps.all(bump => bump.verdict is not :local)
}
