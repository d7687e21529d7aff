import ./bumps { find_bumps }
import ./fake_sky { Sky, Source }
import ./helpers { moment }

// It covers the readings from 03:00 up to 03:20.
const calibration = Source {
  timescale: :clock,
  hour: 3.16,
  minutes: 20.0,
  height: -10.0,
  is_square: true,
}

fn samples_in(days: [Day]) -> F64 { days.sum(day => day.cells.sum(cell => cell.level.weight)) }

test "just a dip's own samples are left out of the days, and they stay in the curves" {
  start = moment(each("2024-05-01T00:00:00-04:00", "2024-10-20T00:00:00-04:00"))
  stack = Sky { days: 30, sources: [calibration], start }.stack()
  expect samples_in(stack.days) == 30.0 * 1420.0
  expect stack.samples == 30 * 1440 and stack.clock[46].samples == 30 * 4
  expect stack.clock[46].mean() is some(level) and (level + 10.0).abs() < 0.1
}

test "noise, a long dip and a timer's pauses are kept" {
  timer = List.filled_by(72, turn => Source { ..calibration, hour: F64(turn) / 3.0, minutes: 6.0 })
  sources: List<Source> = each([], [Source { ..calibration, minutes: 480.0 }], timer)
  expect samples_in(Sky { days: 30, sources }.stack().days) == 30.0 * 1440.0
}

test "a day that's all in a dip still counts, and the search can do without it" {
  sky = Sky { days: 30, sources: [calibration] }
  var days = sky.stack().days
  days[0].drop_bins(:clock, List.filled(bin_count, true))
  drop_dips(edit days)
  expect days.size == 30 and find_bumps(days, sky.site).is_empty()
}
