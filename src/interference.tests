// What comes back every 24 hours is never sky, even if the clocks change or it's rescheduled.
import random
import ./bumps { Bump, find_bumps }
import ./fake_sky { Sky, Source, between, replaced }
import ./findings { bumps_of, called_sky, daily_reports, too_soon, verdicts_of }
import ./helpers { moment, sydney }
import ./skies { across_a_clock_change, autumn_term, microwave, random_daily_source, sun }
import ./verdict { Verdict }

test "hourly bells aren't taken for the sky, though they overlap in star time every 15 days" {
  bells = List.filled_by(8, i => Source { ..microwave, hour: F64(8 + i), minutes: 20.0 })
  expect verdicts_of(Sky { days: 60, sources: bells }) == List.filled(8, Verdict.local)
}

test "interference that lasted a few days stays undecided, however long the data runs" {
  builders = Source { ..microwave, minutes: 60.0, schedule: :between_days(20, 29) }
  expect verdicts_of(Sky { days: 90, sources: [builders] }) == [too_soon]
}

// Returns the tallest bump of the last day.
fn expect_never_sky_and_finally_local(sky: Sky) -> Bump {
  reports = daily_reports(sky)
  expect reports.count(bumps => bumps.any(bump => bump.verdict is :sky)) == 0
  expect reports[89][0].verdict == :local
  reports[89][0]
}

test "the Sun isn't taken for a star after the clocks go back" {
  set_time_limit(120s)
  _ = expect_never_sky_and_finally_local(autumn_term([sun]))
}

test "a narrow Sun in noise isn't taken for a star after the clocks go back" {
  set_time_limit(120s)
  term = autumn_term([Source { ..sun, minutes: 120.0 }])
  start = moment("2024-10-14T00:00:00-04:00")
  _ = expect_never_sky_and_finally_local(Sky { ..term, start, noise: 0.1, seed: 19 })
}

test "a timer that nobody resets isn't taken for a star after the clocks go back" {
  set_time_limit(120s)
  timer = Source { ..between("06:00", "09:00", 4.0), is_utc: true }
  _ = expect_never_sky_and_finally_local(autumn_term([timer]))
}

test "the Sun isn't taken for a star in a southern autumn" {
  set_time_limit(120s)
  term = autumn_term([Source { ..sun, hour: 2.0 }])
  start = moment("2024-03-11T00:00:00+11:00")
  _ = expect_never_sky_and_finally_local(Sky { ..term, site: sydney(), start })
}

test "a strong source's slope isn't sky, where sparse samples fall at different places in a bin" {
  strong = Source { ..sun, hour: 10.92, minutes: 83.0, height: 18.45 }
  start = moment("2024-03-08T10:00:00Z")
  sky = Sky { days: 4, sources: [strong], start, gap: 499s, noise: 0.002, seed: 0 }
  expect not verdicts_of(sky).has(:sky)
}

test "a timer that nobody resets is listed once, at the time that the clocks last gave it" {
  (first_day, hour) = each(("2026-10-05T00:00:00-04:00", 12), ("2027-02-15T00:00:00-05:00", 13))
  timer = Source { ..sun, minutes: each(30.0, 150.0), is_square: true }
  bumps = bumps_of(Sky { days: 70, start: moment(first_day), sources: [timer] })
  expect bumps.map(bump => (bump.verdict, bump.evidence.timescale)) == [(:local, :clock)]
  expect (bumps[0].center_seconds - hour * 3600).abs() <= 120
}

test "interference that goes back with the clocks is local, at its own time" {
  set_time_limit(120s)
  lunch = Source { ..sun, is_utc: false, hour: 12.0 }
  tallest = expect_never_sky_and_finally_local(autumn_term([lunch]))
  expect lunch.minutes_from(tallest.center_seconds) <= 4.0
}

test "beside the Sun, only a real star is sky" {
  set_time_limit(120s)
  star = Source { timescale: :star, hour: 5.0, minutes: 120.0 }
  reports = daily_reports(autumn_term([sun, star]))
  expect reports.flat_map(called_sky).count(bump => star.minutes_from(bump.center_seconds) > 60.0)
    == 0
  expect reports[89].count(bump => bump.verdict is :sky) == 1 and reports[89][0].verdict is :local
}

fn expect_no_daily_source_is_sky(seed: u64) {
  var rng = random.new(seed)
  sources = List.filled_by([1, 1, 2, 3][rng.below(4)], _ => random_daily_source(edit rng))

  // It's read as the first source's verdict falls due, when it's hardest to tell from a star.
  due = (sources[0].minutes / 4.0).ceil().to_int() else panic("a width is finite")
  sky = Sky {
    ..across_a_clock_change(edit rng, due + rng.between(1, 30), sources),
    hours_a_day: [24, 24, 12][rng.below(3)],
  }

  days = sky.stack().days
  for last in due * 3 / 4..days.size by 1 + due / 12 {
    expect find_bumps(days[..last + 1], sky.site).count(bump => bump.verdict is :sky) == 0
  }
}

test "nothing that comes back every 24 hours is sky, whatever the clocks do" (seed: u64) {
  set_time_limit(120s)
  expect_no_daily_source_is_sky(seed)
}

test "a part of a daily source that folds best in star time isn't sky" {
  expect_no_daily_source_is_sky(3_639_446)
}

test "a lunch hour that's moved 45 minutes earlier isn't a star" {
  lunch = Source { timescale: :clock, hour: 12.0, minutes: 60.0, height: 3.0 }
  sources = replaced(lunch, 12, lunch.earlier_by(45.0))
  expect not verdicts_of(Sky { days: 24, sources }).has(:sky)
}

// It's moved about as far as a star would have drifted between the middles of the two parts, since
// that's when it looks most like one. It may grow or fade at the same time.
test "a daily source that's rescheduled partway through isn't sky" (seed: u64) {
  set_time_limit(120s)
  var rng = random.new(seed)
  source = Source {
    ..random_daily_source(edit rng),
    minutes: 20.0 * 6.0.pow(rng.float()),
    height: 1.0 + 9.0 * rng.float(),
  }

  days = (source.minutes / 4.0 * (1.4 + rng.float())).to_int() else panic("a width is finite")
  day = rng.between(days / 3, days * 2 / 3)
  var sources = replaced(source, day, source.earlier_by(F64(days) * (1.5 + rng.float())))
  sources[1].height *= 0.8 + 0.4 * rng.float()
  sky = Sky { days, sources, gap: 2m, noise: [0.0, 0.02, 0.1][rng.below(3)], seed }
  expect not verdicts_of(sky).has(:sky)
}
