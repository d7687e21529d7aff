import random
import ./fake_sky { Schedule, Sky, Source, between, replaced, spell }
import ./findings { bumps_of, called_sky, daily_reports, is_within, too_soon, verdicts_of }
import ./helpers { moment, sydney }
import ./skies { across_a_clock_change, autumn_term, cygnus, microwave, random_daily_source, sun }
import ./timescale { Timescale }

test "noise, spikes and a wandering gain make no bumps" {
  expect bumps_of(Sky { days: each(0, 1, 2, 30), noise: each(0.0, 0.1) }).is_empty()
  expect bumps_of(Sky { days: 30, wander: 0.5 }).is_empty()
}

test "a star that drifts through interference is told apart from it, and each is listed once" {
  bumps = bumps_of(Sky { days: 100, sources: [cygnus, microwave] })
  expect bumps.map(bump => bump.verdict) == [:local, :sky]
  expect microwave.minutes_from(bumps[0].center_seconds) <= 2.0
  expect cygnus.minutes_from(bumps[1].center_seconds) <= 2.0
  expect 3600 <= bumps[1].evidence.width_seconds <= 4080 and 0.9 < bumps[1].height < 1.1
}

test "a bump an hour wide is undecided for its first 16 days, however clear it is" {
  source = Source { ..cygnus, timescale: each(Timescale.all) }
  expect verdicts_of(Sky { days: each(1..=16), sources: [source], noise: each(0.0, 0.1) })
    == [too_soon]
}

test "a bump an hour wide is decided after 20 days" {
  expect verdicts_of(Sky { days: 20, sources: [cygnus] }) == [:sky]
  expect verdicts_of(Sky { days: 20, sources: [Source { ..cygnus, timescale: :clock }] })
    == [:local]
}

test "a narrow bump is decided while a wide one still waits" {
  galaxy = Source { timescale: :star, hour: 5.0, minutes: 240.0 }
  expect verdicts_of(Sky { days: 30, sources: [galaxy, microwave] }) == [:local, too_soon]
}

test "stacking brings out a star that's fainter than the noise" {
  faint = Source { ..cygnus, height: 0.05 }
  expect verdicts_of(Sky { days: 2, sources: [faint] }) == []
  expect verdicts_of(Sky { days: 90, sources: [faint] }) == [:sky]
}

test "a star is whole when the receiver takes three readings every ten minutes" {
  bumps = bumps_of(Sky { days: 40, sources: [cygnus], gap: 10m, burst: 3, noise: 0.05 })
  expect bumps.map(bump => bump.verdict) == [:sky]
  expect cygnus.minutes_from(bumps[0].center_seconds) <= 2.0 and 0.9 < bumps[0].height < 1.1
}

test "stacking brings out a star that's fainter than one step of the receiver" {
  faint = Source { ..cygnus, height: 0.25 }
  quiet = Sky { days: 40, sources: [faint], gap: 20s, noise: 0.25, baseline_scatter: 0.0 }
  bumps = bumps_of(Sky { ..quiet, is_whole: true })
  expect bumps.map(bump => bump.verdict) == [:sky]
  expect faint.minutes_from(bumps[0].center_seconds) <= 4.0
}

test "the verdicts hold across a clock change" {
  start = moment(each("2026-10-05T00:00:00-04:00", "2027-02-15T00:00:00-05:00"))
  expect verdicts_of(Sky { days: 56, start, sources: [cygnus, microwave] }) == [:local, :sky]
}

test "hourly bells aren't taken for the sky, though they overlap in star time every 15 days" {
  bells = List.filled_by(8, i => Source { ..microwave, hour: F64(8 + i), minutes: 20.0 })
  expect verdicts_of(Sky { days: 60, sources: bells }) == List.filled(8, Verdict.local)
}

test "a timer that fires every 20 minutes isn't taken for noise" {
  timer = List.filled_by(72, turn => spell(20 * turn, 6, 3.0))
  verdicts = verdicts_of(Sky { days: 40, sources: timer + [cygnus] })
  expect verdicts == List.filled(72, Verdict.local) + [Verdict.sky]
}

test "a star is found under a daily swing of gain that's stronger than it" {
  warmth = Source { timescale: :clock, hour: 15.0, minutes: 600.0, height: 3.0 }
  expect verdicts_of(Sky { days: 60, sources: [warmth, cygnus] }) == [too_soon, :sky]
}

test "interference that lasted a few days stays undecided, however long the data runs" {
  builders = Source { ..microwave, minutes: 60.0, schedule: :between_days(20, 29) }
  expect verdicts_of(Sky { days: 90, sources: [builders] }) == [too_soon]
}

test "a lunch hour that's moved 45 minutes earlier isn't a star" {
  lunch = Source { timescale: :clock, hour: 12.0, minutes: 60.0, height: 3.0 }
  sources = replaced(lunch, 12, lunch.earlier_by(45.0))
  expect not verdicts_of(Sky { days: 24, sources }).has(:sky)
}

// Returns the tallest bump of the last day.
fn expect_never_sky_and_finally_local(sky: Sky) -> Bump {
  reports = daily_reports(sky)
  expect reports.count(bumps => bumps.any(bump => bump.verdict is :sky)) == 0
  expect reports[89][0].verdict == :local
  reports[89][0]
}

test "the Sun isn't taken for a star after the clocks go back" {
  set_time_limit(120s)
  _ = expect_never_sky_and_finally_local(autumn_term([sun]))
}

test "a narrow Sun in noise isn't taken for a star after the clocks go back" {
  set_time_limit(120s)
  term = autumn_term([Source { ..sun, minutes: 120.0 }])
  start = moment("2024-10-14T00:00:00-04:00")
  _ = expect_never_sky_and_finally_local(Sky { ..term, start, noise: 0.1, seed: 19 })
}

test "a timer that nobody resets isn't taken for a star after the clocks go back" {
  set_time_limit(120s)
  timer = Source { ..between("06:00", "09:00", 4.0), is_utc: true }
  _ = expect_never_sky_and_finally_local(autumn_term([timer]))
}

test "the Sun isn't taken for a star in a southern autumn" {
  set_time_limit(120s)
  term = autumn_term([Source { ..sun, hour: 2.0 }])
  start = moment("2024-03-11T00:00:00+11:00")
  _ = expect_never_sky_and_finally_local(Sky { ..term, site: sydney(), start })
}

test "a strong source's slope isn't sky, where sparse samples fall at different places in a bin" {
  strong = Source { ..sun, hour: 10.92, minutes: 83.0, height: 18.45 }
  start = moment("2024-03-08T10:00:00Z")
  sky = Sky { days: 4, sources: [strong], start, gap: 499s, noise: 0.002, seed: 0 }
  expect not verdicts_of(sky).has(:sky)
}

test "a timer that nobody resets is listed once, at the time that the clocks last gave it" {
  (first_day, hour) = each(("2026-10-05T00:00:00-04:00", 12), ("2027-02-15T00:00:00-05:00", 13))
  timer = Source { ..sun, minutes: each(30.0, 150.0), is_square: true }
  bumps = bumps_of(Sky { days: 70, start: moment(first_day), sources: [timer] })
  expect bumps.map(bump => (bump.verdict, bump.evidence.timescale)) == [(:local, :clock)]
  expect (bumps[0].center_seconds - hour * 3600).abs() <= 120
}

test "interference that goes back with the clocks is local, at its own time" {
  set_time_limit(120s)
  lunch = Source { ..sun, is_utc: false, hour: 12.0 }
  tallest = expect_never_sky_and_finally_local(autumn_term([lunch]))
  expect lunch.minutes_from(tallest.center_seconds) <= 4.0
}

test "a star as wide as the Sun waits for its drift, and is then sky" {
  set_time_limit(120s)
  star = Source { timescale: :star, hour: 15.0, minutes: 180.0, height: 4.0 }
  reports = daily_reports(autumn_term([star]))
  expect reports[..46].all(bumps => bumps.all(bump => bump.verdict is :undecided(_)))
  expect reports.all(bumps => bumps.all(bump => bump.verdict is not :local))
  expect reports[89].any(
    bump => bump.verdict is :sky and star.minutes_from(bump.center_seconds) <= 4.0
  )
}

test "beside the Sun, only a real star is sky" {
  set_time_limit(120s)
  star = Source { timescale: :star, hour: 5.0, minutes: 120.0 }
  reports = daily_reports(autumn_term([sun, star]))
  expect reports.flat_map(called_sky).count(bump => star.minutes_from(bump.center_seconds) > 60.0)
    == 0
  expect reports[89].count(bump => bump.verdict is :sky) == 1 and reports[89][0].verdict is :local
}

// Up to four sources that may overlap, with any season, rate of samples, noise and hours of
// listening.
fn random_sky(seed: u64) -> Sky {
  var rng = random.new(seed)
  days = rng.between(1, 90)
  sources = List.filled_by(rng.between(0, 4), _ => random_source(edit rng, days))
  Sky {
    days,
    sources,
    start: moment("2026-01-01T00:00:00Z") + 1h * rng.below(24 * 365),
    gap: [1m, 2m, 5m][rng.below(3)],
    hours_a_day: [24, 24, 12][rng.below(3)],
    noise: [0.0, 0.02, 0.1, 0.5][rng.below(4)],
    wander: [0.0, 0.2][rng.below(2)],
    seed,
  }
}

fn random_source(edit rng: random.Rng, days: Int) -> Source {
  star = Source {
    timescale: :star,
    hour: 24.0 * rng.float(),
    minutes: 12.0 * 30.0.pow(rng.float()),
    height: 0.3 * 30.0.pow(rng.float()),
  }

  if rng.chance(0.5) { return star }
  first = rng.below(days)
  schedules: List<Schedule> = [
    :daily,
    :weekdays,
    :tuesdays,
    :between_days(first, first + rng.below(days)),
  ]
  Source {
    ..star,
    timescale: :clock,
    is_square: rng.chance(0.5),
    schedule: schedules[rng.below(4)],
  }
}

// Returns how many bumps were decided.
fn expect_true_verdicts(sky: Sky) -> Int {
  decided = bumps_of(sky).filter(bump => bump.verdict is not :undecided(_))
  for bump in decided {
    kept_to: Timescale = if bump.verdict is :sky { :star } else { :clock }
    half_width = F64(bump.evidence.width_seconds) / 120.0
    expect sky.sources.any(source => {
      source.timescale == kept_to and is_within(max(source.minutes, half_width), source, bump)
    })
  }

  decided.size
}

// The seeds are fixed because a verdict is statistical, and about one of these skies in a thousand
// gets a wrong one. Of the first 11,000, those are 4208, 4294, 6913, 10379, 10847 and 10884.
test "in 200 made-up skies, each verdict has a source of that kind behind it" {
  set_time_limit(120s)
  var decided = 0
  for seed in 0..200 { decided += expect_true_verdicts(random_sky(u64(seed))) }
  expect decided >= 150
}

test "what a subtraction leaves behind gets no verdict" {
  _ = expect_true_verdicts(random_sky(each(289, 297, 351, 506, 557, 587, 726, 1476, 2751, 2994)))
}

// The claims tie a width to the curve, and this ties it to the source. README.md says when the two
// can differ.
test "a lone source is undecided until the drift passes its true width" (seed: u64) {
  var rng = random.new(seed)
  source = Source {
    timescale: Timescale.all[rng.below(2)],
    hour: 24.0 * rng.float(),
    minutes: 16.0 * 8.0.pow(rng.float()),
    height: 2.0 * 10.0.pow(rng.float()),
    is_square: rng.chance(0.5),
  }

  // The timescales drift by 236.556 seconds a day, so one more day would pass its width.
  days = (source.minutes * 60.0 / 236.556).floor().to_int() else panic("a width is finite")
  bumps = bumps_of(Sky { days, sources: [source], noise: [0.0, 0.1][rng.below(2)], seed })
  expect bumps.size >= 1 and bumps.all(bump => bump.verdict == too_soon)
  expect F64(bumps[0].evidence.width_seconds) >= source.minutes * 60.0
}

fn expect_no_daily_source_is_sky(seed: u64) {
  var rng = random.new(seed)
  sources = List.filled_by([1, 1, 2, 3][rng.below(4)], _ => random_daily_source(edit rng))

  // It's read as the first source's verdict falls due, when it's hardest to tell from a star.
  due = (sources[0].minutes / 4.0).ceil().to_int() else panic("a width is finite")
  sky = Sky {
    ..across_a_clock_change(edit rng, due + rng.between(1, 30), sources),
    hours_a_day: [24, 24, 12][rng.below(3)],
  }

  days = sky.stack().days
  for last in due * 3 / 4..days.size by 1 + due / 12 {
    expect find_bumps(days[..last + 1], sky.site).count(bump => bump.verdict is :sky) == 0
  }
}

test "nothing that comes back every 24 hours is sky, whatever the clocks do" (seed: u64) {
  set_time_limit(120s)
  expect_no_daily_source_is_sky(seed)
}

test "a part of a daily source that folds best in star time isn't sky" {
  expect_no_daily_source_is_sky(3_639_446)
}

// It's moved about as far as a star would have drifted between the middles of the two parts, since
// that's when it looks most like one. It may grow or fade at the same time.
test "a daily source that's rescheduled partway through isn't sky" (seed: u64) {
  set_time_limit(120s)
  var rng = random.new(seed)
  source = Source {
    ..random_daily_source(edit rng),
    minutes: 20.0 * 6.0.pow(rng.float()),
    height: 1.0 + 9.0 * rng.float(),
  }

  days = (source.minutes / 4.0 * (1.4 + rng.float())).to_int() else panic("a width is finite")
  day = rng.between(days / 3, days * 2 / 3)
  var sources = replaced(source, day, source.earlier_by(F64(days) * (1.5 + rng.float())))
  sources[1].height *= 0.8 + 0.4 * rng.float()
  sky = Sky { days, sources, gap: 2m, noise: [0.0, 0.02, 0.1][rng.below(3)], seed }
  expect not verdicts_of(sky).has(:sky)
}

// The seeds are fixed for the same reason as those of the 200 skies.
test "across a clock change, a star is never local and ends up as sky, with or without the Sun" {
  set_time_limit(120s)
  var rng = random.new(u64(each(0..12)))
  star = Source {
    timescale: :star,
    hour: 24.0 * rng.float(),
    minutes: 30.0 * 6.0.pow(rng.float()),
    height: 0.5 * 10.0.pow(rng.float()),
  }

  other = Source { ..sun, hour: 24.0 * rng.float(), minutes: 30.0 * 6.0.pow(rng.float()) }
  sources: List<Source> = each([star], [star, other])
  sky = across_a_clock_change(edit rng, 150, sources)
  for days in [30, 60, 150] { _ = expect_true_verdicts(Sky { ..sky, days }) }
  expect called_sky(bumps_of(sky)).any(bump => is_within(star.minutes / 4.0, star, bump))
}

test "at each step of a search, its kept curves are just those of its days" (seed: u64) {
  set_time_limit(120s)
  var rng = random.new(seed)
  sources = List.filled_by(3, _ => random_daily_source(edit rng)) + [cygnus]
  sky = Sky { ..across_a_clock_change(edit rng, 12, sources), hours_a_day: [24, 12][rng.below(2)] }
  days = sky.stack().days
  var search = Search { received: days, days, rhythms: distinct_rhythms(days) }
  while search.next_candidate() is some(candidate) {
    search.accept(candidate)
    for rhythm in Rhythm.all {
      expect search.curves.get(search.days, rhythm) == curve_of(search.days, rhythm)
    }
  }
}
