import random
import ./fake_sky { Schedule, Sky, Source }
import ./helpers { moment, sydney }

fn bumps_of(sky: Sky) -> List<Bump> { find_bumps(sky.stack().days, sky.site) }
fn verdicts_of(sky: Sky) -> List<Verdict> { bumps_of(sky).map(bump => bump.verdict) }

const cygnus = Source { timescale: :star, hour: 20.0, minutes: 60.0 }

const microwave = Source {
  timescale: :clock,
  hour: 12.0,
  minutes: 30.0,
  height: 3.0,
  is_square: true,
  schedule: :weekdays,
}

const too_soon = Verdict.undecided(:too_little_drift)

test "noise, spikes and a wandering gain make no bumps" {
  expect bumps_of(Sky { days: each(0, 1, 2, 30), noise: each(0.0, 0.1) }).is_empty()
  expect bumps_of(Sky { days: 30, wander: 0.5 }).is_empty()
}

test "a star that drifts through interference is told apart from it, and each is listed once" {
  bumps = bumps_of(Sky { days: 100, sources: [cygnus, microwave] })
  expect bumps.map(bump => bump.verdict) == [:local, :sky]
  expect microwave.minutes_from(bumps[0].center_seconds) <= 2.0
  expect cygnus.minutes_from(bumps[1].center_seconds) <= 2.0
  expect 3600 <= bumps[1].evidence.width_seconds <= 4080 and 0.9 < bumps[1].height < 1.1
}

test "a bump an hour wide is undecided for its first 16 days, however clear it is" {
  source = Source { ..cygnus, timescale: each(Timescale.all) }
  expect verdicts_of(Sky { days: each(1..=16), sources: [source], noise: each(0.0, 0.1) })
    == [too_soon]
}

test "it's decided a few days later" {
  expect verdicts_of(Sky { days: 20, sources: [cygnus] }) == [:sky]
  expect verdicts_of(Sky { days: 20, sources: [Source { ..cygnus, timescale: :clock }] })
    == [:local]
}

test "a narrow bump is decided while a wide one still waits" {
  galaxy = Source { timescale: :star, hour: 5.0, minutes: 240.0 }
  expect verdicts_of(Sky { days: 30, sources: [galaxy, microwave] }) == [:local, too_soon]
}

test "stacking brings out a star that's fainter than the noise" {
  faint = Source { ..cygnus, height: 0.05 }
  expect verdicts_of(Sky { days: 2, sources: [faint] }) == []
  expect verdicts_of(Sky { days: 90, sources: [faint] }) == [:sky]
}

test "the verdicts hold across a clock change" {
  start = moment(each("2026-10-05T00:00:00-04:00", "2027-02-15T00:00:00-05:00"))
  expect verdicts_of(Sky { days: 56, start, sources: [cygnus, microwave] }) == [:local, :sky]
}

test "hourly bells aren't taken for the sky, though they overlap in star time every 15 days" {
  bells = List.filled_by(8, i => Source { ..microwave, hour: F64(8 + i), minutes: 20.0 })
  expect verdicts_of(Sky { days: 60, sources: bells }) == List.filled(8, Verdict.local)
}

test "a timer that fires every 20 minutes isn't taken for noise" {
  timer = List.filled_by(72, i => {
    Source { ..microwave, hour: F64(i) / 3.0 + 0.04, minutes: 6.0, schedule: :daily }
  })

  verdicts = verdicts_of(Sky { days: 40, sources: timer + [cygnus] })
  expect verdicts == List.filled(72, Verdict.local) + [Verdict.sky]
}

test "a star is found under a daily swing of gain that's stronger than it" {
  warmth = Source { timescale: :clock, hour: 15.0, minutes: 600.0, height: 3.0 }
  expect verdicts_of(Sky { days: 60, sources: [warmth, cygnus] }) == [too_soon, :sky]
}

test "interference that lasted a few days stays undecided, however long the data runs" {
  builders = Source { ..microwave, minutes: 60.0, schedule: :between_days(20, 29) }
  expect verdicts_of(Sky { days: 90, sources: [builders] }) == [too_soon]
}

const sun = Source { timescale: :clock, is_utc: true, hour: 17.0, minutes: 180.0, height: 4.0 }

// Its days are 24 hours each, so it takes 91 to cover 90 local ones when the clocks go back.
fn autumn_term(sources: [Source]) -> Sky {
  Sky {
    days: 91,
    sources,
    start: moment("2024-10-07T00:00:00-04:00"),
    gap: 2m,
    noise: 0.0,
    spike: 0.0,
    baseline_scatter: 0.0,
  }
}

// What a reader would have been told at the end of each of the first 90 days.
fn daily_reports(sky: Sky) -> List<List<Bump>> {
  days = sky.stack().days
  List.filled_by(90, last => find_bumps(days[..last + 1], sky.site))
}

// Returns the tallest bump of the last day.
fn expect_never_sky_and_finally_local(sky: Sky) -> Bump {
  reports = daily_reports(sky)
  expect reports.count(bumps => bumps.any(bump => bump.verdict is :sky)) == 0
  expect reports[89][0].verdict == :local
  reports[89][0]
}

test "the Sun isn't taken for a star after the clocks go back" {
  set_time_limit(120s)
  _ = expect_never_sky_and_finally_local(autumn_term([sun]))
}

test "nor is a narrower Sun in noise" {
  set_time_limit(120s)
  term = autumn_term([Source { ..sun, minutes: 120.0 }])
  start = moment("2024-10-14T00:00:00-04:00")
  _ = expect_never_sky_and_finally_local(Sky { ..term, start, noise: 0.1, seed: 19 })
}

test "nor is a timer that nobody resets" {
  set_time_limit(120s)

  // It's on for the sample at 06:00, and off for the one at 09:00.
  timer = Source { ..sun, hour: 7.49, is_square: true }
  _ = expect_never_sky_and_finally_local(autumn_term([timer]))
}

test "nor is the Sun in a southern autumn" {
  set_time_limit(120s)
  term = autumn_term([Source { ..sun, hour: 2.0 }])
  start = moment("2024-03-11T00:00:00+11:00")
  _ = expect_never_sky_and_finally_local(Sky { ..term, site: sydney(), start })
}

test "interference that goes back with the clocks is local, at its own time" {
  set_time_limit(120s)
  lunch = Source { ..sun, is_utc: false, hour: 12.0 }
  tallest = expect_never_sky_and_finally_local(autumn_term([lunch]))
  expect lunch.minutes_from(tallest.center_seconds) <= 4.0
}

test "a star as wide as the Sun waits for its drift, and is then sky" {
  set_time_limit(120s)
  star = Source { timescale: :star, hour: 15.0, minutes: 180.0, height: 4.0 }
  reports = daily_reports(autumn_term([star]))
  expect reports[..46].all(bumps => bumps.all(bump => bump.verdict is :undecided(_)))
  expect reports.all(bumps => bumps.all(bump => bump.verdict is not :local))
  expect reports[89].any(
    bump => bump.verdict is :sky and star.minutes_from(bump.center_seconds) <= 4.0
  )
}

test "beside the Sun, only a real star is sky" {
  set_time_limit(120s)
  star = Source { timescale: :star, hour: 5.0, minutes: 120.0 }
  reports = daily_reports(autumn_term([sun, star]))
  called_sky = reports.flat_map(bumps => bumps.filter(bump => bump.verdict is :sky))
  expect called_sky.count(bump => star.minutes_from(bump.center_seconds) > 60.0) == 0
  expect reports[89].count(bump => bump.verdict is :sky) == 1 and reports[89][0].verdict is :local
}

// Up to four sources that may overlap, with any season, rate of samples, noise and hours of
// listening.
fn random_sky(seed: u64) -> Sky {
  var rng = random.new(seed)
  days = rng.between(1, 90)
  sources = List.filled_by(rng.between(0, 4), _ => random_source(edit rng, days))
  Sky {
    days,
    sources,
    start: moment("2026-01-01T00:00:00Z") + 1h * rng.below(24 * 365),
    gap: [1m, 2m, 5m][rng.below(3)],
    hours_a_day: [24, 24, 12][rng.below(3)],
    noise: [0.0, 0.02, 0.1, 0.5][rng.below(4)],
    wander: [0.0, 0.2][rng.below(2)],
    seed,
  }
}

fn random_source(edit rng: random.Rng, days: Int) -> Source {
  star = Source {
    timescale: :star,
    hour: 24.0 * rng.float(),
    minutes: 12.0 * 30.0.pow(rng.float()),
    height: 0.3 * 30.0.pow(rng.float()),
  }

  if rng.chance(0.5) { return star }
  first = rng.below(days)
  schedules: List<Schedule> = [
    :daily,
    :weekdays,
    :tuesdays,
    :between_days(first, first + rng.below(days)),
  ]
  Source {
    ..star,
    timescale: :clock,
    is_square: rng.chance(0.5),
    schedule: schedules[rng.below(4)],
  }
}

// Returns how many bumps were decided.
fn expect_true_verdicts(sky: Sky) -> Int {
  decided = bumps_of(sky).filter(bump => bump.verdict is not :undecided(_))
  for bump in decided {
    kept_to: Timescale = if bump.verdict is :sky { :star } else { :clock }
    half_width = F64(bump.evidence.width_seconds) / 120.0
    expect sky.sources.any(source => {
      source.timescale == kept_to
        and source.minutes_from(bump.center_seconds) <= max(source.minutes, half_width)
    })
  }

  decided.size
}

// The seeds are fixed because a verdict is statistical, and about one of these skies in a thousand
// gets a wrong one. NOTES.md has the known cases.
test "in 200 made-up skies, each verdict has a source of that kind behind it" {
  set_time_limit(120s)
  var decided = 0
  for seed in 0..200 { decided += expect_true_verdicts(random_sky(u64(seed))) }
  expect decided >= 150
}

test "what a subtraction leaves behind gets no verdict" {
  _ = expect_true_verdicts(random_sky(each(289, 297, 351, 506, 557, 587, 726, 1476, 2751, 2994)))
}
