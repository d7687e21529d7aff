// Finding bumps, waiting for their drift, and skies with a mix of sources. The other tests of
// verdicts are by subject, in interference, timers, clear_days, neighbors, gains, dips and spikes.
import random
import ./fake_sky { Schedule, Sky, Source, Timer }
import ./findings {
  bumps_of, called_sky, daily_reports, expect_just_its_stars, is_within, too_soon, verdicts_of,
}
import ./helpers { moment }
import ./skies {
  across_a_clock_change, autumn_term, cygnus, in_any_season, microwave, random_dip, random_gain,
  random_timer, sun, the_star, with_amplifier,
}
import ./timescale { Timescale }

test "noise, spikes and a wandering gain make no bumps" {
  expect bumps_of(Sky { days: each(0, 1, 2, 30), noise: each(0.0, 0.1) }).is_empty()
  expect bumps_of(Sky { days: 30, wander: 0.5 }).is_empty()
}

test "a star that drifts through interference is told apart from it, and each is listed once" {
  bumps = bumps_of(Sky { days: 100, sources: [cygnus, microwave] })
  expect bumps.map(bump => bump.verdict) == [:local, :sky]
  expect microwave.minutes_from(bumps[0].center_seconds) <= 2.0
  expect cygnus.minutes_from(bumps[1].center_seconds) <= 2.0
  expect 3600 <= bumps[1].evidence.width_seconds <= 4080 and 0.9 < bumps[1].height < 1.1
}

test "a bump an hour wide is undecided for its first 16 days, however clear it is" {
  source = Source { ..cygnus, timescale: each(Timescale.all) }
  expect verdicts_of(Sky { days: each(1..=16), sources: [source], noise: each(0.0, 0.1) })
    == [too_soon]
}

test "a bump an hour wide is decided after 20 days" {
  expect verdicts_of(Sky { days: 20, sources: [cygnus] }) == [:sky]
  expect verdicts_of(Sky { days: 20, sources: [Source { ..cygnus, timescale: :clock }] })
    == [:local]
}

test "a narrow bump is decided while a wide one still waits" {
  galaxy = Source { timescale: :star, hour: 5.0, minutes: 240.0 }
  expect verdicts_of(Sky { days: 30, sources: [galaxy, microwave] }) == [:local, too_soon]
}

test "stacking brings out a star that's fainter than the noise" {
  faint = Source { ..cygnus, height: 0.05 }
  expect verdicts_of(Sky { days: 2, sources: [faint] }) == []
  expect verdicts_of(Sky { days: 90, sources: [faint] }) == [:sky]
}

test "a star is whole when the receiver takes three readings every ten minutes" {
  bumps = bumps_of(Sky { days: 40, sources: [cygnus], gap: 10m, burst: 3, noise: 0.05 })
  expect bumps.map(bump => bump.verdict) == [:sky]
  expect cygnus.minutes_from(bumps[0].center_seconds) <= 2.0 and 0.9 < bumps[0].height < 1.1
}

test "stacking brings out a star that's fainter than one step of the receiver" {
  faint = Source { ..cygnus, height: 0.25 }
  quiet = Sky { days: 40, sources: [faint], gap: 20s, noise: 0.25, baseline_scatter: 0.0 }
  bumps = bumps_of(Sky { ..quiet, is_whole: true })
  expect bumps.map(bump => bump.verdict) == [:sky]
  expect faint.minutes_from(bumps[0].center_seconds) <= 4.0
}

test "the verdicts hold across a clock change" {
  start = moment(each("2026-10-05T00:00:00-04:00", "2027-02-15T00:00:00-05:00"))
  expect verdicts_of(Sky { days: 56, start, sources: [cygnus, microwave] }) == [:local, :sky]
}

test "a star is found under a daily swing of gain that's stronger than it" {
  warmth = Source { timescale: :clock, hour: 15.0, minutes: 600.0, height: 3.0 }
  expect verdicts_of(Sky { days: 60, sources: [warmth, cygnus] }) == [too_soon, :sky]
}

test "a star as wide as the Sun waits for its drift, and is then sky" {
  set_time_limit(120s)
  star = Source { timescale: :star, hour: 15.0, minutes: 180.0, height: 4.0 }
  reports = daily_reports(autumn_term([star]))
  expect reports[..46].all(bumps => bumps.all(bump => bump.verdict is :undecided(_)))
  expect reports.all(bumps => bumps.all(bump => bump.verdict is not :local))
  expect reports[89].any(
    bump => bump.verdict is :sky and star.minutes_from(bump.center_seconds) <= 4.0
  )
}

// Up to four sources that may overlap, with any season, rate of samples, noise and hours of
// listening.
fn random_sky(seed: u64) -> Sky {
  var rng = random.new(seed)
  days = rng.between(1, 90)
  sources = List.filled_by(rng.between(0, 4), _ => random_source(edit rng, days))
  Sky {
    days,
    sources,
    start: moment("2026-01-01T00:00:00Z") + 1h * rng.below(24 * 365),
    gap: [1m, 2m, 5m][rng.below(3)],
    hours_a_day: [24, 24, 12][rng.below(3)],
    noise: [0.0, 0.02, 0.1, 0.5][rng.below(4)],
    wander: [0.0, 0.2][rng.below(2)],
    seed,
  }
}

fn random_source(edit rng: random.Rng, days: Int) -> Source {
  star = Source {
    timescale: :star,
    hour: 24.0 * rng.float(),
    minutes: 12.0 * 30.0.pow(rng.float()),
    height: 0.3 * 30.0.pow(rng.float()),
  }

  if rng.chance(0.5) { return star }
  first = rng.below(days)
  schedules: List<Schedule> = [
    :daily,
    :weekdays,
    :tuesdays,
    :between_days(first, first + rng.below(days)),
  ]
  Source {
    ..star,
    timescale: :clock,
    is_square: rng.chance(0.5),
    schedule: schedules[rng.below(4)],
  }
}

// Returns how many bumps were decided.
fn expect_true_verdicts(sky: Sky) -> Int {
  decided = bumps_of(sky).filter(bump => bump.verdict is not :undecided(_))
  for bump in decided {
    kept_to: Timescale = if bump.verdict is :sky { :star } else { :clock }
    half_width = F64(bump.evidence.width_seconds) / 120.0
    expect sky.sources.any(source => {
      source.timescale == kept_to and is_within(max(source.minutes, half_width), source, bump)
    })
  }

  decided.size
}

// The seeds are fixed because a verdict is statistical, and about one of these skies in a thousand
// gets a wrong one. Of the first 11,000, those are 4208, 4294, 6913, 10379, 10847 and 10884.
test "in 200 made-up skies, each verdict has a source of that kind behind it" {
  set_time_limit(120s)
  var decided = 0
  for seed in 0..200 { decided += expect_true_verdicts(random_sky(u64(seed))) }
  expect decided >= 150
}

test "what a subtraction leaves behind gets no verdict" {
  _ = expect_true_verdicts(random_sky(each(289, 297, 351, 506, 557, 587, 726, 1476, 2751, 2994)))
}

// The claims tie a width to the curve, and this ties it to the source. README.md says when the two
// can differ.
test "a lone source is undecided until the drift passes its true width" (seed: u64) {
  var rng = random.new(seed)
  source = Source {
    timescale: Timescale.all[rng.below(2)],
    hour: 24.0 * rng.float(),
    minutes: 16.0 * 8.0.pow(rng.float()),
    height: 2.0 * 10.0.pow(rng.float()),
    is_square: rng.chance(0.5),
  }

  // The timescales drift by 236.556 seconds a day, so one more day would pass its width.
  days = (source.minutes * 60.0 / 236.556).floor().to_int() else panic("a width is finite")
  bumps = bumps_of(Sky { days, sources: [source], noise: [0.0, 0.1][rng.below(2)], seed })
  expect bumps.size >= 1 and bumps.all(bump => bump.verdict == too_soon)
  expect F64(bumps[0].evidence.width_seconds) >= source.minutes * 60.0
}

test "across a clock change, a star is never local and ends up as sky, with or without the Sun" {
  set_time_limit(120s)
  var rng = random.new(u64(each(0..12)))
  star = Source {
    timescale: :star,
    hour: 24.0 * rng.float(),
    minutes: 30.0 * 6.0.pow(rng.float()),
    height: 0.5 * 10.0.pow(rng.float()),
  }

  other = Source { ..sun, hour: 24.0 * rng.float(), minutes: 30.0 * 6.0.pow(rng.float()) }
  sources: List<Source> = each([star], [star, other])
  sky = across_a_clock_change(edit rng, 150, sources)
  for days in [30, 60, 150] { _ = expect_true_verdicts(Sky { ..sky, days }) }
  expect called_sky(bumps_of(sky)).any(bump => is_within(star.minutes / 4.0, star, bump))
}

test "neighboring stars are found with a timer, a dip and a new amplifier all at once" {
  set_time_limit(120s)
  var rng = random.new(u64(each(0..8)))
  first = Source { ..the_star, hour: 22.0 * rng.float() }
  second = Source { ..first, hour: first.hour + 1.5 + 0.5 * rng.float() }
  sources = [first, second, random_dip(edit rng)]
  timer = Timer { ..random_timer(edit rng), height: 1.0 }
  sky = Sky { ..in_any_season(edit rng, 150, sources), timer }
  _ = expect_just_its_stars(with_amplifier(sky, 1h * rng.below(24 * 150), random_gain(edit rng)))
}
