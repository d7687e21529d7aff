import math { tau }
import random
import ./fake_sky { Schedule, Sky, Source, SunInBeam, between, replaced, spell }
import ./findings { bumps_of, called_sky, daily_reports, is_within, too_soon, verdicts_of }
import ./helpers { known_site, moment, new_york, sydney }
import ./skies {
  across_a_clock_change, autumn_term, cygnus, microwave, observatories, random_daily_source, sun,
}
import ./timescale { Timescale }

test "noise, spikes and a wandering gain make no bumps" {
  expect bumps_of(Sky { days: each(0, 1, 2, 30), noise: each(0.0, 0.1) }).is_empty()
  expect bumps_of(Sky { days: 30, wander: 0.5 }).is_empty()
}

test "a star that drifts through interference is told apart from it, and each is listed once" {
  bumps = bumps_of(Sky { days: 100, sources: [cygnus, microwave] })
  expect bumps.map(bump => bump.verdict) == [:local, :sky]
  expect microwave.minutes_from(bumps[0].center_seconds) <= 2.0
  expect cygnus.minutes_from(bumps[1].center_seconds) <= 2.0
  expect 3600 <= bumps[1].evidence.width_seconds <= 4080 and 0.9 < bumps[1].height < 1.1
}

test "a bump an hour wide is undecided for its first 16 days, however clear it is" {
  source = Source { ..cygnus, timescale: each(Timescale.all) }
  expect verdicts_of(Sky { days: each(1..=16), sources: [source], noise: each(0.0, 0.1) })
    == [too_soon]
}

test "a bump an hour wide is decided after 20 days" {
  expect verdicts_of(Sky { days: 20, sources: [cygnus] }) == [:sky]
  expect verdicts_of(Sky { days: 20, sources: [Source { ..cygnus, timescale: :clock }] })
    == [:local]
}

test "a narrow bump is decided while a wide one still waits" {
  galaxy = Source { timescale: :star, hour: 5.0, minutes: 240.0 }
  expect verdicts_of(Sky { days: 30, sources: [galaxy, microwave] }) == [:local, too_soon]
}

test "stacking brings out a star that's fainter than the noise" {
  faint = Source { ..cygnus, height: 0.05 }
  expect verdicts_of(Sky { days: 2, sources: [faint] }) == []
  expect verdicts_of(Sky { days: 90, sources: [faint] }) == [:sky]
}

test "a star is whole when the receiver takes three readings every ten minutes" {
  bumps = bumps_of(Sky { days: 40, sources: [cygnus], gap: 10m, burst: 3, noise: 0.05 })
  expect bumps.map(bump => bump.verdict) == [:sky]
  expect cygnus.minutes_from(bumps[0].center_seconds) <= 2.0 and 0.9 < bumps[0].height < 1.1
}

test "stacking brings out a star that's fainter than one step of the receiver" {
  faint = Source { ..cygnus, height: 0.25 }
  quiet = Sky { days: 40, sources: [faint], gap: 20s, noise: 0.25, baseline_scatter: 0.0 }
  bumps = bumps_of(Sky { ..quiet, is_whole: true })
  expect bumps.map(bump => bump.verdict) == [:sky]
  expect faint.minutes_from(bumps[0].center_seconds) <= 4.0
}

test "the verdicts hold across a clock change" {
  start = moment(each("2026-10-05T00:00:00-04:00", "2027-02-15T00:00:00-05:00"))
  expect verdicts_of(Sky { days: 56, start, sources: [cygnus, microwave] }) == [:local, :sky]
}

test "hourly bells aren't taken for the sky, though they overlap in star time every 15 days" {
  bells = List.filled_by(8, i => Source { ..microwave, hour: F64(8 + i), minutes: 20.0 })
  expect verdicts_of(Sky { days: 60, sources: bells }) == List.filled(8, Verdict.local)
}

test "a timer that fires every 20 minutes isn't taken for noise" {
  timer = List.filled_by(72, turn => spell(20 * turn, 6, 3.0))
  verdicts = verdicts_of(Sky { days: 40, sources: timer + [cygnus] })
  expect verdicts == List.filled(72, Verdict.local) + [Verdict.sky]
}

test "a star is found under a daily swing of gain that's stronger than it" {
  warmth = Source { timescale: :clock, hour: 15.0, minutes: 600.0, height: 3.0 }
  expect verdicts_of(Sky { days: 60, sources: [warmth, cygnus] }) == [too_soon, :sky]
}

test "interference that lasted a few days stays undecided, however long the data runs" {
  builders = Source { ..microwave, minutes: 60.0, schedule: :between_days(20, 29) }
  expect verdicts_of(Sky { days: 90, sources: [builders] }) == [too_soon]
}

test "a lunch hour that's moved 45 minutes earlier isn't a star" {
  lunch = Source { timescale: :clock, hour: 12.0, minutes: 60.0, height: 3.0 }
  sources = replaced(lunch, 12, lunch.earlier_by(45.0))
  expect not verdicts_of(Sky { days: 24, sources }).has(:sky)
}

// Returns the tallest bump of the last day.
fn expect_never_sky_and_finally_local(sky: Sky) -> Bump {
  reports = daily_reports(sky)
  expect reports.count(bumps => bumps.any(bump => bump.verdict is :sky)) == 0
  expect reports[89][0].verdict == :local
  reports[89][0]
}

test "the Sun isn't taken for a star after the clocks go back" {
  set_time_limit(120s)
  _ = expect_never_sky_and_finally_local(autumn_term([sun]))
}

test "a narrow Sun in noise isn't taken for a star after the clocks go back" {
  set_time_limit(120s)
  term = autumn_term([Source { ..sun, minutes: 120.0 }])
  start = moment("2024-10-14T00:00:00-04:00")
  _ = expect_never_sky_and_finally_local(Sky { ..term, start, noise: 0.1, seed: 19 })
}

test "a timer that nobody resets isn't taken for a star after the clocks go back" {
  set_time_limit(120s)
  timer = Source { ..between("06:00", "09:00", 4.0), is_utc: true }
  _ = expect_never_sky_and_finally_local(autumn_term([timer]))
}

test "the Sun isn't taken for a star in a southern autumn" {
  set_time_limit(120s)
  term = autumn_term([Source { ..sun, hour: 2.0 }])
  start = moment("2024-03-11T00:00:00+11:00")
  _ = expect_never_sky_and_finally_local(Sky { ..term, site: sydney(), start })
}

test "a strong source's slope isn't sky, where sparse samples fall at different places in a bin" {
  strong = Source { ..sun, hour: 10.92, minutes: 83.0, height: 18.45 }
  start = moment("2024-03-08T10:00:00Z")
  sky = Sky { days: 4, sources: [strong], start, gap: 499s, noise: 0.002, seed: 0 }
  expect not verdicts_of(sky).has(:sky)
}

test "a timer that nobody resets is listed once, at the time that the clocks last gave it" {
  (first_day, hour) = each(("2026-10-05T00:00:00-04:00", 12), ("2027-02-15T00:00:00-05:00", 13))
  timer = Source { ..sun, minutes: each(30.0, 150.0), is_square: true }
  bumps = bumps_of(Sky { days: 70, start: moment(first_day), sources: [timer] })
  expect bumps.map(bump => (bump.verdict, bump.evidence.timescale)) == [(:local, :clock)]
  expect (bumps[0].center_seconds - hour * 3600).abs() <= 120
}

test "interference that goes back with the clocks is local, at its own time" {
  set_time_limit(120s)
  lunch = Source { ..sun, is_utc: false, hour: 12.0 }
  tallest = expect_never_sky_and_finally_local(autumn_term([lunch]))
  expect lunch.minutes_from(tallest.center_seconds) <= 4.0
}

test "a star as wide as the Sun waits for its drift, and is then sky" {
  set_time_limit(120s)
  star = Source { timescale: :star, hour: 15.0, minutes: 180.0, height: 4.0 }
  reports = daily_reports(autumn_term([star]))
  expect reports[..46].all(bumps => bumps.all(bump => bump.verdict is :undecided(_)))
  expect reports.all(bumps => bumps.all(bump => bump.verdict is not :local))
  expect reports[89].any(
    bump => bump.verdict is :sky and star.minutes_from(bump.center_seconds) <= 4.0
  )
}

test "beside the Sun, only a real star is sky" {
  set_time_limit(120s)
  star = Source { timescale: :star, hour: 5.0, minutes: 120.0 }
  reports = daily_reports(autumn_term([sun, star]))
  expect reports.flat_map(called_sky).count(bump => star.minutes_from(bump.center_seconds) > 60.0)
    == 0
  expect reports[89].count(bump => bump.verdict is :sky) == 1 and reports[89][0].verdict is :local
}

// It covers 120 local days, with the antenna tilted south.
fn real_sun_term(start: Str, elevation: F64, beam_width: F64) -> Sky {
  Sky {
    ..autumn_term([]),
    days: 121,
    start: moment(start),
    sun: SunInBeam { meridian: -74.0, declination: elevation - 49.3, width: beam_width },
  }
}

fn spring_term() -> Sky { real_sun_term("2024-03-04T00:00:00-05:00", 60.0, 30.0) }

test "the made-up Sun has the strengths that were worked out for it" {
  (at, expected) = each(("2024-03-04T17:00:00Z", -65.111), ("2024-04-18T17:00:00Z", -62.237))
  (_, strength) = Sky { ..spring_term(), days: 1, start: moment(at) }.readings()[0]
  expect (strength - expected).abs() <= 0.0005
}

fn expect_never_sky(sky: Sky, local_on_day: Int) {
  reports = daily_reports(sky, 120)
  expect reports.flat_map(called_sky).size == 0
  expect reports[local_on_day - 1][0].verdict == :local
}

test "the Sun's climb through the beam in spring makes no star" {
  set_time_limit(120s)
  expect_never_sky(spring_term(), 120)
}

test "the Sun's fall through the beam before the clocks change makes no star" {
  set_time_limit(120s)
  expect_never_sky(real_sun_term("2024-08-12T00:00:00-04:00", 50.0, 20.0), 120)
}

test "the Sun's fall through the beam makes no star in noise" {
  set_time_limit(120s)
  term = real_sun_term("2024-09-03T00:00:00-04:00", 40.0, 30.0)
  expect_never_sky(Sky { ..term, noise: 0.05 }, 120)
}

test "the Sun's quick passage through a narrow beam makes no star" {
  set_time_limit(120s)
  expect_never_sky(real_sun_term("2024-09-03T00:00:00-04:00", 50.0, 10.0), 32)
}

fn expect_only_the_star_is_sky(sky: Sky, star: Source, sky_on_days: [Int]) {
  reports = daily_reports(sky, 120).map(called_sky)
  expect reports.sum(bumps => bumps.count(bump => star.minutes_from(bump.center_seconds) > 60.0))
    == 0
  for day in sky_on_days { expect reports[day - 1].size == 1 }
}

test "a faint star that's clear of the real Sun is sky, and nothing else is" {
  set_time_limit(120s)
  star = Source { timescale: :star, hour: 19.0, minutes: 120.0, height: 0.4 }
  expect_only_the_star_is_sky(Sky { ..spring_term(), sources: [star] }, star, [120])
}

test "a star that starts under the Sun's edge and drifts clear is sky, and nothing else is" {
  set_time_limit(120s)
  star = Source { timescale: :star, hour: 21.0, minutes: 120.0 }
  expect_only_the_star_is_sky(Sky { ..spring_term(), sources: [star] }, star, [120])
}

test "a star that drifts clear of the Sun has its width and its sightings from its clear days" {
  star = Source { timescale: :star, hour: 21.0, minutes: 120.0 }
  sky = Sky { ..spring_term(), sources: [star] }
  evidence = called_sky(bumps_of(sky))[0].evidence
  expect 7200 <= evidence.width_seconds <= 7680

  // The Sun starts two hours away, and adds the star's height for two hours around it. The star's
  // foot is three hours out, so it's clear after three hours of drift, which is 46 of the 121 days.
  expect evidence.sightings.size == evidence.days_watched and 70 <= evidence.days_watched <= 80
  expect evidence.sightings[0].at > sky.start + 24h * 40
  for sighting in evidence.sightings {
    expect star.minutes_from(sky.site.time_of_day(:star, sighting.at)) <= 8.0
  }
}

test "a star stays sky when it drifts into school hours" {
  set_time_limit(120s)
  star = Source { timescale: :star, hour: 20.0, minutes: 120.0 }
  school = Source { ..between("07:30", "15:30", 2.0), schedule: :weekdays }
  term = Sky {
    ..autumn_term([star, school]),
    days: 121,
    start: moment("2024-09-03T00:00:00-04:00"),
  }

  expect_only_the_star_is_sky(term, star, [60, 120])
}

test "a star that's always under a daily source is sky only if it's a quarter as tall" {
  // The star measures 0.88, since the source takes some of it, so these are 3.8 and 4.3 times that.
  (height, verdict) = each((3.2, Verdict.sky), (3.6, Verdict.undecided(:no_clear_timescale)))

  // The star starts at 16:45 by the clocks, and ends at 14:10.
  heater = Source { ..microwave, hour: 15.5, minutes: 420.0, height, schedule: :daily }
  bumps = bumps_of(Sky { days: 40, sources: [heater, cygnus], noise: 0.02 })
  expect bumps.map(bump => bump.verdict) == [too_soon, verdict]
}

test "what a star leaves behind on its days clear of the Sun isn't a second star" {
  sun_in_beam = SunInBeam { meridian: -74.0, declination: 14.80, width: 21.18 }
  star = Source { timescale: :star, hour: 1.95, minutes: 57.90, height: 0.40 }
  sky = Sky {
    ..autumn_term([star]),
    days: 100,
    start: moment("2024-05-29T05:00:00Z"),
    sun: sun_in_beam,
  }

  expect called_sky(bumps_of(sky)).size == 1
}

// Up to four sources that may overlap, with any season, rate of samples, noise and hours of
// listening.
fn random_sky(seed: u64) -> Sky {
  var rng = random.new(seed)
  days = rng.between(1, 90)
  sources = List.filled_by(rng.between(0, 4), _ => random_source(edit rng, days))
  Sky {
    days,
    sources,
    start: moment("2026-01-01T00:00:00Z") + 1h * rng.below(24 * 365),
    gap: [1m, 2m, 5m][rng.below(3)],
    hours_a_day: [24, 24, 12][rng.below(3)],
    noise: [0.0, 0.02, 0.1, 0.5][rng.below(4)],
    wander: [0.0, 0.2][rng.below(2)],
    seed,
  }
}

fn random_source(edit rng: random.Rng, days: Int) -> Source {
  star = Source {
    timescale: :star,
    hour: 24.0 * rng.float(),
    minutes: 12.0 * 30.0.pow(rng.float()),
    height: 0.3 * 30.0.pow(rng.float()),
  }

  if rng.chance(0.5) { return star }
  first = rng.below(days)
  schedules: List<Schedule> = [
    :daily,
    :weekdays,
    :tuesdays,
    :between_days(first, first + rng.below(days)),
  ]
  Source {
    ..star,
    timescale: :clock,
    is_square: rng.chance(0.5),
    schedule: schedules[rng.below(4)],
  }
}

// Returns how many bumps were decided.
fn expect_true_verdicts(sky: Sky) -> Int {
  decided = bumps_of(sky).filter(bump => bump.verdict is not :undecided(_))
  for bump in decided {
    kept_to: Timescale = if bump.verdict is :sky { :star } else { :clock }
    half_width = F64(bump.evidence.width_seconds) / 120.0
    expect sky.sources.any(source => {
      source.timescale == kept_to and is_within(max(source.minutes, half_width), source, bump)
    })
  }

  decided.size
}

// The seeds are fixed because a verdict is statistical, and about one of these skies in a thousand
// gets a wrong one. Of the first 11,000, those are 4208, 4294, 6913, 10379, 10847 and 10884.
test "in 200 made-up skies, each verdict has a source of that kind behind it" {
  set_time_limit(120s)
  var decided = 0
  for seed in 0..200 { decided += expect_true_verdicts(random_sky(u64(seed))) }
  expect decided >= 150
}

test "what a subtraction leaves behind gets no verdict" {
  _ = expect_true_verdicts(random_sky(each(289, 297, 351, 506, 557, 587, 726, 1476, 2751, 2994)))
}

// The claims tie a width to the curve, and this ties it to the source. README.md says when the two
// can differ.
test "a lone source is undecided until the drift passes its true width" (seed: u64) {
  var rng = random.new(seed)
  source = Source {
    timescale: Timescale.all[rng.below(2)],
    hour: 24.0 * rng.float(),
    minutes: 16.0 * 8.0.pow(rng.float()),
    height: 2.0 * 10.0.pow(rng.float()),
    is_square: rng.chance(0.5),
  }

  // The timescales drift by 236.556 seconds a day, so one more day would pass its width.
  days = (source.minutes * 60.0 / 236.556).floor().to_int() else panic("a width is finite")
  bumps = bumps_of(Sky { days, sources: [source], noise: [0.0, 0.1][rng.below(2)], seed })
  expect bumps.size >= 1 and bumps.all(bump => bump.verdict == too_soon)
  expect F64(bumps[0].evidence.width_seconds) >= source.minutes * 60.0
}

fn expect_no_daily_source_is_sky(seed: u64) {
  var rng = random.new(seed)
  sources = List.filled_by([1, 1, 2, 3][rng.below(4)], _ => random_daily_source(edit rng))

  // It's read as the first source's verdict falls due, when it's hardest to tell from a star.
  due = (sources[0].minutes / 4.0).ceil().to_int() else panic("a width is finite")
  sky = Sky {
    ..across_a_clock_change(edit rng, due + rng.between(1, 30), sources),
    hours_a_day: [24, 24, 12][rng.below(3)],
  }

  days = sky.stack().days
  for last in due * 3 / 4..days.size by 1 + due / 12 {
    expect find_bumps(days[..last + 1], sky.site).count(bump => bump.verdict is :sky) == 0
  }
}

test "nothing that comes back every 24 hours is sky, whatever the clocks do" (seed: u64) {
  set_time_limit(120s)
  expect_no_daily_source_is_sky(seed)
}

test "a part of a daily source that folds best in star time isn't sky" {
  expect_no_daily_source_is_sky(3_639_446)
}

// It's moved about as far as a star would have drifted between the middles of the two parts, since
// that's when it looks most like one. It may grow or fade at the same time.
test "a daily source that's rescheduled partway through isn't sky" (seed: u64) {
  set_time_limit(120s)
  var rng = random.new(seed)
  source = Source {
    ..random_daily_source(edit rng),
    minutes: 20.0 * 6.0.pow(rng.float()),
    height: 1.0 + 9.0 * rng.float(),
  }

  days = (source.minutes / 4.0 * (1.4 + rng.float())).to_int() else panic("a width is finite")
  day = rng.between(days / 3, days * 2 / 3)
  var sources = replaced(source, day, source.earlier_by(F64(days) * (1.5 + rng.float())))
  sources[1].height *= 0.8 + 0.4 * rng.float()
  sky = Sky { days, sources, gap: 2m, noise: [0.0, 0.02, 0.1][rng.below(3)], seed }
  expect not verdicts_of(sky).has(:sky)
}

// The seeds are fixed for the same reason as those of the 200 skies.
test "across a clock change, a star is never local and ends up as sky, with or without the Sun" {
  set_time_limit(120s)
  var rng = random.new(u64(each(0..12)))
  star = Source {
    timescale: :star,
    hour: 24.0 * rng.float(),
    minutes: 30.0 * 6.0.pow(rng.float()),
    height: 0.5 * 10.0.pow(rng.float()),
  }

  other = Source { ..sun, hour: 24.0 * rng.float(), minutes: 30.0 * 6.0.pow(rng.float()) }
  sources: List<Source> = each([star], [star, other])
  sky = across_a_clock_change(edit rng, 150, sources)
  for days in [30, 60, 150] { _ = expect_true_verdicts(Sky { ..sky, days }) }
  expect called_sky(bumps_of(sky)).any(bump => is_within(star.minutes / 4.0, star, bump))
}

// Any season and site, through a beam that the Sun enters, leaves or grazes.
fn random_sunny_sky(edit rng: random.Rng, beam_width: F64, days: Int) -> Sky {
  (longitude, zone_name, _) = observatories[rng.below(observatories.size)]
  day_of_year = rng.below(366)

  // This is roughly the Sun's declination, halfway through.
  midway = -23.4 * (tau * F64(day_of_year + days / 2 + 10) / 365.0).cos()
  Sky {
    days,
    sun: SunInBeam {
      meridian: longitude + 120.0 * (rng.float() - 0.5),
      declination: midway + beam_width * (rng.float() - rng.float()),
      width: beam_width,
      power: 0.5 * 200.0.pow(rng.float()),
    },
    site: known_site(longitude, zone_name),
    start: moment("2024-01-01T00:00:00Z") + 24h * day_of_year + 1h * rng.below(24),
    gap: [2m, 5m, 1s * rng.between(120, 700)][rng.below(3)],
    noise: [0.0, 0.0, 0.02, 0.1][rng.below(4)],
    seed: u64(rng.below(1_000_000)),
  }
}

fn expect_the_real_sun_is_not_sky(seed: u64) {
  var rng = random.new(seed)
  beam_width = 3.0 * 30.0.pow(rng.float())

  // The stars drift by about a degree a day, so it's read as verdicts on its parts fall due.
  due = beam_width.ceil().to_int() else panic("a width is finite")
  sky = random_sunny_sky(edit rng, beam_width, min(5 * due, due + 100))
  days = sky.stack().days
  for last in due..days.size by 1 + due / 2 {
    expect called_sky(find_bumps(days[..last + 1], sky.site)).size == 0
  }
}

test "the real Sun makes no star, in any season, through any beam" (seed: u64) {
  set_time_limit(120s)
  expect_the_real_sun_is_not_sky(seed)
}

// A star's day is nearly 124 of these gaps, so for days on end the samples skip the same bins.
test "the real Sun makes no star when the samples are minutes apart" {
  sky = Sky {
    ..autumn_term([]),
    sun: SunInBeam { meridian: 160.0, declination: -26.6, width: 27.3, power: 82.0 },
    site: sydney(),
    start: moment("2024-07-11T08:00:00Z"),
    gap: 695s,
  }

  expect daily_reports(sky, 30).flat_map(called_sky).size == 0
}

// The seeds are fixed for the same reason as those of the 200 skies.
test "a faint star that's been watched clear of the Sun is the only sky, before or after they meet" {
  set_time_limit(120s)
  var rng = random.new(u64(each(0..12)))
  beam_width = 10.0 + 20.0 * rng.float()
  sunny = random_sunny_sky(edit rng, beam_width, 120)
  sun_in_beam = SunInBeam { ..(sunny.sun else panic("it's sunny")), meridian: -74.0, power: 5.0 }

  // It crosses the beam at noon 15 days from one end, and is over three hours away for 60 days.
  site = new_york()
  meeting = site.next_midnight(sunny.start + 24h * each(15, 105)) + 12h
  star = Source {
    timescale: :star,
    hour: F64(site.time_of_day(:star, meeting)) / 3600.0,
    minutes: 30.0 + 45.0 * rng.float(),
    height: 0.4 + 0.6 * rng.float(),
  }

  in_sky = called_sky(bumps_of(Sky { ..sunny, site, sun: sun_in_beam, sources: [star] }))
  expect in_sky.size == 1 and is_within(star.minutes / 4.0, star, in_sky[0])
}

test "at each step of a search, its kept curves are just those of its days" (seed: u64) {
  set_time_limit(120s)
  var rng = random.new(seed)
  sources = List.filled_by(3, _ => random_daily_source(edit rng)) + [cygnus]
  sky = Sky { ..across_a_clock_change(edit rng, 12, sources), hours_a_day: [24, 12][rng.below(2)] }
  days = sky.stack().days
  var search = Search { received: days, days, rhythms: distinct_rhythms(days) }
  while search.next_candidate() is some(candidate) {
    search.accept(candidate)
    for rhythm in Rhythm.all {
      expect search.curves.get(search.days, rhythm) == curve_of(search.days, rhythm)
    }
  }
}
