// The real Sun's seasons make no star, and a star that's been watched clear of stronger sources is
// still sky.
import math { tau }
import random
import ./bumps { find_bumps }
import ./fake_sky { Sky, Source, SunInBeam, between }
import ./findings { bumps_of, called_sky, daily_reports, is_within, too_soon }
import ./helpers { known_site, moment, new_york, sydney }
import ./skies { autumn_term, cygnus, microwave, observatories }
import ./verdict { Verdict }

// It covers 120 local days, with the antenna tilted south.
fn real_sun_term(start: Str, elevation: F64, beam_width: F64) -> Sky {
  Sky {
    ..autumn_term([]),
    days: 121,
    start: moment(start),
    sun: SunInBeam { meridian: -74.0, declination: elevation - 49.3, width: beam_width },
  }
}

fn spring_term() -> Sky { real_sun_term("2024-03-04T00:00:00-05:00", 60.0, 30.0) }

test "the made-up Sun has the strengths that were worked out for it" {
  (at, expected) = each(("2024-03-04T17:00:00Z", -65.111), ("2024-04-18T17:00:00Z", -62.237))
  (_, strength) = Sky { ..spring_term(), days: 1, start: moment(at) }.readings()[0]
  expect (strength - expected).abs() <= 0.0005
}

fn expect_never_sky(sky: Sky, local_on_day: Int) {
  reports = daily_reports(sky, 120)
  expect reports.flat_map(called_sky).size == 0
  expect reports[local_on_day - 1][0].verdict == :local
}

test "the Sun's climb through the beam in spring makes no star" {
  set_time_limit(120s)
  expect_never_sky(spring_term(), 120)
}

test "the Sun's fall through the beam before the clocks change makes no star" {
  set_time_limit(120s)
  expect_never_sky(real_sun_term("2024-08-12T00:00:00-04:00", 50.0, 20.0), 120)
}

test "the Sun's fall through the beam makes no star in noise" {
  set_time_limit(120s)
  term = real_sun_term("2024-09-03T00:00:00-04:00", 40.0, 30.0)
  expect_never_sky(Sky { ..term, noise: 0.05 }, 120)
}

test "the Sun's quick passage through a narrow beam makes no star" {
  set_time_limit(120s)
  expect_never_sky(real_sun_term("2024-09-03T00:00:00-04:00", 50.0, 10.0), 32)
}

// Any season and site, through a beam that the Sun enters, leaves or grazes.
fn random_sunny_sky(edit rng: random.Rng, beam_width: F64, days: Int) -> Sky {
  (longitude, zone_name, _) = observatories[rng.below(observatories.size)]
  day_of_year = rng.below(366)

  // This is roughly the Sun's declination, halfway through.
  midway = -23.4 * (tau * F64(day_of_year + days / 2 + 10) / 365.0).cos()
  Sky {
    days,
    sun: SunInBeam {
      meridian: longitude + 120.0 * (rng.float() - 0.5),
      declination: midway + beam_width * (rng.float() - rng.float()),
      width: beam_width,
      power: 0.5 * 200.0.pow(rng.float()),
    },
    site: known_site(longitude, zone_name),
    start: moment("2024-01-01T00:00:00Z") + 24h * day_of_year + 1h * rng.below(24),
    gap: [2m, 5m, 1s * rng.between(120, 700)][rng.below(3)],
    noise: [0.0, 0.0, 0.02, 0.1][rng.below(4)],
    seed: u64(rng.below(1_000_000)),
  }
}

fn expect_the_real_sun_is_not_sky(seed: u64) {
  var rng = random.new(seed)
  beam_width = 3.0 * 30.0.pow(rng.float())

  // The stars drift by about a degree a day, so it's read as verdicts on its parts fall due.
  due = beam_width.ceil().to_int() else panic("a width is finite")
  sky = random_sunny_sky(edit rng, beam_width, min(5 * due, due + 100))
  days = sky.stack().days
  for last in due..days.size by 1 + due / 2 {
    expect called_sky(find_bumps(days[..last + 1], sky.site)).size == 0
  }
}

test "the real Sun makes no star, in any season, through any beam" (seed: u64) {
  set_time_limit(120s)
  expect_the_real_sun_is_not_sky(seed)
}

// A star's day is nearly 124 of these gaps, so for days on end the samples skip the same bins.
test "the real Sun makes no star when the samples are minutes apart" {
  sky = Sky {
    ..autumn_term([]),
    sun: SunInBeam { meridian: 160.0, declination: -26.6, width: 27.3, power: 82.0 },
    site: sydney(),
    start: moment("2024-07-11T08:00:00Z"),
    gap: 695s,
  }

  expect daily_reports(sky, 30).flat_map(called_sky).size == 0
}

fn expect_only_the_star_is_sky(sky: Sky, star: Source, sky_on_days: [Int]) {
  reports = daily_reports(sky, 120).map(called_sky)
  expect reports.sum(bumps => bumps.count(bump => star.minutes_from(bump.center_seconds) > 60.0))
    == 0
  for day in sky_on_days { expect reports[day - 1].size == 1 }
}

test "a faint star that's clear of the real Sun is sky, and nothing else is" {
  set_time_limit(120s)
  star = Source { timescale: :star, hour: 19.0, minutes: 120.0, height: 0.4 }
  expect_only_the_star_is_sky(Sky { ..spring_term(), sources: [star] }, star, [120])
}

test "a star that starts under the Sun's edge and drifts clear is sky, and nothing else is" {
  set_time_limit(120s)
  star = Source { timescale: :star, hour: 21.0, minutes: 120.0 }
  expect_only_the_star_is_sky(Sky { ..spring_term(), sources: [star] }, star, [120])
}

test "a star that drifts clear of the Sun has its width and its sightings from its clear days" {
  star = Source { timescale: :star, hour: 21.0, minutes: 120.0 }
  sky = Sky { ..spring_term(), sources: [star] }
  evidence = called_sky(bumps_of(sky))[0].evidence
  expect 7200 <= evidence.width_seconds <= 7680

  // The Sun starts two hours away, and adds the star's height for two hours around it. The star's
  // foot is three hours out, so it's clear after three hours of drift, which is 46 of the 121 days.
  expect evidence.sightings.size == evidence.days_watched and 70 <= evidence.days_watched <= 80
  expect evidence.sightings[0].at > sky.start + 24h * 40
  for sighting in evidence.sightings {
    expect star.minutes_from(sky.site.time_of_day(:star, sighting.at)) <= 8.0
  }
}

test "a star stays sky when it drifts into school hours" {
  set_time_limit(120s)
  star = Source { timescale: :star, hour: 20.0, minutes: 120.0 }
  school = Source { ..between("07:30", "15:30", 2.0), schedule: :weekdays }
  term = Sky {
    ..autumn_term([star, school]),
    days: 121,
    start: moment("2024-09-03T00:00:00-04:00"),
  }

  expect_only_the_star_is_sky(term, star, [60, 120])
}

test "a star that's always under a daily source is sky only if it's a quarter as tall" {
  // The star measures 0.88, since the source takes some of it, so these are 3.8 and 4.3 times that.
  (height, verdict) = each((3.2, Verdict.sky), (3.6, Verdict.undecided(:no_clear_timescale)))

  // The star starts at 16:45 by the clocks, and ends at 14:10.
  heater = Source { ..microwave, hour: 15.5, minutes: 420.0, height, schedule: :daily }
  bumps = bumps_of(Sky { days: 40, sources: [heater, cygnus], noise: 0.02 })
  expect bumps.map(bump => bump.verdict) == [too_soon, verdict]
}

test "what a star leaves behind on its days clear of the Sun isn't a second star" {
  sun_in_beam = SunInBeam { meridian: -74.0, declination: 14.80, width: 21.18 }
  star = Source { timescale: :star, hour: 1.95, minutes: 57.90, height: 0.40 }
  sky = Sky {
    ..autumn_term([star]),
    days: 100,
    start: moment("2024-05-29T05:00:00Z"),
    sun: sun_in_beam,
  }

  expect called_sky(bumps_of(sky)).size == 1
}

test "a faint star that's been watched clear of the Sun is the only sky, before or after they meet" {
  set_time_limit(120s)
  var rng = random.new(u64(each(0..12)))
  beam_width = 10.0 + 20.0 * rng.float()
  sunny = random_sunny_sky(edit rng, beam_width, 120)
  sun_in_beam = SunInBeam { ..(sunny.sun else panic("it's sunny")), meridian: -74.0, power: 5.0 }

  // It crosses the beam at noon 15 days from one end, and is over three hours away for 60 days.
  site = new_york()
  meeting = site.next_midnight(sunny.start + 24h * each(15, 105)) + 12h
  star = Source {
    timescale: :star,
    hour: F64(site.time_of_day(:star, meeting)) / 3600.0,
    minutes: 30.0 + 45.0 * rng.float(),
    height: 0.4 + 0.6 * rng.float(),
  }

  in_sky = called_sky(bumps_of(Sky { ..sunny, site, sun: sun_in_beam, sources: [star] }))
  expect in_sky.size == 1 and is_within(star.minutes / 4.0, star, in_sky[0])
}
