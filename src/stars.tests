// What the club relies on: each star is found, and nothing else is called sky.
import random
import ./fake_sky { Sky, Source, Timer, between, replaced }
import ./findings { bumps_of, called_sky, expect_just_its_stars, verdicts_of }
import ./helpers { moment }
import ./skies {
  calibration, from_may, in_any_season, random_dip, random_gain, random_timer, sun, the_star,
  with_amplifier,
}
import ./timescale { Timescale }
import ./verdict { drift_seconds }

test "two neighboring stars make no third" {
  (days, hour, noise) = each((60, 6.5, 0.1), (60, 6.5, 0.0), (365, 6.5, 0.1), (60, 7.0, 0.1))
  sky = Sky { ..from_may(days, [the_star, Source { ..the_star, hour }]), noise }
  expect expect_just_its_stars(sky).size == 2
}

test "a star beside a stronger one is found" {
  sources = [Source { ..the_star, height: each(10.0, 5.0) }, Source { ..the_star, hour: 7.0 }]
  expect expect_just_its_stars(from_may(120, sources)).size == 2
}

test "a better amplifier doesn't cost a star its verdict, and nor does a worse one" {
  sky = with_amplifier(from_may(365, [the_star]), 24h * 120, each(2.0, 1.6, 3.0, 0.5))
  expect expect_just_its_stars(sky).size == 1
}

test "interference that moves and grows at a logged change isn't a star" {
  lunch = Source { timescale: :clock, hour: 12.0, minutes: 45.0, height: 2.0 }
  sources = replaced(lunch, 12, Source { ..lunch.earlier_by(45.0), height: 4.0 })
  start = moment("2024-01-08T00:00:00-05:00")
  _ = expect_just_its_stars(Sky { ..from_may(24, sources), start, changes_after: [24h * 12] })
}

test "the Sun isn't a star if it grows at a logged change as the clocks go back" {
  narrow = Source { ..sun, minutes: 60.0 }
  sky = from_may(each(30, 180), replaced(narrow, 14, Source { ..narrow, height: 8.0 }))
  start = moment("2024-10-20T00:00:00-04:00")
  _ = expect_just_its_stars(Sky { ..sky, start, changes_after: [24h * 14] })
}

test "a daily calibration doesn't cost a star its verdict, and isn't a bump" {
  (days, source) = each(
    (120, calibration),
    (180, calibration),
    (365, calibration),
    (365, between("03:00", "03:30", -3.0)),
  )
  expect expect_just_its_stars(from_may(days, [the_star, source])).size == 1
}

fn bell(source: Source, minutes_away: F64) -> F64 {
  source.height * 0.5.pow(4.0 * (minutes_away / source.minutes).powi(2))
}

// The curve falls between them to under half of the fainter one's height, by more than its noise.
fn stand_apart(first: Source, second: Source, minutes: F64) -> Bool {
  between = List.filled_by(100, percent => minutes * F64(percent) / 100.0)
  between.any(at => {
    bell(first, at) + bell(second, minutes - at) < 0.48 * min(first.height, second.height)
  })
}

// Sources from 30 to 75 minutes wide. Each stands apart from the last, most often only just.
fn random_row(edit rng: random.Rng, count: Int, timescale: Timescale) -> List<Source> {
  tallest = [1.0, 3.0, 30.0][rng.below(3)]
  var row = List<Source>(), hour = 24.0 * rng.float()
  for _ in 0..count {
    (minutes, height) = (30.0 + 45.0 * rng.float(), tallest.pow(rng.float()))
    source = Source { timescale, hour, minutes, height }
    if row.last() is some(last) {
      var gap = 0.0
      while not stand_apart(last, source, gap) { gap += 1.0 }
      hour = (hour + gap / 60.0 * (1.0 + rng.float().powi(2))) % 24.0
    }

    row.push(Source { ..source, hour })
  }

  row
}

test "stars that stand apart are each found once, and make no other" {
  set_time_limit(120s)
  var rng = random.new(u64(each(0..60)))
  count = rng.between(2, 3)
  stars = random_row(edit rng, count, :star)
  _ = expect_just_its_stars(in_any_season(edit rng, 70, stars))
}

test "a lone star makes no other, however strong it is" {
  var rng = random.new(u64(each(0..20)))
  (minutes, height) = (30.0 + 120.0 * rng.float(), 10.0 * 30.0.pow(rng.float()))
  star = Source { ..the_star, hour: 24.0 * rng.float(), minutes, height }
  _ = expect_just_its_stars(in_any_season(edit rng, 90, [star]))
}

test "two stars that may not stand apart make no more than two" {
  var rng = random.new(u64(each(0..20)))
  second = Source { ..the_star, hour: 5.5 + rng.float(), height: 4.0.pow(rng.float()) }
  sky = in_any_season(edit rng, 90, [the_star, second])
  expect 1 <= called_sky(bumps_of(sky)).size <= 2
}

test "daily sources that stand apart make no other" {
  var rng = random.new(u64(each(0..20)))
  sources = random_row(edit rng, 2, :clock)
  sky = in_any_season(edit rng, 60, sources)
  expect verdicts_of(sky) == [:local, :local]
}

test "a neighbor doesn't get a star decided before the drift passes its true width" {
  var rng = random.new(u64(each(0..60)))
  stars = random_row(edit rng, 2, :star)
  narrowest = min(stars[0].minutes, stars[1].minutes)
  days = (narrowest * 60.0 / 236.556).floor().to_int() else panic("a width is finite")
  sky = in_any_season(edit rng, days + 1, stars)
  for bump in bumps_of(sky) {
    expect bump.verdict is :undecided(_)
      or F64(drift_seconds(bump.evidence.sightings)) > narrowest * 60.0
  }
}

test "a star is found whatever one or two logged changes do to it, among others that do nothing" {
  set_time_limit(120s)
  var rng = random.new(u64(each(0..40)))
  star = Source { ..the_star, hour: 24.0 * rng.float() }
  var sky = in_any_season(edit rng, rng.between(40, 150), [star])
  var gain = 1.0
  for hours in List.filled_by(rng.between(1, 2), _ => rng.below(24 * sky.days)).sorted() {
    gain *= random_gain(edit rng)
    sky.star_gains.push((1h * hours, gain))
    sky.changes_after.push(1h * hours)
  }

  for day in 0..sky.days by [1, 7, 999][rng.below(3)] { sky.changes_after.push(24h * day) }
  _ = expect_just_its_stars(sky)
}

test "a source that triples with nothing in the log isn't sky, whatever is logged on other days" {
  var rng = random.new(u64(each(0..20)))
  sudden: List<(Duration, F64)> = [(24h * 40, 3.0)]
  gradual = List.filled_by(120, day => (24h * day, 1.0 + F64(day) / 60.0))
  days_logged =
    List.filled_by(rng.below(4), _ => [rng.below(20), rng.between(60, 119)][rng.below(2)])
  sky = Sky {
    ..in_any_season(edit rng, 120, [the_star]),
    star_gains: each(sudden, gradual),
    changes_after: days_logged.map(day => 24h * day),
  }

  expect verdicts_of(sky) == [:undecided(:not_repeated)]
}

// It's moved about as far as a star would have drifted, since that's when it looks most like one.
test "interference that's rescheduled at a logged change isn't sky, whatever that does to its height" {
  set_time_limit(120s)
  var rng = random.new(u64(each(0..100)))
  source = Source {
    timescale: :clock,
    hour: 2.0 + 22.0 * rng.float(),
    minutes: 20.0 + 60.0 * rng.float(),
    height: 1.0 + 9.0 * rng.float(),
    is_square: rng.chance(0.5),
  }

  days = (source.minutes / 4.0 * (1.4 + rng.float())).to_int() else panic("a width is finite")
  day = rng.between(days / 3, days * 2 / 3)
  moved = source.earlier_by(F64(days) * (1.5 + rng.float()))
  sources = replaced(source, day, Source { ..moved, height: source.height * random_gain(edit rng) })
  _ = expect_just_its_stars(Sky {
    ..in_any_season(edit rng, days, sources),
    changes_after: [24h * day],
  })
}

test "a star is found in spite of any daily dip of up to an hour, which gets no verdict itself" {
  set_time_limit(120s)
  var rng = random.new(u64(each(0..40)))
  sources = [Source { ..the_star, hour: 24.0 * rng.float() }, random_dip(edit rng)]
  bumps = expect_just_its_stars(in_any_season(edit rng, rng.between(50, 300), sources))
  expect bumps.all(bump => bump.verdict is not :local)
}

test "neighboring stars are found with a timer, a dip and a new amplifier all at once" {
  set_time_limit(120s)
  var rng = random.new(u64(each(0..8)))
  first = Source { ..the_star, hour: 22.0 * rng.float() }
  second = Source { ..first, hour: first.hour + 1.5 + 0.5 * rng.float() }
  sources = [first, second, random_dip(edit rng)]
  timer = Timer { ..random_timer(edit rng), height: 1.0 }
  sky = Sky { ..in_any_season(edit rng, 150, sources), timer }
  _ = expect_just_its_stars(with_amplifier(sky, 1h * rng.below(24 * 150), random_gain(edit rng)))
}
