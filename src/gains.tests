import random
import time
import ./fake_sky { Sky, Source, replaced }
import ./findings { expect_just_its_stars, verdicts_of }
import ./helpers { moment }
import ./skies { from_may, in_any_season, random_gain, sun, the_star, with_amplifier }

// Each stretch is 20 days at one scale, with a change logged before it.
fn gains_by_setup(scales: [F64]) -> List<F64> {
  showings = List.filled_by(20 * scales.size, day => Showing {
    setup: day / 20,
    scale: scales[day / 20] + if day % 2 == 0 { 0.0625 } else { -0.0625 },
  })

  gains = Gains.of(showings)
  date = time.Date.of(2024, 5, 1) else panic("that's a date")
  List.filled_by(scales.size, setup => gains.on(Day { date, steady_offset: 0, setup }))
}

expect gains_by_setup([0.5, 1.5]) == [0.5, 1.5]
expect gains_by_setup([0.5, 0.5, 1.5, 1.5, 0.75]) == [0.5, 0.5, 1.5, 1.5, 0.75]

test "no change explains a peak that appears from nothing, or grows sevenfold" {
  expect gains_by_setup([each(0.0, 0.25), 1.75]) == [1.0, 1.0]
}

test "a better amplifier doesn't cost a star its verdict, and nor does a worse one" {
  sky = with_amplifier(from_may(365, [the_star]), 24h * 120, each(2.0, 1.6, 3.0, 0.5))
  expect expect_just_its_stars(sky).size == 1
}

test "a star is found whatever one or two logged changes do to it, among others that do nothing" {
  set_time_limit(120s)
  var rng = random.new(u64(each(0..40)))
  star = Source { ..the_star, hour: 24.0 * rng.float() }
  var sky = in_any_season(edit rng, rng.between(40, 150), [star])
  var gain = 1.0
  for hours in List.filled_by(rng.between(1, 2), _ => rng.below(24 * sky.days)).sorted() {
    gain *= random_gain(edit rng)
    sky.star_gains.push((1h * hours, gain))
    sky.changes_after.push(1h * hours)
  }

  for day in 0..sky.days by [1, 7, 999][rng.below(3)] { sky.changes_after.push(24h * day) }
  _ = expect_just_its_stars(sky)
}

test "a source that triples with nothing in the log isn't sky, whatever is logged on other days" {
  var rng = random.new(u64(each(0..20)))
  sudden: List<(Duration, F64)> = [(24h * 40, 3.0)]
  gradual = List.filled_by(120, day => (24h * day, 1.0 + F64(day) / 60.0))
  days_logged =
    List.filled_by(rng.below(4), _ => [rng.below(20), rng.between(60, 119)][rng.below(2)])
  sky = Sky {
    ..in_any_season(edit rng, 120, [the_star]),
    star_gains: each(sudden, gradual),
    changes_after: days_logged.map(day => 24h * day),
  }

  expect verdicts_of(sky) == [:undecided(:not_repeated)]
}

test "interference that moves and grows at a logged change isn't a star" {
  lunch = Source { timescale: :clock, hour: 12.0, minutes: 45.0, height: 2.0 }
  sources = replaced(lunch, 12, Source { ..lunch.earlier_by(45.0), height: 4.0 })
  start = moment("2024-01-08T00:00:00-05:00")
  _ = expect_just_its_stars(Sky { ..from_may(24, sources), start, changes_after: [24h * 12] })
}

test "the Sun isn't a star if it grows at a logged change as the clocks go back" {
  narrow = Source { ..sun, minutes: 60.0 }
  sky = from_may(each(30, 180), replaced(narrow, 14, Source { ..narrow, height: 8.0 }))
  start = moment("2024-10-20T00:00:00-04:00")
  _ = expect_just_its_stars(Sky { ..sky, start, changes_after: [24h * 14] })
}

// It's moved about as far as a star would have drifted, since that's when it looks most like one.
test "interference that's rescheduled at a logged change isn't sky, whatever that does to its height" {
  set_time_limit(120s)
  var rng = random.new(u64(each(0..100)))
  source = Source {
    timescale: :clock,
    hour: 2.0 + 22.0 * rng.float(),
    minutes: 20.0 + 60.0 * rng.float(),
    height: 1.0 + 9.0 * rng.float(),
    is_square: rng.chance(0.5),
  }

  days = (source.minutes / 4.0 * (1.4 + rng.float())).to_int() else panic("a width is finite")
  day = rng.between(days / 3, days * 2 / 3)
  moved = source.earlier_by(F64(days) * (1.5 + rng.float()))
  sources = replaced(source, day, Source { ..moved, height: source.height * random_gain(edit rng) })
  _ = expect_just_its_stars(Sky {
    ..in_any_season(edit rng, days, sources),
    changes_after: [24h * day],
  })
}
