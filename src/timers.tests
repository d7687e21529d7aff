// A timer that comes on many times a day neither hides a star nor makes one, even if it drifts.
import random
import ./fake_sky { Sky, Source, Timer, spell }
import ./findings { expect_just_its_stars, verdicts_of }
import ./skies { calibration, cygnus, from_may, in_any_season, random_dip, random_timer, the_star }
import ./verdict { Verdict }

test "a timer that fires every 20 minutes isn't taken for noise" {
  timer = List.filled_by(72, turn => spell(20 * turn, 6, 3.0))
  verdicts = verdicts_of(Sky { days: 40, sources: timer + [cygnus] })
  expect verdicts == List.filled(72, Verdict.local) + [Verdict.sky]
}

const slow_timer = Timer { period: 1200.06, on: 360.0, height: 2.0 }

test "a timer that loses or gains four seconds a day doesn't cost a star its verdict" {
  set_time_limit(120s)
  (days, period) =
    each((60, 1200.06), (120, 1200.06), (365, 1200.06), (730, 1200.06), (365, 1199.94))
  _ = expect_just_its_stars(Sky {
    ..from_may(days, [the_star]),
    timer: Timer { ..slow_timer, period },
  })
}

test "a slow timer and a calibration make no star" {
  set_time_limit(120s)
  _ = expect_just_its_stars(Sky {
    ..from_may(each(60, 120, 365), [calibration]),
    timer: slow_timer,
  })
}

test "a star is found in spite of any timer that drifts" {
  set_time_limit(120s)
  var rng = random.new(u64(each(0..24)))
  star = Source { ..the_star, hour: 24.0 * rng.float() }
  sky = in_any_season(edit rng, rng.between(90, 150), [star])
  _ = expect_just_its_stars(Sky { ..sky, timer: random_timer(edit rng) })
}

test "a timer that drifts makes no star, even with a dip and a logged change" {
  set_time_limit(120s)
  var rng = random.new(u64(each(0..12)))
  (days, sources) = (rng.between(30, 150), [random_dip(edit rng)])
  sky = Sky { ..in_any_season(edit rng, days, sources), changes_after: [24h * rng.below(days)] }
  _ = expect_just_its_stars(Sky { ..sky, timer: random_timer(edit rng) })
}
