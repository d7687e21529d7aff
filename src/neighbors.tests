// Sources that stand apart are each found once, and make no bump that isn't there.
import random
import ./fake_sky { Sky, Source, between }
import ./findings { bumps_of, called_sky, expect_just_its_stars, verdicts_of }
import ./peaks { curve_with, measure }
import ./skies { from_may, in_any_season, the_star }
import ./timescale { Timescale }
import ./verdict { drift_seconds }

test "a peak that's clear of a neighbor keeps just the bins where that's low" {
  peak = measure(curve_with(100, [1.0, 3.0, 4.0, 3.0, 1.0]), 102)
  neighbor = measure(curve_with(105, [1.0, 9.0, 1.0]), 106)
  shape = clear_of(peak, Neighbors { peaks: [neighbor] }).shape
  expect shape[102] == 4.0 and shape[105] == 0.0 and shape[106] is none
}

test "a wide peak is buried by narrow ones that cover most of it, and they aren't by it" {
  wide = measure(curve_with(100, List.filled(20, 1.0)), 110)
  narrow = [100, 111].map(start => measure(curve_with(start, List.filled(9, 3.0)), start))
  all = Neighbors { peaks: [narrow[0], narrow[1], wide] }
  expect is_buried(wide, all) and not is_buried(wide, Neighbors { peaks: [narrow[0], wide] })
  expect not is_buried(narrow[0], all)
}

test "two neighboring stars make no third" {
  (days, hour, noise) = each((60, 6.5, 0.1), (60, 6.5, 0.0), (365, 6.5, 0.1), (60, 7.0, 0.1))
  sky = Sky { ..from_may(days, [the_star, Source { ..the_star, hour }]), noise }
  expect expect_just_its_stars(sky).size == 2
}

test "a star beside a stronger one is found" {
  sources = [Source { ..the_star, height: each(10.0, 5.0) }, Source { ..the_star, hour: 7.0 }]
  expect expect_just_its_stars(from_may(120, sources)).size == 2
}

fn bell(source: Source, minutes_away: F64) -> F64 {
  source.height * 0.5.pow(4.0 * (minutes_away / source.minutes).powi(2))
}

// The curve falls between them to under half of the fainter one's height, by more than its noise.
fn stand_apart(first: Source, second: Source, minutes: F64) -> Bool {
  between = List.filled_by(100, percent => minutes * F64(percent) / 100.0)
  between.any(at => {
    bell(first, at) + bell(second, minutes - at) < 0.48 * min(first.height, second.height)
  })
}

// Sources from 30 to 75 minutes wide. Each stands apart from the last, most often only just.
fn random_row(edit rng: random.Rng, count: Int, timescale: Timescale) -> List<Source> {
  tallest = [1.0, 3.0, 30.0][rng.below(3)]
  var row = List<Source>(), hour = 24.0 * rng.float()
  for _ in 0..count {
    (minutes, height) = (30.0 + 45.0 * rng.float(), tallest.pow(rng.float()))
    source = Source { timescale, hour, minutes, height }
    if row.last() is some(last) {
      var gap = 0.0
      while not stand_apart(last, source, gap) { gap += 1.0 }
      hour = (hour + gap / 60.0 * (1.0 + rng.float().powi(2))) % 24.0
    }

    row.push(Source { ..source, hour })
  }

  row
}

test "stars that stand apart are each found once, and make no other" {
  set_time_limit(120s)
  var rng = random.new(u64(each(0..60)))
  count = rng.between(2, 3)
  stars = random_row(edit rng, count, :star)
  _ = expect_just_its_stars(in_any_season(edit rng, 70, stars))
}

test "a lone star makes no other, however strong it is" {
  var rng = random.new(u64(each(0..20)))
  (minutes, height) = (30.0 + 120.0 * rng.float(), 10.0 * 30.0.pow(rng.float()))
  star = Source { ..the_star, hour: 24.0 * rng.float(), minutes, height }
  _ = expect_just_its_stars(in_any_season(edit rng, 90, [star]))
}

test "two stars that may not stand apart make no more than two" {
  var rng = random.new(u64(each(0..20)))
  second = Source { ..the_star, hour: 5.5 + rng.float(), height: 4.0.pow(rng.float()) }
  sky = in_any_season(edit rng, 90, [the_star, second])
  expect 1 <= called_sky(bumps_of(sky)).size <= 2
}

test "daily sources that stand apart make no other" {
  var rng = random.new(u64(each(0..20)))
  sources = random_row(edit rng, 2, :clock)
  sky = in_any_season(edit rng, 60, sources)
  expect verdicts_of(sky) == [:local, :local]
}

test "a neighbor doesn't get a star decided before the drift passes its true width" {
  var rng = random.new(u64(each(0..60)))
  stars = random_row(edit rng, 2, :star)
  narrowest = min(stars[0].minutes, stars[1].minutes)
  days = (narrowest * 60.0 / 236.556).floor().to_int() else panic("a width is finite")
  sky = in_any_season(edit rng, days + 1, stars)
  for bump in bumps_of(sky) {
    expect bump.verdict is :undecided(_)
      or F64(drift_seconds(bump.evidence.sightings)) > narrowest * 60.0
  }
}
