import random
import ./archive { Archive }
import ./fake_sky { Sky }
import ./helpers { moment, new_york }
import ./pointing { straight_up }
import ./sample { Sample }
import ./stack { Selection, stack_of }

// The claims share the labels and the averaging with the code, so only tests check those.
test "each bin is labeled with the time at which it starts" {
  view = StackView(Sky { days: 1 }.stack())
  curve = each(view.star, view.clock)
  for hour in 0..24 {
    for minute in 0..60 by 4 {
      expect curve[hour * 15 + minute / 4].time == "{hour.zero_pad(2)}:{minute.zero_pad(2)}"
    }
  }
}

test "a level is the mean of its bin, in the receiver's unit, to five places" {
  bins = [Bin { samples: 3, total: -2000 }, Bin { samples: 2, total: 3 }, Bin {}]
  expect curve_view(bins).map(bin => bin.level) == [some(-0.66667), some(0.0015), none]
}

// Bursts of samples that are nothing like a sky, around a change of the clocks. They're from a
// microsecond to a day apart, and their strengths reach both limits.
fn wild_archive(seed: u64) -> Archive {
  var rng = random.new(seed), archive = Archive()
  gaps = [1us, 1s, 4m, 11m, 1h, 24h - 236s, 24h]
  strengths = [0, 0, 1, 1000, 5000, 1_000_000_000, -1_000_000_000]
  for _ in 0..rng.between(1, 12) {
    start =
      moment("2026-10-20T00:00:00Z") + 24h * rng.below(20) + 4m * rng.below([8, 360][rng.below(2)])
    gap = gaps[rng.below(gaps.size)]
    var strength = 0
    for count in 0..rng.between(1, 60) {
      if rng.chance(0.2) { strength = strengths[rng.below(strengths.size)] }
      _ = archive.add(Sample { at: start + gap * count, strength })
    }
  }

  archive
}

// Samples can't be removed, so any that made a read panic would do so for good.
test "whatever was received, its stack can be served" (seed: u64) {
  stack = stack_of(wild_archive(seed), [], [], new_york(), Selection { pointing: straight_up })
  view = StackView(stack)
  expect json.encode(view).size > 0
  expect view.bumps.all(bump => 0.0 < bump.height < F64.infinity())
  expect view.bumps.all(bump => 1 <= bump.days_seen <= bump.days_watched <= view.days)
}
