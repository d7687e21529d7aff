import random
import ./archive { Archive }
import ./fake_sky { Sky, between }
import ./helpers { moment, new_york }
import ./pointing { straight_up }
import ./sample { Sample }
import ./skies { from_may, the_star }
import ./stack { Selection, stack_of }

// The claims share the labels and the averaging with the code, so only tests check those.
test "each bin is labeled with the time at which it starts" {
  view = StackView(Sky { days: 1 }.stack())
  curve = each(view.star, view.clock)
  for hour in 0..24 {
    for minute in 0..60 by 4 {
      expect curve[hour * 15 + minute / 4].time == "{hour.zero_pad(2)}:{minute.zero_pad(2)}"
    }
  }
}

test "a level is the mean of its bin, in the receiver's unit, to five places" {
  bins = [Bin { samples: 3, total: -2000 }, Bin { samples: 2, total: 3 }, Bin {}]
  expect curve_view(bins).map(bin => bin.level) == [some(-0.66667), some(0.0015), none]
}

// Bursts of samples that are nothing like a sky, around a change of the clocks. They're from a
// microsecond to a day apart, and their strengths reach both limits.
fn wild_archive(seed: u64) -> Archive {
  var rng = random.new(seed), archive = Archive()
  gaps = [1us, 1s, 4m, 11m, 1h, 24h - 236s, 24h]
  strengths = [0, 0, 1, 1000, 5000, 1_000_000_000, -1_000_000_000]
  for _ in 0..rng.between(1, 12) {
    start =
      moment("2026-10-20T00:00:00Z") + 24h * rng.below(20) + 4m * rng.below([8, 360][rng.below(2)])
    gap = gaps[rng.below(gaps.size)]
    var strength = 0
    for count in 0..rng.between(1, 60) {
      if rng.chance(0.2) { strength = strengths[rng.below(strengths.size)] }
      _ = archive.add(Sample { at: start + gap * count, strength })
    }
  }

  archive
}

// Samples can't be removed, so any that made a read panic would do so for good.
test "whatever was received, its stack can be served" (seed: u64) {
  stack = stack_of(wild_archive(seed), [], [], new_york(), Selection { pointing: straight_up })
  view = StackView(stack)
  expect json.encode(view).size > 0
  expect view.bumps.all(bump => 0.0 < bump.height < F64.infinity())
  expect view.bumps.all(bump => 1 <= bump.days_seen <= bump.days_watched <= view.days)
}

fn expect_the_star_is_found(view: StackView) {
  in_sky = view.bumps.filter(bump => bump.verdict is :sky)
  expect in_sky.size == 1
  expect "04:52" <= in_sky[0].time <= "05:08" and 0.9 <= in_sky[0].height <= 1.1
}

fn expect_only_the_star(view: StackView) {
  expect_the_star_is_found(view)
  expect view.bumps.all(bump => bump.verdict is not :local)
  for index, bin in view.star {
    hours_away = (F64(index) + 0.5) / 15.0 - 5.0
    expect bin.level is some(level) and (level - 0.5.pow(4.0 * hours_away.powi(2))).abs() <= 0.1
  }
}

fn spike_count(view: StackView) -> Int {
  count = view.star.sum(bin => bin.spikes)
  expect view.clock.sum(bin => bin.spikes) == count
  count
}

test "regular spikes in up to a fifth of the readings don't hide a star" {
  (period, spike, fewest, most) = each((7, 20.0, 12_343, 12_500), (5, -20.0, 17_280, 17_500))
  view =
    StackView(from_may(60, [the_star]).stack_with(n => if n % period == 0 { spike } else { 0.0 }))
  expect view.samples == 86_400 and fewest <= spike_count(view) <= most
  expect_only_the_star(view)
}

test "spikes that come by chance don't hide a star" {
  set_time_limit(120s)
  var rng = random.new(3)
  spikes =
    List.filled_by(60 * 8640, _ => if rng.chance(0.15) { 10.0 + 20.0 * rng.float() } else { 0.0 })
  raised = spikes.count(spike => spike > 0.0)
  view = StackView(Sky { ..from_may(60, [the_star]), gap: 10s }.stack_with(n => spikes[n]))
  expect (spike_count(view) - raised).abs() * 100 <= raised
  expect_only_the_star(view)
}

test "without spikes, under one reading in 10,000 is replaced" {
  set_time_limit(120s)
  view = StackView(Sky { ..from_may(60, [the_star]), gap: 10s }.stack())
  expect spike_count(view) * 10_000 < view.samples
  expect_only_the_star(view)
}

test "twelve minutes of strong interference each night are kept, and are local" {
  view = StackView(from_may(60, [the_star, between("22:00", "22:12", 20.0)]).stack())
  for bin in view.clock[330..333] {
    expect bin.level is some(level) and (level - 20.0).abs() <= 0.1
  }

  expect view.bumps[0].verdict == :local and view.bumps[0].time == "22:06"
  expect_the_star_is_found(view)
}
