// Spikes don't hide a star, in the curves or in the verdicts that are served. The tests of cleaning
// one day's readings are in cleaning.tests.
import random
import ./fake_sky { Sky, between }
import ./skies { from_may, the_star }
import ./stack_view { StackView }

fn expect_the_star_is_found(view: StackView) {
  in_sky = view.bumps.filter(bump => bump.verdict is :sky)
  expect in_sky.size == 1
  expect "04:52" <= in_sky[0].time <= "05:08" and 0.9 <= in_sky[0].height <= 1.1
}

fn expect_only_the_star(view: StackView) {
  expect_the_star_is_found(view)
  expect view.bumps.all(bump => bump.verdict is not :local)
  for index, bin in view.star {
    hours_away = (F64(index) + 0.5) / 15.0 - 5.0
    expect bin.level is some(level) and (level - 0.5.pow(4.0 * hours_away.powi(2))).abs() <= 0.1
  }
}

fn spike_count(view: StackView) -> Int {
  count = view.star.sum(bin => bin.spikes)
  expect view.clock.sum(bin => bin.spikes) == count
  count
}

test "regular spikes in up to a fifth of the readings don't hide a star" {
  (period, spike, fewest, most) = each((7, 20.0, 12_343, 12_500), (5, -20.0, 17_280, 17_500))
  view =
    StackView(from_may(60, [the_star]).stack_with(n => if n % period == 0 { spike } else { 0.0 }))
  expect view.samples == 86_400 and fewest <= spike_count(view) <= most
  expect_only_the_star(view)
}

test "spikes that come by chance don't hide a star" {
  set_time_limit(120s)
  var rng = random.new(3)
  spikes =
    List.filled_by(60 * 8640, _ => if rng.chance(0.15) { 10.0 + 20.0 * rng.float() } else { 0.0 })
  raised = spikes.count(spike => spike > 0.0)
  view = StackView(Sky { ..from_may(60, [the_star]), gap: 10s }.stack_with(n => spikes[n]))
  expect (spike_count(view) - raised).abs() * 100 <= raised
  expect_only_the_star(view)
}

test "without spikes, under one reading in 10,000 is replaced" {
  set_time_limit(120s)
  view = StackView(Sky { ..from_may(60, [the_star]), gap: 10s }.stack())
  expect spike_count(view) * 10_000 < view.samples
  expect_only_the_star(view)
}

test "twelve minutes of strong interference each night are kept, and are local" {
  view = StackView(from_may(60, [the_star, between("22:00", "22:12", 20.0)]).stack())
  for bin in view.clock[330..333] {
    expect bin.level is some(level) and (level - 20.0).abs() <= 0.1
  }

  expect view.bumps[0].verdict == :local and view.bumps[0].time == "22:06"
  expect_the_star_is_found(view)
}
