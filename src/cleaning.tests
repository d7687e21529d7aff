import random

fn samples_of(strengths: [Int], gap: Duration = 1m) -> List<Sample> {
  List.filled_by(strengths.size, i => Sample {
    at: Moment.epoch() + gap * i,
    strength: strengths[i],
  })
}

fn levels(strengths: [Int], gap: Duration = 1m) -> List<Int> {
  clean(samples_of(strengths, gap)).map(cleaned => Int(cleaned.level))
}

expect levels([]) == [] and levels([7]) == [0] and levels([7, 9]) == [0, 2]

test "a spike is replaced, whichever way it goes and wherever it falls" {
  var strengths = List.filled(100, -70_000)
  place = each(0, 1, 50, 99)
  strengths[place] += each(5000, -5000)
  cleaned = clean(samples_of(strengths, each(1s, 1m, 10m)))
  expect cleaned.all(sample => sample.level == 0)
  expect cleaned[place].was_spike and cleaned.count(sample => sample.was_spike) == 1
}

expect levels([0, 0, 40_000, 0, 0]) == [0, 0, 0, 0, 0]

test "a spike is replaced in a run of any size that can outvote it" (seed: u64) {
  var rng = random.new(seed)
  var strengths = List.filled_by(rng.between(3, 12), _ => rng.below(100))
  strengths[rng.below(strengths.size)] += [40_000, -40_000][rng.below(2)]
  expect levels(strengths, [1s, 1m, 10m][rng.below(3)]).all(level => level.abs() < 100)
}

test "a ten-minute burst keeps its edges, and a smooth bump keeps its top" {
  burst = List.filled_by(200, i => if 40 <= i < 50 { 900 } else { 0 })
  bump = List.filled_by(200, i => max(0, 100 - (i - 50).pow(2)))
  expect levels(burst) == burst and levels(bump) == bump
}

test "among noise, only the spikes are replaced" {
  var rng = random.new(1)
  strengths = List.filled_by(5000, i => {
    noise = (rng.normal() * 100.0).to_int() else panic("noise is finite")
    noise + if i % 50 == 0 { 2000 } else { 0 }
  })

  for i, cleaned in clean(samples_of(strengths, 10s)) { expect cleaned.was_spike == (i % 50 == 0) }
}

test "the levels don't depend on where the baseline was" (strengths: [i16], offset: i16) {
  expect levels(strengths.map(s => Int(s) + offset)) == levels(strengths.map(s => Int(s)))
}

test "at most half of a run is on either side of its baseline" (strengths: [Strength]) {
  leveled = levels(strengths.map(strength => Int(strength)))
  expect leveled.count(level => level > 0) * 2 <= leveled.size
  expect leveled.count(level => level < 0) * 2 <= leveled.size
}

// The sorted strengths of a sample and its neighbors. Near either end there are still five.
fn window_at(samples: [Sample], index: Int) -> List<Int> {
  is_near = samples.map(other => (other.at - samples[index].at).micros().abs() <= 120_000_000)
  before = is_near[..index].count(near => near).clamp(2, 30)
  after = is_near[index + 1..].count(near => near).clamp(2, 30)
  start = max(0, min(index - before, samples.size - 5))
  end = min(samples.size, max(index + after + 1, 5))
  samples[start..end].map(sample => Int(sample.strength)).sorted()
}

test "the sliding window agrees with sorting each window afresh" (
  readings: [(u8, u8)],
  tolerance: u8,
) {
  // From gaps that all give 30 neighbors to gaps that mostly give 2.
  unit = each(10ms, 50ms, 250ms, 1s, 10s)
  var samples = List<Sample>(), at = Moment.epoch()
  for (gap, strength) in readings {
    at += unit * (Int(gap) + 1)
    samples.push(Sample { at, strength })
  }

  strengths = samples.map(sample => Int(sample.strength))
  for i, smooth in replace_spikes(samples, strengths, tolerance) {
    (strength, window) = (samples[i].strength, window_at(samples, i))
    expect smooth
      == if is_spike(strength, window, tolerance) { window[window.size / 2] } else { strength }
  }

  // It may also skip ahead.
  var window = Window {}
  for i in 0..samples.size by Int(tolerance) + 1 {
    window.move_to(i, samples, strengths)
    expect window.sorted == window_at(samples, i)
  }
}

test "two spikes in a row are replaced, even between sparse samples" {
  strengths = List.filled_by(100, i => if i is 50 | 51 { 5000 } else { 0 })
  expect levels(strengths, 5m).all(level => level == 0)
}

test "a spike that fills a burst of readings is replaced" {
  size = each(2, 3, 10, 30)
  samples = List.filled_by(40 * size, i => Sample {
    at: Moment.epoch() + 10m * (i / size) + 1s * (i % size),
    strength: if i / size == 20 { 5000 } else { 0 },
  })

  expect clean(samples).all(sample => sample.level == 0)
}

test "the end of a long spell of readings isn't judged as a burst" {
  // The last two are high, but within the noise.
  strengths = List.filled_by(312, i => if i >= 310 { 3000 } else { i % 3 * 1000 })
  expect clean(samples_of(strengths, 1s)).all(sample => not sample.was_spike)
}

// A star an hour wide and 1,000 tall, six hours after the epoch.
fn star_at(at: Moment) -> F64 {
  1000.0 * 0.5.pow(4.0 * (F64(at.seconds()) / 3600.0 - 6.0).powi(2))
}

fn star_sample(at: Moment) -> Sample {
  Sample { at, strength: star_at(at).to_int_clamped(0, 1000) }
}

// Twelve hours or so in which the receiver changes its pace at will, and reads singly or in bursts.
fn uneven_times(edit rng: random.Rng) -> List<Moment> {
  var times = List<Moment>(), at = Moment.epoch()
  while at < Moment.epoch() + 12h {
    (pause, burst) = ([1s, 10s, 1m, 5m][rng.below(4)], [1, 1, 2, 3, 20][rng.below(5)])
    for _ in 0..rng.between(1, 60) {
      for count in 0..burst { times.push(at + 100ms * count) }
      at += 100ms * burst + pause
    }
  }

  times
}

test "with pauses of up to five minutes, a star is kept and a spike is removed" (seed: u64) {
  var rng = random.new(seed)
  times = uneven_times(edit rng)
  spiked = rng.below(times.size)
  var samples = times.map(at => star_sample(at))
  samples[spiked].strength += 50_000

  // A replaced sample may take the level of five minutes away, which differs by up to 120.
  for sample in clean(samples) {
    expect (F64(sample.level) - star_at(sample.at)).abs() < 125.0
  }
}

test "ten minutes of quick readings under a star don't become the day's baseline" {
  slow = List.filled_by(288, i => Moment.epoch() + 5m * i)
  quick = List.filled_by(600, i => Moment.epoch() + 355m + 500ms + 1s * i)
  cleaned = clean((slow + quick).sorted().map(at => star_sample(at)))
  expect cleaned[0].level == 0 and cleaned.map(sample => sample.level).max() == 1000
}

test "the baseline is the level that most of the time has, whatever its pace" (seed: u64) {
  var rng = random.new(seed)
  times = uneven_times(edit rng)

  // It's raised for up to five hours of quick readings before those twelve, and two hours into
  // them.
  raised_until = Moment.epoch() + 1m * rng.between(0, 120)
  early = List.filled_by(rng.between(0, 1800), i => Moment.epoch() - 10s * (i + 1)).reversed()
  samples =
    (early + times).map(at => Sample { at, strength: if at < raised_until { 900 } else { 0 } })
  expect clean(samples).last()?.level == 0
}

test "however coarse the receiver, cleaning keeps a faint bump's average" (seed: u64) {
  var rng = random.new(seed)
  step = [1, 100, 500, 1000][rng.below(4)]

  // These are in steps. The bump fills the last third of the samples.
  (ground, height, noise) = (rng.float(), rng.float(), 0.5 * rng.float())
  strengths = List.filled_by(900, i => {
    exact = ground + noise * rng.normal() + if i >= 600 { height } else { 0.0 }
    step * (exact.round().to_int() else panic("noise is finite"))
  })

  leveled = levels(strengths, [1s, 20s, 1m][rng.below(3)])
  (received, kept) = (rise_of(strengths), rise_of(leveled))
  expect (kept - received).abs() <= 0.03 * F64(step)
}

fn rise_of(values: [Int]) -> F64 {
  F64(values[600..].sum()) / 300.0 - F64(values[..600].sum()) / 600.0
}

// What spikes add to each of a day's readings. Up to a fifth have one, regularly or by chance, and
// they go up, down or both ways. No five readings in a row have more than two.
fn frequent_spikes(edit rng: random.Rng, count: Int) -> List<Int> {
  (period, is_regular) = (rng.between(5, 10), rng.chance(0.5))
  upward = [0.0, 0.5, 1.0][rng.below(3)]
  var spikes = List<Int>(), left = count / 5
  for i in 0..count {
    is_due = if is_regular { i % period == 0 } else { rng.chance(1.2 / F64(period)) }
    if is_due and left > 0 and spikes.last_items(4).count(spike => spike != 0) < 2 {
      spikes.push(rng.between(5000, 30_000) * if rng.chance(upward) { 1 } else { -1 })
      left -= 1
    } else {
      spikes.push(0)
    }
  }

  spikes
}

// Cleans a star in noise, with those spikes added.
fn expect_spikes_are_replaced(edit rng: random.Rng, spikes: [Int], gap: Duration) {
  noise = [1, 10, 100][rng.below(3)]
  samples = List.filled_by(spikes.size, i => {
    star = star_sample(Moment.epoch() + gap * i)
    Sample { ..star, strength: star.strength + rng.between(-noise, noise) + spikes[i] }
  })

  // The star changes by up to 24 a minute, and the baseline is somewhere in the noise.
  for i, sample in clean(samples) {
    expect sample.was_spike or spikes[i] == 0
    expect (F64(sample.level) - star_at(sample.at)).abs() < 125.0 + 2.0 * F64(noise)
  }
}

test "spikes in up to a fifth of a day's readings are replaced, and a star is kept" (seed: u64) {
  var rng = random.new(seed)
  seconds = [10, 20, 30, 40, 60, 120][rng.below(6)]
  spikes = frequent_spikes(edit rng, 86_400 / seconds)
  expect_spikes_are_replaced(edit rng, spikes, 1s * seconds)
}

test "spikes in every other reading for part of the day are replaced, and a star is kept" (
  seed: u64,
) {
  var rng = random.new(seed)
  seconds = [10, 20, 30, 40, 60, 120][rng.below(6)]
  count = 86_400 / seconds
  (first, height) = (rng.between(30, count / 2), [9000, -9000][rng.below(2)])
  end = first + rng.between(1, count * 2 / 5)
  spikes = List.filled_by(count, i => if first <= i < end and i % 2 == 0 { height } else { 0 })
  expect_spikes_are_replaced(edit rng, spikes, 1s * seconds)
}

test "ten minutes of interference are kept among frequent spikes" (seed: u64) {
  var rng = random.new(seed)
  spikes = frequent_spikes(edit rng, 1440)
  (first, height) = (rng.between(0, 1430), rng.between(500, 30_000))
  leveled = levels(List.filled_by(1440, i => {
    rng.between(-100, 100) + spikes[i] + if first <= i < first + 10 { height } else { 0 }
  }))

  // A spike near either end can outvote the readings there.
  expect leveled[first + 2..first + 8].all(level => level >= height - 200)
}
