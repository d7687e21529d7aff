import random

fn samples_of(strengths: [Int], gap: Duration = 1m) -> List<Sample> {
  List.filled_by(strengths.size, i => Sample {
    at: Moment.epoch() + gap * i,
    strength: strengths[i],
  })
}

fn levels(strengths: [Int], gap: Duration = 1m) -> List<Int> {
  clean(samples_of(strengths, gap)).map(cleaned => Int(cleaned.level))
}

expect levels([]) == [] and levels([7]) == [0] and levels([7, 9]) == [0, 2]

test "a spike is replaced, whichever way it goes and wherever it falls" {
  var strengths = List.filled(100, -70_000)
  place = each(0, 1, 50, 99)
  strengths[place] += each(5000, -5000)
  cleaned = clean(samples_of(strengths, each(1s, 1m, 10m)))
  expect cleaned.all(sample => sample.level == 0)
  expect cleaned[place].was_spike and cleaned.count(sample => sample.was_spike) == 1
}

test "a ten-minute burst keeps its edges, and a smooth bump keeps its top" {
  burst = List.filled_by(200, i => if 40 <= i < 50 { 900 } else { 0 })
  bump = List.filled_by(200, i => max(0, 100 - (i - 50).pow(2)))
  expect levels(burst) == burst and levels(bump) == bump
}

test "among noise, only the spikes are replaced" {
  var rng = random.new(1)
  strengths = List.filled_by(5000, i => {
    noise = (rng.normal() * 100.0).to_int() else panic("noise is finite")
    noise + if i % 50 == 0 { 2000 } else { 0 }
  })

  for i, cleaned in clean(samples_of(strengths, 10s)) { expect cleaned.was_spike == (i % 50 == 0) }
}

test "the levels don't depend on where the baseline was" (strengths: [i16], offset: i16) {
  expect levels(strengths.map(s => Int(s) + offset)) == levels(strengths.map(s => Int(s)))
}

test "at most half of a run is on either side of its baseline" (strengths: [Strength]) {
  leveled = levels(strengths.map(strength => Int(strength)))
  expect leveled.count(level => level > 0) * 2 <= leveled.size
  expect leveled.count(level => level < 0) * 2 <= leveled.size
}

test "the sliding window agrees with sorting each window afresh" (bytes: [u8], tolerance: u8) {
  strengths = bytes.map(byte => Int(byte))
  for reach in 1..min(31, (strengths.size + 1) / 2) {
    for i, smooth in replace_spikes(strengths, reach, tolerance) {
      middle = i.clamp(reach, strengths.size - 1 - reach)
      window = strengths[middle - reach..middle + reach + 1].sorted()
      expect smooth
        == if is_spike(strengths[i], window, tolerance) { window[reach] } else { strengths[i] }
    }
  }
}

test "two spikes in a row are replaced, even between sparse samples" {
  strengths = List.filled_by(100, i => if i is 50 | 51 { 5000 } else { 0 })
  expect levels(strengths, 5m).all(level => level == 0)
}

// A star an hour wide and 1,000 tall, six hours after the epoch.
fn star_at(at: Moment) -> F64 {
  1000.0 * 0.5.pow(4.0 * (F64(at.seconds()) / 3600.0 - 6.0).powi(2))
}

// Twelve hours or so in which the receiver changes its pace at will, and reads singly or in bursts.
fn uneven_times(edit rng: random.Rng) -> List<Moment> {
  var times = List<Moment>(), at = Moment.epoch()
  while at < Moment.epoch() + 12h {
    (pause, burst) = ([1s, 10s, 1m, 5m][rng.below(4)], [1, 1, 2, 3, 20][rng.below(5)])
    for _ in 0..rng.between(1, 60) {
      for count in 0..burst { times.push(at + 100ms * count) }
      at += 100ms * burst + pause
    }
  }

  times
}

test "however the samples are spaced, a star is kept and a spike is removed" (seed: u64) {
  var rng = random.new(seed)
  times = uneven_times(edit rng)
  spiked = rng.below(times.size)
  samples = List.filled_by(times.size, i => Sample {
    at: times[i],
    strength: star_at(times[i]).to_int_clamped(0, 1000) + if i == spiked { 50_000 } else { 0 },
  })

  // A replaced sample may take the level of five minutes away, which differs by up to 120.
  cleaned = clean(samples)
  for sample in cleaned {
    expect (F64(sample.level - cleaned[0].level) - star_at(sample.at)).abs() < 125.0
  }
}
