// Removes spikes from a run of samples, and levels its baseline.
import sorted
import ./sample { Sample, Strength }

// A strength above or below the baseline, in thousandths.
pub type Level = Int where -2_000_000_000 <= it <= 2_000_000_000

pub data Cleaned { at: Moment, level: Level, was_spike: Bool }

// The samples are in order of time, and share a baseline: one day's, with no equipment change.
pub fn clean(samples: [Sample]) -> List<Cleaned> {
  // No sample is dropped or moved, not even a spike.
  claim result.map(cleaned => cleaned.at) == samples.map(sample => sample.at)

  if samples.is_empty() { return [] }
  smooth = without_spikes(samples)
  baseline = percentile(copy smooth, 50)
  List.filled_by(samples.size, i => Cleaned {
    at: samples[i].at,
    level: smooth[i] - baseline,
    was_spike: smooth[i] != samples[i].strength,
  })
}

// Returns the strengths, with each spike replaced by the median of the samples around it.
fn without_spikes(samples: [Sample]) -> List<Int> {
  strengths = samples.map(sample => Int(sample.strength))
  if samples.size < 3 { return strengths }
  replace_spikes(strengths, window_reach(samples), noise_tolerance(strengths))
}

// How many samples on each side count as neighbors. It's two minutes' worth, which is much less
// than a source takes to cross a small antenna's beam, but always enough to outvote two spikes.
fn window_reach(samples: [Sample]) -> Int {
  gaps = List.filled_by(samples.size - 1, i => (samples[i + 1].at - samples[i].at).micros())
  wanted = 2m.micros() / percentile(gaps, 50)
  min(wanted.clamp(2, 30), (samples.size - 1) / 2)
}

// How far noise alone may take a sample from its neighbors. For Gaussian noise, this is 5.4
// standard deviations. Steps between samples show the noise without the slow signal.
fn noise_tolerance(strengths: [Int]) -> Int {
  steps = List.filled_by(strengths.size - 1, i => (strengths[i + 1] - strengths[i]).abs())
  3 * percentile(steps, 80)
}

// Near either end, the window stays at its full size and stops sliding.
fn replace_spikes(strengths: [Int], reach: Int, tolerance: Int) -> List<Int> {
  var window = strengths[..2 * reach + 1].sorted(), smooth = List<Int>()
  for i, strength in strengths {
    if reach < i < strengths.size - reach {
      (leaving, entering) = (strengths[i - reach - 1], strengths[i + reach])
      _ = window.remove(window.partition_point(held => held < leaving))
      window.insert(window.partition_point(held => held < entering), entering)
    }

    smooth.push(if is_spike(strength, window, tolerance) { window[reach] } else { strength })
  }

  smooth
}

// A spike stands out from the noise, and from the spread of the sorted window too, so the top of
// a smooth bump isn't one. The spread is taken on the far side of the median, where the spike can't
// widen it.
fn is_spike(strength: Int, window: [Int], tolerance: Int) -> Bool {
  median = window[window.size / 2]
  quarter = window.size / 4
  far_quartile = window[if strength > median { quarter } else { window.size - 1 - quarter }]
  (strength - median).abs() > max(tolerance, 4 * (far_quartile - median).abs())
}

fn percentile(take values: List<Int>, percent: Int) -> Int {
  place = (values.size - 1) * percent / 100
  sorted.select_nth(edit values, place, (a, b) => a < b)
  values[place]
}
