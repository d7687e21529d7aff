// Removes spikes from a run of samples, and levels its baseline.
import sorted
import ./sample { Sample, Strength }

// A strength above or below the baseline, in thousandths.
pub type Level = Int where -2_000_000_000 <= it <= 2_000_000_000

pub data Cleaned { at: Moment, level: Level, was_spike: Bool }

// The samples are in order of time, and share a baseline: one day's, with no equipment change.
pub fn clean(samples: [Sample]) -> List<Cleaned> {
  // No sample is dropped or moved, not even a spike.
  claim result.map(cleaned => cleaned.at) == samples.map(sample => sample.at)

  if samples.is_empty() { return [] }
  smooth = without_spikes(samples)
  baseline = median_over_time(samples, smooth)
  List.filled_by(samples.size, i => Cleaned {
    at: samples[i].at,
    level: smooth[i] - baseline,
    was_spike: smooth[i] != samples[i].strength,
  })
}

// A longer gap than this is a break in the listening.
const longest_gap = 12m

// Each strength counts for the time until the next, or a spell of quick readings could outvote the
// rest of the day. The last counts for as long as the one before it.
fn median_over_time(samples: [Sample], strengths: [Int]) -> Int {
  if samples.size == 1 { return strengths[0] }
  var spans = List.filled_by(samples.size, i => {
    next = min(i + 1, samples.size - 1)
    (strengths[i], min(samples[next].at - samples[next - 1].at, longest_gap).micros())
  })

  spans.sort_by_int(((strength, _)) => strength)
  total = spans.sum(((_, micros)) => micros)
  var so_far = 0
  for (strength, micros) in spans {
    so_far += micros
    if 2 * so_far >= total { return strength }
  }

  panic("a run has samples")
}

// Returns the strengths, with each spike replaced by the median of the samples around it.
fn without_spikes(samples: [Sample]) -> List<Int> {
  var smooth = despiked(samples)

  // A spike can fill a whole burst of readings, so each burst is also judged as if it were one.
  bursts = bursts_of(samples)
  if not bursts.any(burst => burst.is_short) { return smooth }
  medians = bursts.map(burst => Sample {
    at: samples[burst.start].at,
    strength: median_of(copy smooth[burst.start..burst.end]),
  })

  for number, strength in despiked(medians) {
    burst = bursts[number]
    if burst.is_short and strength != medians[number].strength {
      for i in burst.start..burst.end { smooth[i] = strength }
    }
  }

  smooth
}

// The positions of samples that were taken in quick succession. `end` isn't part of it. A short one
// has several, but no more than a spike can have where the readings never pause.
data Burst { start: Int, end: Int, is_short: Bool }

// A long burst is cut into pieces, so that each has the level of its own time.
fn bursts_of(samples: [Sample]) -> List<Burst> {
  var bursts = List<Burst>(), start = 0, last_pause = 0
  for end in 1..=samples.size {
    pauses = end == samples.size or samples[end].at - samples[end - 1].at > 4s
    if pauses or end - start > max_neighbors {
      bursts.push(Burst { start, end, is_short: 2 <= end - last_pause <= max_neighbors })
      start = end
    }

    if pauses { last_pause = end }
  }

  bursts
}

// The steps between samples show the noise, but spikes can make half of them. So a strict tolerance
// from the smaller steps finds the suspects, and the steps without those say which were spikes.
fn despiked(samples: [Sample]) -> List<Int> {
  strengths = samples.map(sample => Int(sample.strength))
  if samples.size < 3 { return strengths }
  strict = strict_tolerance(steps_of(strengths))
  var smooth = replace_spikes(samples, strengths, strict)
  replace_hidden_spikes(samples, edit smooth, 2 * strict)

  // How far noise or a source's slope may take a sample from its neighbors. For Gaussian noise,
  // this is 5.4 standard deviations.
  tolerance = 3 * percentile(steps_of(smooth), 80)
  for i, strength in strengths {
    if (strength - smooth[i]).abs() <= tolerance { smooth[i] = strength }
  }

  smooth
}

fn steps_of(strengths: [Int]) -> List<Int> {
  List.filled_by(strengths.size - 1, i => (strengths[i + 1] - strengths[i]).abs())
}

// For Gaussian noise, this is 3 standard deviations, or 5.5 if a fifth of the samples are spikes.
fn strict_tolerance(take steps: List<Int>) -> Int {
  least = resolution(steps) * 3 / 2

  // One spike makes two steps.
  if steps.size <= 2 { least } else { max(least, 4 * percentile(steps, 40)) }
}

// The least that the receiver's reading can change by. A quiet receiver mostly repeats itself, and
// shows a faint source only by how often it flickers to the next value. Where the only steps are
// spikes they'd pass for flickers, so this is at most one whole unit.
fn resolution(steps: [Int]) -> Int {
  var least = 1000
  for step in steps {
    if 0 < step < least { least = step }
  }

  least
}

// A sample's neighbors on each side are those within two minutes, which is much less than a source
// takes to cross a small antenna's beam. There are always enough to outvote two spikes.
const neighborhood = 2m
const min_neighbors = 2
const max_neighbors = 30
const min_window = 2 * min_neighbors + 1

// The strengths of a sample and its neighbors, from `start` up to `end`.
data Window { sorted: List<Int> = [], start: Int = 0, end: Int = 0 }

// It only moves forward.
inline fn Window.move_to(edit self, index: Int, samples: [Sample], strengths: [Int]) {
  earliest = index - max_neighbors
  if @end < earliest { self = Window { start: earliest, end: earliest } }
  while @end < samples.size and (@end < min_window or are_neighbors(samples, index, @end)) {
    @add(strengths[@end])
    @end += 1
  }

  while @end - @start > min_window and not are_neighbors(samples, @start, index) {
    @remove(strengths[@start])
    @start += 1
  }
}

fn Window.add(edit self, strength: Int) { @sorted.insert(@place_of(strength), strength) }
fn Window.remove(edit self, strength: Int) { _ = @sorted.remove(@place_of(strength)) }
fn Window.place_of(self, strength: Int) -> Int { @sorted.partition_point(held => held < strength) }
fn Window.median(self) -> Int { @sorted[@sorted.size / 2] }

fn replace_spikes(samples: [Sample], strengths: [Int], tolerance: Int) -> List<Int> {
  var window = Window {}
  List.filled_by(samples.size, i => {
    window.move_to(i, samples, strengths)
    if is_spike(strengths[i], window.sorted, tolerance) { window.median() } else { strengths[i] }
  })
}

// Spikes that are close together can hide one another, by moving the median or widening the spread.
// So each jump that's left is judged again, now that the spikes around it have been replaced.
fn replace_hidden_spikes(samples: [Sample], edit smooth: [Int], tolerance: Int) {
  var window = Window {}
  for i in 0..smooth.size {
    strength = smooth[i]
    if i > 0 and (strength - smooth[i - 1]).abs() <= tolerance { continue }
    window.move_to(i, samples, smooth)
    if not is_spike(strength, window.sorted, tolerance) { continue }

    // The readings have to come back, or replacements could outvote a slope, one after another.
    median = window.median()
    comes_back =
      smooth[i + 1..window.end].any(later => 2 * (later - median).abs() < (strength - median).abs())
    if not comes_back and window.end < samples.size { continue }

    // With the spikes ahead left in, the median would pass each replacement's level to the next.
    smooth[i] =
      median_of(window.sorted.filter(held => not is_spike(held, window.sorted, tolerance)))
    window.remove(strength)
    window.add(smooth[i])
  }
}

fn are_neighbors(samples: [Sample], earlier: Int, later: Int) -> Bool {
  later - earlier <= min_neighbors
    or (later - earlier <= max_neighbors
      and samples[later].at - samples[earlier].at <= neighborhood)
}

// A spike stands out from the noise, and from the spread of the sorted window too, so the top of
// a smooth bump isn't one. The spread is taken on the far side of the median, where the spike can't
// widen it.
fn is_spike(strength: Int, window: [Int], tolerance: Int) -> Bool {
  median = window[window.size / 2]
  if (strength - median).abs() <= tolerance { return false }
  quarter = window.size / 4
  far_quartile = window[if strength > median { quarter } else { window.size - 1 - quarter }]
  (strength - median).abs() > 4 * (far_quartile - median).abs()
}

fn median_of(take values: List<Int>) -> Int { percentile(values, 50) }

// If it falls between two values, it's the lower.
fn percentile(take values: List<Int>, percent: Int) -> Int {
  place = (values.size - 1) * percent / 100
  sorted.select_nth(edit values, place, (a, b) => a < b)
  values[place]
}
