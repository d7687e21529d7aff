// Folds the days into a curve on one rhythm, and estimates its noise. A curve has a point for each
// bin, or none for an empty one, and wraps around at midnight.
import ./days { Cell, Day }
import ./statistics { Mean, mean, median, standard_deviation }
import ./timescale { BinIndex, Rhythm, bin_count }

// `height` is above the curve's median, so some point has a height of 0.
pub data Point { height: F64, noise: F64 } where noise > 0.0

// The mean level in each bin.
pub fn fold(cells: [Cell], rhythm: Rhythm) -> List<Mean> {
  var bins = List.filled(bin_count, Mean {})
  for cell in cells {
    bins[cell.bin(rhythm)].add(cell.level.value(), cell.level.weight)
  }

  bins
}

// Averages the days with equal weight, and estimates the noise of each bin from the days that have
// samples in it.
pub fn curve_of(days: [Day], rhythm: Rhythm) -> List<Point?> {
  curve_from(columns_of(days, rhythm, 0, bin_count - 1))
}

// One bin over the days that have samples in it. Its `level` also counts the days that skip it.
pub data Column { days: Int, mean: F64, scatter: F64?, level: F64 }

// Returns those of the bins from `first` to `last`, with none for an empty one.
pub fn columns_of(days: [Day], rhythm: Rhythm, first: BinIndex, last: BinIndex) -> List<Column?> {
  count = last - first + 1
  var sampled = List.filled(count, List<F64>()), means = List.filled(count, Mean {})
  for edit levels in sampled { levels.reserve(days.size) }
  for day in days {
    range = day.range_of(rhythm, first - sample_reach, last + sample_reach)
    bins = fold(day.cells[range.start..range.end], rhythm)
    for index in first..=last {
      if not bins[index].is_empty() { sampled[index - first].push(bins[index].value()) }
      if level_at(bins, index) is some(level) { means[index - first].add(level) }
    }
  }

  List.filled_by(count, place => {
    levels = sampled[place]
    if levels.is_empty() { return none }
    scatter = if levels.size >= 2 { some(standard_deviation(levels)) } else { none }
    some(Column { days: levels.size, mean: mean(levels), scatter, level: means[place].value() })
  })
}

pub fn curve_from(columns: [Column?]) -> List<Point?> {
  filled = columns.filter_map(column => column)
  baseline = median(filled.map(column => column.level)) else return List.filled(bin_count, none)
  noise = noise_of_one_day(filled)
  List.filled_by(bin_count, index => {
    column = try columns[index]
    some(Point {
      height: column.level - baseline,
      noise: max(noise / F64(column.days).sqrt(), resolution),
    })
  })
}

// A day's level in a bin. If its samples skip the bin, that's read off the line between the nearest
// ones. Otherwise neighboring bins would average different days, and a source that grows or fades
// would break up into narrow peaks.
fn level_at(bins: [Mean], index: Int) -> F64? {
  if not bins[index].is_empty() { return bins[index].value() }
  (back, before) = try nearest_level(bins, index, -1)
  (ahead, after) = try nearest_level(bins, index, 1)
  before + (after - before) * F64(back) / F64(back + ahead)
}

// A sample that's more bins away than this is across a break in the listening.
pub const sample_reach = 3

// Returns how many bins away it is, too.
fn nearest_level(bins: [Mean], index: Int, direction: Int) -> (Int, F64)? {
  for distance in 1..=sample_reach {
    bin = bins[(index + direction * distance).floor_mod(bin_count)]
    if not bin.is_empty() { return (distance, bin.value()) }
  }

  none
}

// Strengths are rounded to this, and averaging can't be trusted to undo that.
const resolution = 0.001

// The columns' scatter shows slow wandering as well as fast noise, but can't be trusted until most
// have several days. Till then the steps between columns are used too, though they take
// interference that repeats every few minutes for noise.
fn noise_of_one_day(columns: [Column]) -> F64 {
  var noise = 0.0
  if median(columns.filter_map(column => column.scatter)) is some(scatter) { noise = scatter }
  if columns.count(column => column.days >= 5) * 2 > columns.size { return noise }

  steps = List.filled_by(columns.size - 1, i => {
    (columns[i + 1].mean - columns[i].mean).abs() * F64(columns[i].days).sqrt()
  })

  if median(steps) is some(step) { max(noise, step) } else { noise }
}
