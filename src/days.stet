// Each day's samples in brief. The search for bumps keeps the days apart, since how they differ
// shows both the noise and which rhythm a bump keeps to. Levels here are in the receiver's unit.
import time
import zone
import ./cleaning { Cleaned }
import ./peaks { Point }
import ./statistics { Mean, mean, median, standard_deviation }
import ./timescale { BinIndex, Rhythm, bin_count, seconds_per_day, steady_bin }

// Consecutive samples that share a bin in every rhythm.
pub data Cell {
  at: Moment,  // of the first sample
  star: BinIndex,
  clock: BinIndex,
  steady: BinIndex,
  level: Mean = Mean {},
}

pub fn Cell.bin(self, rhythm: Rhythm) -> BinIndex {
  match rhythm {
    :star => @star
    :clock => @clock
    :steady => @steady
  }
}

// Its time of day, both by the clocks and in UTC. That's to the half minute, since a strong source
// can rise or fall a lot within a bin.
pub fn Cell.daily_slot(self) -> (Int, Int) { (@clock, @at.seconds() % seconds_per_day / 30) }

pub fn Cell.lower(edit self, amount: F64) { @level.total -= amount * @level.weight }

// All of a stack's days have one `steady_offset`, which is the clocks' as its first day began.
pub data Day {
  date: time.Date,
  steady_offset: zone.OffsetSeconds,
  setup: Int,  // how many equipment changes came before its first sample
  cells: List<Cell> = [],
  // Where each bin's cells are, in each rhythm, so that a narrow bump needs only its part of the
  // day.
  spans: [[Span; bin_count]; 3] = [[Span {}; bin_count]; 3],
}

// Positions among a day's cells, of which there are up to three for each bin. `end` isn't part of
// it.
pub data Span { start: u16 = 0, end: u16 = 0 }

fn Span.widen(edit self, other: Span) {
  if other.end == 0 { return }
  @start = if @end == 0 { other.start } else { min(@start, other.start) }
  @end = max(@end, other.end)
}

// Returns a span that has all of the cells in those bins, and may have others. The bins' numbers
// wrap around at midnight.
pub fn Day.span_of(self, rhythm: Rhythm, first_bin: Int, last_bin: Int) -> Span {
  // Looking up this many would save nothing.
  if last_bin - first_bin >= bin_count / 2 { return Span { start: 0, end: u16(@cells.size) } }

  var span = Span {}
  for bin in first_bin..=last_bin { span.widen(@spans[Int(rhythm)][bin.floor_mod(bin_count)]) }
  span
}

// The two days have the same samples, though something may have been subtracted from their levels.
pub spec fn Day.has_cells_of(self, other: Day) -> Bool {
  @cells.size == other.cells.size
    and every index in 0..@cells.size { @cells[index].place() == other.cells[index].place() }
}

spec fn Cell.place(self) -> (Moment, BinIndex, BinIndex, BinIndex) { (@at, @star, @clock, @steady) }

pub spec fn have_same_cells(days: [Day], others: [Day]) -> Bool {
  days.size == others.size
    and every number in 0..days.size { days[number].has_cells_of(others[number]) }
}

// Each of `days` is one of `originals`, apart from its levels.
pub spec fn are_among(days: [Day], originals: [Day]) -> Bool {
  every day in days {
    any original in originals { day.has_cells_of(original) }
  }
}

pub fn Day.add(edit self, sample: Cleaned, star: BinIndex, clock: BinIndex) {
  claim every cell in @cells {
    cell.at == sample.at or any earlier in old @cells { earlier.at == cell.at }
  }

  steady = steady_bin(sample.at, @steady_offset)
  if @cells.last().map(last => (last.star, last.clock, last.steady)) != (star, clock, steady) {
    @push(Cell { at: sample.at, star, clock, steady })
  }

  @cells[@cells.size - 1].level.add(F64(sample.level) / 1000.0)
}

fn Day.push(edit self, cell: Cell) {
  span = Span { start: u16(@cells.size), end: u16(@cells.size + 1) }
  for rhythm in Rhythm.all { @spans[Int(rhythm)][cell.bin(rhythm)].widen(span) }
  @cells.push(cell)
}

// Each of its cells has the time of one of the other's.
pub spec fn Day.is_part_of(self, other: Day) -> Bool {
  every cell in @cells {
    any original in other.cells { original.at == cell.at }
  }
}

pub fn Day.drop_bins(edit self, rhythm: Rhythm, is_dropped: [Bool]) {
  claim @is_part_of(old self)

  var kept = Day { date: @date, steady_offset: @steady_offset, setup: @setup }
  for cell in @cells {
    if not is_dropped[cell.bin(rhythm)] { kept.push(cell) }
  }

  self = kept
}

// The mean level in each bin.
pub fn fold(cells: [Cell], rhythm: Rhythm) -> List<Mean> {
  var bins = List.filled(bin_count, Mean {})
  for cell in cells {
    bins[cell.bin(rhythm)].add(cell.level.value(), cell.level.weight)
  }

  bins
}

// Averages the days with equal weight, and estimates the noise of each bin from the days that have
// samples in it.
pub fn curve_of(days: [Day], rhythm: Rhythm) -> List<Point?> {
  curve_from(columns_of(days, rhythm, 0, bin_count - 1))
}

// One bin over the days that have samples in it. Its `level` also counts the days that skip it.
pub data Column { days: Int, mean: F64, scatter: F64?, level: F64 }

// Returns those of the bins from `first` to `last`, with none for an empty one.
pub fn columns_of(days: [Day], rhythm: Rhythm, first: BinIndex, last: BinIndex) -> List<Column?> {
  count = last - first + 1
  var sampled = List.filled(count, List<F64>()), means = List.filled(count, Mean {})
  for edit levels in sampled { levels.reserve(days.size) }
  for day in days {
    span = day.span_of(rhythm, first - sample_reach, last + sample_reach)
    bins = fold(day.cells[span.start..span.end], rhythm)
    for index in first..=last {
      if not bins[index].is_empty() { sampled[index - first].push(bins[index].value()) }
      if level_at(bins, index) is some(level) { means[index - first].add(level) }
    }
  }

  List.filled_by(count, place => {
    levels = sampled[place]
    if levels.is_empty() { return none }
    scatter = if levels.size >= 2 { some(standard_deviation(levels)) } else { none }
    some(Column { days: levels.size, mean: mean(levels), scatter, level: means[place].value() })
  })
}

pub fn curve_from(columns: [Column?]) -> List<Point?> {
  filled = columns.filter_map(column => column)
  baseline = median(filled.map(column => column.level)) else return List.filled(bin_count, none)
  noise = noise_of_one_day(filled)
  List.filled_by(bin_count, index => {
    column = try columns[index]
    some(Point {
      height: column.level - baseline,
      noise: max(noise / F64(column.days).sqrt(), resolution),
    })
  })
}

// A day's level in a bin. If its samples skip the bin, that's read off the line between the nearest
// ones. Otherwise neighboring bins would average different days, and a source that grows or fades
// would break up into narrow peaks.
fn level_at(bins: [Mean], index: Int) -> F64? {
  if not bins[index].is_empty() { return bins[index].value() }
  (back, before) = try nearest_level(bins, index, -1)
  (ahead, after) = try nearest_level(bins, index, 1)
  before + (after - before) * F64(back) / F64(back + ahead)
}

// A sample that's more bins away than this is across a break in the listening.
pub const sample_reach = 3

// Returns how many bins away it is, too.
fn nearest_level(bins: [Mean], index: Int, direction: Int) -> (Int, F64)? {
  for distance in 1..=sample_reach {
    bin = bins[(index + direction * distance).floor_mod(bin_count)]
    if not bin.is_empty() { return (distance, bin.value()) }
  }

  none
}

// Strengths are rounded to this, and averaging can't be trusted to undo that.
const resolution = 0.001

// The columns' scatter shows slow wandering as well as fast noise, but can't be trusted until most
// have several days. Till then the steps between columns are used too, though they take
// interference that repeats every few minutes for noise.
fn noise_of_one_day(columns: [Column]) -> F64 {
  var noise = 0.0
  if median(columns.filter_map(column => column.scatter)) is some(scatter) { noise = scatter }
  if columns.count(column => column.days >= 5) * 2 > columns.size { return noise }

  steps = List.filled_by(columns.size - 1, i => {
    (columns[i + 1].mean - columns[i].mean).abs() * F64(columns[i].days).sqrt()
  })

  if median(steps) is some(step) { max(noise, step) } else { noise }
}
