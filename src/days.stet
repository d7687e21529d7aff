// Each day's samples in brief. The search for bumps keeps the days apart, since how they differ
// shows both the noise and which rhythm a bump keeps to. Levels here are in the receiver's unit.
import time
import zone
import ./cleaning { Cleaned }
import ./statistics { Mean }
import ./timescale { BinIndex, Rhythm, bin_count, seconds_per_day, steady_bin }

// Consecutive samples that share a bin in every rhythm.
pub data Cell {
  at: Moment,  // of the first sample
  star: BinIndex,
  clock: BinIndex,
  steady: BinIndex,
  level: Mean = Mean {},
}

pub fn Cell.bin(self, rhythm: Rhythm) -> BinIndex {
  match rhythm {
    :star => @star
    :clock => @clock
    :steady => @steady
  }
}

// Its time of day, both by the clocks and in UTC. That's to the half minute, since a strong source
// can rise or fall a lot within a bin.
pub fn Cell.daily_slot(self) -> (Int, Int) { (@clock, @at.seconds() % seconds_per_day / 30) }

pub fn Cell.lower(edit self, amount: F64) { @level.total -= amount * @level.weight }

// All of a stack's days have one `steady_offset`, which is the clocks' as its first day began.
pub data Day {
  date: time.Date,
  steady_offset: zone.OffsetSeconds,
  setup: Int,  // how many equipment changes came before its first sample
  cells: List<Cell> = [],
  // Where each bin's cells are, in each rhythm, so that a narrow bump needs only its part of the
  // day.
  ranges: [[CellRange; bin_count]; 3] = [[CellRange {}; bin_count]; 3],
}

// Positions among a day's cells, of which there are up to three for each bin. `end` isn't part of
// it.
pub data CellRange { start: u16 = 0, end: u16 = 0 }

fn CellRange.widen(edit self, other: CellRange) {
  if other.end == 0 { return }
  @start = if @end == 0 { other.start } else { min(@start, other.start) }
  @end = max(@end, other.end)
}

// Returns a range that has all of the cells in those bins, and may have others. The bins' numbers
// wrap around at midnight.
pub fn Day.range_of(self, rhythm: Rhythm, first_bin: Int, last_bin: Int) -> CellRange {
  // Looking up this many would save nothing.
  if last_bin - first_bin >= bin_count / 2 { return CellRange { start: 0, end: u16(@cells.size) } }

  var range = CellRange {}
  for bin in first_bin..=last_bin { range.widen(@ranges[Int(rhythm)][bin.floor_mod(bin_count)]) }
  range
}

// The two days have the same samples, though something may have been subtracted from their levels.
pub spec fn Day.has_cells_of(self, other: Day) -> Bool {
  @cells.size == other.cells.size
    and every index in 0..@cells.size { @cells[index].place() == other.cells[index].place() }
}

spec fn Cell.place(self) -> (Moment, BinIndex, BinIndex, BinIndex) { (@at, @star, @clock, @steady) }

pub spec fn have_same_cells(days: [Day], others: [Day]) -> Bool {
  days.size == others.size
    and every number in 0..days.size { days[number].has_cells_of(others[number]) }
}

// Each of `days` is one of `originals`, apart from its levels.
pub spec fn are_among(days: [Day], originals: [Day]) -> Bool {
  every day in days {
    any original in originals { day.has_cells_of(original) }
  }
}

pub fn Day.add(edit self, sample: Cleaned, star: BinIndex, clock: BinIndex) {
  claim every cell in @cells {
    cell.at == sample.at or any earlier in old @cells { earlier.at == cell.at }
  }

  steady = steady_bin(sample.at, @steady_offset)
  if @cells.last().map(last => (last.star, last.clock, last.steady)) != (star, clock, steady) {
    @push(Cell { at: sample.at, star, clock, steady })
  }

  @cells[@cells.size - 1].level.add(F64(sample.level) / 1000.0)
}

fn Day.push(edit self, cell: Cell) {
  range = CellRange { start: u16(@cells.size), end: u16(@cells.size + 1) }
  for rhythm in Rhythm.all { @ranges[Int(rhythm)][cell.bin(rhythm)].widen(range) }
  @cells.push(cell)
}

// Each of its cells has the time of one of the other's.
pub spec fn Day.is_part_of(self, other: Day) -> Bool {
  every cell in @cells {
    any original in other.cells { original.at == cell.at }
  }
}

pub fn Day.drop_bins(edit self, rhythm: Rhythm, is_dropped: [Bool]) {
  claim @is_part_of(old self)

  var kept = Day { date: @date, steady_offset: @steady_offset, setup: @setup }
  for cell in @cells {
    if not is_dropped[cell.bin(rhythm)] { kept.push(cell) }
  }

  self = kept
}
