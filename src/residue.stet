// Estimates how much of a bin's height could just be left over from the bumps that were subtracted.
import ./days { Day }
import ./statistics { Mean }
import ./timescale { Rhythm }

// What the subtractions did to one bin, over the days that have samples in it.
pub type Residue {
  days: F64 = 0.0,
  removed: F64 = 0.0,
  most_removed: F64 = 0.0,
  squares_left: F64 = 0.0,
}

fn Residue.add_day(edit self, removed: F64, level_left: F64) {
  @days += 1.0
  @removed += removed
  @most_removed = max(@most_removed, removed)
  if removed > 0.0 { @squares_left += level_left.powi(2) }
}

// A subtraction is never exact, so a new bump has to be taller than what it may have left behind.
// Binning a shape can leave a few percent of it, or half on a day that catches its edge, and a
// shape that varies leaves levels that can add up by chance.
pub fn Residue.possible_height(self) -> F64 {
  from_binning = 0.03 * @removed + 0.5 * @most_removed
  max(from_binning, 3.0 * @squares_left.sqrt()) / @days
}

// The days have the bumps subtracted, and `removed` has what each rhythm's bumps took from each of
// its bins.
pub fn residue_in(days: [Day], rhythm: Rhythm, index: Int, removed: [List<F64>]) -> Residue {
  var residue = Residue {}
  for day in days {
    var most_removed = 0.0, left = Mean {}
    range = day.range_of(rhythm, index, index)
    for cell in day.cells[range.start..range.end] {
      if cell.bin(rhythm) != index { continue }
      most_removed = max(most_removed, Rhythm.all.sum(own => removed[Int(own)][cell.bin(own)]))
      left.add(cell.level.value(), cell.level.weight)
    }

    if not left.is_empty() { residue.add_day(most_removed, left.value()) }
  }

  residue
}
