// Keeps the days' curves while the search changes their levels. A narrow bump changes few bins of a
// curve, so only those are averaged again.
import ./curves { Column, Point, columns_of, curve_from, sample_reach }
import ./days { Cell, Day }
import ./timescale { Rhythm, bin_count }

// Each has a row for each rhythm.
pub type CurveCache {
  columns: List<List<Column?>> = List.filled(3, List.filled(bin_count, none)),
  has_changed: [[Bool; bin_count]; 3] = [[true; bin_count]; 3],
}

pub fn CurveCache.new() -> CurveCache { CurveCache {} }

pub fn CurveCache.note_change(edit self, cell: Cell) {
  for rhythm in Rhythm.all { @has_changed[Int(rhythm)][cell.bin(rhythm)] = true }
}

// Returns just what `curve_of` would, if every change to the days' levels has been noted.
pub fn CurveCache.get(edit self, days: [Day], rhythm: Rhythm) -> List<Point?> {
  has_changed = replace(edit @has_changed[Int(rhythm)], [false; bin_count])
  var is_stale = [false; bin_count]
  for index in 0..bin_count {
    if not has_changed[index] { continue }

    // A day that skips a bin takes its level from the bins nearby.
    for near in index - sample_reach..=index + sample_reach {
      is_stale[near.floor_mod(bin_count)] = true
    }
  }

  edit columns = @columns[Int(rhythm)]
  var first = 0
  for stretch in is_stale.chunks_by(stale => stale) {
    if stretch[0] {
      for place, column in columns_of(days, rhythm, first, first + stretch.size - 1) {
        columns[first + place] = column
      }
    }

    first += stretch.size
  }

  curve_from(columns)
}
