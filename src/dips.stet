// Takes short daily dips, such as a calibration, out of the days. A dip isn't a bump, so the search
// would leave it in. Its smear would then be a trough in the star curve, which hides the stars in
// it and makes a bump of the rest.
import ./curves { Column, Point, columns_of, curve_from, fold }
import ./days { Day }
import ./peaks { faintest_tail, measure, significance }
import ./statistics { quantile }
import ./timescale { Rhythm, bin_count }

pub fn drop_dips(edit days: List<Day>) {
  claim days.size == old days.size
  claim every number in 0..days.size { days[number].is_part_of((old days)[number]) }

  // Each dip takes at least one bin of a rhythm.
  for _ in 0..2 * bin_count {
    // Across a change of the clocks a dip shows in both rhythms, but on more days in its own.
    dips = [Rhythm.clock, Rhythm.steady].filter_map(rhythm => deepest_dip(days, rhythm))
    dip = dips.min_by(found => found.mean_level) else return
    for edit day in days { day.drop_bins(dip.rhythm, dip.has_bin) }
  }
}

data Dip { rhythm: Rhythm, has_bin: List<Bool>, mean_level: F64 }

// In bins. It's enough for an hour that's seen at two settings of the clocks.
const widest_dip = 32

// A timer's pauses are low too, but they take up much of the day. So a dip has to be twice as deep
// as this quantile of the bins. The 54 bins past it have room for the widest dip.
const common_depth_quantile = 0.85

// A bin's depth is this quantile of its days, so a dip counts if it comes on over an eighth of
// them, as a weekly one does.
const low_day_quantile = 0.125

fn deepest_dip(days: [Day], rhythm: Rhythm) -> Dip? {
  columns = columns_of(days, rhythm, 0, bin_count - 1)
  curve = depths_of(days, rhythm, columns)
  top = try curve.find_max_by(bin => bin?.height else 0.0)
  bottom = try curve[top]
  common = try quantile(curve.filter_map(bin => bin?.height), common_depth_quantile)
  if bottom.height <= 2.0 * common + significance * bottom.noise { return none }

  peak = measure(curve, top)
  if peak.right - peak.left > widest_dip { return none }
  has_bin = List.filled_by(bin_count, index => {
    point = curve[index] else return false
    peak.shape[index] is not none
      and point.height > max(significance * point.noise, faintest_tail * peak.height)
  })

  Dip { rhythm, has_bin, mean_level: (try columns[top]).mean }
}

// The curve upside down, so that a dip is a peak. It goes by each bin's lowest days, since the
// stars that pass over a dip can fill it in the mean.
fn depths_of(days: [Day], rhythm: Rhythm, columns: [Column?]) -> List<Point?> {
  folds = days.map(day => fold(day.cells, rhythm))
  curve_from(List.filled_by(bin_count, index => {
    levels =
      folds.map(bins => bins[index]).filter(bin => not bin.is_empty()).map(bin => bin.value())
    some(Column { ..(try columns[index]), level: -(try quantile(levels, low_day_quantile)) })
  }))
}
