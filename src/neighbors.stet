// Keeps bumps of one rhythm from being mistaken for parts of each other. `peaks.measure` shares out
// the valley between two, but never exactly. Three rules deal with what's left, each at its own
// stage:
//
// 1. While the search measures bumps again and again, `yielding_to` keeps their errors from
//    growing.
// 2. When it ends, `is_buried` finds a false bump that's made of what others left behind.
// 3. When a bump is judged, `clear_of` keeps its neighbors out of its evidence.
import ./peaks { Peak, faintest_tail, wrap }
import ./timescale { bin_count }

// The peaks that have been found in one rhythm.
pub data Neighbors { peaks: List<read Peak> }

// What they add to each bin together. `counts` is given a peak and its rise in a bin.
inline fn Neighbors.heights(self, counts: fn(Peak, F64) -> Bool) -> List<F64> {
  var heights = List.filled(bin_count, 0.0)
  for peak in @peaks {
    for index, bin in peak.shape {
      if bin is some(rise) and counts(peak, rise) { heights[index] += rise }
    }
  }

  heights
}

pub fn Neighbors.heights_without_tails(self) -> List<F64> {
  @heights((peak, rise) => rise > faintest_tail * peak.height)
}

// If neighbors both measured a bin again, each would take up the other's error, and they'd run
// away. So a peak keeps its `earlier` shape in the bins where its neighbors are higher than that.
pub fn yielding_to(peak: Peak, neighbors: Neighbors, earlier: Peak) -> Peak {
  others = neighbors.heights_without_tails()
  shape = List.filled_by(bin_count, index => {
    (now, before) = (try peak.shape[index], earlier.shape[index] else 0.0)
    some(if others[index] > max(before, 0.0) { before } else { now })
  })

  Peak { ..peak, shape }
}

// Narrower peaks can bury a peak, but a wider one may just be the ground that it stands on. That
// only counts if it's this many times as tall, when a small error in its shape could be the peak.
const towering_ratio = 20.0

// What overlapping peaks leave behind is under them for most of its width, and a real source that
// stands apart isn't. This is the part of its width that has to be covered.
const buried_part = 2.0 / 3.0

// Whether it lies mostly under peaks of over half its height, which reach twice its height
// somewhere. It may be among the neighbors, since it can't bury itself.
pub fn is_buried(peak: Peak, neighbors: Neighbors) -> Bool {
  above = neighbors.heights((other, _) => {
    other.right - other.left < peak.right - peak.left or other.height > towering_ratio * peak.height
  })

  cover = List.filled_by(peak.right - peak.left - 1, offset => above[wrap(peak.left + 1 + offset)])
  cover.any(height => height > 2.0 * peak.height)
    and F64(cover.count(height => height > peak.height / 2.0)) / F64(cover.size) > buried_part
}

// A sighting has to show in the day as it was received, where a neighbor at the peak's foot would
// outweigh it. So this takes out of its shape the bins where they rise by over half of its height.
pub fn clear_of(peak: Peak, neighbors: Neighbors) -> Peak {
  claim identical(result, Peak { ..peak, shape: result.shape })

  others = neighbors.heights((_, _) => true)

  // A wide neighbor may lift the whole peak, which hides none of it. So their rise is counted from
  // the least that they add between its edges, or such a peak would have no bins left.
  ground = List
      .filled_by(peak.right - peak.left + 1, offset => others[wrap(peak.left + offset)])
      .min()
    else panic("a peak has bins")
  shape = List.filled_by(bin_count, index => {
    if others[index] - ground > peak.height / 2.0 { none } else { peak.shape[index] }
  })

  Peak { ..peak, shape }
}
