// Measures a peak of a folded curve. A curve wraps around at midnight, and has none for an empty
// bin.
import ./timescale { BinIndex, bin_count }

// How many times its noise a rise has to be to count.
pub const significance = 6.0

// `height` is above the curve's median, so some point has a height of 0.
pub data Point { height: F64, noise: F64 } where noise > 0.0

pub data Peak {
  // The nearest bins on either side that are below half of its height. They aren't wrapped, so
  // `left` may be negative. Empty bins next to a peak may hide more of it, so they count as inside.
  left: Int,
  right: Int,
  top: BinIndex,
  height: F64,
  feet: (Int, Int),  // They aren't wrapped either.
  // For each bin from one foot to the other, how far the peak is above the line between its feet.
  shape: List<F64?>,
} where height > 0.0

fn wrap(position: Int) -> BinIndex { position.floor_mod(bin_count) }

pub fn Peak.contains(self, index: Int) -> Bool { 0 < wrap(index - @left) < @right - @left }

// Its edges are on either side of its top, where the curve is under half of its height, so it's
// never narrower than the curve shows. Nor do they pass a bin that's two noises under half.
pub spec fn Peak.is_measured_on(self, curve: [Point?]) -> Bool {
  summit = point_at(curve, @top) else return false
  half = summit.height / 2.0
  @height == summit.height
    and @left < @top < @right
    and is_under(curve, @left, half)
    and is_under(curve, @right, half)
    and every position in @left + 1..@right {
      position == @top or not is_under(curve, position, half - 2.0 * summit.noise)
    }
}

spec fn point_at(curve: [Point?], position: Int) -> Point? {
  if curve.size == 360 { curve[position.floor_mod(360)] } else { none }
}

spec fn is_under(curve: [Point?], position: Int, height: F64) -> Bool {
  point_at(curve, position) is some(point) and point.height < height
}

// The bin `top` has to be significant.
pub fn measure(curve: [Point?], top: BinIndex) -> Peak {
  require curve.size == bin_count

  claim result.top == top and result.is_measured_on(curve)
  claim result.contains(top)

  summit = curve[top] else panic("a peak's top isn't empty")

  // An edge has to be clearly below half, or a dip in the noise would make a faint peak seem
  // narrow.
  edge_height = summit.height / 2.0 - 2.0 * summit.noise
  (left, right) = (find_edge(curve, top, -1, edge_height), find_edge(curve, top, 1, edge_height))

  width = right - left
  reach = min(width, (bin_count - width) / 2)
  (start, start_height) = find_foot(curve, left, -1, reach)
  (end, end_height) = find_foot(curve, right, 1, reach)

  var shape: List<F64?> = List.filled(bin_count, none)
  for position in start..=end {
    point = curve[wrap(position)] else continue
    ground = start_height + (end_height - start_height) * F64(position - start) / F64(end - start)
    shape[wrap(position)] = point.height - ground
  }

  Peak { left, right, top, height: summit.height, feet: (start, end), shape }
}

fn find_edge(curve: [Point?], top: Int, direction: Int, height: F64) -> Int {
  proved require curve.size == bin_count and (direction == 1 or direction == -1)

  claim 0 < (result - top) * direction < bin_count and is_under(curve, result, height)
  claim every position in min(top, result) + 1..max(top, result) {
    not is_under(curve, position, height)
  }

  for distance in 1..bin_count {
    position = top + direction * distance
    if curve[wrap(position)] is some(point) and point.height < height { return position }
  }

  panic("a curve comes down to its median somewhere")
}

// Follows a slope outward for `reach` bins, or to the valley before the next peak. Returns where it
// ends, and the height of whatever the peak stands on there.
fn find_foot(curve: [Point?], edge: Int, direction: Int, reach: Int) -> (Int, F64) {
  var valley = edge, lowest = F64.infinity()
  for distance in 0..=reach {
    position = edge + direction * distance
    point = curve[wrap(position)] else continue
    if point.height > lowest + significance * point.noise { return (valley, max(lowest, 0.0)) }
    if point.height < lowest { (valley, lowest) = (position, point.height) }
  }

  (edge + direction * reach, max(lowest, 0.0))
}
