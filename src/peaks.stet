// Measures a peak of a folded curve.
import ./curves { Point }
import ./timescale { BinIndex, bin_count }

// How many times its noise a rise has to be to count.
pub const significance = 6.0

// A bell never quite ends, so a peak's tail stops counting at this part of its height.
pub const faintest_tail = 0.02

pub data Peak {
  // The nearest bins on either side that are below half of its height. They aren't wrapped, so
  // `left` may be negative. Empty bins next to a peak may hide more of it, so they count as inside.
  left: Int,
  right: Int,
  top: BinIndex,
  height: F64,
  feet: (Int, Int),  // They aren't wrapped either.
  // For each bin from one foot to the other, what the peak itself adds: not the ground that it
  // stands on, nor a neighbor's tail.
  shape: List<F64?>,
} where height > 0.0

pub fn wrap(position: Int) -> BinIndex { position.floor_mod(bin_count) }

pub fn Peak.contains(self, index: Int) -> Bool { 0 < wrap(index - @left) < @right - @left }

// Its edges are on either side of its top, where the curve is under half of its height, so it's
// never narrower than the curve shows. Nor do they pass a bin that's two noises under half.
pub spec fn Peak.is_measured_on(self, curve: [Point?]) -> Bool {
  summit = point_at(curve, @top) else return false
  half = summit.height / 2.0
  @height == summit.height
    and @left < @top < @right
    and is_under(curve, @left, half)
    and is_under(curve, @right, half)
    and every position in @left + 1..@right {
      position == @top or not is_under(curve, position, half - 2.0 * summit.noise)
    }
}

spec fn point_at(curve: [Point?], position: Int) -> Point? {
  if curve.size == 360 { curve[position.floor_mod(360)] } else { none }
}

spec fn is_under(curve: [Point?], position: Int, height: F64) -> Bool {
  point_at(curve, position) is some(point) and point.height < height
}

// The bin `top` has to be significant.
pub fn measure(curve: [Point?], top: BinIndex) -> Peak {
  require curve.size == bin_count

  claim result.top == top and result.is_measured_on(curve)
  claim result.contains(top)

  summit = curve[top] else panic("a peak's top isn't empty")

  (left, right) = (find_edge(curve, top, summit, -1), find_edge(curve, top, summit, 1))

  width = right - left
  bell = fit_bell(curve, top, summit.height, width)
  reach = min(max(width, bell.tail_length(summit.noise)), (bin_count - width) / 2)
  start = find_foot(curve, bell, left, -1, reach)
  end = find_foot(curve, bell, right, 1, reach)

  var shape: List<F64?> = List.filled(bin_count, none)
  for position in start.position..=end.position {
    point = curve[wrap(position)] else continue
    along = F64(position - start.position) / F64(end.position - start.position)
    rise = point.height - (start.ground + (end.ground - start.ground) * along)
    shape[wrap(position)] = if start.valley <= position <= end.valley {
      rise - start.neighbor_at(bell, position) - end.neighbor_at(bell, position)
    } else {
      tail = if position < start.valley { start.tail } else { end.tail }
      rise.clamp(0.0, tail * bell.at(position))
    }
  }

  Peak { left, right, top, height: summit.height, feet: (start.position, end.position), shape }
}

// An edge has to be clearly below half, or a dip in the noise would make a faint peak seem narrow.
// But any valley under half will do, if the curve clearly rises again beyond it.
fn find_edge(curve: [Point?], top: Int, summit: Point, direction: Int) -> Int {
  proved require curve.size == bin_count and (direction == 1 or direction == -1)

  claim 0 < (result - top) * direction < bin_count and is_under(curve, result, summit.height / 2.0)
  claim every position in min(top, result) + 1..max(top, result) {
    not is_under(curve, position, summit.height / 2.0 - 2.0 * summit.noise)
  }

  near = first_under(curve, top, direction, summit.height / 2.0)
  far = first_under(curve, top, direction, summit.height / 2.0 - 2.0 * summit.noise)
  find_valley(curve, near, direction, (far - near) * direction).0
}

fn first_under(curve: [Point?], top: Int, direction: Int, height: F64) -> Int {
  proved require curve.size == bin_count and (direction == 1 or direction == -1)

  claim 0 < (result - top) * direction < bin_count and is_under(curve, result, height)
  claim every position in min(top, result) + 1..max(top, result) {
    not is_under(curve, position, height)
  }

  for distance in 1..bin_count {
    position = top + direction * distance
    if curve[wrap(position)] is some(point) and point.height < height { return position }
  }

  panic("a curve comes down to its median somewhere")
}

// A source crosses the beam as a bell, so this says how a peak goes on where a neighbor hides it.
// `width` is at half of its height.
data Bell { center: F64, width: F64, height: F64 }

// It's fitted high up, where a neighbor adds little, but is no wider than a flat-topped peak.
fn fit_bell(curve: [Point?], top: Int, height: F64, widest: Int) -> Bell {
  proved require curve.size == bin_count

  part: F64 = 0.75
  (first, last) = (crossing(curve, top, -1, part * height), crossing(curve, top, 1, part * height))
  width = min((last - first) / (-part.log2()).sqrt(), F64(widest))
  Bell { center: (first + last) / 2.0, width, height }
}

// Where between two bins the curve comes down to that height.
fn crossing(curve: [Point?], top: Int, direction: Int, height: F64) -> F64 {
  proved require curve.size == bin_count and (direction == 1 or direction == -1)

  position = first_under(curve, top, direction, height)
  outer = curve[wrap(position)] else panic("an empty bin isn't under any height")
  inner = curve[wrap(position - direction)] else return F64(position)
  F64(position) - F64(direction) * (height - outer.height) / (inner.height - outer.height)
}

fn Bell.at(self, position: Int) -> F64 {
  @height * 0.5.pow(4.0 * ((F64(position) - @center) / @width).powi(2))
}

// How many bins it takes to fall from half of its height into the noise.
fn Bell.tail_length(self, noise: F64) -> Int {
  bins = @width * ((@height / noise).log2().sqrt() - 1.0) / 2.0
  bins.ceil().to_int() else panic("a peak is above its noise")
}

// Where one side of a peak ends. Past the `valley`, the curve is mostly a neighbor's.
data Foot {
  position: Int,
  valley: Int,
  ground: F64 = 0.0,  // the height of whatever the peak stands on there
  // How high its own tail and the neighbor's are in the valley, as multiples of its bell there.
  tail: F64 = 0.0,
  neighbor: F64 = 0.0,
}

// Where two tails meet they're about as steep, so the neighbor's is taken to mirror the peak's.
fn Foot.neighbor_at(self, bell: Bell, position: Int) -> F64 {
  @neighbor * bell.at(2 * @valley - position)
}

// The curve may stop falling because the peak stands on something wider, which isn't part of it. Or
// its tail may have met a neighbor's, and to take that for ground would leave part of both behind.
fn find_foot(curve: [Point?], bell: Bell, edge: Int, direction: Int, reach: Int) -> Foot {
  proved require curve.size == bin_count and (direction == 1 or direction == -1)

  (valley, lowest) = find_valley(curve, edge, direction, reach)
  if lowest > 3.0 * bell.at(valley) { return Foot { position: valley, valley, ground: lowest } }

  position = edge + direction * reach
  if valley == position or lowest <= 0.0 { return Foot { position: valley, valley } }
  tails = lowest / bell.at(valley)
  Foot { position, valley, tail: min(tails, 1.0), neighbor: max(tails - 1.0, 0.0) }
}

// Follows a slope outward for `reach` bins, or to the valley before the next peak. Returns where it
// ends, and the lowest height on the way.
fn find_valley(curve: [Point?], start: Int, direction: Int, reach: Int) -> (Int, F64) {
  proved require curve.size == bin_count and (direction == 1 or direction == -1)
  require reach >= 0

  claim 0 <= (result.0 - start) * direction <= reach
  claim result.0 == start + direction * reach or every height: F64 {
    if is_under(curve, start, height) { is_under(curve, result.0, height) }
  }

  var valley = start, lowest = F64.infinity()
  for distance in 0..reach + 1 {
    invariant if distance == 0 { valley == start and lowest == F64.infinity() }
    invariant every height: F64 {
      if distance > 0 and is_under(curve, start, height) {
        lowest < height and is_under(curve, valley, height)
      }
    }

    position = start + direction * distance
    point = curve[wrap(position)] else continue
    if point.height > lowest + significance * point.noise { return (valley, lowest) }
    if point.height < lowest { (valley, lowest) = (position, point.height) }
  }

  (start + direction * reach, lowest)
}
