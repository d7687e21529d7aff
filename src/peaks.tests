// A flat curve, with these heights from `start` on.
pub fn curve_with(start: Int, heights: [F64]) -> List<Point?> {
  var curve: List<Point?> = List.filled(360, some(Point { height: 0.0, noise: 0.01 }))
  for offset, height in heights { curve[wrap(start + offset)] = Point { height, noise: 0.01 } }
  curve
}

test "a peak is measured at half its height, even across midnight" {
  top = each(0, 100, 359)
  peak = measure(curve_with(top - 2, [1.0, 3.0, 4.0, 3.0, 1.0]), top)
  expect (peak.left, peak.right, peak.height) == (top - 2, top + 2, 4.0)
  expect peak.shape[wrap(top + 2)] == 1.0 and peak.shape[wrap(top + 7)] is none
}

test "a gap beside a peak counts toward its width" {
  var curve = curve_with(100, [4.0])
  for index in 101..150 { curve[index] = none }
  expect measure(curve, 100).right == 150
}

test "a peak's shape leaves out its neighbor" {
  peak = measure(curve_with(100, [4.0, 4.0, 4.0, 0.0, 3.0]), 100)
  expect peak.shape[103] == 0.0 and peak.shape[104] is none
}

test "a peak's shape leaves out the plateau that it stands on" {
  plateau = List.filled_by(41, i => if i == 20 { 5.0 } else { 1.0 })
  expect measure(curve_with(80, plateau), 100).shape[100] == 4.0
}

fn bell_at(index: Int, center: F64, height: F64) -> F64 {
  Bell { center, width: 15.0, height }.at(index)
}

test "where two bells overlap, the shape of one has just its own tail" {
  (height, center) = each((1.0, 122.0), (1.0, 130.0), (10.0, 130.0))
  heights =
    List.filled_by(200, index => bell_at(index, 100.0, height) + bell_at(index, center, 1.0))
  peak = measure(curve_with(0, heights), 100)
  for index in 0..200 {
    expect ((peak.shape[index] else 0.0) - bell_at(index, 100.0, height)).abs() < 0.05
  }
}

test "a valley that's only just under half is an edge, if the curve clearly rises again" {
  expect measure(curve_with(100, [1.0, 0.495, 1.0]), 100).right == 101
  expect measure(curve_with(100, [1.0, 0.495, 0.51]), 100).right == 103
}
