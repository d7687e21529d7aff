// A flat curve, with these heights from `start` on.
fn curve_with(start: Int, heights: [F64]) -> List<Point?> {
  var curve: List<Point?> = List.filled(360, some(Point { height: 0.0, noise: 0.01 }))
  for offset, height in heights { curve[wrap(start + offset)] = Point { height, noise: 0.01 } }
  curve
}

test "a peak is measured at half its height, even across midnight" {
  top = each(0, 100, 359)
  peak = measure(curve_with(top - 2, [1.0, 3.0, 4.0, 3.0, 1.0]), top)
  expect (peak.left, peak.right, peak.height) == (top - 2, top + 2, 4.0)
  expect peak.shape[wrap(top + 2)] == 1.0 and peak.shape[wrap(top + 7)] is none
}

test "a gap beside a peak counts toward its width" {
  var curve = curve_with(100, [4.0])
  for index in 101..150 { curve[index] = none }
  expect measure(curve, 100).right == 150
}

test "a peak's shape leaves out its neighbor" {
  peak = measure(curve_with(100, [4.0, 4.0, 4.0, 0.0, 3.0]), 100)
  expect peak.shape[103] == 0.0 and peak.shape[104] is none
}

test "a peak's shape leaves out the plateau that it stands on" {
  plateau = List.filled_by(41, i => if i == 20 { 5.0 } else { 1.0 })
  expect measure(curve_with(80, plateau), 100).shape[100] == 4.0
}
