import ./fake_sky { Sky, SunInBeam }

test "the noise is estimated to within a fifth, and falls as days are added" {
  count = each(1, 4, 25)
  days = Sky { days: count, noise: 0.2 }.stack().days
  point = curve_of(days, :clock)[100] else panic("every bin has samples")
  expected = 0.2 / F64(4 * count).sqrt()
  expect 0.8 < point.noise / expected < 1.2
}

type Gap = Int where 240 <= it <= 720

test "a source that grows has the same curve, however its samples fall in the bins" (gap: Gap) {
  sun = SunInBeam { meridian: -74.0, declination: -30.0, width: 20.0 }
  sky = Sky { days: 20, sun, gap: 2m, noise: 0.0, spike: 0.0 }
  rhythm = each(Rhythm.star, Rhythm.clock)
  dense = curve_of(sky.stack().days, rhythm)
  for index, bin in curve_of(Sky { ..sky, gap: 1s * gap }.stack().days, rhythm) {
    point = bin else continue
    expected = dense[index] else panic("every bin has samples")
    expect (point.height - expected.height).abs() < 0.2
  }
}

expect curve_of([], :star).all(point => point is none)
