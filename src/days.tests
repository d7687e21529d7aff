import random
import ./fake_sky { Sky, SunInBeam }
import ./helpers { moment }

test "a day's cells hold all of its samples, even across an equipment change" {
  days = Sky { days: 3, changes_after: [30h] }.stack().days
  expect days.map(day => day.cells.sum(cell => cell.level.weight)) == [1440.0, 1440.0, 1440.0]
}

test "the noise is estimated to within a fifth, and falls as days are added" {
  count = each(1, 4, 25)
  days = Sky { days: count, noise: 0.2 }.stack().days
  point = curve_of(days, :clock)[100] else panic("every bin has samples")
  expected = 0.2 / F64(4 * count).sqrt()
  expect 0.8 < point.noise / expected < 1.2
}

type Gap = Int where 240 <= it <= 720

test "a source that grows has the same curve, however its samples fall in the bins" (gap: Gap) {
  sun = SunInBeam { meridian: -74.0, declination: -30.0, width: 20.0 }
  sky = Sky { days: 20, sun, gap: 2m, noise: 0.0, spike: 0.0 }
  rhythm = each(Rhythm.star, Rhythm.clock)
  dense = curve_of(sky.stack().days, rhythm)
  for index, bin in curve_of(Sky { ..sky, gap: 1s * gap }.stack().days, rhythm) {
    point = bin else continue
    expected = dense[index] else panic("every bin has samples")
    expect (point.height - expected.height).abs() < 0.2
  }
}

expect curve_of([], :star).all(point => point is none)

test "a span has all of the cells in its bins, even on a day when the clocks change" (seed: u64) {
  var rng = random.new(seed)
  change = moment(["2024-03-10T07:00:00Z", "2024-11-03T06:00:00Z"][rng.below(2)])
  sky = Sky { days: 2, start: change - 1h * rng.below(48), gap: 1s * rng.between(60, 2000) }
  (rhythm, first) = (Rhythm.all[rng.below(3)], rng.between(-360, 360))
  count = rng.between(1, [10, 360][rng.below(2)])
  for day in sky.stack().days {
    span = day.span_of(rhythm, first, first + count - 1)
    for position, cell in day.cells {
      if (cell.bin(rhythm) - first).floor_mod(360) < count {
        expect span.start <= position < span.end
      }
    }
  }
}
