import ./fake_sky { Sky }

test "a day's cells hold all of its samples, even across an equipment change" {
  days = Sky { days: 3, changes_after: [30h] }.stack().days
  expect days.map(day => day.cells.sum(cell => cell.level.weight)) == [1440.0, 1440.0, 1440.0]
}

test "the noise is estimated to within a fifth, and falls as days are added" {
  count = each(1, 4, 25)
  days = Sky { days: count, noise: 0.2 }.stack().days
  point = curve_of(days, :clock)[100] else panic("every bin has samples")
  expected = 0.2 / F64(4 * count).sqrt()
  expect 0.8 < point.noise / expected < 1.2
}

expect curve_of([], :star).all(point => point is none)
