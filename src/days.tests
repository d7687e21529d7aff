import random
import ./fake_sky { Sky }
import ./helpers { moment }

test "a day's cells hold all of its samples, even across an equipment change" {
  days = Sky { days: 3, changes_after: [30h] }.stack().days
  expect days.map(day => day.cells.sum(cell => cell.level.weight)) == [1440.0, 1440.0, 1440.0]
}

test "a range has all of the cells in its bins, even on a day when the clocks change" (seed: u64) {
  var rng = random.new(seed)
  change = moment(["2024-03-10T07:00:00Z", "2024-11-03T06:00:00Z"][rng.below(2)])
  sky = Sky { days: 2, start: change - 1h * rng.below(48), gap: 1s * rng.between(60, 2000) }
  (rhythm, first) = (Rhythm.all[rng.below(3)], rng.between(-360, 360))
  count = rng.between(1, [10, 360][rng.below(2)])
  for day in sky.stack().days {
    range = day.range_of(rhythm, first, first + count - 1)
    for position, cell in day.cells {
      if (cell.bin(rhythm) - first).floor_mod(360) < count {
        expect range.start <= position < range.end
      }
    }
  }
}
