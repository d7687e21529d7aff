import time

// Each stretch is 20 days at one scale, with a change logged before it.
fn gains_by_setup(scales: [F64]) -> List<F64> {
  showings = List.filled_by(20 * scales.size, day => Showing {
    setup: day / 20,
    scale: scales[day / 20] + if day % 2 == 0 { 0.0625 } else { -0.0625 },
  })

  gains = Gains.of(showings)
  date = time.Date.of(2024, 5, 1) else panic("that's a date")
  List.filled_by(scales.size, setup => gains.on(Day { date, steady_offset: 0, setup }))
}

expect gains_by_setup([0.5, 1.5]) == [0.5, 1.5]
expect gains_by_setup([0.5, 0.5, 1.5, 1.5, 0.75]) == [0.5, 0.5, 1.5, 1.5, 0.75]

test "no change explains a peak that appears from nothing, or grows sevenfold" {
  expect gains_by_setup([each(0.0, 0.25), 1.75]) == [1.0, 1.0]
}
