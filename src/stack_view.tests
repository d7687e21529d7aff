import ./fake_sky { Sky }

// The claims share the labels and the averaging with the code, so only tests check those.
test "each bin is labeled with the time at which it starts" {
  view = StackView(Sky { days: 1 }.stack())
  curve = each(view.star, view.clock)
  for hour in 0..24 {
    for minute in 0..60 by 4 {
      expect curve[hour * 15 + minute / 4].time == "{hour.zero_pad(2)}:{minute.zero_pad(2)}"
    }
  }
}

test "a level is the mean of its bin, in the receiver's unit, to five places" {
  bins = [Bin { samples: 3, total: -2000 }, Bin { samples: 2, total: 3 }, Bin {}]
  expect curve_view(bins).map(bin => bin.level) == [some(-0.66667), some(0.0015), none]
}
