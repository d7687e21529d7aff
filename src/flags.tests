test "every minute of the day reads back as it's written" {
  for minute in 0..1440 {
    expect ClockTime.read("{ClockTime { minute }}") == ClockTime { minute }
  }

  expect "{ClockTime { minute: 450 }}" == "07:30"
}

test "a time in any other form isn't read" {
  text = each("24:00", "12:60", "7:30", "07:3", "07:30:00", "0730", "07.30", "+7:30", " 7:30", "")
  expect ClockTime.read(text) is none
}
