const south = Pointing { azimuth: 180, elevation: 45 }
const east = Pointing { azimuth: 90, elevation: 45 }

fn second(n: Int) -> Moment { Moment.from_seconds(n) }

const unsorted: List<Change> = [
  Change { at: second(30), moved_to: east, note: "moved again", by: "ann" },
  Change { at: second(10), moved_to: south, note: "moved", by: "ann" },
  Change { at: second(20), moved_to: none, note: "new cable", by: "bo" },
]

test "the antenna points up until its first move, and then where it was last moved" {
  expect pointing_at([], second(9)) == straight_up
  expect pointing_at(unsorted, second(9)) == straight_up
  expect pointing_at(unsorted, second(each(10, 20, 29))) == south
  expect pointing_at(unsorted, second(each(30, 99_999_999_999))) == east
}

test "the equipment is unchanged until the next change of any kind" {
  expect unchanged_until(unsorted, second(10), second(99)) == second(20)
  expect unchanged_until(unsorted, second(10), second(15)) == second(15)
  expect unchanged_until(unsorted, second(30), second(99)) == second(99)
}
