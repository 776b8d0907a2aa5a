import ./samples { dropped, first_switch, flicked, last_switch, post }

test "a crossed switch swaps the lanes, from either side" {
  expect dropped("A1", 9).launch.route == ["A1", "A2", "A3", "A4"].map(post)
  expect dropped("A1", 9, [first_switch]).launch.route == ["A1", "B2", "B3", "B4"].map(post)
  both: List<Switch> = [first_switch, last_switch]
  expect dropped("B1", 9, both).launch.route == ["B1", "A2", "A3", "B4"].map(post)
}

test "a marble pays for a post before it climbs it, and an exact fit gets over" {
  expect dropped("A1", 2).turning_place() == post("A1")
  expect dropped("A1", 3).turning_place() == post("A2")
  expect dropped("A1", 5).turning_place() == post("A2")
  expect dropped("A1", 6).turning_place() == post("A4")
  expect dropped("A1", 7).turning_place() is none
}

test "a flicked marble starts with its post's height and the push" {
  expect flicked("A2", 1).turning_place() is none
  expect flicked("A1", 2).turning_place() == post("A2")
  expect flicked("A1", 2, [first_switch]).turning_place() == post("B3")
}
