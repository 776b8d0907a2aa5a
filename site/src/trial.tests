import ./names { post_name }
import ./samples { dropped, first_switch, flicked, last_switch, post }

test "a crossed switch swaps the lanes, from either side" {
  expect dropped("A1", 9).launch.route == ["A1", "A2", "A3", "A4"].map(post)
  expect dropped("A1", 9, [first_switch]).launch.route == ["A1", "B2", "B3", "B4"].map(post)
  both: List<Switch> = [first_switch, last_switch]
  expect dropped("B1", 9, both).launch.route == ["B1", "A2", "A3", "B4"].map(post)
}

test "a marble goes up or down through the middle lanes, and ignores the switches of other lanes" {
  switches: List<Switch> = [
    Switch { lane: 0, column: 0 },
    Switch { lane: 2, column: 0 },
    Switch { lane: 1, column: 1 },
    Switch { lane: 2, column: 2 },
  ]
  track = Track { lanes: 4, size: 4, switches }
  routes = ["A1", "B1", "C1", "D1"].map(
    name => Launch(track, :drop(post(name), 9), switches).route.map(post_name).join(" ")
  )
  expect routes == ["A1 B2 C3 D4", "B1 A2 A3 A4", "C1 D2 D3 C4", "D1 C2 B3 B4"]
  expect Launch(track, :flick(post("C2"), 1), switches).route == ["B3", "B4"].map(post)
  expect Launch(track, :flick(post("C2"), 1), [switches[3]]).route == ["C3", "D4"].map(post)
}

test "a marble pays for a post before it climbs it, and an exact fit gets over" {
  expect dropped("A1", 2).turning_place() == post("A1")
  expect dropped("A1", 3).turning_place() == post("A2")
  expect dropped("A1", 5).turning_place() == post("A2")
  expect dropped("A1", 6).turning_place() == post("A4")
  expect dropped("A1", 7).turning_place() is none
}

test "a flicked marble starts with its post's height and the push" {
  expect flicked("A2", 1).turning_place() is none
  expect flicked("A1", 2).turning_place() == post("A2")
  expect flicked("A1", 2, [first_switch]).turning_place() == post("B3")
}
