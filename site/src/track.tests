import ./samples { small_heights, small_track }

expect small_heights.keep_lane_rule(small_track)
expect not Heights { lanes: [[2, 4, 1, 3], [3, 1, 4, 3]] }.keep_lane_rule(small_track)
expect not Heights { lanes: [[2, 4, 1, 3], [3, 1, 5, 2]] }.keep_lane_rule(small_track)
expect not Heights { lanes: [[2, 4, 1, 3]] }.keep_lane_rule(small_track)

test "a track's switches can't lead off it, or share a lane in one gap" {
  (top, middle) = (Switch { lane: 0, column: 1 }, Switch { lane: 1, column: 1 })
  expect are_inside([top, middle], 3, 3)
  expect not are_inside([top, middle], 2, 3) and not are_inside([top, middle], 3, 2)
  expect are_apart([top, Switch { lane: 2, column: 1 }, Switch { lane: 1, column: 0 }])
  expect not are_apart([top, middle]) and not are_apart([middle, top])
}
