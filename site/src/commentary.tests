import ./samples { dropped, flicked, plan }

fn on_lane_b(trial: Trial, lane: Str) -> Text {
  commentary("Mint", trial, plan("2 4 1 3 / {lane}"))
}

test "each way that a run can go has its own sentence" {
  trial = dropped("B1", 4)
  expect on_lane_b(trial, "3 1 4 2") == "Mint turns back at B3, just as it really did."
  expect on_lane_b(trial, "1 3 4 2")
    == "On your plan Mint turns back at B2, but it really cleared that post."
  expect on_lane_b(trial, "3 2 1 4")
    == "On your plan Mint clears B3, but it really turned back there."
  expect on_lane_b(trial, "3 1-3 4 2")
    == "Mint waits at B2. It has 2 left there, and your plan has B2 as 1 to 3."
  expect on_lane_b(dropped("B4", 3), "3 1 4 2") == "Mint runs into the mug, just as it really did."
  expect on_lane_b(flicked("B2", 1), "3 1-4 3 2")
    == "Mint waits at B3. It has 1 to 4 left there, and your plan has B3 as 3."
}
