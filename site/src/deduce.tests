import ./samples { dropped, flicked, post, small_track, written }

fn settled(trials: [Trial]) -> Text {
  written(settle(small_track, trials, Ranges.open(small_track)))
}

test "a cleared post gets a ceiling, the one that stops a marble gets a floor, and later ones get nothing" {
  expect settled([dropped("B1", 4)]) == "1-4 1-4 1-4 1-4 / 1-3 1-2 2-4 1-4"
}

test "a height that's fixed is lost to the rest of its lane alone" {
  expect settled([dropped("A2", 4)]) == "1-3 4 1-3 1-3 / 1-4 1-4 1-4 1-4"
}

test "a height goes to the only post that can take it" {
  expect settled([dropped("B1", 4), dropped("B4", 3)]) == "1-4 1-4 1-4 1-4 / 3 1-2 4 1-2"
}

test "a flicked marble limits the posts at both ends" {
  // B3 stopped it, so B3 is higher than B2.
  expect settled([flicked("B2", 1)]) == "1-4 1-4 1-4 1-4 / 1-4 1-3 2-4 1-4"

  // It cleared A3 and then A4, so A4 is lower than A2.
  expect settled([flicked("A2", 1)]) == "1-4 2-4 1-4 1-3 / 1-4 1-4 1-4 1-4"
}

test "a reason that tells nothing new gives no deduction" {
  open = Ranges.open(small_track)
  expect deduce(:met(Meeting { trial: 0, step: 0 }), [dropped("A1", 5)], open) is none
  expect deduce(:only_place(post("A1"), 2), [], open) is none
  expect deduce(:taken(post("A1"), post("A2")), [], open) is none
}
