import ./samples { small_heights, small_track, small_trials }

test "enough trials make a puzzle, which only its answer solves" {
  puzzle = Puzzle.of(small_track, small_trials()) else panic("these trials fix every height")
  expect puzzle.answer == small_heights
  expect puzzle.is_solved_by(small_heights)
  expect not puzzle.is_solved_by(Heights { lanes: [[2, 4, 1, 3], [2, 1, 4, 3]] })
}

test "trials that leave a height open don't make a puzzle" {
  var trials = small_trials()
  _ = trials.pop()
  expect Puzzle.of(small_track, trials) is none
  expect Puzzle.of(small_track, []) is none
}
