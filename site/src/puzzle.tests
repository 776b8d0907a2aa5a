import ./samples { first_switch, post, small_heights, small_track, small_trials }
import ./trial { Launch }

test "enough trials make a puzzle, which only its answer solves" {
  puzzle = Puzzle.of(small_track, small_trials()) else panic("these trials fix every height")
  expect puzzle.answer == small_heights
  expect puzzle.is_solved_by(small_heights)
  expect not puzzle.is_solved_by(Heights { lanes: [[2, 4, 1, 3], [2, 1, 4, 3]] })
}

test "trials that leave a height open don't make a puzzle" {
  var trials = small_trials()
  _ = trials.pop()
  expect Puzzle.of(small_track, trials) is none
  expect Puzzle.of(small_track, []) is none
}

test "a trial from another track doesn't make a puzzle" {
  expect Puzzle.of(Track { ..small_track, switches: [first_switch] }, small_trials()) is none

  (lanes, size, start) = each((3, 4, "C1"), (2, 5, "A1"), (2, 3, "A1"))
  stray = Trial { launch: Launch(Track { lanes, size }, :drop(post(start), 1), []), cleared: 0 }
  expect Puzzle.of(small_track, small_trials() + [stray]) is none
}

test "trials that contradict each other don't make a puzzle" {
  // A1 is 2 high, so it can't stop a marble that has 4 left.
  false_trial = Trial { launch: Launch(small_track, :drop(post("A1"), 5), []), cleared: 0 }
  expect Puzzle.of(small_track, small_trials() + [false_trial]) is none
}
