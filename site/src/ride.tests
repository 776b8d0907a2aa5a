import random
import ./level { Level, PuzzleId }
import ./ranges { Range }
import ./samples { dropped, plan, scribbled }
import ./setter { set_puzzle }

test "on the real heights, each marble turns back on the slope before its post, as high as its energy" {
  puzzle = set_puzzle(PuzzleId { level: each(Level.all), number: each(1..=3) })
  ranges = Ranges { lanes: puzzle.answer.lanes.map(lane => lane.map(Range.exactly)) }
  for trial in puzzle.trials {
    ride = Ride(trial.launch, ranges)
    expect ride.seconds() < 12.0

    var furthest = ride.frames[0]
    for frame in ride.frames {
      if frame.column > furthest.column { furthest = frame }
    }

    if trial.turning_place() is some(post) {
      left = trial.launch.release.energy(puzzle.answer) - trial.cleared - 1
      expect F64(post.column - 1) < furthest.column < F64(post.column)
      expect (furthest.level - F64(left)).abs() < 0.01
      expect F64(post.column - 1) < ride.place_at(60.0).column < furthest.column
    } else {
      expect furthest.column > F64(puzzle.track.size) - 0.5
    }
  }
}

test "a marble that's waiting rests in the dip before the post" {
  ride = Ride(dropped("B1", 4).launch, plan("1-4 1-4 1-4 1-4 / 3 1-4 1-4 1-4"))
  expect 0.0 < ride.place_at(60.0).column < 1.0 and ride.place_at(60.0).level < 2.0
}

test "on any plan, a marble gets over the posts that the rules let it, and no more" (
  id: PuzzleId,
  seed: u32,
) {
  puzzle = set_puzzle(id)
  var rng = random.new(seed)
  ranges = scribbled(puzzle, edit rng, mistakes: rng.below(8))
  for trial in puzzle.trials {
    ride = Ride(trial.launch, ranges)
    cleared = run_on(trial.launch, ranges).cleared
    expect ride.seconds() < 12.0
    for step, post in trial.launch.route {
      expect ride.frames.any(frame => frame.column >= F64(post.column)) == (step < cleared)
      expect (ride.place_at(60.0).column >= F64(post.column)) == (step < cleared)
    }
  }
}
