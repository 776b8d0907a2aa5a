import ./fitting { orders_of }

// Counts the ways to finish these heights that explain the trials, by trying them all. It shares
// nothing with the setter's reasoning.
fn count_answers(puzzle: Puzzle, lanes: List<List<Int>>, orders: [List<Int>]) -> Int {
  if lanes.size < puzzle.track.lanes {
    return orders.sum(order => count_answers(puzzle, lanes + [order], orders))
  }

  heights = Heights { lanes }
  if puzzle.trials.all(trial => trial.launch.roll(heights) == trial.cleared) { 1 } else { 0 }
}

test "trying every set of heights finds just one answer" {
  puzzle = set_puzzle(PuzzleId { level: each(Level.breakfast, Level.tea), number: each(1..=8) })
  expect count_answers(puzzle, [], orders_of(puzzle.track.size)) == 1
}

test "a puzzle has its level's size, stays on its own track, and has no trial to spare" {
  level = each(Level.all)
  puzzle = set_puzzle(PuzzleId { level, number: each(1, 2, 3, 4, 500, 9999) })
  expect (puzzle.track.lanes, puzzle.track.size) == (level.lanes, level.size)
  for index, trial in puzzle.trials {
    expect trial.launch.route.all(post => puzzle.track.has(post))
    expect trial.launch.crossed.all(switch => puzzle.track.switches.has(switch))
    expect trial.launch.crossed.all(
      switch => switch.column < (trial.turning_place()?.column else level.size)
    )
    expect level.flicks > 0 or trial.launch.release is :drop(_, _)

    var others = copy puzzle.trials
    _ = others.remove(index)
    expect Puzzle.of(puzzle.track, others) is none
  }
}

test "a track that's laid by itself is the puzzle's" (id: PuzzleId) {
  expect track_of(id) == set_puzzle(id).track
}

test "no lane meets two switches in one gap" {
  track = set_puzzle(PuzzleId { level: :feast, number: each(1..=4) }).track
  expect track.posts().all(post => track.switches.count(switch => switch.leads_to(post)) <= 1)
}

// Saved plans and shared addresses name a track only by its number.
test "a track's number goes on meaning the same heights" {
  expect first_answer(:breakfast) == [[4, 1, 2, 3], [2, 4, 1, 3]]
  expect first_answer(:lunch) == [[3, 2, 1, 4, 5], [2, 4, 3, 1, 5], [3, 2, 5, 4, 1]]
  expect first_answer(:tea) == [[2, 1, 4, 5, 3], [4, 2, 1, 5, 3]]
  expect first_answer(:dinner) == [[2, 6, 1, 5, 4, 3], [3, 5, 1, 6, 4, 2], [2, 3, 5, 1, 6, 4]]
  expect first_answer(:feast)
    == [[6, 4, 2, 1, 5, 3], [1, 2, 5, 4, 6, 3], [3, 1, 5, 4, 2, 6], [5, 6, 2, 1, 3, 4]]
}

fn first_answer(level: Level) -> List<List<Int>> {
  set_puzzle(PuzzleId { level, number: 1 }).answer.lanes
}
