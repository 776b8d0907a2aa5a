import ./samples { plan }

fn track(level: Level, number: TrackNumber) -> PuzzleId { PuzzleId { level, number } }

// A key's spelling is in people's browsers, and nothing else would notice a change to it.
test "what the first release saved is still read" {
  text = `{"last_played":{"level":"tea","number":12},"attempts":{"tea-12":{"plan":{"lanes":[[{"low":2,"high":3}]]},"was_solved":true}}}`
  progress = json.decode<Progress>(text)
  expect progress.last_played == track(:tea, 12)
  expect progress.attempt(track(:tea, 12)) == Attempt { plan: plan("2-3"), was_solved: true }
  expect progress.attempt(track(:tea, 1)) == Attempt {}
}

test "whatever is kept is read back" (saves: List<(PuzzleId, Ranges, Bool)>) {
  var progress = Progress()
  for (id, ranges, is_solved) in saves { progress.keep_plan(id, ranges, is_solved) }
  expect json.decode<Progress>(json.encode(progress)) == progress
}

test "a level opens at its first gap, or at its last track once all are solved" {
  var progress = Progress()
  for number in 1..=last_number {
    progress.keep_plan(track(:tea, number), plan("1"), number != 700)
  }

  expect progress.first_unsolved(:tea) == track(:tea, 700)
  expect progress.first_unsolved(:lunch) == track(:lunch, 1)
  progress.keep_plan(track(:tea, 700), plan("1"), true)
  expect progress.first_unsolved(:tea) == track(:tea, last_number)
}
