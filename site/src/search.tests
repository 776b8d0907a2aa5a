import random
import ./fitting { any_trials, fitting_tracks }
import ./level { Level, PuzzleId }
import ./setter { set_puzzle }

fn expect_as_model(id: PuzzleId, seed: Int, marbles: Int) {
  puzzle = set_puzzle(id)
  var rng = random.new(seed)
  clues = Clues(puzzle.track, any_trials(puzzle, marbles, edit rng))
  (search, tracks) = (Search(clues), fitting_tracks(clues))
  for post in clues.track.posts() {
    for height in 0..=clues.track.size + 1 {
      expect (post, height, search.could_be(post, height))
        == (post, height, tracks.any(it => it.at(post) == height))
    }
  }
}

test "a post could be just the heights that trying every track finds" (
  number: u8,
  seed: u32,
  marbles: u8,
) {
  set_time_limit(120s)
  id = PuzzleId { level: each(Level.breakfast, Level.tea), number: 1 + Int(number) }
  expect_as_model(id, seed, Int(marbles) % 16)
}

// With fewer marbles, these have too many fitting tracks to list.
test "so could a post on a larger track" {
  set_time_limit(120s)
  (level, marbles) = each((Level.lunch, 25), (Level.dinner, 60), (Level.feast, 100))
  number = each(1..=3)
  expect_as_model(PuzzleId { level, number }, number, marbles)
}
