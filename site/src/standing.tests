import random
import ./deduce { settle }
import ./fitting { any_trials, fitting_tracks, plan_of }
import ./level { Level, PuzzleId }
import ./samples { guessed, plan, read_marble, scribbled, tea_marbles }
import ./setter { set_puzzle }
import ./setup { clues_from }

test "five marbles fix Tea 1, though the steps leave five posts open" {
  puzzle = set_puzzle(PuzzleId { level: :tea, number: 1 })
  marbles = tea_marbles.map(marble => read_marble(marble, puzzle.track))
  real = plan("2 1 4 5 3 / 4 2 1 5 3")
  for count in 0..5 {
    expect standing_of(real, clues_from(marbles[..count], puzzle.track, puzzle.answer))
      == :one_of_several
  }

  clues = clues_from(marbles, puzzle.track, puzzle.answer)
  expect standing_of(real, clues) == :solved
  expect standing_of(plan(each("1 2 4 5 3 / 4 2 1 5 3", "2 1 4 5 3 / 4 2 1 5 2-3")), clues)
    == :unfinished
  by_steps = settle(clues.track, clues.trials, Ranges.open(clues.track))
  expect clues.track.posts().count(it => not by_steps.at(it).is_fixed()) == 5
}

test "a plan is judged as it would be from a list of every fitting track" (
  number: u8,
  seed: u32,
  marbles: u8,
) {
  set_time_limit(120s)
  puzzle = set_puzzle(PuzzleId { level: each(Level.breakfast, Level.tea), number: 1 + Int(number) })
  var rng = random.new(seed)
  clues = Clues(puzzle.track, any_trials(puzzle, Int(marbles) % 40, edit rng))
  tracks = fitting_tracks(clues)
  plans = [
    plan_of(puzzle.answer),
    plan_of(tracks[rng.below(tracks.size)]),
    scribbled(puzzle, edit rng, mistakes: 0),
    guessed(puzzle.track, edit rng),
  ]

  for written in plans {
    expected: Standing = if not tracks.any(it => plan_of(it) == written) {
      :unfinished
    } else if tracks.size == 1 {
      :solved
    } else {
      :one_of_several
    }

    expect standing_of(written, clues) == expected
    expect first_shut_out(clues, written)
      == clues.track.posts()
        .filter_map(place => {
          heights = tracks.map(it => it.at(place)).filter(it => not written.at(place).has(it))
          ShutOut { post: place, height: try heights.min() }
        })
        .first()
  }
}
