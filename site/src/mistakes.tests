import random { Rng }
import ./fitting { any_trials, fitting_tracks, plan_of }
import ./level { Level, PuzzleId }
import ./ranges { Range }
import ./samples { guessed, plan, scribbled, small_track, small_trials }
import ./setter { set_puzzle }

// The small track is 2 4 1 3 in lane A, and 3 1 4 2 in lane B.
fn answer_to(written: Str, marbles: Size) -> Text {
  check_plan(Clues(small_track, small_trials()[..marbles]), plan(written)).sentence()
}

test answer_to {
  "1-4 1-4 1-4 1-4 / 1-4 1-4 1-4 1-4", 8 => "Nothing to check yet."
  "1-4 1-4 1-4 1-4 / 1-4 1-4 1-4 2-4", 8 => "No mistakes so far."
  "1-4 1-4 1-4 1-4 / 1-4 1-4 1-4 3-4", 8 => "1 post has a mistake."
  "4 4 1-4 1-2 / 1-4 2-3 1-4 1-4", 8     => "3 posts have mistakes."
  "1 2 3 4 / 1 2 3 4", 8                 => "8 posts have mistakes."

  // With no marbles, any one post could be any height, but a lane has only one 4.
  "4 3 1-4 1-2 / 1-4 2-3 1-4 1-4", 0     => "No mistakes so far."
  "4 4 1-4 1-2 / 1-4 2-3 1-4 1-4", 0     => "No one post is to blame, but your plan can't be right as a whole."

  // The first marble shows that A2 is 4, so no other post in its lane is.
  "4 4 1-4 1-2 / 1-4 2-3 1-4 1-4", 1     => "1 post has a mistake."
}

test "with the child's notebook, it counts the ranges that leave out the real height" (
  id: PuzzleId,
  seed: u32,
  slips: u8,
) {
  set_time_limit(120s)
  puzzle = set_puzzle(id)
  var rng = random.new(seed)
  mistakes = Int(slips) % (puzzle.track.posts().size + 1)
  expect check_plan(puzzle.clues(), scribbled(puzzle, edit rng, mistakes: mistakes))
    == :mistakes(mistakes)
}

test "from any marbles, it counts the ranges that every fitting track misses" (
  number: u8,
  seed: u32,
  marbles: u8,
) {
  set_time_limit(120s)
  puzzle = set_puzzle(PuzzleId { level: each(Level.breakfast, Level.tea), number: 1 + Int(number) })
  var rng = random.new(seed)
  clues = Clues(puzzle.track, any_trials(puzzle, Int(marbles) % 16, edit rng))
  tracks = fitting_tracks(clues)
  whole = plan_of(tracks[rng.below(tracks.size)])
  for written in [whole, guessed(puzzle.track, edit rng), patched(tracks, clues, edit rng)] {
    wrong =
      clues.track.posts().count(post => not tracks.any(it => written.at(post).has(it.at(post))))
    is_blank = written.lanes.all(
      lane => lane.all(range => range.low == 1 and range.high == clues.track.size)
    )

    holds_a_track =
      tracks.any(it => clues.track.posts().all(post => written.at(post).has(it.at(post))))
    expect check_plan(clues, written)
      == if is_blank {
        :blank_plan
      } else if wrong == 0 and not holds_a_track {
        :impossible
      } else {
        :mistakes(wrong)
      }
  }
}

// A few posts each have their height from a different fitting track, so none has a mistake.
fn patched(tracks: [Heights], clues: Clues, edit rng: Rng) -> Ranges {
  var ranges = Ranges.open(clues.track)
  for post in rng.sample(clues.track.posts(), rng.between(2, 5)) {
    ranges.set(post, Range.exactly(tracks[rng.below(tracks.size)].at(post)))
  }

  ranges
}
