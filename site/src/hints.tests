import random
import ./level { Level, PuzzleId }
import ./marks { marked }
import ./samples { plan, post, small_track, small_trials }
import ./setter { set_puzzle }

fn small_puzzle() -> Puzzle {
  Puzzle.of(small_track, small_trials()) else panic("it has one answer")
}

test "a mistake comes before anything else, even if it's only in a limit" {
  hint = next_hint(small_puzzle(), plan("2 1-4 1-4 1-4 / 1-4 2-4 1-4 1-4"))
  expect hint == Hint.erase(post("B2"), :wrong)
}

test "a hint goes to a post that one step fixes, and passes over limits that lead nowhere yet" {
  // The first trial would limit A1, but nothing fixes that so soon.
  hint = next_hint(small_puzzle(), plan("1-4 4 1-4 1-4 / 1-4 1-4 1-4 1-4"))
  expect hint is some(:step(step)) and step.post == post("B2") and step.range == Range.exactly(1)
}

test "hints alone finish any plan, whether it's blank or scribbled on" {
  puzzle = set_puzzle(PuzzleId { level: each(Level.all), number: each(1..=4) })
  size = puzzle.track.size
  var known = Ranges.open(puzzle.track)
  var rng = random.new(size)
  for place in rng.sample(puzzle.track.posts(), each(0, 6)) {
    known.set(place, marked(known.at(place), :at_most(rng.between(1, size)), size))
  }

  // Each post can be erased once, and then lose each of its other heights.
  for _ in 0..=size * size * puzzle.track.lanes {
    match next_hint(puzzle, known) else break {
      :erase(place, _) => known.set(place, Range.blank(size))
      :step(step) => known.set(step.post, step.range)
      else => panic("only Roll your own has other hints")
    }
  }

  expect puzzle.is_solved_on(known) and next_hint(puzzle, known) is none
}

test "a plan that's right and has one post left gets a hint, and a finished one gets none" {
  puzzle = small_puzzle()
  expect next_hint(puzzle, plan("2 4 1 3 / 3 1 4 1-2")) is some(:step(step))
    and step.range == Range.exactly(2)
  expect next_hint(puzzle, plan("2 4 1 3 / 3 1 4 2")) is none
  expect next_hint(puzzle, plan("2 4 1 3 / 2 1 4 3")) == Hint.erase(post("B1"), :wrong)
}

// `next_hint` would still find some step without the search, so nothing else would show its loss.
test "each hint is the first step of an argument that fixes another post" {
  puzzle = set_puzzle(PuzzleId { level: each(Level.all), number: each(5, 6) })
  var known = Ranges.open(puzzle.track)
  while next_hint(puzzle, known) is some(hint) {
    :step(step) = hint else panic("the plan has no mistake")
    argument = shortest_argument(puzzle.clues(), known)
    expect argument.first() == step.reason
    expect fixed_posts(followed(argument, puzzle.clues(), copy known)) > fixed_posts(known)
    known.set(step.post, step.range)
  }
}

fn fixed_posts(ranges: Ranges) -> Int {
  ranges.lanes.sum(lane => lane.count(range => range.is_fixed()))
}
