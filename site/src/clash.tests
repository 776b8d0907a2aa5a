import random
import ./level { PuzzleId }
import ./samples { dropped, first_switch, flicked, guessed, plan }
import ./setter { set_puzzle }

fn on_lane_b(trial: Trial, lane: Str) -> Clash? {
  clash_of(trial, plan("1-4 1-4 1-4 1-4 / {lane}"))
}

test "a clash is at the first post that can't go as recorded" {
  // It really cleared B1 and B2, with 3 and 2 left, and B3 stopped it with 1.
  trial = dropped("B1", 4)
  expect on_lane_b(trial, "1-4 2-4 1-2 1") is none
  expect on_lane_b(trial, "1-4 3-4 1 1") == Clash.alone(1)
  expect on_lane_b(trial, "1-4 2-4 1 1") == Clash.alone(2)
}

test "a flick's posts can each be possible, but not together" {
  // It really cleared B2 with A1's height + 1, and B3 stopped it with A1's height.
  trial = flicked("A1", 2, [first_switch])
  expect on_lane_b(trial, "1-4 4 4 1-4") is none
  expect on_lane_b(trial, "1-4 4 1-3 1-4") == Clash.together(0, 3, 2)

  // A post that's impossible alone is the plainer reason.
  expect on_lane_b(trial, "1-4 4 1 1-4") == Clash.alone(1)
}

// Rolls the marble on each way of filling in these posts, until one ends as recorded.
fn can_come_right(trial: Trial, ranges: Ranges, posts: [Post], take heights: Heights) -> Bool {
  post = posts.first() else return trial.launch.roll(heights) == trial.cleared
  for height in ranges.at(post).low..=ranges.at(post).high {
    heights.lanes[post.lane][post.column] = height
    if can_come_right(trial, ranges, posts[1..], heights) { return true }
  }

  false
}

test "there's a clash just when trying every height finds no way" (id: PuzzleId, seed: u32) {
  puzzle = set_puzzle(id)
  var rng = random.new(seed)
  ranges = guessed(puzzle.track, edit rng)
  for trial in puzzle.trials {
    var posts = List<Post>()
    if trial.launch.release is :flick(from, _) { posts.push(from) }
    posts.extend(trial.posts_met())
    expect (clash_of(trial, ranges) is none) == can_come_right(trial, ranges, posts, puzzle.answer)
  }
}
