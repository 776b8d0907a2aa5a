import random
import ./level { PuzzleId }
import ./run { judge }
import ./samples { dropped, flicked, plan, scribbled }
import ./setter { set_puzzle }

fn on_lane_b(trial: Trial, lane: Str) -> Text {
  commentary("Mint", trial, plan("2 4 1 3 / {lane}"))
}

test "each way that a run can go has its own sentence" {
  trial = dropped("B1", 4)
  expect on_lane_b(trial, "3 1 4 2") == "Mint turns back at B3, just as it really did."
  expect on_lane_b(trial, "1 3 4 2")
    == "On your plan Mint turns back at B2, but it really cleared that post."
  expect on_lane_b(trial, "3 2 1 4")
    == "On your plan Mint clears B3, but it really turned back there."
  expect on_lane_b(trial, "3 1-3 4 2")
    == "Mint waits at B2. It has 2 left there, and your plan has B2 as 1 to 3."
  expect on_lane_b(dropped("B4", 3), "3 1 4 2") == "Mint runs into the mug, just as it really did."
  expect on_lane_b(flicked("B2", 1), "3 1-4 3 2")
    == "Mint waits at B3. It has 1 to 4 left there, and your plan has B3 as 3."
}

test "on any plan, the sentence goes with the notebook's tick" (id: PuzzleId, seed: u32) {
  puzzle = set_puzzle(id)
  var rng = random.new(seed)
  ranges = scribbled(puzzle, edit rng, mistakes: rng.below(5))
  for trial in puzzle.trials {
    text = commentary("Mint", trial, ranges)
    stop = trial.turning_place().map(post_name)
    match judge(trial, ranges) {
      :agrees => {
        ending = if stop is some(name) { "turns back at {name}" } else { "runs into the mug" }
        expect text == "Mint {ending}, just as it really did."
      }
      :disagrees => {
        too_far = "On your plan Mint clears {stop else ""}, but it really turned back there."
        expect text == too_far
          or trial.launch.route[..trial.cleared].any(
            post => text
              == "On your plan Mint turns back at {post_name(post)}, but it really cleared that post."
          )
      }
      :open => expect trial.posts_met().any(
        post => text.starts_with("Mint waits at {post_name(post)}. ")
          and text.ends_with("{post_name(post)} as {spoken(ranges.at(post))}.")
      )
    }
  }
}
