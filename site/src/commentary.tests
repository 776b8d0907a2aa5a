import random
import ./clash { blamed_posts }
import ./level { PuzzleId }
import ./ranges { Range }
import ./run { judge }
import ./samples { dropped, first_switch, flicked, guessed, plan, scribbled }
import ./setter { set_puzzle }

fn on_lane_b(trial: Trial, lane: Str) -> Text {
  commentary("Mint", trial, plan("2 4 1 3 / {lane}"))
}

test "each way that a run can go has its own sentence" {
  trial = dropped("B1", 4)
  expect on_lane_b(trial, "3 1 4 2") == "Mint turns back at B3, just as it really did."
  expect on_lane_b(trial, "1 3 4 2")
    == "On your plan Mint turns back at B2, but it really cleared that post."
  expect on_lane_b(trial, "3 2 1 4")
    == "On your plan Mint clears B3, but it really turned back there."
  expect on_lane_b(trial, "3 1-3 4 2")
    == "Mint waits at B2. It has 2 left there, and your plan has B2 as 1 to 3."
  expect on_lane_b(dropped("B4", 3), "3 1 4 2") == "Mint runs into the mug, just as it really did."
  expect on_lane_b(flicked("B2", 1), "3 1-4 3 2")
    == "Mint waits at B3. It has 1 to 4 left there, and your plan has B3 as 3."
}

test "a marble that's waiting with a cross is given the reason for the cross" {
  trial = dropped("B1", 4)
  expect on_lane_b(trial, "1-4 3-4 1 2")
    == "Mint really cleared B2 with 2 left, but your plan has B2 as 3 to 4."
  expect on_lane_b(trial, "1-4 1-4 1 2")
    == "B3 really stopped Mint with 1 left, but your plan has B3 as 1."

  flick = flicked("A1", 2, [first_switch])
  expect commentary("Mint", flick, plan("2-3 4 1 3 / 3 1-4 1-2 2"))
    == "B3 really stopped Mint, but your plan has B3 as 1 to 2. With A1 as 2 to 3, Mint has at least 2 left there."
  expect commentary("Mint", flick, plan("1-4 4 1 3 / 3 4 3 2"))
    == "On your plan, clearing B2 needs A1 to be at least 3, but stopping at B3 needs it to be at most 2. Mint really did both."
}

test "a marble that's already past its turning place keeps that sentence, though it's waiting" {
  expect on_lane_b(dropped("B1", 6), "1-4 1-4 1-3 1-4")
    == "On your plan Mint clears B3, but it really turned back there."
}

// The heights of the release's post with which the marble could do at this step what it really did.
// For a drop, that's all of them or none.
fn workable_starts(trial: Trial, step: Int, ranges: Ranges, start: Range) -> List<Int> {
  range = ranges.at(trial.launch.route[step])
  var starts = List<Int>()
  for height in start.low..=start.high {
    left = left_at(trial, step, height)
    if any it in range.low..=range.high { (it <= left) == (step < trial.cleared) } {
      starts.push(height)
    }
  }

  starts
}

fn left_at(trial: Trial, step: Int, start: Int) -> Int {
  match trial.launch.release {
    :drop(_, energy) => energy - step - 1
    :flick(_, push) => start + push - step - 1
  }
}

// Every true reason for a waiting marble's cross, found by trying each height.
fn true_reasons(trial: Trial, ranges: Ranges) -> List<Text> {
  (from, start) = (post_name(trial.launch.release.post()), ranges.at(trial.launch.release.post()))
  names = trial.posts_met().map(post_name)
  starts = List.filled_by(names.size, step => workable_starts(trial, step, ranges, start))
  if starts.find_where(it => it.is_empty()) is some(step) {
    (event, limit, left) = if step < trial.cleared {
      ("Mint really cleared {names[step]}", "at most ", left_at(trial, step, start.high))
    } else {
      ("{names[step]} really stopped Mint", "at least ", left_at(trial, step, start.low))
    }

    written = "your plan has {names[step]} as {spoken(ranges.at(trial.launch.route[step]))}"
    if trial.launch.release is :drop(_, _) { return ["{event} with {left} left, but {written}."] }
    energy = "{if start.is_fixed() { "" } else { limit }}{left}"
    return ["{event}, but {written}. With {from} as {spoken(start)}, Mint has {energy} left there."]
  }

  var reasons = List<Text>()
  most = starts[trial.cleared].max() else panic("each post is possible alone")
  for step in 0..trial.cleared {
    if starts[step][0] > most {
      reasons.push(
        "On your plan, clearing {names[step]} needs {from} to be at least {starts[step][0]}, but stopping at {names[trial.cleared]} needs it to be at most {most}. Mint really did both."
      )
    }
  }

  reasons
}

test "on any plan, the sentence goes with the notebook's tick" (id: PuzzleId, seed: u32) {
  puzzle = set_puzzle(id)
  var rng = random.new(seed)
  for ranges in [
    scribbled(puzzle, edit rng, mistakes: rng.below(5)),
    guessed(puzzle.track, edit rng),
  ] {
    expect_sentences(puzzle.trials, ranges)
  }
}

fn expect_sentences(trials: [Trial], ranges: Ranges) {
  for trial in trials {
    text = commentary("Mint", trial, ranges)
    run = run_on(trial.launch, ranges)
    stop = trial.turning_place().map(post_name)

    // The side view picks out just the route's posts that the reason for a cross names.
    named = trial.launch.route.filter(post => text.contains(post_name(post)))
    expect blamed_posts(trial, ranges)
      == if judge(trial, ranges) == :disagrees { named } else { [] }
    match judge(trial, ranges) {
      :agrees => {
        ending = if stop is some(name) { "turns back at {name}" } else { "runs into the mug" }
        expect text == "Mint {ending}, just as it really did."
      }
      :disagrees if not run.is_settled and run.cleared <= trial.cleared => {
        expect true_reasons(trial, ranges).has(text)
      }
      :disagrees => {
        too_far = "On your plan Mint clears {stop else ""}, but it really turned back there."
        expect text == too_far
          or trial.launch.route[..trial.cleared].any(
            post => text
              == "On your plan Mint turns back at {post_name(post)}, but it really cleared that post."
          )
      }
      :open => expect trial.posts_met().any(
        post => text.starts_with("Mint waits at {post_name(post)}. ")
          and text.ends_with("{post_name(post)} as {spoken(ranges.at(post))}.")
      )
    }
  }
}
