import ./deduce { Reason, deduce }
import ./samples { dropped, flicked, plan, post }

const first_post = Meeting { trial: 0, step: 0 }
const second_post = Meeting { trial: 0, step: 1 }

fn worded(reason: Reason, trial: Trial, lane_a: Str, lane_b: Str = "1-4 1-4 1-4 1-4") -> Text {
  known = plan("{lane_a} / {lane_b}")
  found = deduce(reason, [trial], known) else return "nothing follows"
  advice = advice_for(:step(Step { post: found.post, range: found.range, reason }), [trial], known)
  "{advice.topic.title}: {advice.text}"
}

const blank = "1-4 1-4 1-4 1-4"

test "a hint tells a post that was cleared from one that stopped the marble" {
  trial = dropped("A1", 4)
  expect worded(:met(first_post), trial, blank)
    == "Cleared: Cherry cleared A1 with 3 left, so A1 is at most 3."
  expect worded(:met(second_post), trial, blank)
    == "Stopped: Cherry was stopped by A2 with 2 left, so A2 is at least 3."
  expect worded(:met(first_post), trial, "3-4 1-4 1-4 1-4")
    == "Cleared: Cherry cleared A1 with 3 left, so A1 is at most 3. That leaves only 3."
}

test "a hint about a flick gives the limit that it starts from" {
  expect worded(:met(second_post), flicked("A2", 1), blank)
    == "Cleared: A2 is at most 4. Flicked off it, Cherry cleared A4 with at most 3 left, so A4 is at most 3."
  expect worded(:met(first_post), flicked("A1", 1), "2-3 1-4 1-4 1-4")
    == "Stopped: A1 is at least 2. Flicked off it, Cherry was stopped by A2 with at least 2 left, so A2 is at least 3."
  expect worded(:flicked(second_post), flicked("A2", 1), "1-4 1-4 1-4 2-3")
    == "Cleared: A4 is at least 2. After gaining 1 from its flick off A2 and losing 2, Cherry cleared A4, so A2 is at least 3."
  expect worded(:flicked(first_post), flicked("A1", 2), "1-4 4 1-4 1-4")
    == "Stopped: A2 is 4. After gaining 2 from its flick off A1 and losing 1, Cherry was stopped by A2, so A1 is at most 2."
}

test "a hint about a lane names the height" {
  trial = dropped("A1", 4)
  expect worded(:taken(post("A1"), post("A2")), trial, "1-4 4 1-4 1-4")
    == "Once per lane: Lane A already has its 4 at A2, so A1 is at most 3."
  expect worded(:only_place(post("B3"), 4), trial, blank, lane_b: "1-3 1-2 1-4 2")
    == "Once per lane: Lane B needs a 4, and none of its other posts can be that, so B3 is 4."
}
