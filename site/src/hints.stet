// What a hint can be, and which comes next with the child's notebook: a mistake if the plan has
// one, and otherwise a step of the reasoning. own_hints.stet chooses for Roll your own.
import ./clues { Clues, is_fitting_track }
import ./dead_end { is_about, is_dead_end, is_used_up }
import ./deduce { Deduction, Reason, deduce, narrows }
import ./marks { is_plan_of }
import ./puzzle { Puzzle }
import ./ranges { Range, Ranges, allows, doubt, is_valid_plan }
import ./reasons { all_reasons }
import ./track { Heights, Post, height_of }
import ./trial { Trial }

// What the Hint button offers to do. Only Roll your own gives a limit, which holds on every fitting
// track though no step gives it, or a marble to drop.
pub type Hint =
  | erase(post: Post, fault: Fault)
  | step(Step)
  | limit(post: Post, range: Range)
  | drop(before: Post, energy: Size)

// Why a range should be rubbed out. With the child's notebook, it leaves out the real height, which
// the hint doesn't give away. In Roll your own, it shuts out a height that the marbles allow.
pub type Fault = wrong | shuts_out(height: Int)

// A step of the reasoning, which gives `post` this range.
pub data Step { post: Post, range: Range, reason: Reason }

pub fn Hint.post(self) -> Post {
  match self {
    :step(step) => step.post
    :erase(post, _) | :limit(post, _) | :drop(post, _) => post
  }
}

// Returns none if the plan is finished and right.
pub fn next_hint(puzzle: Puzzle, plan: Ranges) -> Hint? {
  require is_plan_of(plan, puzzle.track)

  claim terminates
  claim never panics

  // There's a hint for every other plan, so the player never has to guess.
  claim (result is none) == (plan.is_full() and allows(plan, puzzle.answer))

  // A step is what follows from its reason, and always narrows a range.
  claim if result is some(:step(step)) {
    puzzle.track.has(step.post)
      and is_about(step.reason, puzzle.track, puzzle.trials)
      and deduce(step.reason, puzzle.trials, plan)
        == Deduction { post: step.post, range: step.range }
      and narrows(step.post, step.range, plan)
  }

  // Taking a hint never rules out a post's real height.
  claim if result is some(hint) {
    match hint {
      :step(step) => step.range.has(height_of(step.post, puzzle.answer))
      :erase(post, :wrong) => Range.blank(puzzle.track.size).has(height_of(post, puzzle.answer))
      else => false
    }
  }

  // A hint calls something a mistake only if it is one, and never reasons from a mistake.
  claim if result is some(:erase(post, _)) {
    puzzle.track.has(post) and not plan.at(post).has(height_of(post, puzzle.answer))
  }

  claim allows(plan, puzzle.answer) or result is some(:erase(_, _))

  if first_mistake(plan, puzzle.answer) is some(post) { return Hint.erase(post, :wrong) }
  Hint.step(try next_step(puzzle.clues(), plan))
}

// Returns none if no step of the reasoning follows from the plan.
pub fn next_step(clues: Clues, plan: Ranges) -> Step? {
  require is_plan_of(plan, clues.track)
  claim terminates
  claim never panics
  claim if result is some(step) { is_step(step, clues, plan) }
  claim every heights: Heights {
    if is_fitting_track(heights, clues) and allows(plan, heights) {
      match result {
        some(step) => step.range.has(height_of(step.post, heights))
        none => is_dead_end(plan, clues.track, clues.trials)
      }
    }
  }

  // The search only says which steps to try first, so whether there's a hint doesn't rest on it.
  reasons = shortest_argument(clues, plan) + all_reasons(clues.track, clues.trials)
  for index, reason in reasons {
    invariant every heights: Heights {
      if is_fitting_track(heights, clues) and allows(plan, heights) {
        every tried in reasons[..index] {
          if is_about(tried, clues.track, clues.trials) { is_used_up(tried, clues.trials, plan) }
        }
      }
    }

    found = step_from(reason, clues, plan) else continue
    return Step { post: found.post, range: found.range, reason }
  }

  none
}

// The step is what follows from its reason, and narrows a range.
pub spec fn is_step(step: Step, clues: Clues, plan: Ranges) -> Bool {
  is_about(step.reason, clues.track, clues.trials)
    and deduce(step.reason, clues.trials, plan) == Deduction { post: step.post, range: step.range }
    and narrows(step.post, step.range, plan)
}

fn first_mistake(plan: Ranges, answer: Heights) -> Post? {
  claim if result is none {
    every lane in 0..plan.lanes.size {
      every column in 0..plan.lanes[lane].size {
        plan.lanes[lane][column].has(height_of(Post { lane, column }, answer))
      }
    }
  }

  for lane, ranges in plan.lanes {
    for column, range in ranges {
      post = Post { lane, column }
      if not range.has(answer.at(post)) { return post }
    }
  }

  none
}

// The fewest steps that were found to fix one more post. Following these keeps the hints from
// wandering through limits that don't lead anywhere yet.
fn shortest_argument(clues: Clues, plan: Ranges) -> List<Reason> {
  proved require is_valid_plan(plan, clues.track)
  claim never panics
  claim are_about(result, clues)

  reasons = all_reasons(clues.track, clues.trials)
  var known = copy plan
  var steps = List<Reason>(), arguments = List<List<Reason>>()
  loop {
    decreases doubt(known)
    invariant is_valid_plan(known, clues.track) and are_about(steps, clues)
    invariant every argument in arguments { are_about(argument, clues) }

    spec doubt_before = doubt(known)
    steps_before = steps.size
    for reason in reasons {
      invariant steps.size >= steps_before
        and doubt(known) <= doubt_before - (steps.size - steps_before)
      invariant is_valid_plan(known, clues.track) and are_about(steps, clues)

      found = step_from(reason, clues, known) else continue
      known.set(found.post, found.range)
      steps.push(reason)
      if found.range.is_fixed() { arguments.push(pared_down(steps, found.post, clues, plan)) }
    }

    if steps.size == steps_before { return arguments.min_by(argument => argument.size) else [] }
  }
}

// Leaves out each step that isn't needed to fix the goal.
fn pared_down(take steps: List<Reason>, goal: Post, clues: Clues, plan: Ranges) -> List<Reason> {
  proved require is_valid_plan(plan, clues.track)
    and clues.track.has(goal)
    and are_about(steps, clues)
  claim never panics
  claim are_about(result, clues)

  for index in reverse 0..steps.size {
    invariant index <= steps.size and are_about(steps, clues)

    var others = copy steps
    _ = others.remove(index)
    if followed(others, clues, copy plan).at(goal).is_fixed() { steps = others }
  }

  steps
}

fn followed(steps: [Reason], clues: Clues, take plan: Ranges) -> Ranges {
  proved require is_valid_plan(plan, clues.track) and are_about(steps, clues)
  claim never panics
  claim is_valid_plan(result, clues.track)

  for reason in steps {
    if step_from(reason, clues, plan) is some(found) { plan.set(found.post, found.range) }
  }

  plan
}

fn step_from(reason: Reason, clues: Clues, plan: Ranges) -> Deduction? {
  proved require is_valid_plan(plan, clues.track) and is_about(reason, clues.track, clues.trials)
  claim never panics

  deduce(reason, clues.trials, plan)
}

spec fn are_about(reasons: [Reason], clues: Clues) -> Bool {
  every reason in reasons { is_about(reason, clues.track, clues.trials) }
}
