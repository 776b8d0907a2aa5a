// Finds why a trial can't come out right on the player's plan, however its ranges are filled in.
import ./deduce { energy_left }
import ./ranges { Ranges, allows, covers, range_of }
import ./run { easiest, lowest, raised, with_height }
import ./track { Heights, Post, height_of }
import ./trial { Trial, can_clear, clears_exactly }

// Steps count along the marble's route. A route's posts are tied together only by the post that the
// marble was flicked off, so these are the only two ways to go wrong.
pub type Clash =
  | alone(step: Size)  // The post at this step can't go as recorded.
  // Clearing the post at this step needs the flick's post to be at least `least`, and turning back
  // where the marble did needs it to be at most `most`.
  | together(step: Size, least: Int, most: Int)

pub fn clash_of(trial: Trial, ranges: Ranges) -> Clash? {
  // There's a clash exactly when the trial can't come out right.
  claim (result is none) == any heights: Heights { is_way(heights, trial, ranges) }

  // The reason is true.
  claim match result {
    some(:alone(step)) => step <= trial.cleared
      and step < trial.launch.route.size
      and not can_go_right(trial, step, ranges)
      and every earlier in 0..step { can_go_right(trial, earlier, ranges) }
    some(:together(step, least, most)) => step < trial.cleared < trial.launch.route.size
      and trial.launch.release is :flick(_, _)
      and least > most
      and pull_apart(trial, step, least, most, ranges)
      and every met in 0..=trial.cleared { can_go_right(trial, met, ranges) }
    none => true
  }

  for step in 0..trial.posts_met().size {
    invariant every earlier in 0..step { covers(ranges, trial.launch.route[earlier]) }
    invariant step == 0
      or trial.launch.release is :drop(_, _)
      or covers(ranges, trial.launch.release.post())

    if not is_possible(trial, step, ranges) { return Clash.alone(step) }
  }

  (launch, cleared) = (trial.launch, trial.cleared)
  stop = trial.turning_place() else {
    prove is_way(easiest(launch.release, ranges), trial, ranges)
    return none
  }

  spec blocked = raised(lowest(ranges), stop, ranges)
  :flick(from, push) = launch.release else {
    prove is_way(blocked, trial, ranges)
    return none
  }

  most = ranges.at(stop).high + cleared - push
  for step in 0..cleared {
    least = ranges.at(launch.route[step]).low + step + 1 - push
    if least > most { return Clash.together(step, least, most) }
  }

  // It comes out right if the flick's post is as high as it can be with the marble still stopped.
  spec way = with_height(blocked, from, min(most, range_of(from, ranges).high), ranges)
  prove every step in 0..cleared {
    height_of(launch.route[step], way) == range_of(launch.route[step], ranges).low
  }

  prove is_way(way, trial, ranges)
  none
}

// The posts that the reason for a marble's cross is about. There are none if it has no cross.
pub fn blamed_posts(trial: Trial, ranges: Ranges) -> List<Post> {
  route = trial.launch.route
  match clash_of(trial, ranges) {
    some(:alone(step)) => [route[step]]
    some(:together(step, _, _)) => [route[step], route[trial.cleared]]
    none => []
  }
}

fn is_possible(trial: Trial, step: Size, ranges: Ranges) -> Bool {
  claim result == can_go_right(trial, step, ranges)

  post = trial.launch.route[step]
  (height, left) = (ranges.at(post), energy_left(trial.launch.release, step, ranges))
  spec best = easiest(trial.launch.release, ranges)
  spec worst = raised(lowest(ranges), post, ranges)
  prove allows(ranges, best) and can_clear(trial.launch, step, best) == (height.low <= left.high)
  prove allows(ranges, worst) and can_clear(trial.launch, step, worst) == (height.high <= left.low)
  if step < trial.cleared { height.low <= left.high } else { height.high > left.low }
}

// These heights are a way of filling in the plan that makes the trial end as recorded.
spec fn is_way(heights: Heights, trial: Trial, ranges: Ranges) -> Bool {
  allows(ranges, heights) and clears_exactly(trial.launch, trial.cleared, heights)
}

// The plan can be filled in so that the marble does at this post what it really did.
spec fn can_go_right(trial: Trial, step: Int, ranges: Ranges) -> Bool {
  any heights: Heights {
    allows(ranges, heights) and can_clear(trial.launch, step, heights) == (step < trial.cleared)
  }
}

// However the plan is filled in, the two posts need this of the one that the marble was flicked
// off.
spec fn pull_apart(trial: Trial, step: Int, least: Int, most: Int, ranges: Ranges) -> Bool {
  every heights: Heights {
    if allows(ranges, heights) {
      start = height_of(trial.launch.release.post(), heights)
      (start >= least or not can_clear(trial.launch, step, heights))
        and (start <= most or can_clear(trial.launch, trial.cleared, heights))
    }
  }
}
