// Says in words how a marble runs on the player's plan, and how that compares with its trial.
import ./clash { Clash, clash_of }
import ./deduce { energy_left }
import ./names { bound, post_name, spoken }
import ./ranges { Ranges }
import ./run { run_on }
import ./trial { Trial }

pub fn commentary(name: Str, trial: Trial, ranges: Ranges) -> Text {
  run = run_on(trial.launch, ranges)
  route = trial.launch.route
  if run.cleared > trial.cleared {
    return "On your plan {name} clears {post_name(route[trial.cleared])}, but it really turned back there."
  }

  post = route.get(run.cleared) else return "{name} runs into the mug, just as it really did."
  place = post_name(post)
  if not run.is_settled {
    if clash_of(trial, ranges) is some(clash) { return reason_for(clash, name, trial, ranges) }
    left = energy_left(trial.launch.release, run.cleared, ranges)
    return "{name} waits at {place}. It has {spoken(left)} left there, and your plan has {place} as {spoken(ranges.at(post))}."
  }

  if run.cleared == trial.cleared {
    return "{name} turns back at {place}, just as it really did."
  }

  "On your plan {name} turns back at {place}, but it really cleared that post."
}

fn reason_for(clash: Clash, name: Str, trial: Trial, ranges: Ranges) -> Text {
  (route, release) = (trial.launch.route, trial.launch.release)
  start = post_name(release.post())
  match clash {
    :alone(step) => {
      (place, is_cleared) = (post_name(route[step]), step < trial.cleared)
      event = if is_cleared {
        "{name} really cleared {place}"
      } else {
        "{place} really stopped {name}"
      }

      left = bound(energy_left(release, step, ranges), is_upper: is_cleared)
      objection = "but your plan has {place} as {spoken(ranges.at(route[step]))}"

      // A flick's energy comes from the plan, so it may not be what the marble really had.
      match release {
        :drop(_, _) => "{event} with {left} left, {objection}."
        :flick(from, _) => "{event}, {objection}. With {start} as {spoken(ranges.at(from))}, {name} has {left} left there."
      }
    }
    :together(step, least, most) => {
      clearing = "clearing {post_name(route[step])} needs {start} to be at least {least}"
      stopping = "stopping at {post_name(route[trial.cleared])} needs it to be at most {most}"
      "On your plan, {clearing}, but {stopping}. {name} really did both."
    }
  }
}
