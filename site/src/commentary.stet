// Says in words how a marble runs on the player's plan, and how that compares with its trial.
import ./deduce { energy_left }
import ./names { post_name, spoken }
import ./ranges { Ranges }
import ./run { run_on }
import ./trial { Trial }

pub fn commentary(name: Str, trial: Trial, ranges: Ranges) -> Text {
  run = run_on(trial.launch, ranges)
  route = trial.launch.route
  if run.cleared > trial.cleared {
    return "On your plan {name} clears {post_name(route[trial.cleared])}, but it really turned back there."
  }

  post = route.get(run.cleared) else return "{name} runs into the mug, just as it really did."
  place = post_name(post)
  if not run.is_settled {
    left = energy_left(trial.launch.release, run.cleared, ranges)
    return "{name} waits at {place}. It has {spoken(left)} left there, and your plan has {place} as {spoken(ranges.at(post))}."
  }

  if run.cleared == trial.cleared {
    return "{name} turns back at {place}, just as it really did."
  }

  "On your plan {name} turns back at {place}, but it really cleared that post."
}
