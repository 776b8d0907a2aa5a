// Runs a trial's marble again, on the player's plan, where some heights are only ranges.
import ./deduce { energy_left }
import ./ranges { Ranges, allows }
import ./track { Heights }
import ./trial { Launch, Trial, can_clear, clears_exactly }

// The marble clears this many posts for certain. If `is_settled` is false, it's waiting at the next
// one, which the plan doesn't say enough about.
pub data Run { cleared: Size, is_settled: Bool }

pub fn run_on(launch: Launch, ranges: Ranges) -> Run {
  claim result.cleared <= launch.route.size
  claim result.is_settled or result.cleared < launch.route.size
  claim every heights: Heights {
    if allows(ranges, heights) {
      (every step in 0..result.cleared { can_clear(launch, step, heights) })
        and (not result.is_settled or clears_exactly(launch, result.cleared, heights))
    }
  }

  // A full plan always settles it.
  claim if ranges.is_full() { result.is_settled }

  for step, post in launch.route {
    (height, left) = (ranges.at(post), energy_left(launch.release, step, ranges))
    if height.high > left.low {
      return Run { cleared: step, is_settled: height.low > left.high }
    }
  }

  Run { cleared: launch.route.size, is_settled: true }
}

// How the run on the plan compares with the trial in the notebook.
pub type Verdict = agrees | disagrees | open

pub fn judge(trial: Trial, ranges: Ranges) -> Verdict {
  // A tick or a cross holds for every way of filling in the rest of the plan.
  claim every heights: Heights {
    if allows(ranges, heights) and result != :open {
      clears_exactly(trial.launch, trial.cleared, heights) == (result == :agrees)
    }
  }

  claim if ranges.is_full() { result != :open }

  run = run_on(trial.launch, ranges)
  if run.cleared > trial.cleared { return :disagrees }
  if not run.is_settled { return :open }
  if run.cleared == trial.cleared { :agrees } else { :disagrees }
}
