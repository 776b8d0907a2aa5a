// Runs a trial's marble again, on the player's plan, where some heights are only ranges.
import ./clash { clash_of }
import ./deduce { energy_left }
import ./ranges { Ranges, allows, covers, range_of }
import ./track { Heights, Post, height_of }
import ./trial { Launch, Release, Trial, can_clear, clears_exactly }

// The marble clears this many posts for certain. If `is_settled` is false, it's waiting at the next
// one, which the plan doesn't say enough about.
pub data Run { cleared: Size, is_settled: Bool }

pub fn run_on(launch: Launch, ranges: Ranges) -> Run {
  claim result.cleared <= launch.route.size
  claim result.is_settled or result.cleared < launch.route.size
  claim every heights: Heights {
    if allows(ranges, heights) {
      (every step in 0..result.cleared { can_clear(launch, step, heights) })
        and (not result.is_settled or clears_exactly(launch, result.cleared, heights))
    }
  }

  // It waits only where the plan could be filled in to let it over, and also to stop it.
  claim result.is_settled or waits_at(launch, result.cleared, ranges)

  // A full plan always settles it.
  claim if ranges.is_full() { result.is_settled }

  for step, post in launch.route {
    (height, left) = (ranges.at(post), energy_left(launch.release, step, ranges))
    if height.high > left.low {
      // These two ways to fill in the plan are the worst and the best for the marble.
      spec worst = raised(lowest(ranges), post, ranges)
      spec best = easiest(launch.release, ranges)
      prove allows(ranges, worst) and not can_clear(launch, step, worst)
      prove allows(ranges, best) and (height.low > left.high or can_clear(launch, step, best))
      return Run { cleared: step, is_settled: height.low > left.high }
    }
  }

  Run { cleared: launch.route.size, is_settled: true }
}

// The marble is sure to reach this step, where it could go either way. The lanes' rule plays no
// part in this, since working with that is left to the player.
spec fn waits_at(launch: Launch, step: Int, ranges: Ranges) -> Bool {
  0 <= step < launch.route.size
    and (every heights: Heights {
      if allows(ranges, heights) {
        every earlier in 0..step { can_clear(launch, earlier, heights) }
      }
    })
    and (any heights: Heights { allows(ranges, heights) and can_clear(launch, step, heights) })
    and (any heights: Heights {
      allows(ranges, heights) and not can_clear(launch, step, heights)
    })
}

// The plan filled in with each post as low as it can be. Only proofs use this.
pub fn lowest(ranges: Ranges) -> Heights {
  claim allows(ranges, result)
  claim every post: Post {
    if covers(ranges, post) { height_of(post, result) == ranges.at(post).low }
  }

  Heights { lanes: ranges.lanes.map(lane => lane.map(range => range.low)) }
}

// The same heights, but with one post as high as the plan lets it be.
pub spec fn raised(heights: Heights, post: Post, ranges: Ranges) -> Heights {
  require allows(ranges, heights) and covers(ranges, post)
  claim allows(ranges, result)

  with_height(heights, post, range_of(post, ranges).high, ranges)
}

pub spec fn with_height(heights: Heights, post: Post, height: Int, ranges: Ranges) -> Heights {
  require allows(ranges, heights) and covers(ranges, post) and range_of(post, ranges).has(height)
  claim allows(ranges, result)
  claim every other: Post {
    height_of(other, result) == if other == post { height } else { height_of(other, heights) }
  }

  lane = heights.lanes[post.lane].with_item_at(post.column, height)
  Heights { lanes: heights.lanes.with_item_at(post.lane, lane) }
}

// The plan filled in to give a marble the most energy, and the lowest posts to get over.
pub spec fn easiest(release: Release, ranges: Ranges) -> Heights {
  require release is :drop(_, _) or covers(ranges, release.post())

  match release {
    :drop(_, _) => lowest(ranges)
    :flick(from, _) => raised(lowest(ranges), from, ranges)
  }
}

// How the run on the plan compares with the trial in the notebook.
pub type Verdict = agrees | disagrees | open

pub fn judge(trial: Trial, ranges: Ranges) -> Verdict {
  // A tick or a cross holds for every way of filling in the rest of the plan.
  claim every heights: Heights {
    if allows(ranges, heights) and result != :open {
      clears_exactly(trial.launch, trial.cleared, heights) == (result == :agrees)
    }
  }

  // A marble has a cross exactly when its trial can't come out right.
  claim (result == :disagrees) == every heights: Heights {
    not allows(ranges, heights) or not clears_exactly(trial.launch, trial.cleared, heights)
  }

  // A tick is never late either, and a marble with no mark is waiting at a post that it really met.
  claim if every heights: Heights {
    not allows(ranges, heights) or clears_exactly(trial.launch, trial.cleared, heights)
  } {
    result == :agrees
  }

  claim if result == :open {
    any step in 0..=trial.cleared { waits_at(trial.launch, step, ranges) }
  }

  claim if ranges.is_full() { result != :open }

  if clash_of(trial, ranges) is not none { return :disagrees }
  if run_on(trial.launch, ranges).is_settled { :agrees } else { :open }
}
