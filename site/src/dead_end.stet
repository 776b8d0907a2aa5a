// What it would mean for a player to be stuck: a plan from which no step of the reasoning follows.
// Only claims use this. It's written apart from deduce.stet, which is proved to agree with it.
import ./deduce { Meeting, Reason }
import ./ranges { Range, Ranges, range_of }
import ./track { Post, Track }
import ./trial { Trial }

pub spec fn is_dead_end(plan: Ranges, track: Track, trials: [Trial]) -> Bool {
  every reason: Reason {
    if is_about(reason, track, trials) { is_used_up(reason, trials, plan) }
  }
}

// Whether the reason names only posts and heights of this track, and meetings that took place.
pub spec fn is_about(reason: Reason, track: Track, trials: [Trial]) -> Bool {
  match reason {
    :met(meeting) | :flicked(meeting) => took_place(meeting, trials)
    :taken(post, by) => track.has(post) and track.has(by) and post.lane == by.lane
    :only_place(post, height) => track.has(post) and 1 <= height <= track.size
  }
}

pub spec fn took_place(meeting: Meeting, trials: [Trial]) -> Bool {
  meeting.trial < trials.size
    and meeting.step <= trials[meeting.trial].cleared
    and meeting.step < trials[meeting.trial].launch.route.size
}

// Whether the plan already says all that this reason could tell.
pub spec fn is_used_up(reason: Reason, trials: [Trial], plan: Ranges) -> Bool {
  match reason {
    :met(meeting) =>
      took_place(meeting, trials) and limits_post_met(trials[meeting.trial], meeting.step, plan)
    :flicked(meeting) =>
      took_place(meeting, trials) and limits_post_left(trials[meeting.trial], meeting.step, plan)
    :taken(post, by) => skips_height_of(by, post, plan)
    :only_place(post, height) => has_place_for(height, post, plan)
  }
}

pub spec fn limits_post_met(trial: Trial, step: Int, plan: Ranges) -> Bool {
  met = range_of(trial.launch.route[step], plan)
  (least, most) = match trial.launch.release {
    :drop(_, energy) => (energy, energy)
    :flick(from, push) => (range_of(from, plan).low + push, range_of(from, plan).high + push)
  }

  if step < trial.cleared { met.high <= most - step - 1 } else { met.low > least - step - 1 }
}

pub spec fn limits_post_left(trial: Trial, step: Int, plan: Ranges) -> Bool {
  :flick(from, push) = trial.launch.release else return true
  (start, met) = (range_of(from, plan), range_of(trial.launch.route[step], plan))
  if step < trial.cleared {
    met.low <= start.low + push - step - 1
  } else {
    met.high > start.high + push - step - 1
  }
}

pub spec fn skips_height_of(by: Post, post: Post, plan: Ranges) -> Bool {
  (taken, range) = (range_of(by, plan), range_of(post, plan))
  post == by or not taken.is_fixed() or (range.low != taken.low and range.high != taken.low)
}

pub spec fn has_place_for(height: Int, post: Post, plan: Ranges) -> Bool {
  if not (0 <= post.lane < plan.lanes.size) { return false }
  lane = plan.lanes[post.lane]
  (range_of(post, plan).low == height and range_of(post, plan).high == height)
    or any column in 0..lane.size { column != post.column and lane[column].has(height) }
}
