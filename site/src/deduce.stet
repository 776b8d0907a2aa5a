// The reasoning that solves a track, a step at a time. The setter and the hints both use it.
import ./dead_end { is_about, is_dead_end, is_used_up }
import ./ranges { Range, Ranges, allows, covers, doubt, is_inside, range_of }
import ./reasons { all_reasons }
import ./track { Heights, Post, Track, height_of, is_stacked }
import ./trial { Release, Trial, clears_exactly, explains }

// A marble's meeting with a post, which it cleared or was stopped by.
pub data Meeting { trial: Size, step: Size }

pub type Reason =
  | met(Meeting)  // The energy that the marble had left limits the post that it met.
  | flicked(Meeting)  // The post that it met limits the one that it was flicked from.
  | taken(post: Post, by: Post)  // Another post in the lane has a height at one end of this range.
  | only_place(post: Post, height: Int)  // No other post in the lane can have this height.

// A post, and a range that its height has to be in.
pub data Deduction { post: Post, range: Range }

// The range of the energy that a marble has left at a step of its route.
pub fn energy_left(release: Release, step: Int, ranges: Ranges) -> Range {
  start = match release {
    :drop(_, energy) => Range.exactly(energy)
    :flick(from, push) => ranges.at(from).plus(push)
  }

  start.plus(-(step + 1))
}

// A deduction must never rule out the real heights, whatever they are.
spec fn spares(found: Deduction?, heights: Heights) -> Bool {
  if found is some(deduction) {
    deduction.range.has(height_of(deduction.post, heights))
  } else {
    true
  }
}

// The range is part of the one that the post has now, and not all of it.
pub spec fn narrows(post: Post, range: Range, ranges: Ranges) -> Bool {
  covers(ranges, post) and range_of(post, ranges).spans(range) and range != range_of(post, ranges)
}

// Returns the narrower range that follows from this reason, or none if there isn't one.
pub fn deduce(reason: Reason, trials: [Trial], ranges: Ranges) -> Deduction? {
  claim every track: Track, heights: Heights {
    if explains(heights, track, trials) and allows(ranges, heights) { spares(result, heights) }
  }

  claim if result is some(found) { narrows(found.post, found.range, ranges) }

  // On a plan with no mistake, it overlooks nothing.
  claim every track: Track, heights: Heights {
    if result is none
        and is_about(reason, track, trials)
        and explains(heights, track, trials)
        and allows(ranges, heights) {
      is_used_up(reason, trials, ranges)
    }
  }

  // Knowing more never loses a step: a narrower plan has taken this one, or still could.
  claim every narrower: Ranges {
    if result is some(found)
        and is_inside(narrower, ranges)
        and is_used_up(reason, trials, narrower) {
      found.range.spans(range_of(found.post, narrower))
    }
  }

  match reason {
    :met(meeting) => limit_post_met(trials[meeting.trial], meeting.step, ranges)
    :flicked(meeting) => limit_post_left(trials[meeting.trial], meeting.step, ranges)
    :taken(post, by) => skip_taken_height(post, by, ranges)
    :only_place(post, height) => take_spare_height(post, height, ranges)
  }
}

fn limit_post_met(trial: Trial, step: Size, ranges: Ranges) -> Deduction? {
  claim every heights: Heights {
    if clears_exactly(trial.launch, trial.cleared, heights) and allows(ranges, heights) {
      spares(result, heights)
    }
  }

  if step > trial.cleared { return none }
  post = trial.launch.route[step]
  left = energy_left(trial.launch.release, step, ranges)
  if step < trial.cleared {
    at_most(post, left.high, ranges)
  } else {
    at_least(post, left.low + 1, ranges)
  }
}

fn limit_post_left(trial: Trial, step: Size, ranges: Ranges) -> Deduction? {
  claim every heights: Heights {
    if clears_exactly(trial.launch, trial.cleared, heights) and allows(ranges, heights) {
      spares(result, heights)
    }
  }

  :flick(from, push) = trial.launch.release else return none
  if step > trial.cleared { return none }

  // This is how high `from` has to be for the marble to just clear the post that it met.
  needed = ranges.at(trial.launch.route[step]).plus(step + 1 - push)
  if step < trial.cleared {
    at_least(from, needed.low, ranges)
  } else {
    at_most(from, needed.high - 1, ranges)
  }
}

fn skip_taken_height(post: Post, by: Post, ranges: Ranges) -> Deduction? {
  claim every track: Track, heights: Heights {
    if is_stacked(heights, track) and allows(ranges, heights) { spares(result, heights) }
  }

  if post == by or post.lane != by.lane or not ranges.at(by).is_fixed() { return none }
  height = ranges.at(by).low
  if height == ranges.at(post).low { return at_least(post, height + 1, ranges) }
  if height == ranges.at(post).high { return at_most(post, height - 1, ranges) }
  none
}

fn take_spare_height(post: Post, height: Int, ranges: Ranges) -> Deduction? {
  claim every track: Track, heights: Heights {
    if is_stacked(heights, track) and allows(ranges, heights) { spares(result, heights) }
  }

  lane = ranges.lanes[post.lane]
  known = lane[post.column]
  if known.is_fixed() or not known.has(height) or not (1 <= height <= lane.size) { return none }
  for column, range in lane {
    if column != post.column and range.has(height) { return none }
  }

  Deduction { post, range: Range.exactly(height) }
}

fn at_most(post: Post, high: Int, ranges: Ranges) -> Deduction? {
  known = ranges.at(post)
  if not (known.low <= high < known.high) { return none }
  Deduction { post, range: Range { low: known.low, high } }
}

fn at_least(post: Post, low: Int, ranges: Ranges) -> Deduction? {
  known = ranges.at(post)
  if not (known.low < low <= known.high) { return none }
  Deduction { post, range: Range { low, high: known.high } }
}

// Tightens the ranges until nothing more follows.
pub fn settle(track: Track, trials: [Trial], start: Ranges) -> Ranges {
  claim every heights: Heights {
    if explains(heights, track, trials) and allows(start, heights) { allows(result, heights) }
  }

  claim is_inside(result, start)

  // Steps that are taken in any other order get at least as far before they run out.
  claim every plan: Ranges {
    if is_inside(plan, start) and is_dead_end(plan, track, trials) { is_inside(plan, result) }
  }

  reasons = all_reasons(track, trials)
  var ranges = copy start
  loop {
    decreases doubt(ranges)
    invariant every plan: Ranges {
      if is_inside(plan, start) and is_dead_end(plan, track, trials) { is_inside(plan, ranges) }
    }

    spec doubt_before = doubt(ranges)
    var has_changed = false
    for reason in reasons {
      invariant doubt(ranges) <= doubt_before - if has_changed { 1 } else { 0 }

      found = deduce(reason, trials, ranges) else continue
      ranges.set(found.post, found.range)
      has_changed = true
    }

    if not has_changed { return ranges }
  }
}
