// What flicked marbles say about pairs of posts.
import ./clues { Clues, is_fitting_track }
import ./ranges { Range, Ranges, allows, is_inside, is_valid_plan }
import ./track { Heights, Post, Track, height_of }

// `post` is at most `gap` higher than `other`. The gap may be negative.
pub data Tie { post: Post, other: Post, gap: Int }

pub fn Tie.could_break(self, ranges: Ranges) -> Bool {
  ranges.at(@post).high > ranges.at(@other).low + @gap
}

pub spec fn are_kept(ties: [Tie], heights: Heights) -> Bool {
  every tie in ties {
    height_of(tie.post, heights) <= height_of(tie.other, heights) + tie.gap
  }
}

pub spec fn are_on(ties: [Tie], track: Track) -> Bool {
  every tie in ties { track.has(tie.post) and track.has(tie.other) }
}

pub fn ties_of(clues: Clues) -> List<Tie> {
  claim are_on(result, clues.track)
  claim every heights: Heights {
    if is_fitting_track(heights, clues) { are_kept(result, heights) }
  }

  var ties = List<Tie>()
  for trial in clues.trials {
    :flick(from, push) = trial.launch.release else continue
    for step, post in trial.posts_met() {
      tie = if step < trial.cleared {
        Tie { post, other: from, gap: push - step - 1 }
      } else {
        Tie { post: from, other: post, gap: step - push }
      }

      if not ties.has(tie) { ties.push(tie) }
    }
  }

  ties
}

// Narrows the ranges of the two posts by each tie in turn. Returns none if one can't be kept.
pub fn tied(take ranges: Ranges, ties: [Tie]) -> Ranges? {
  claim if result is some(narrower) { is_inside(narrower, old ranges) }
  claim every heights: Heights {
    if allows(old ranges, heights) and are_kept(ties, heights) {
      result is some(narrower) and allows(narrower, heights)
    }
  }

  for tie in ties {
    (range, other) = (copy ranges.at(tie.post), copy ranges.at(tie.other))
    (high, low) = (other.high + tie.gap, range.low - tie.gap)
    if high < range.low { return none }
    if high < range.high { ranges.set(tie.post, Range { ..range, high }) }
    if low > other.low { ranges.set(tie.other, Range { ..other, low }) }
  }

  ranges
}
