// Judges a plan in Roll your own, by the marbles alone. A lucky guess counts for nothing.
import ./clues { Clues, is_fitting_track }
import ./marks { is_plan_of }
import ./puzzle { is_explanation }
import ./ranges { Ranges, allows, range_of }
import ./search { Search }
import ./track { Heights, Post, height_of }

// A height that a post has on some fitting track, but that its range on the plan shuts out.
pub data ShutOut { post: Post, height: Int }

pub spec fn is_shut_out(post: Post, height: Int, clues: Clues, plan: Ranges) -> Bool {
  clues.track.has(post) and not range_of(post, plan).has(height) and any heights: Heights {
    is_fitting_track(heights, clues) and height_of(post, heights) == height
  }
}

pub spec fn has_room_for_all(plan: Ranges, clues: Clues) -> Bool {
  every heights: Heights {
    if is_fitting_track(heights, clues) { allows(plan, heights) }
  }
}

// It's the first such post, lane by lane, and its lowest such height.
pub spec fn is_first_shut_out(found: ShutOut, clues: Clues, plan: Ranges) -> Bool {
  is_shut_out(found.post, found.height, clues, plan) and every post: Post, height: Int {
    if is_shut_out(post, height, clues, plan) {
      (found.post.lane, found.post.column, found.height) <= (post.lane, post.column, height)
    }
  }
}

spec fn is_clear_before(lane: Int, column: Int, from: Int, clues: Clues, plan: Ranges) -> Bool {
  every post: Post, height: Int {
    if is_shut_out(post, height, clues, plan) {
      (lane, column, from) <= (post.lane, post.column, height)
    }
  }
}

pub fn first_shut_out(clues: Clues, plan: Ranges) -> ShutOut? {
  require is_plan_of(plan, clues.track)
  claim (result is none) == has_room_for_all(plan, clues)
  claim if result is some(found) { is_first_shut_out(found, clues, plan) }

  search = Search(clues)
  for lane, ranges in plan.lanes {
    invariant is_clear_before(lane, 0, 1, clues, plan)

    for column, range in ranges {
      invariant is_clear_before(lane, column, 1, clues, plan)

      post = Post { lane, column }
      for height in 1..=clues.track.size {
        invariant is_clear_before(lane, column, height, clues, plan)

        if not range.has(height) and search.could_be(post, height) {
          return ShutOut { post, height }
        }
      }
    }
  }

  prove every heights: Heights {
    if is_fitting_track(heights, clues) {
      every lane in 0..clues.track.lanes {
        every column in 0..clues.track.size {
          not is_shut_out(Post { lane, column }, heights.lanes[lane][column], clues, plan)
            and height_of(Post { lane, column }, heights) == heights.lanes[lane][column]
        }
      }
    }
  }

  none
}

pub type Standing = unfinished | one_of_several | solved

pub fn standing_of(plan: Ranges, clues: Clues) -> Standing {
  require is_plan_of(plan, clues.track)

  // Only a full plan that's a fitting track gets anywhere, and it's solved if there's no other.
  spec is_fitting = plan.is_full()
    and any heights: Heights { allows(plan, heights) and is_fitting_track(heights, clues) }
  claim (result == :unfinished) == not is_fitting
  claim (result == :solved) == (is_fitting and has_room_for_all(plan, clues))

  // So whatever the real heights are, a solved plan has them.
  claim every real: Heights {
    if result == :solved and is_fitting_track(real, clues) { plan.heights() == real }
  }

  heights = plan.heights() else return :unfinished
  if not is_explanation(heights, clues.track, clues.trials) { return :unfinished }
  if first_shut_out(clues, plan) is none { :solved } else { :one_of_several }
}
