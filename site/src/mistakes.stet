// Finds a plan's mistakes, for Check. It's given only the clues, so in Roll your own it can't give
// the real heights away. With the child's notebook, those are the only fitting track.
import ./clues { Clues, is_fitting_track }
import ./marks { is_plan_of }
import ./puzzle { Puzzle }
import ./ranges { Ranges, allows, range_of }
import ./search { Search }
import ./track { Heights, Post, height_of }

// All that Check tells the player. A plan is `impossible` if no one post has a mistake, but its
// ranges can't all be right together.
pub type Finding = blank_plan | mistakes(count: Size) | impossible

spec fn is_wrong_on(heights: Heights, post: Post, plan: Ranges) -> Bool {
  not range_of(post, plan).has(height_of(post, heights))
}

// The post's range can't be right, whichever fitting track is the real one.
spec fn has_mistake(post: Post, clues: Clues, plan: Ranges) -> Bool {
  every heights: Heights {
    if is_fitting_track(heights, clues) { is_wrong_on(heights, post, plan) }
  }
}

spec fn could_all_be_right(plan: Ranges, clues: Clues) -> Bool {
  any heights: Heights { is_fitting_track(heights, clues) and allows(plan, heights) }
}

pub fn check_plan(clues: Clues, plan: Ranges) -> Finding {
  require is_plan_of(plan, clues.track)

  claim terminates
  claim (result == :blank_plan) == every lane in plan.lanes {
    every range in lane { range.is_blank(clues.track.size) }
  }

  claim if result is :mistakes(count) {
    count == clues.track.posts().count(post => has_mistake(post, clues, plan))
  }

  // The player is never sent looking for more mistakes than the plan really has.
  claim every real: Heights {
    if result is :mistakes(count) and is_fitting_track(real, clues) {
      count <= clues.track.posts().count(post => is_wrong_on(real, post, plan))
    }
  }

  // Nor are they told that all is well, unless the whole plan could be right.
  claim if result == :mistakes(0) { could_all_be_right(plan, clues) }
  claim if result == :impossible {
    not could_all_be_right(plan, clues)
      and clues.track.posts().count(post => has_mistake(post, clues, plan)) == 0
  }

  if plan == Ranges.open(clues.track) { return :blank_plan }
  search = Search(clues)
  count = clues.track.posts().count(post => not could_be_right(post, plan, search))
  if count == 0 and not search.has_track_within(plan) { :impossible } else { :mistakes(count) }
}

fn could_be_right(post: Post, plan: Ranges, search: Search) -> Bool {
  require is_plan_of(plan, search.clues.track) and search.clues.track.has(post)
  claim result == not has_mistake(post, search.clues, plan)

  search.could_be_in(post, plan.at(post))
}

// With the child's notebook no slip is missed, since a mistake is any range without the real
// height.
pub proof fn finds_every_slip(puzzle: Puzzle, clues: Clues, post: Post, plan: Ranges) {
  require clues.track == puzzle.track and clues.trials == puzzle.trials
  claim has_mistake(post, clues, plan) == is_wrong_on(puzzle.answer, post, plan)
}

pub proof fn blank_post_has_no_mistake(clues: Clues, real: Heights, post: Post, plan: Ranges) {
  require is_fitting_track(real, clues) and clues.track.has(post)
  require range_of(post, plan).is_blank(clues.track.size)
  claim not has_mistake(post, clues, plan)
}

pub fn Finding.sentence(self) -> Text {
  match self {
    :blank_plan => "Nothing to check yet."
    :mistakes(0) => "No mistakes so far."
    :mistakes(1) => "1 post has a mistake."
    :mistakes(count) => "{count} posts have mistakes."
    :impossible => "No one post is to blame, but your plan can't be right as a whole."
  }
}
