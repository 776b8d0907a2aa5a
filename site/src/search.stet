// Finds which heights a post has on some fitting track. Unlike the steps of the reasoning, this
// misses nothing that the marbles show.
import ./clues { Clues, is_fitting_track }
import ./deduce { settle }
import ./marks { is_plan_of }
import ./orders { all_orders, drawn_in, has_room, lies_in }
import ./puzzle { is_explanation }
import ./ranges {
  Range, Ranges, allows, doubt, is_inside, is_valid_plan, narrower_has_less_doubt, range_of,
}
import ./ties { Tie, are_kept, are_on, tied, ties_of }
import ./track { Heights, Post, height_of }

// What's worked out once, for any number of questions about the same clues. `known` has room for
// every fitting track, and `orders` has those that each lane could still be in.
pub type Search {
  pub readonly clues: Clues,
  ties: List<Tie>,
  known: Ranges,
  orders: List<List<List<Int>>>,
}
  claim is_valid_plan(@known, @clues.track) and are_on(@ties, @clues.track)
  claim @orders.size == @clues.track.lanes
  claim every lane in @orders {
    every order in lane { order.size == @clues.track.size }
  }
  claim every heights: Heights {
    if is_fitting_track(heights, @clues) {
      allows(@known, heights)
        and are_kept(@ties, heights)
        and every lane in 0..@orders.size { @orders[lane].has(heights.lanes[lane]) }
    }
  }

pub fn Search.new(clues: Clues) -> Search {
  claim result.clues == clues

  ties = ties_of(clues)
  known = settle(clues.track, clues.trials, Ranges.open(clues.track))
  every_order = all_orders(clues.track.size)
  var orders = List<List<List<Int>>>()
  for lane, ranges in known.lanes {
    inside = ties.filter(tie => tie.post.lane == lane and tie.other.lane == lane)
    orders.push(every_order.filter(order => has_room(ranges, order) and keeps(order, inside)))
  }

  Search { clues, ties, known, orders }
}

fn keeps(order: [Int], ties: [Tie]) -> Bool {
  ties.all(tie => order[tie.post.column] <= order[tie.other.column] + tie.gap)
}

pub fn Search.could_be(self, post: Post, height: Int) -> Bool {
  require @clues.track.has(post)
  claim result == any heights: Heights {
    is_fitting_track(heights, @clues) and height_of(post, heights) == height
  }

  var dead_ends = Map<Post, Int>()
  @known.at(post).has(height) and @suppose(post, height, @known, edit dead_ends) is not none
}

pub fn Search.could_be_in(self, post: Post, range: Range) -> Bool {
  require @clues.track.has(post)
  claim result == any heights: Heights {
    is_fitting_track(heights, @clues) and range.has(height_of(post, heights))
  }

  for height in range.low..=range.high {
    if @could_be(post, height) { return true }
  }

  false
}

// Whether some fitting track is within all of these ranges at once.
pub fn Search.has_track_within(self, ranges: Ranges) -> Bool {
  require is_plan_of(ranges, @clues.track)
  claim result == any heights: Heights {
    is_fitting_track(heights, @clues) and allows(ranges, heights)
  }

  var dead_ends = Map<Post, Int>()
  @track_within(ranges, @known, edit dead_ends) is not none
}

// Looks within the ranges for a fitting track on which the post has this height.
fn Search.suppose(
  self,
  post: Post,
  height: Int,
  ranges: Ranges,
  edit dead_ends: Map<Post, Int>,
) -> Heights? {
  proved require is_valid_plan(ranges, @clues.track) and @clues.track.has(post)
  proved require range_of(post, ranges).has(height)
  decreases (doubt(ranges) - (range_of(post, ranges).high - range_of(post, ranges).low), 1)
  claim if result is some(found) {
    is_fitting_track(found, @clues) and allows(ranges, found) and height_of(post, found) == height
  }

  claim every heights: Heights {
    if is_fitting_track(heights, @clues)
        and allows(ranges, heights)
        and height_of(post, heights) == height {
      result is not none
    }
  }

  var supposed = copy ranges
  supposed.set(post, Range.exactly(height))
  @track_within(supposed, ranges, edit dead_ends)
}

// Looks within the ranges for a fitting track. `checked` is as for `tightened`.
fn Search.track_within(
  self,
  ranges: Ranges,
  checked: Ranges,
  edit dead_ends: Map<Post, Int>,
) -> Heights? {
  proved require is_valid_plan(ranges, @clues.track)
  decreases (doubt(ranges), 0)
  claim if result is some(found) { is_fitting_track(found, @clues) and allows(ranges, found) }
  claim every heights: Heights {
    if is_fitting_track(heights, @clues) and allows(ranges, heights) { result is not none }
  }

  narrower = try @tightened(ranges, checked)
  next = @post_to_guess(narrower, dead_ends) else {
    heights = try narrower.heights()
    return if is_explanation(heights, @clues.track, @clues.trials) { heights } else { none }
  }

  proof narrower_has_less_doubt(narrower, ranges)
  range = narrower.at(next)
  for guess in range.low..range.high + 1 {
    invariant every heights: Heights {
      if is_fitting_track(heights, @clues) and allows(narrower, heights) {
        height_of(next, heights) >= guess
      }
    }

    if @suppose(next, guess, narrower, edit dead_ends) is some(heights) { return heights }
  }

  dead_ends.get_or_insert(next, 0) += 1
  none
}

// Any open post would give the same answers, but a contradiction in two lanes would be found again
// for every way of filling in the others. So this takes one that's still tied to another lane, and
// of those, the one that has been a dead end most often.
fn Search.post_to_guess(self, ranges: Ranges, dead_ends: Map<Post, Int>) -> Post? {
  proved require is_valid_plan(ranges, @clues.track)
  claim if result is some(post) {
    @clues.track.has(post) and not range_of(post, ranges).is_fixed()
  } else {
    ranges.is_full()
  }

  at_risk = @ties.filter(tie => tie.post.lane != tie.other.lane and tie.could_break(ranges))
  ranges.open_posts().max_by(post => {
    count = at_risk.count(tie => tie.post == post or tie.other == post)
    (count > 0, dead_ends.get(post) else 0, count)
  })
}

// Narrows the ranges by the ties and the lanes' orders until nothing changes. Returns none if that
// leaves no room. A lane that's still as it was in `checked` isn't looked at again.
fn Search.tightened(self, take ranges: Ranges, take checked: Ranges) -> Ranges? {
  proved require is_valid_plan(ranges, @clues.track)
  claim if result is some(narrower) { is_inside(narrower, old ranges) }
  claim every heights: Heights {
    if is_fitting_track(heights, @clues) and allows(old ranges, heights) {
      result is some(narrower) and allows(narrower, heights)
    }
  }

  loop {
    decreases (doubt(ranges), if ranges == checked { 0 } else { 1 })
    invariant is_inside(ranges, old ranges) and is_valid_plan(ranges, @clues.track)
    invariant every heights: Heights {
      if is_fitting_track(heights, @clues) and allows(old ranges, heights) {
        allows(ranges, heights)
      }
    }

    spec before = ranges
    ranges = try tied(ranges, @ties)
    if ranges == checked { return ranges }
    spec after_ties = ranges
    for lane, orders in @orders {
      invariant is_inside(ranges, after_ties) and is_valid_plan(ranges, @clues.track)
      invariant every heights: Heights {
        if is_fitting_track(heights, @clues) and allows(old ranges, heights) {
          allows(ranges, heights)
        }
      }

      prove every heights: Heights {
        if is_fitting_track(heights, @clues) and allows(ranges, heights) {
          orders.has(heights.lanes[lane]) and lies_in(heights.lanes[lane], ranges.lanes[lane])
        }
      }

      if ranges.lanes[lane] != checked.lanes[lane] {
        ranges.lanes[lane] = try drawn_in(ranges.lanes[lane], orders)
      }
    }

    proof narrower_has_less_doubt(after_ties, before)
    proof narrower_has_less_doubt(ranges, after_ties)
    checked = ranges
  }
}
