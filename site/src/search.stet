// Finds which heights a post has on some fitting track. Unlike the steps of the reasoning, this
// misses nothing that the marbles show.
import ./clues { Clues }
import ./deduce { settle }
import ./orders { all_orders, drawn_in, has_room }
import ./puzzle { is_explanation }
import ./ranges { Range, Ranges, allows, fits, is_inside }
import ./ties { Tie, are_kept, are_on, tied, ties_of }
import ./track { Heights, Post, height_of }

// What's worked out once, for any number of questions about the same clues. `known` has room for
// every fitting track, and `orders` has those that each lane could still be in.
pub type Search {
  pub readonly clues: Clues,
  ties: List<Tie>,
  known: Ranges,
  orders: List<List<List<Int>>>,
}

pub fn Search.new(clues: Clues) -> Search {
  claim result.clues == clues

  ties = ties_of(clues)
  known = settle(clues.track, clues.trials, Ranges.open(clues.track))
  every_order = all_orders(clues.track.size)
  var orders = List<List<List<Int>>>()
  for lane, ranges in known.lanes {
    inside = ties.filter(tie => tie.post.lane == lane and tie.other.lane == lane)
    orders.push(every_order.filter(order => has_room(ranges, order) and keeps(order, inside)))
  }

  Search { clues, ties, known, orders }
}

fn keeps(order: [Int], ties: [Tie]) -> Bool {
  ties.all(tie => order[tie.post.column] <= order[tie.other.column] + tie.gap)
}

pub fn Search.could_be(self, post: Post, height: Int) -> Bool {
  require @clues.track.has(post)
  claim result
    == any heights: Heights { @clues.admit(heights) and height_of(post, heights) == height }

  var dead_ends = Map<Post, Int>()
  @known.at(post).has(height) and @suppose(post, height, @known, edit dead_ends) is not none
}

// Looks within the ranges for a fitting track on which the post has this height.
fn Search.suppose(
  self,
  post: Post,
  height: Int,
  ranges: Ranges,
  edit dead_ends: Map<Post, Int>,
) -> Heights? {
  var supposed = copy ranges
  supposed.set(post, Range.exactly(height))
  narrower = try @tightened(supposed, ranges)
  next = @post_to_guess(narrower, dead_ends) else {
    heights = try narrower.heights()
    return if is_explanation(heights, @clues.track, @clues.trials) { heights } else { none }
  }

  for guess in narrower.at(next).low..=narrower.at(next).high {
    if @suppose(next, guess, narrower, edit dead_ends) is some(heights) { return heights }
  }

  dead_ends.get_or_insert(next, 0) += 1
  none
}

// Any open post would give the same answers, but a contradiction in two lanes would be found again
// for every way of filling in the others. So this takes one that's still tied to another lane, and
// of those, the one that has been a dead end most often.
fn Search.post_to_guess(self, ranges: Ranges, dead_ends: Map<Post, Int>) -> Post? {
  at_risk = @ties.filter(tie => tie.post.lane != tie.other.lane and tie.could_break(ranges))
  @clues.track.posts().filter(post => not ranges.at(post).is_fixed()).max_by(post => {
    count = at_risk.count(tie => tie.post == post or tie.other == post)
    (count > 0, dead_ends.get(post) else 0, count)
  })
}

// Narrows the ranges by the ties and the lanes' orders until nothing changes. Returns none if that
// leaves no room. A lane that's still as it was in `checked` isn't looked at again.
fn Search.tightened(self, take ranges: Ranges, take checked: Ranges) -> Ranges? {
  loop {
    ranges = try tied(ranges, @ties)
    if ranges == checked { return ranges }
    for lane, orders in @orders {
      if ranges.lanes[lane] != checked.lanes[lane] {
        ranges.lanes[lane] = try drawn_in(ranges.lanes[lane], orders)
      }
    }

    checked = ranges
  }
}
