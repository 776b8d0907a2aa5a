// Chooses the next hint in Roll your own, from the player's marbles alone.
import ./clues { Clues }
import ./dead_end { is_dead_end }
import ./deduce { Meeting }
import ./hints { Hint, is_step, next_step }
import ./marks { is_plan_of }
import ./ranges { Ranges, allows }
import ./standing { ShutOut, first_shut_out, has_room_for_all, is_first_shut_out }
import ./track { Heights, Post, height_of }

// What the Hint button offers to do. The other mode only ever offers a change.
pub type Offer = erase(ShutOut) | change(Hint) | drop(before: Post, energy: Size)

pub fn Offer.post(self) -> Post {
  match self {
    :erase(found) => found.post
    :change(hint) => hint.post
    :drop(before, _) => before
  }
}

// Returns none if the plan is the only fitting track.
pub fn next_offer(clues: Clues, plan: Ranges) -> Offer? {
  require is_plan_of(plan, clues.track)

  // A range that shuts out a fitting track comes before anything else.
  claim (result is some(:erase(_))) == not has_room_for_all(plan, clues)
  claim if result is some(:erase(found)) { is_first_shut_out(found, clues, plan) }

  // A step narrows a range, and shuts out no fitting track.
  claim if result is some(:change(hint)) {
    is_step(hint, clues, plan) and every heights: Heights {
      if clues.admit(heights) { hint.range.has(height_of(hint.post, heights)) }
    }
  }

  // A marble is offered only once the steps have run out. It meets its post with at least the
  // bottom of that range left, and less than the top, so either ending cuts some of the range off.
  claim if result is some(:drop(post, energy)) {
    clues.track.has(post)
      and 2 <= energy <= clues.track.size
      and plan.at(post).low <= energy - 1 < plan.at(post).high
      and every heights: Heights {
        if clues.admit(heights) { is_dead_end(plan, clues.track, clues.trials) }
      }
  }

  claim (result is none) == (plan.is_full() and has_room_for_all(plan, clues))

  if first_shut_out(clues, plan) is some(found) { return Offer.erase(found) }
  if next_step(clues, plan) is some(hint) { return Offer.change(hint) }
  post = try clues.track.posts().first_where(it => not plan.at(it).is_fixed())
  range = plan.at(post)
  Offer.drop(post, (range.low + range.high) / 2 + 1)
}
