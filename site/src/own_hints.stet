// Chooses the next hint in Roll your own, from the player's marbles alone.
import ./clues { Clues, is_fitting_track }
import ./dead_end { is_about, is_dead_end, is_used_up }
import ./deduce { Meeting, Reason, narrows }
import ./hints { Hint, is_step, next_step }
import ./marks { is_plan_of }
import ./ranges { Range, Ranges, allows }
import ./search { Search }
import ./standing { ShutOut, first_shut_out, has_room_for_all, is_first_shut_out }
import ./track { Heights, Post, height_of }

// Returns none if the plan is the only fitting track.
pub fn next_own_hint(clues: Clues, plan: Ranges) -> Hint? {
  require is_plan_of(plan, clues.track)

  claim terminates

  // A range that shuts out a fitting track comes before anything else.
  claim (result is some(:erase(_, _))) == not has_room_for_all(plan, clues)
  claim if result is some(:erase(post, fault)) {
    fault is :shuts_out(height) and is_first_shut_out(ShutOut { post, height }, clues, plan)
  }

  // A step narrows a range, and shuts out no fitting track.
  claim if result is some(:step(step)) {
    is_step(step, clues, plan) and every heights: Heights {
      if is_fitting_track(heights, clues) { step.range.has(height_of(step.post, heights)) }
    }
  }

  // So does a limit, which moves just one end, and comes only once the steps have run out.
  claim if result is some(:limit(post, range)) {
    clues.track.has(post)
      and narrows(post, range, plan)
      and (range.low == plan.at(post).low or range.high == plan.at(post).high)
      and every heights: Heights {
        if is_fitting_track(heights, clues) {
          range.has(height_of(post, heights)) and is_dead_end(plan, clues.track, clues.trials)
        }
      }
  }

  // A marble is offered only once the steps have run out. It meets its post with at least the
  // bottom of that range left, and less than the top, so either ending cuts some of the range off.
  claim if result is some(:drop(post, energy)) {
    clues.track.has(post)
      and 2 <= energy <= clues.track.size
      and plan.at(post).low <= energy - 1 < plan.at(post).high
      and every heights: Heights {
        if is_fitting_track(heights, clues) { is_dead_end(plan, clues.track, clues.trials) }
      }
  }

  // So it's never wasted on a repeat.
  claim every heights: Heights {
    if result is some(:drop(post, energy)) and is_fitting_track(heights, clues) {
      every trial in clues.trials { trial.launch.release != :drop(post, energy) }
    }
  }

  // Nor on a result that's certain: it gets over on some fitting track, and not on some other.
  claim if result is some(:drop(post, energy)) {
    (any heights: Heights {
      is_fitting_track(heights, clues) and height_of(post, heights) <= energy - 1
    })
      and any heights: Heights {
        is_fitting_track(heights, clues) and height_of(post, heights) > energy - 1
      }
  }

  claim (result is none) == (plan.is_full() and has_room_for_all(plan, clues))

  if first_shut_out(clues, plan) is some(found) {
    return Hint.erase(found.post, :shuts_out(found.height))
  }

  if next_step(clues, plan) is some(step) { return Hint.step(step) }
  post = try plan.open_posts().first()
  range = plan.at(post)
  energy = (range.low + range.high) / 2 + 1
  (over, stopped) = (Range { ..range, high: energy - 1 }, Range { ..range, low: energy })
  search = Search(clues)
  if not search.could_be_in(post, over) { return Hint.limit(post, stopped) }
  if not search.could_be_in(post, stopped) { return Hint.limit(post, over) }

  // If it had been rolled, the post that it met first would give a step.
  prove every index, trial in clues.trials {
    if trial.launch.release == :drop(post, energy) {
      spec first = Reason.met(Meeting { trial: index, step: 0 })
      is_about(first, clues.track, clues.trials) and not is_used_up(first, clues.trials, plan)
    }
  }

  Hint.drop(post, energy)
}
