// A slow model of fitting tracks, which tries every order of every lane. It shares nothing with the
// search.
import random { Rng }
import ./clues { Clues }
import ./puzzle { Puzzle }
import ./ranges { Range, Ranges }
import ./track { Heights, Post }
import ./trial { Launch, Release, Trial }

pub fn fitting_tracks(clues: Clues) -> List<Heights> {
  orders = orders_of(clues.track.size)
  var tracks = [Heights { lanes: [] }].list()
  for lane in 0..clues.track.lanes {
    // A marble can be rolled as soon as there are heights for all the lanes on its route.
    due = clues.trials.filter(trial => last_lane(trial.launch) == lane)
    var longer = List<Heights>()
    for track in tracks {
      for order in orders {
        heights = Heights { lanes: track.lanes + [order] }
        if due.all(trial => trial.launch.roll(heights) == trial.cleared) { longer.push(heights) }
      }
    }

    tracks = longer
  }

  tracks
}

fn last_lane(launch: Launch) -> Int {
  (launch.route + [launch.release.post()]).map(post => post.lane).max() else panic("it has a route")
}

pub fn orders_of(size: Int) -> List<List<Int>> {
  if size == 0 { return [List<Int>()] }
  var orders = List<List<Int>>()
  for shorter in orders_of(size - 1) {
    for place in 0..size {
      var order = copy shorter
      order.insert(place, size)
      orders.push(order)
    }
  }

  orders
}

// Most of these marbles are flicked, since those leave the most that the steps can't show.
pub fn any_trials(puzzle: Puzzle, count: Int, edit rng: Rng) -> List<Trial> {
  (track, size) = (puzzle.track, puzzle.track.size)
  var trials = List<Trial>()
  for _ in 0..count {
    lane = rng.below(track.lanes)
    release: Release = if rng.chance(0.8) {
      :flick(Post { lane, column: rng.below(size - 1) }, rng.between(1, 2))
    } else {
      :drop(Post { lane, column: rng.below(size) }, rng.between(2, size + 2))
    }

    crossed = track.switches.filter(_ => rng.chance(0.5))
    trials.push(Trial(Launch(track, release, crossed), puzzle.answer))
  }

  trials
}

pub fn plan_of(heights: Heights) -> Ranges {
  Ranges { lanes: heights.lanes.map(lane => lane.map(Range.exactly)) }
}
