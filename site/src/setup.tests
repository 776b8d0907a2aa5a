import ./level { PuzzleId }
import ./names { switch_name }
import ./samples { first_switch, last_switch, post, small_heights, small_track }
import ./setter { set_puzzle }

test "drops go from 2 to two more than a lane's length, and flicks come with Tea" {
  level = each(Level.all)
  track = set_puzzle(PuzzleId { level, number: 1 }).track
  numbers: List<Size> = [0, 1, 2, 3, 4, 5, 6, 7, 8, 9]
  (first, last) = (post("B1"), post("B{level.size}"))
  expect numbers.filter(energy => is_offered(:drop(last, energy), level, track))
    == numbers[2..level.size + 3]
  pushes: List<Size> = if level is :breakfast | :lunch { [] } else { [1, 2] }
  expect numbers.filter(push => is_offered(:flick(first, push), level, track)) == pushes
  expect not numbers.any(push => is_offered(:flick(last, push), level, track))
  expect not is_offered(:drop(post(each("E1", "A7")), 3), level, track)
}

fn listed(release: Release) -> Text {
  entry = Setup { release, crossed: [last_switch, first_switch] }.entry(small_track, small_heights)
  entry.launch.crossed.map(switch => switch_name(switch, small_track)).join(" ")
}

test "an entry lists only the crossed switches that its marble reached, in the track's order" {
  expect listed(:drop(post("A1"), 2)) == ""   // A1 stops it.
  expect listed(:drop(post("A1"), 3)) == "P"  // B3 stops it.
  expect listed(:drop(post("B1"), 6)) == "P Q"
  expect listed(:drop(post("A2"), 6)) == "Q"   // It starts after P.
  expect listed(:flick(post("B1"), 1)) == "P"  // A2 stops it.
}

fn every_setup(level: Level, track: Track) -> List<Setup> {
  var settings: List<List<Switch>> = [[]]
  for switch in track.switches { settings = settings + settings.map(it => [switch] + it) }
  var setups = List<Setup>()
  for place in track.posts() {
    for amount in 0..=9 {
      for release in [Release.drop(place, amount), :flick(place, amount)] {
        if not is_offered(release, level, track) { continue }
        setups.append(settings.map(crossed => Setup { release, crossed }))
      }
    }
  }

  setups
}

test "every marble's entry says how it ended and no more, and is the same when it's read back" {
  set_time_limit(120s)
  level = each(Level.all)
  puzzle = set_puzzle(PuzzleId { level, number: each(1, 2) })
  (track, heights) = (puzzle.track, puzzle.answer)
  other = set_puzzle(PuzzleId { level, number: 3 }).answer
  for setup in every_setup(level, track) {
    (whole, entry) = (Trial(setup.launch(track), heights), setup.entry(track, heights))
    expect entry.cleared == whole.cleared and entry.posts_met() == whole.posts_met()
    expect Setup.of(entry.launch).entry(track, heights) == entry
    expect (setup.entry(track, other) == entry) == (whole.launch.roll(other) == whole.cleared)
  }
}
