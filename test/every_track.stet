// Sets all 49,995 tracks, and checks that each has one answer, no trial to spare and a name for
// every marble, and that none has changed. `stet test --scripts` runs it.
import codec
import parallel
import sha256
import /site/src/level { Level, PuzzleId, last_number }
import /site/src/marble { Marble }
import /site/src/names { post_name }
import /site/src/puzzle { Puzzle }
import /site/src/setter { set_puzzle }
import /site/src/track { Post, Switch }
import /site/src/trial { Trial }

// Saved plans and shared addresses name a track only by its number. If one of these changes, so
// have people's tracks.
table published(level: Level) -> Str {
  :breakfast => "b4a8c3141c2f1af4"
  :lunch     => "fa491a2d25484278"
  :tea       => "5c7a1f4b86e4a06f"
  :dinner    => "8207ba6555694158"
  :feast     => "09077c4bdcdb367b"
}

type Flaw = too_many_trials(PuzzleId) | spare_trial(PuzzleId)

fn main() -> u8 {
  var has_changed = false
  for level in Level.all {
    found = fingerprint(level) catch flaw {
      Log.line("{flaw}")
      return 1
    }

    is_same = found == published(level)
    Console.print("{level.title} {found}: {if is_same { "unchanged" } else { "CHANGED" }}")
    if not is_same { has_changed = true }
  }

  if has_changed { 1 } else { 0 }
}

// Checks a level's tracks, and returns a hash of all that a player could see of them.
fn fingerprint(level: Level) -> Text {
  tracks = parallel.filled_by(last_number, index => described(checked(PuzzleId {
    level,
    number: index + 1,
  })))

  codec.hex(sha256.sha256(tracks.join("\n\n"))[..8])
}

fn checked(id: PuzzleId) -> Puzzle {
  puzzle = set_puzzle(id)
  if puzzle.trials.size > Marble.all.size { fail Flaw.too_many_trials(id) }
  for index in 0..puzzle.trials.size {
    var others = copy puzzle.trials
    _ = others.remove(index)
    if Puzzle.of(puzzle.track, others) is not none { fail Flaw.spare_trial(id) }
  }

  puzzle
}

fn described(puzzle: Puzzle) -> Text {
  heights = puzzle.answer.lanes.map(lane => lane.map(height => "{height}").join(" ")).join(" / ")
  trials = puzzle.trials.map(trial_text).join("\n")
  "{heights}\nswitches {switches_text(puzzle.track.switches)}\n{trials}"
}

fn trial_text(trial: Trial) -> Text {
  release = match trial.launch.release {
    :drop(before, energy) => "drop {post_name(before)} {energy}"
    :flick(from, push) => "flick {post_name(from)} +{push}"
  }

  route = trial.launch.route.map(post_name).join(" ")
  "{release} [{switches_text(trial.launch.crossed)}] clears {trial.cleared} of {route}"
}

// A switch is given by the post that comes before it in its upper lane.
fn switches_text(switches: [Switch]) -> Text {
  switches.map(switch => post_name(Post { lane: switch.lane, column: switch.column })).join(" ")
}
