// The setter builds a track, and rolls marbles down it until every height is fixed. It only
// proposes: `Puzzle.of` decides whether the trials are enough.
import random { Rng }
import ./deduce { settle }
import ./level { Level, PuzzleId }
import ./puzzle { Puzzle }
import ./ranges { Ranges }
import ./track { Heights, Post, Switch, Track }
import ./trial { Launch, Release, Trial, headroom }

// The setter rolls this many marbles for each one that it keeps.
const marbles_tried = 40

pub fn set_puzzle(id: PuzzleId) -> Puzzle {
  claim result.track.lanes == id.level.lanes and result.track.size == id.level.size

  var rng = stream_for(id)
  track = lay_track(id.level, edit rng)
  heights = stack_cans(track, edit rng)
  trials = without_spares(track, choose_trials(id.level, track, heights, edit rng))
  Puzzle.of(track, in_reading_order(trials)) else panic("the chosen trials fix every height")
}

// The puzzle's lanes and switches, which are much quicker to find than its trials.
pub fn track_of(id: PuzzleId) -> Track {
  var rng = stream_for(id)
  lay_track(id.level, edit rng)
}

fn stream_for(id: PuzzleId) -> Rng { random.stream(id.number, Int(id.level)) }

// The switches are staggered like bricks, so that no lane meets two in one gap.
fn lay_track(level: Level, edit rng: Rng) -> Track {
  claim never panics

  var switches = List<Switch>()
  stagger = rng.below(2)
  for column in 0..level.size - 1 {
    for lane in 0..level.lanes - 1 {
      if (lane + column) % 2 == stagger { switches.push(Switch { lane, column }) }
    }
  }

  Track { lanes: level.lanes, size: level.size, switches }
}

fn stack_cans(track: Track, edit rng: Rng) -> Heights {
  var lanes = List<List<Int>>()
  for _ in 0..track.lanes {
    var lane: List<Int> = List.filled_by(track.size, column => column + 1)
    rng.shuffle(edit lane)
    lanes.push(lane)
  }

  Heights { lanes }
}

// Keeps adding whichever marble tightens the remaining ranges the most. This can't get stuck, since
// a marble that's dropped just short of a post's height, or just enough, always tells something.
fn choose_trials(level: Level, track: Track, heights: Heights, edit rng: Rng) -> List<Trial> {
  var trials = List<Trial>()
  var ranges = Ranges.open(track)
  while doubt(ranges) > 0 {
    var candidates = List<Trial>()
    for _ in 0..marbles_tried {
      candidates.push(Trial(any_launch(level, track, edit rng), heights))
    }

    best = candidates.max_by(trial => merit(trial, track, trials, ranges))
      else panic("some marbles were tried")
    if merit(best, track, trials, ranges) == 0 { continue }
    trials.push(best.tidied(track, heights))
    ranges = settle(track, trials, ranges)
  }

  trials
}

// How many wrong heights the ranges still allow.
fn doubt(ranges: Ranges) -> Int {
  ranges.lanes.sum(lane => lane.sum(range => range.high - range.low))
}

// A marble that rules nothing out has no merit. Of the rest, one that goes further is more fun.
fn merit(trial: Trial, track: Track, earlier: List<Trial>, ranges: Ranges) -> Int {
  ruled_out = doubt(ranges) - doubt(settle(track, earlier + [trial], ranges))
  ruled_out * (1 + min(trial.cleared, 3))
}

fn any_launch(level: Level, track: Track, edit rng: Rng) -> Launch {
  lane = rng.below(track.lanes)
  release: Release = if rng.below(100) < level.flicks {
    :flick(Post { lane, column: rng.below(track.size - 1) }, rng.between(1, headroom))
  } else {
    :drop(Post { lane, column: rng.below(track.size) }, rng.between(2, track.size + headroom))
  }

  var crossed = List<Switch>()
  for switch in track.switches {
    if rng.chance(0.6) { crossed.push(switch) }
  }

  Launch(track, release, crossed)
}

// A later marble often makes an earlier one needless.
fn without_spares(track: Track, take trials: List<Trial>) -> List<Trial> {
  for index in reverse 0..trials.size {
    var others = copy trials
    _ = others.remove(index)
    if doubt(settle(track, others, Ranges.open(track))) == 0 { trials = others }
  }

  trials
}

// Drops come first, since they can be read with no height known, and long runs before short ones.
fn in_reading_order(trials: [Trial]) -> List<Trial> {
  trials.sorted_by(trial => (trial.launch.release is :flick(_, _), -trial.posts_met().size))
}
