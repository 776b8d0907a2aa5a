// A puzzle is a track and some trials that only one set of heights can explain.
import ./clues { Clues }
import ./dead_end { is_dead_end }
import ./deduce { settle }
import ./ranges { Ranges, allows, is_valid_plan }
import ./track { Heights, Track, height_of }
import ./trial { Trial, explains, stays_on }

pub type Puzzle {
  pub readonly track: Track,
  pub readonly trials: List<Trial>,
  pub readonly answer: Heights,
}
  claim @track.size > 0
  // Every marble keeps to this track, so each post on its route has a real height.
  claim every trial in @trials { stays_on(trial.launch, @track) }
  claim every trial in @trials {
    every post in trial.launch.route { 1 <= height_of(post, @answer) <= @track.size }
  }
  // The answer uses each height once in each lane, and every marble rolls on it as was recorded.
  claim explains(@answer, @track, @trials)
  // Nobody can find other heights that would do as well.
  claim every other: Heights {
    if explains(other, @track, @trials) { other == @answer }
  }
  // Nobody has to guess, since the reasoning doesn't run out until the plan is full.
  claim every plan: Ranges {
    if is_valid_plan(plan, @track) and is_dead_end(plan, @track, @trials) { plan.is_full() }
  }

// Solves the trials from nothing. Returns none if that doesn't fix every height, or if one of them
// is from another track.
pub fn Puzzle.of(track: Track, trials: List<Trial>) -> Puzzle? {
  require track.size > 0
  claim if result is some(puzzle) { puzzle.track == track and puzzle.trials == trials }

  if not trials.all(trial => trial.launch.is_on(track)) { return none }
  answer = try settle(track, trials, Ranges.open(track)).heights()
  if not is_explanation(answer, track, trials) { return none }
  Puzzle { track, trials, answer }
}

pub fn Puzzle.clues(self) -> Clues { Clues(@track, @trials) }

// The player's heights are judged by the rules, and not by comparing them with the answer.
pub fn Puzzle.is_solved_by(self, heights: Heights) -> Bool {
  claim result == (heights == @answer)

  is_explanation(heights, @track, @trials)
}

pub fn Puzzle.is_solved_on(self, plan: Ranges) -> Bool {
  claim if result { plan.is_full() and allows(plan, @answer) }
  claim if plan.is_full() and allows(plan, @answer) { result }

  heights = plan.heights() else return false
  @is_solved_by(heights)
}

pub fn is_explanation(heights: Heights, track: Track, trials: [Trial]) -> Bool {
  claim result == explains(heights, track, trials)

  heights.keep_lane_rule(track) and trials.all(trial => trial.launch.roll(heights) == trial.cleared)
}
