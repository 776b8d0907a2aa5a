// A puzzle is a track and some trials that only one set of heights can explain.
import ./deduce { settle }
import ./ranges { Ranges, allows }
import ./track { Heights, Track }
import ./trial { Trial, explains }

pub type Puzzle {
  pub readonly track: Track,
  pub readonly trials: List<Trial>,
  pub readonly answer: Heights,
}
  // The answer uses each height once in each lane, and every marble rolls on it as was recorded.
  claim explains(@answer, @track, @trials)
  // Nobody can find other heights that would do as well.
  claim every other: Heights {
    if explains(other, @track, @trials) { other == @answer }
  }

// Solves the trials from nothing, and returns none if that doesn't fix every height.
pub fn Puzzle.of(track: Track, trials: List<Trial>) -> Puzzle? {
  require track.size > 0

  answer = try settle(track, trials, Ranges.open(track)).heights()
  if not is_explanation(answer, track, trials) { return none }
  Puzzle { track, trials, answer }
}

// The player's heights are judged by the rules, and not by comparing them with the answer.
pub fn Puzzle.is_solved_by(self, heights: Heights) -> Bool {
  claim result == (heights == @answer)

  is_explanation(heights, @track, @trials)
}

pub fn Puzzle.is_solved_on(self, plan: Ranges) -> Bool {
  claim if result { plan.is_full() and allows(plan, @answer) }
  claim if plan.is_full() and allows(plan, @answer) { result }

  heights = plan.heights() else return false
  @is_solved_by(heights)
}

fn is_explanation(heights: Heights, track: Track, trials: [Trial]) -> Bool {
  claim result == explains(heights, track, trials)

  heights.suit(track) and trials.all(trial => trial.launch.roll(heights) == trial.cleared)
}
