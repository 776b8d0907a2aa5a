// The game in progress: which puzzle is open, and what the player has written and chosen.
import extra/undo
import ./level { PuzzleId }
import ./marks { Mark, marked }
import ./ranges { Ranges }
import ./run { Verdict, judge }
import ./setter { set_puzzle }
import ./track { Post }

pub var id = PuzzleId { level: :breakfast, number: 1 }
pub live puzzle = set_puzzle(@id)
pub live track = @puzzle.track

pub var ranges = Ranges.open(@track)
pub var post = Post { lane: 0, column: 0 }

pub var trial_index: Size = 0
pub live trial = @puzzle.trials[@trial_index]
pub live verdicts: List<Verdict> = @puzzle.trials.map(trial => judge(trial, @ranges))

// The side view starts its marble over whenever this changes.
pub var rolls = 0

var history = undo.History<Ranges>.new()
pub live can_undo = @history.can_undo()
pub live can_redo = @history.can_redo()

pub fn choose_post(chosen: Post) {
  if @track.has(chosen) { @post = chosen }
}

pub fn choose_trial(index: Size) {
  @trial_index = index
  roll_again()
}

pub fn roll_again() { @rolls += 1 }

// Writes on the chosen post.
pub fn write(mark: Mark) {
  var next = copy @ranges
  next.set(@post, marked(next.at(@post), mark, @track.size))
  change_plan(next)
}

pub fn start_over() { change_plan(Ranges.open(@track)) }

pub fn step_back() { @history.undo(edit @ranges) }

pub fn step_forward() { @history.redo(edit @ranges) }

fn change_plan(next: Ranges) {
  if next == @ranges { return }
  @history.record(@ranges)
  @ranges = next
}
