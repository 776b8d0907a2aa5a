// The game in progress: which puzzle is open, and what the player has written and chosen.
import router
import storage
import extra/undo
import ./level { Level, PuzzleId }
import ./marks { Mark, is_plan_of, marked }
import ./progress { Progress }
import ./ranges { Ranges }
import ./run { Verdict, judge }
import ./setter { set_puzzle }
import ./track { Post }

const first_post = Post { lane: 0, column: 0 }

var history = undo.History<Ranges>.new()
pub live can_undo = @history.can_undo()
pub live can_redo = @history.can_redo()

// If another tab writes on the plan, an Undo here would wipe that out.
live saved = storage.slot("progress", Progress {}, on.outside_change: @history.clear())

pub var id = PuzzleId.parse(router.query("level") else "", router.query("track") else "")
  else @saved.value.last_played

pub live puzzle = set_puzzle(@id)
pub live track = @puzzle.track
pub live attempt = @saved.value.attempt(@id)

pub live ranges = if @attempt.plan is some(plan) and is_plan_of(plan, @track) {
  plan
} else {
  Ranges.open(@track)
}

pub var post = first_post

pub var trial_index: Size = 0
pub live trial = @puzzle.trials[@trial_index]
pub live verdicts: List<Verdict> = @puzzle.trials.map(trial => judge(trial, @ranges))

// The side view starts its marble over whenever this changes.
pub var rolls = 0

// The address names the track, so that it can be sent to a friend.
task show_address {
  restart on @id

  router.replace("?level={@id.level.name}&track={@id.number}")
}

pub fn open(chosen: PuzzleId) {
  @id = chosen
  @post = first_post
  @history.clear()
  choose_trial(0)
  @saved.change(it => it.last_played = chosen)
}

pub fn open_level(level: Level) {
  if level != @id.level { open(@saved.value.first_unsolved(level)) }
}

pub fn choose_post(chosen: Post) {
  if @track.has(chosen) { @post = chosen }
}

pub fn choose_trial(index: Size) {
  @trial_index = index
  roll_again()
}

pub fn roll_again() { @rolls += 1 }

// Writes on the chosen post.
pub fn write(mark: Mark) {
  var next = copy @ranges
  next.set(@post, marked(next.at(@post), mark, @track.size))
  change_plan(next)
}

pub fn start_over() { change_plan(Ranges.open(@track)) }

pub fn step_back() {
  var plan = copy @ranges
  if @history.undo(edit plan) { keep(plan) }
}

pub fn step_forward() {
  var plan = copy @ranges
  if @history.redo(edit plan) { keep(plan) }
}

fn change_plan(next: Ranges) {
  if next == @ranges { return }
  @history.record(@ranges)
  keep(next)
}

fn keep(plan: Ranges) {
  (puzzle_id, is_right) = (@id, @puzzle.is_solved_on(plan))
  @saved.change(it => it.keep_plan(puzzle_id, plan, is_right))
}
