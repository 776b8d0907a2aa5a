// The game in progress: which puzzle is open, and what the player has written and chosen.
import router
import extra/undo
import ./draft
import ./hints { Hint, next_hint }
import ./level { Level, PuzzleId }
import ./marks { Mark, marked }
import ./mistakes { Finding, check_plan }
import ./own_hints { next_own_hint }
import ./ranges { Range, Ranges }
import ./ride { Ride }
import ./run { Verdict, judge }
import ./saving { Mode, catch_up, progress_of }
import ./setter { set_puzzle }
import ./setup { Setup, clues_from }
import ./standing { Standing, standing_of }
import ./track { Post }
import ./trial { Trial }

const first_post = Post { lane: 0, column: 0 }

var history = undo.History<Ranges>.new()
pub live can_undo = @history.can_undo()
pub live can_redo = @history.can_redo()

// What Hint or Check last said. It's about the plan and the notebook as they stood, so any change
// to either takes it away.
pub type Reply = hint(Hint) | check(Finding)

pub var reply: Reply? = none

fn id_in_address() -> PuzzleId? {
  PuzzleId.parse(router.query("level") else "", router.query("track") else "")
}

// An address that names a track and no mode means the child's notebook.
fn first_mode() -> Mode {
  if router.query("mode") == "own" { return :own }
  if id_in_address() is none and progress_of(:own).is_latest { :own } else { :child }
}

var mode = first_mode()
pub live is_own = @mode == :own

pub var id = id_in_address() else progress_of(@mode).last_played

// This has the real heights, so the views get only its clues.
live puzzle = set_puzzle(@id)
pub live track = @puzzle.track
pub live attempt = progress_of(@mode).attempt(@id)

live marbles = @attempt.rolled()
live clues = if @is_own { clues_from(@marbles, @track, @puzzle.answer) } else { @puzzle.clues() }
pub live trials = @clues.trials

pub live ranges = @attempt.plan else Ranges.open(@track)

// The plan that the history and the reply belong to. By this, a tab can tell whether another one
// has saved this track or just a different one.
var last_seen = @ranges
tested claim @last_seen == @ranges

// The same for the marbles, which only the reply depends on.
var marbles_seen = @marbles
tested claim @marbles_seen == @marbles

pub live standing = standing_with(@ranges)
pub live is_solved = @standing == :solved

fn standing_with(plan: Ranges) -> Standing {
  if @is_own { return standing_of(plan, @clues) }
  if @puzzle.is_solved_on(plan) { :solved } else { :unfinished }
}

// What's showing is never left over from another plan or notebook.
tested claim if @reply is some(:hint(given)) { fresh_hint() == given }
tested claim if @reply is some(:check(finding)) { check_plan(@clues, @ranges) == finding }

fn fresh_hint() -> Hint? {
  if @is_own { next_own_hint(@clues, @ranges) } else { next_hint(@puzzle, @ranges) }
}

pub var post = first_post

pub var trial_index: Size = 0

// This is none while the notebook is empty.
pub live trial: Trial? = @trials.get(@trial_index)
pub live verdicts: List<Verdict> = @trials.map(trial => judge(trial, @ranges))

// Whenever this changes, the side view starts its marble over and the notebook scrolls to it.
pub var rolls = 0

pub live can_roll = @is_own and not @is_solved

// What became of the last press of Roll, for as long as its entry is the chosen one.
pub type Outcome = counted | repeat

pub var outcome: Outcome? = none

// The address names the track and the mode, so that it can be sent to a friend.
task show_address {
  restart on @id, @is_own

  if @is_own {
    router.replace("?level={@id.level.name}&track={@id.number}&mode=own")
  } else {
    router.replace("?level={@id.level.name}&track={@id.number}")
  }
}

pub fn open(chosen: PuzzleId) {
  @id = chosen
  @post = first_post
  forget_old_plans()
  choose_trial(0)
  saving.save(@mode, it => it.visit(chosen))
}

pub fn open_level(level: Level) {
  if level == @id.level { return }
  open(match @mode {
    :child => progress_of(:child).first_unsolved(level)
    :own => progress_of(:own).first_unsolved(level, or_in: progress_of(:child))
  })
}

pub fn change_mode(wants_own: Bool) {
  @mode = if wants_own { :own } else { :child }
  open(@id)
}

pub fn choose_post(chosen: Post) {
  if @track.has(chosen) { @post = chosen }
}

pub fn choose_trial(index: Size) {
  parade.stop()
  show_trial(index)
}

pub fn watch_again() { choose_trial(@trial_index) }

fn show_trial(index: Size) {
  @trial_index = index
  @rolls += 1
  draft.put_away()
  @outcome = none
}

pub fn roll() {
  catch_up()
  entry = Setup.of(draft.launch else return).entry(@track, @puzzle.answer)
  earlier = @trials.find(entry)
  if earlier is none { keep_marble(Setup.of(entry.launch)) }
  forget_reply()
  choose_trial(earlier else @trials.size - 1)
  @outcome = if earlier is none { :counted } else { :repeat }
}

fn keep_marble(marble: Setup) {
  after = clues_from(@marbles + [marble], @track, @puzzle.answer)
  saving.save_marble(@id, marble, standing_of(@ranges, after) == :solved)
}

// Once the track is solved, every marble runs in turn.
action parade() {
  restart if running

  for index, marble in copy @trials {
    if not @is_solved { return }
    show_trial(index)
    await sleep(Ride(marble.launch, @ranges).duration())
  }
}

// Writes on the chosen post.
pub fn write(mark: Mark) {
  catch_up()
  change_post(@post, marked(@ranges.at(@post), mark, @track.size))
}

pub fn ask_for_hint() {
  given = fresh_hint() else return
  @reply = Reply.hint(given)
  choose_post(given.post())
  if given is :step(step) and step.reason is :met(meeting) | :flicked(meeting) {
    choose_trial(meeting.trial)
  }
}

// This is about the plan on show. Catching up with other tabs could replace that, and clear Undo.
pub fn check() {
  claim saving.store never called and catch_up never called

  if not @is_solved { @reply = Reply.check(check_plan(@clues, @ranges)) }
}

// A hint that sets up a marble stays until that's rolled.
pub fn take_hint() {
  catch_up()
  some(:hint(given)) = @reply else return
  choose_post(given.post())
  match given {
    :erase(place, _) => change_post(place, Range.blank(@track.size))
    :step(step) => change_post(step.post, step.range)
    :limit(place, range) => change_post(place, range)
    :drop(_, energy) => draft.set_up_drop(energy)
  }
}

pub fn start_over() {
  catch_up()
  change_plan(Ranges.open(@track))
}

pub fn step_back() {
  catch_up()
  var plan = copy @ranges
  if @history.undo(edit plan) { keep(plan) }
}

pub fn step_forward() {
  catch_up()
  var plan = copy @ranges
  if @history.redo(edit plan) { keep(plan) }
}

fn change_post(place: Post, range: Range) {
  var next = copy @ranges
  next.set(place, range)
  change_plan(next)
}

fn change_plan(next: Ranges) {
  if next == @ranges { return }
  @history.record(@ranges)
  keep(next)
  if @is_solved { parade() }
}

fn keep(plan: Ranges) {
  @reply = none
  (puzzle_id, is_right) = (@id, standing_with(plan) == :solved)
  saving.save(@mode, it => it.keep_plan(puzzle_id, plan, is_right))
  @last_seen = plan
}

// Another tab has saved, though perhaps not on this track.
pub fn notice_other_tab() {
  // To the checker, reading a slot may run its handler.
  claim never uses Storage.set except [saving.put_back_marbles]

  if @ranges != @last_seen { forget_old_plans() }
  if @marbles != @marbles_seen { forget_reply() }

  // Only damage can take the chosen marble away.
  if @trial is none and @trial_index > 0 { choose_trial(0) }
}

// This is for when the plan is replaced, by another track's or from another tab. An Undo would then
// wipe out work that wasn't done here.
fn forget_old_plans() {
  @history.clear()
  @last_seen = @ranges
  forget_reply()
}

fn forget_reply() {
  @reply = none
  @marbles_seen = @marbles
}
