// What the keys do.
import widgets/shortcuts { Command }
import ./coach
import ./draft
import ./game
import ./marks { Mark }
import ./names { switch_name }
import ./plan { focus_post }
import ./setup { Start }
import ./track { Post, Switch, Track }
import ./trial { headroom }

// The groups of numbered buttons. A button's keys are its group's letter, if it has one, and then
// its number.
pub table Group | letter: Str? | title: Str {
  exactly       | none         | "Exactly"
  at_least      | "l"          | "At least"
  at_most       | "m"          | "At most"
  drop          | "d"          | "Drop with"
  flick         | "f"          | "Flick with"
}

const height_groups: List<Group> = [:exactly, :at_least, :at_most]

fn groups_in(is_own: Bool) -> List<Group> {
  if is_own { Group.all } else { height_groups }
}

pub fn Group.action(self, number: Size) -> Action {
  match self {
    :exactly => :write(:exactly(number))
    :at_least => :write(:at_least(number))
    :at_most => :write(:at_most(number))
    :drop => :choose_start(:drop(number))
    :flick => :choose_start(:flick(number))
  }
}

// The group whose letter has been pressed, until its number, another key or a click.
pub var waiting: Group? = none

var listener = shortcuts.Listener()

live playable = next_keys(game.track, game.is_own, @waiting)

// A disabled button has no click, and a screen reader's click has no pointer.
task end_wait_at_click {
  run while @waiting is not none

  await Window.wait_for(["click", "pointerup"])
  end_wait()
}

pub fn end_wait() { @waiting = none }

pub type Action =
  | wait_for(Group)
  | write(Mark)
  | move(lanes: Int, columns: Int)
  | change_marble(by: Int)
  | watch_again
  | hint
  | check
  | undo
  | redo
  | choose_start(Start)
  | throw(Switch)
  | roll_new

// Whether a key that's held goes on doing this. The rest would do harm: H would take hint after
// hint, and the 3 of "at least 3" would go on to write exactly 3.
fn Action.repeats(self) -> Bool { self is :move(_, _) | :change_marble(_) | :undo | :redo }

fn command(id: Action, label: Str, keys: Str) -> Command<Action> {
  Command<Action> { id, label, keys }
}

fn main_keys() -> List<Command<Action>> {
  [
    command(:write(:erase), "Erase", "backspace"),
    command(:move(0, 1), "Choose a post, with any arrow", "right"),
    command(:change_marble(1), "Next marble", "n"),
    command(:change_marble(-1), "Previous marble", "p"),
    command(:watch_again, "Watch again", "r"),
    command(:hint, "Get a hint, and then take it", "h"),
    command(:check, "Check my plan", "c"),
    command(:undo, "Undo", "mod+z"),
    command(:redo, "Redo", "mod+shift+z"),
  ]
}

// The help lets Backspace and the right arrow stand for these.
fn unlisted_keys() -> List<Command<Action>> {
  [
    command(:write(:erase), "Erase", "delete"),
    command(:move(0, -1), "Left", "left"),
    command(:move(-1, 0), "Up", "up"),
    command(:move(1, 0), "Down", "down"),
  ]
}

fn switch_key(switch: Switch, name: Str) -> Command<Action> {
  command(:throw(switch), "Cross or straighten switch {name}", "shift+{name.lower_ascii()}")
}

fn roll_key() -> Command<Action> { command(:roll_new, "Roll the marble that's set up", "g") }

// Every key that works by itself, apart from the groups' letters and numbers.
fn single_keys(track: Track, is_own: Bool) -> List<Command<Action>> {
  shared = main_keys() + unlisted_keys()
  if not is_own { return shared }
  track.switches.map(switch => switch_key(switch, switch_name(switch, track)))
    + [roll_key()]
    + shared
}

// Drops and flicks that aren't on offer have keys too, or their numbers would be written on the
// plan.
fn Group.highest_number(self, track: Track) -> Size {
  if height_groups.has(self) { track.size } else { track.size + headroom }
}

fn Group.number_key(self, number: Size) -> Command<Action> {
  label = if self == :flick { "{@title} +{number}" } else { "{@title} {number}" }
  command(@action(number), label, "{number}")
}

// What each key would do if it came next. The listener soon gives up on the second key of two, so
// it's only given single ones.
fn next_keys(track: Track, is_own: Bool, begun: Group?) -> List<Command<Action>> {
  var keys = single_keys(track, is_own)
  for group in groups_in(is_own) {
    if group.letter is some(letter) { keys.push(command(:wait_for(group), group.title, letter)) }
  }

  numbered = begun else Group.exactly
  for number in 1..=numbered.highest_number(track) { keys.push(numbered.number_key(number)) }
  keys
}

// In the help, one number stands for all of a group's, and one switch for them all.
pub fn listed_commands() -> List<Command<Action>> {
  height_groups.map(group => group.example(3)) + main_keys()
}

pub fn listed_own_commands() -> List<Command<Action>> {
  [
    Group.drop.example(3),
    Group.flick.example(1),
    switch_key(Switch { lane: 0, column: 0 }, "P"),
    roll_key(),
  ]
}

fn Group.example(self, number: Size) -> Command<Action> {
  key = @number_key(number)
  letter = @letter else return key
  Command<Action> { ..key, keys: "{letter} {number}" }
}

pub fn press(event: KeyEvent) {
  chosen = @listener.press(event, @playable)

  // Some keyboards need Shift for a number.
  if not event.repeat and event.key != "Shift" { end_wait() }
  if chosen is some(action) and (action.repeats() or not event.repeat) { perform(action) }
}

pub fn perform(chosen: Action) {
  match chosen {
    :wait_for(group) => @waiting = group
    :write(mark) => game.write(mark)
    :move(lanes, columns) => {
      game.choose_post(Post { lane: game.post.lane + lanes, column: game.post.column + columns })
      focus_post(game.post)
    }
    :change_marble(by) => if not game.trials.is_empty() {
      game.choose_trial((game.trial_index + by).floor_mod(game.trials.size))
    }
    :watch_again => game.watch_again()
    :hint => if game.reply is some(:hint(_)) { game.take_hint() } else { coach.show_hint() }
    :check => coach.show_check()
    :undo => game.step_back()
    :redo => game.step_forward()
    :choose_start(start) => draft.choose_start(start)
    :throw(switch) => draft.throw_switch(switch)
    :roll_new => game.roll()
  }
}
