// What the keys do.
import widgets/shortcuts { Command }
import ./coach
import ./draft
import ./game
import ./marks { Mark }
import ./names { switch_name }
import ./plan { focus_post }
import ./setter { headroom }
import ./setup { Start }
import ./track { Post, Switch, Track }

// The groups of buttons whose keys are a letter and then a number.
pub table Group | letter: Str {
  at_least      | "l"
  at_most       | "m"
  drop          | "d"
  flick         | "f"
}

// The group whose letter has been pressed, until its number, another key or a click.
pub var waiting: Group? = none

var listener = shortcuts.Listener()

live playable = if game.is_own {
  own_commands(game.track) + all_commands(game.track.size)
} else {
  all_commands(game.track.size)
}

// A disabled button has no click, and a screen reader's click has no pointer.
task end_wait_at_click {
  run while @waiting is not none

  await Window.wait_for(["click", "pointerup"])
  end_wait()
}

pub fn end_wait() { @waiting = none }

pub type Action =
  | wait_for(Group)
  | write(Mark)
  | move(lanes: Int, columns: Int)
  | change_marble(by: Int)
  | watch_again
  | hint
  | check
  | undo
  | redo
  | choose_start(Start)
  | throw(Switch)
  | roll_new

// Whether a key that's held goes on doing this. The rest would do harm: H would take hint after
// hint, and the 3 of "at least 3" would go on to write exactly 3.
fn Action.repeats(self) -> Bool { self is :move(_, _) | :change_marble(_) | :undo | :redo }

// These are the ones that the help lists. The keys for a 3 stand for those of every height.
pub fn listed_commands() -> List<Command<Action>> {
  height_commands(3) + [
    Command<Action> { id: :write(:erase), label: "Erase", keys: "backspace" },
    Command<Action> { id: :move(0, 1), label: "Choose a post, with any arrow", keys: "right" },
    Command<Action> { id: :change_marble(1), label: "Next marble", keys: "n" },
    Command<Action> { id: :change_marble(-1), label: "Previous marble", keys: "p" },
    Command<Action> { id: :watch_again, label: "Watch again", keys: "r" },
    Command<Action> { id: :hint, label: "Get a hint, and then take it", keys: "h" },
    Command<Action> { id: :check, label: "Check my plan", keys: "c" },
    Command<Action> { id: :undo, label: "Undo", keys: "mod+z" },
    Command<Action> { id: :redo, label: "Redo", keys: "mod+shift+z" },
  ]
}

fn all_commands(size: Int) -> List<Command<Action>> {
  var commands = listed_commands() + [
    Command<Action> { id: :write(:erase), label: "Erase", keys: "delete" },
    Command<Action> { id: :move(0, -1), label: "Left", keys: "left" },
    Command<Action> { id: :move(-1, 0), label: "Up", keys: "up" },
    Command<Action> { id: :move(1, 0), label: "Down", keys: "down" },
  ]

  for height in 1..=size { commands.append(height_commands(height)) }
  commands
}

// The help lists these too, where one drop, one flick and one switch stand for them all.
pub fn listed_own_commands() -> List<Command<Action>> {
  [
    drop_command(3),
    flick_command(1),
    switch_command(Switch { lane: 0, column: 0 }, "P"),
    roll_command(),
  ]
}

// Drops and flicks that aren't on offer are here too, or their numbers would be written on the
// plan.
fn own_commands(track: Track) -> List<Command<Action>> {
  var commands = track.switches.map(switch => switch_command(switch, switch_name(switch, track)))
  for amount in 1..=track.size + headroom {
    commands.append([drop_command(amount), flick_command(amount)])
  }

  commands + [roll_command()]
}

fn drop_command(energy: Size) -> Command<Action> {
  Command<Action> {
    id: :choose_start(:drop(energy)),
    label: "Drop with {energy}",
    keys: "d {energy}",
  }
}

fn flick_command(push: Size) -> Command<Action> {
  Command<Action> { id: :choose_start(:flick(push)), label: "Flick with +{push}", keys: "f {push}" }
}

fn switch_command(switch: Switch, name: Str) -> Command<Action> {
  Command<Action> {
    id: :throw(switch),
    label: "Cross or straighten switch {name}",
    keys: "shift+{name.lower_ascii()}",
  }
}

fn roll_command() -> Command<Action> {
  Command<Action> { id: :roll_new, label: "Roll the marble that's set up", keys: "g" }
}

fn height_commands(height: Int) -> List<Command<Action>> {
  [
    Command<Action> { id: :write(:exactly(height)), label: "Exactly {height}", keys: "{height}" },
    Command<Action> {
      id: :write(:at_least(height)),
      label: "At least {height}",
      keys: "l {height}",
    },
    Command<Action> { id: :write(:at_most(height)), label: "At most {height}", keys: "m {height}" },
  ]
}

pub fn press(event: KeyEvent) {
  chosen = @listener.press(event, next_keys(@playable, @waiting))

  // Some keyboards need Shift for a number.
  if not event.repeat and event.key != "Shift" { end_wait() }
  perform(chosen else return, event.repeat)
}

// What each key would do if it came next. The listener soon gives up on the second key of two, so
// it's only given single ones. Of two that are alike, it takes the earlier.
fn next_keys(commands: [Command<Action>], begun: Group?) -> List<Command<Action>> {
  var numbers = List<Command<Action>>(), others = List<Command<Action>>()
  for command in commands {
    (letter, some(number)) = command.keys.cut(' ') else {
      others.push(command)
      continue
    }

    group = Group.all.first_where(it => it.letter == letter) else panic("{letter} has no group")
    others.push(Command<Action> { ..command, id: :wait_for(group), keys: letter })
    if group == begun { numbers.push(Command<Action> { ..command, keys: number }) }
  }

  numbers + others
}

fn perform(chosen: Action, is_held: Bool) {
  if is_held and not chosen.repeats() { return }
  match chosen {
    :wait_for(group) => @waiting = group
    :write(mark) => game.write(mark)
    :move(lanes, columns) => {
      game.choose_post(Post { lane: game.post.lane + lanes, column: game.post.column + columns })
      focus_post(game.post)
    }
    :change_marble(by) => if not game.trials.is_empty() {
      game.choose_trial((game.trial_index + by).floor_mod(game.trials.size))
    }
    :watch_again => game.watch_again()
    :hint => if game.reply is some(:hint(_)) { game.take_hint() } else { coach.show_hint() }
    :check => coach.show_check()
    :undo => game.step_back()
    :redo => game.step_forward()
    :choose_start(start) => draft.choose_start(start)
    :throw(switch) => draft.throw_switch(switch)
    :roll_new => game.roll()
  }
}
