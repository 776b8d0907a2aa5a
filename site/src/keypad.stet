// The buttons that write on the chosen post.
import icons { Icon }
import ./commands
import ./game
import ./marks { Mark }
import ./names { post_name }

table Row  | label: Str {
  at_least | "at least"
  exactly  | "exactly"
  at_most  | "at most"
}

fn Row.mark(self, height: Int) -> Mark {
  match self {
    :at_least => :at_least(height)
    :exactly => :exactly(height)
    :at_most => :at_most(height)
  }
}

pub view Keypad() {
  <div class="keypad lane-{game.post.lane}">
    for row in Row.all { <Keys row={row}/> }
  </div>
}

view Keys(row: Row) {
  live range = game.ranges.at(game.post)
  live written: Int? = match row {
    :at_least if @range.low > 1 and not @range.is_fixed() => @range.low
    :at_most if @range.high < game.track.size and not @range.is_fixed() => @range.high
    :exactly if @range.is_fixed() => @range.low
    else => none
  }

  live is_waiting =
    (row, commands.waiting) is (:at_least, some(:at_least)) | (:at_most, some(:at_most))

  <div class="keys {row.name}" class.waiting={@is_waiting}>
    <span><b>{post_name(game.post)}</b>" is {row.label}"</span>
    <div>
      for height in 1..=game.track.size {
        <button
          aria-label="{row.label} {height}"
          aria-pressed={@written == height}
          on.click={game.write(row.mark(height))}
        >
          "{height}"
        </button>
      }
    </div>
  </div>
}

pub view PlanTools() {
  <div class="tools">
    <button class="ghost small" on.click={game.write(:erase)}>
      <Icon name={icons.eraser}/>"Erase"
    </button>
    <button class="ghost small" disabled={not game.can_undo} on.click={game.step_back()}>
      <Icon name={icons.undo_2}/><span class="wordy">"Undo"</span>
    </button>
    <button class="ghost small" disabled={not game.can_redo} on.click={game.step_forward()}>
      <Icon name={icons.redo_2}/><span class="wordy">"Redo"</span>
    </button>
    <button class="ghost small" on.click={game.start_over()}>
      <Icon name={icons.rotate_ccw}/>"Start over"
    </button>
  </div>
}
