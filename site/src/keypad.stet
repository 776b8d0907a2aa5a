// The buttons that write on the chosen post.
import icons { Icon }
import ./commands { Group }
import ./game
import ./names { post_name }

const rows: List<Group> = [:at_least, :exactly, :at_most]

pub view Keypad() {
  <div class="keypad lane-{game.post.lane}">
    for row in rows { <Keys row={row}/> }
  </div>
}

view Keys(row: Group) {
  live range = game.ranges.at(game.post)
  live written: Int? = match row {
    :at_least if @range.low > 1 and not @range.is_fixed() => @range.low
    :at_most if @range.high < game.track.size and not @range.is_fixed() => @range.high
    :exactly if @range.is_fixed() => @range.low
    else => none
  }

  label = row.title.lower_ascii()

  <div class="keys {row.name}" class.waiting={commands.waiting == row}>
    <span><b>{post_name(game.post)}</b>" is {label}"</span>
    <div>
      for height in 1..=game.track.size {
        <button
          aria-label="{label} {height}"
          aria-pressed={@written == height}
          on.click={commands.perform(row.action(height))}
        >
          "{height}"
        </button>
      }
    </div>
  </div>
}

pub view PlanTools() {
  <div class="tools">
    <button class="ghost small" on.click={game.write(:erase)}>
      <Icon name={icons.eraser}/>"Erase"
    </button>
    <button class="ghost small" disabled={not game.can_undo} on.click={game.step_back()}>
      <Icon name={icons.undo_2}/><span class="wordy">"Undo"</span>
    </button>
    <button class="ghost small" disabled={not game.can_redo} on.click={game.step_forward()}>
      <Icon name={icons.redo_2}/><span class="wordy">"Redo"</span>
    </button>
    <button class="ghost small" on.click={game.start_over()}>
      <Icon name={icons.rotate_ccw}/>"Start over"
    </button>
  </div>
}
