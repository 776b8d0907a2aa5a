// The controls that choose a level, a track in its series, and the mode.
import icons { Icon }
import widgets/tabs
import ./commands
import ./game
import ./level { Level }

// A tab that kept the focus after a click would take the arrow keys, which are meant for the plan.
// The focus goes no further than the picker itself, since the page would scroll to show a post.
action free_the_arrows() {
  restart if running

  _ = await Window.next_frame()
  Window.focus("picker")
}

pub view Picker() {
  <nav
    id="picker"
    aria-label="Tracks"
    tabindex="-1"
    on.pointerup={if not event.touch { free_the_arrows() }}
  >
    // The tabs keep their keys from the page, even Home and End when those choose nothing new.
    <tabs.Tabs
      id="levels"
      aria-label="Level"
      items={Level.all}
      selected={game.id.level}
      on.select={
        commands.end_wait()
        game.open_level(value)
      }
      on.keyup={if event.key is "Home" | "End" { commands.end_wait() }}
    >
      view label(level) { {level.title} }
    </tabs.Tabs>
    <div class="numbers">
      <Step by={-1} label="Previous track"><Icon name={icons.chevron_left}/></Step>
      <span class="track-number">
        "Track {game.id.number}"
        if game.attempt.was_solved {
          <Icon name={icons.circle_check}/><span class="sr-only">" (solved)"</span>
        }
      </span>
      <Step by={1} label="Following track"><Icon name={icons.chevron_right}/></Step>
    </div>
    <label class="mode">
      <input
        type="checkbox"
        role="switch"
        checked={game.is_own}
        on.change={game.change_mode(checked)}
      />
      "Roll your own"
    </label>
  </nav>
}

view Step(by: Int, label: Str, children: view()) {
  live target = game.id.moved(by)

  <button
    class="ghost icon"
    aria-label={label}
    disabled={@target is none}
    on.click={if @target is some(id) { game.open(id) }}
  >
    children()
  </button>
}
