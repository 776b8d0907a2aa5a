// The card where a marble is set up and rolled, in Roll your own.
import icons { Icon }
import ./commands
import ./draft
import ./game
import ./marble { marble_name }
import ./names { post_name }
import ./setup { Start }
import ./track { Post }
import ./trial { Trial, headroom }

pub view Launcher() {
  <section class="panel launcher lane-{game.post.lane}" aria-label="Roll a marble">
    <header>
      <h2>"Roll a marble from "<b>{post_name(game.post)}</b></h2>
      // It isn't disabled outright, since it would then lose the focus at every roll.
      <button
        id="roll"
        class="primary small"
        aria-disabled={draft.launch is none}
        on.click={game.roll()}
      >
        <Icon name={icons.play}/>"Roll"
      </button>
    </header>
    <div class="starts" class.waiting={commands.waiting == :drop}>
      <span>"Drop with"</span>
      for energy in 2..=game.track.size + headroom {
        <Choice start={:drop(energy)} label="drop with {energy}">"{energy}"</Choice>
      }
    </div>
    if game.id.level.flicks > 0 {
      <div class="starts" class.waiting={commands.waiting == :flick}>
        <span>"Flick with"</span>
        for push in 1..=headroom {
          <Choice start={:flick(push)} label="flick with +{push}">"+{push}"</Choice>
        }
      </div>
    }
    <p role="status">{report()}</p>
  </section>
}

view Choice(start: Start, label: Str, children: view()) {
  <button
    aria-label={label}
    aria-pressed={draft.start == start}
    disabled={not draft.can_start(start)}
    on.click={draft.choose_start(start)}
  >
    children()
  </button>
}

fn report() -> Text {
  if draft.launch is some(launch) { return "Its route is {listed(launch.route)}." }
  if draft.start is not none { return "A marble can't be flicked off a lane's last post." }
  if draft.is_setting_up { return "Choose how it starts, and its route will show." }
  name = marble_name(game.trial_index)
  match (game.outcome, game.trial) {
    (some(:counted), some(trial)) => "{name} {ending(trial)}."
    (some(:repeat), _) => "That would only repeat {name}, so it isn't counted."
    else => "Choose a post and how the marble starts. Press a switch on the plan to cross it."
  }
}

fn ending(trial: Trial) -> Text {
  end = if trial.turning_place() is some(post) {
    "turned back at {post_name(post)}"
  } else {
    "ran into the mug"
  }

  if trial.cleared == 0 {
    end
  } else {
    "cleared {listed(trial.launch.route[..trial.cleared])}, and {end}"
  }
}

fn listed(posts: [Post]) -> Text { posts.map(post_name).join(" ") }
