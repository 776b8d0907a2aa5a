// The list of trials, each with a tick or a cross for how it runs on the player's plan.
import icons { Icon }
import page
import ./game
import ./marble { MarbleIcon, marble_name, marble_of }
import ./names { post_name, switch_name }
import ./run { Verdict }
import ./track { Post }
import ./trial { Launch, Trial }

fn release_text(launch: Launch) -> Text {
  match launch.release {
    :drop(before, energy) => "dropped before {post_name(before)} with {energy}"
    :flick(from, push) => "flicked off {post_name(from)} with +{push}"
  }
}

fn is_inside(inner: page.Rect, outer: page.Rect) -> Bool {
  outer.x <= inner.x
    and inner.x + inner.width <= outer.x + outer.width
    and outer.y <= inner.y
    and inner.y + inner.height <= outer.y + outer.height
}

pub view Notebook() {
  live ticks = game.verdicts.count(verdict => verdict == :agrees)

  // A hint or a key may choose a trial that's scrolled away. Only the list is moved, and not the
  // page.
  task show_chosen {
    restart on game.rolls

    if game.trial_index == 0 {
      Window.scroll("trials", 0, 0)
      return
    }

    await next_draw()
    list = page.rect("#trials") else return
    first = page.rect("#trial-0") else return
    chosen = page.rect("#trial-{game.trial_index}") else return
    if is_inside(chosen, list) { return }
    left = chosen.x - first.x - (list.width - chosen.width) / 2.0
    top = chosen.y - first.y - (list.height - chosen.height) / 2.0
    Window.scroll("trials", left.to_int_clamped(0, 100_000), top.to_int_clamped(0, 100_000))
  }

  <section class="panel notebook" aria-label="Notebook">
    <header>
      <h2>
        if game.is_own { "Your notebook" } else { "The notebook" }
      </h2>
      if game.is_own {
        <small class="count">
          "{game.trials.size.with_noun("marble", "marbles")}, par {game.id.level.par()}"
        </small>
      }
      if not game.trials.is_empty() {
        <small class="tally muted">"{@ticks} of {game.verdicts.size} match your plan"</small>
      }
    </header>
    <ol id="trials">
      for index, trial in game.trials key index {
        <li><Entry index={index} trial={trial}/></li>
      }
    </ol>
    if game.trials.is_empty() {
      <p class="nothing muted">"Nothing yet. Each marble that you roll goes in here."</p>
    }
  </section>
}

view Entry(index: Size, trial: Trial) {
  marble = marble_of(index)
  crossed = trial.launch.crossed.map(switch => switch_name(switch, game.track))

  <button
    id="trial-{index}"
    class="plain entry"
    aria-pressed={index == game.trial_index}
    style.--glass={marble.glass}
    on.click={game.choose_trial(index)}
  >
    <MarbleIcon marble={marble}/>
    <span class="release">
      <b>{marble_name(index)}</b>
      " {release_text(trial.launch)}"
      if not crossed.is_empty() { ", {crossed.join(" ")} crossed" }
    </span>
    <Route trial={trial}/>
    if game.verdicts.get(index) is some(verdict) { <Tick verdict={verdict}/> }
  </button>
}

view Route(trial: Trial) {
  <span class="route">
    if trial.cleared > 0 {
      <span>"cleared "</span>
      for post in trial.launch.route[..trial.cleared] key post { <Tag post={post}/>" " }
    }
    if trial.turning_place() is some(post) {
      <span class="turn">"turned back at "</span><Tag post={post}/>
    } else {
      <span>"into the mug"</span>
    }
  </span>
}

// The chosen post stands out wherever it's named, so the marbles that met it are easy to find.
view Tag(post: Post) {
  <b class="tag lane-{post.lane}" class.chosen={post == game.post}>{post_name(post)}</b>
}

view Tick(verdict: Verdict) {
  <span class="tick {verdict.name}">
    match verdict {
      :agrees => {
        <Icon name={icons.circle_check}/><span class="sr-only">"Matches your plan"</span>
      }
      :disagrees => {
        <Icon name={icons.circle_x}/><span class="sr-only">"Doesn't match your plan"</span>
      }
      :open => <Icon name={icons.circle_dashed}/>
    }
  </span>
}
