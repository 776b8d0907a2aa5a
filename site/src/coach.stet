// The card that gives the rule, or a hint when one is asked for.
import icons { Icon }
import page
import ./advice { advice_on }
import ./game
import ./offer { Offer }

// On a phone the card is at the foot of the page, where a hint could go unseen.
pub action show_hint() {
  restart if running

  game.ask_for_hint()
  await next_draw()
  box = page.rect("#given-hint") else return
  if box.y < 0.0 or box.y + box.height > F64(Window.size().1) {
    Window.scroll_into_view("given-hint")
  }
}

pub view Coach() {
  <section class="panel coach" aria-label="Hints">
    <header>
      <h2>
        if game.hint is none { "How high is each post?" } else { "A hint" }
      </h2>
      <button id="hint" class="small" disabled={game.is_solved} on.click={show_hint()}>
        <Icon name={icons.lightbulb}/>"Hint"
      </button>
    </header>
    <div class="words" aria-live="polite">
      if game.hint is some(hint) { <HintText hint={hint}/> } else { <Rule/> }
    </div>
  </section>
}

view Rule() {
  <p>
    "A marble "<b>"loses 1 energy at each post"</b>
    ", and turns back at the first one that's higher than what it has left. Each lane uses the heights "
    <b>"1 to {game.track.size}, once each"</b>"."
    if game.id.level.flicks > 0 {
      " A "<b>"flicked"</b>" marble starts with its post's height plus the flick."
    } else if game.is_own {
      " Roll marbles until only one set of heights fits them all."
    } else {
      " Choose a marble, see what it got over, and fill in the plan."
    }
  </p>
}

view HintText(hint: Offer) {
  advice = advice_on(hint, game.trials, game.ranges)

  <div id="given-hint">
    <p class="advice">
      <b class="topic {advice.topic.name}">{advice.topic.title}</b>" {advice.text}"
    </p>
    <button
      class="primary small"
      on.click={
        game.take_hint()
        Window.focus(if hint is :drop(_, _) { "roll" } else { "hint" })
      }
    >
      match advice.topic {
        :mistake => "Rub it out"
        :marble => "Set it up"
        else => "Pencil it in"
      }
    </button>
  </div>
}
