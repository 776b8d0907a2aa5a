// The card that gives the rule, or what Hint or Check has to say.
import icons { Icon }
import page
import ./advice { advice_for }
import ./game
import ./hints { Hint }

pub fn show_hint() {
  game.ask_for_hint()
  bring_into_view()
}

pub fn show_check() {
  game.check()
  bring_into_view()
}

// On a phone the card is at the foot of the page, where a reply could go unseen.
action bring_into_view() {
  restart if running

  await next_draw()
  box = page.rect("#reply") else return
  if box.y < 0.0 or box.y + box.height > F64(Window.size().1) { Window.scroll_into_view("reply") }
}

pub view Coach() {
  <section class="panel coach" aria-label="Hints">
    <header>
      <h2>
        match game.reply {
          none => "How high is each post?"
          some(:hint(_)) => "A hint"
          some(:check(_)) => "A check"
        }
      </h2>
      <button class="small" disabled={game.is_solved} on.click={show_check()}>
        <Icon name={icons.check}/>"Check"
      </button>
      <button id="hint" class="small" disabled={game.is_solved} on.click={show_hint()}>
        <Icon name={icons.lightbulb}/>"Hint"
      </button>
    </header>
    <div class="words" aria-live="polite">
      match game.reply {
        none => <Rule/>
        some(:hint(hint)) => <HintText hint={hint}/>
        some(:check(finding)) => <p id="reply" class="finding">{finding.sentence()}</p>
      }
    </div>
  </section>
}

view Rule() {
  <p>
    "A marble "<b>"loses 1 energy at each post"</b>
    ", and turns back at the first one that's higher than what it has left. Each lane uses the heights "
    <b>"1 to {game.track.size}, once each"</b>"."
    if game.id.level.flicks > 0 {
      " A "<b>"flicked"</b>" marble starts with its post's height plus the flick."
    } else if game.is_own {
      " Roll marbles until only one set of heights fits them all."
    } else {
      " Choose a marble, see what it got over, and fill in the plan."
    }
  </p>
}

view HintText(hint: Hint) {
  advice = advice_for(hint, game.trials, game.ranges)

  <div id="reply">
    <p class="advice">
      <b class="topic {advice.topic.name}">{advice.topic.title}</b>" {advice.text}"
    </p>
    <button
      class="primary small"
      on.click={
        game.take_hint()
        Window.focus(if hint is :drop(_, _) { "roll" } else { "hint" })
      }
    >
      match hint {
        :erase(_, _) => "Rub it out"
        :drop(_, _) => "Set it up"
        :step(_) | :limit(_, _) => "Pencil it in"
      }
    </button>
  </div>
}
