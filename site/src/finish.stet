// The banner that takes the keypad's place once the track is solved.
import icons { Icon }
import ./game
import ./marble { MarbleIcon, marble_of }

fn against_par(count: Int, par: Int) -> Text {
  result = if count < par {
    "{par - count} under par"
  } else if count > par {
    "{count - par} over par"
  } else {
    "exactly par"
  }

  "You fixed every height with {count.with_noun("marble", "marbles")}, which is {result}."
}

test against_par {
  5, 9   => "You fixed every height with 5 marbles, which is 4 under par."
  6, 6   => "You fixed every height with 6 marbles, which is exactly par."
  26, 25 => "You fixed every height with 26 marbles, which is 1 over par."
}

pub view Finish() {
  <div class="finish">
    <div role="status">
      <h3>"That's the track!"</h3>
      if game.is_own {
        <p>{against_par(game.trials.size, game.id.level.par())}</p>
      } else {
        <p>"All {game.trials.size} marbles run just as the notebook says."</p>
      }
    </div>
    <div class="bouncing">
      for index in 0..game.trials.size {
        <span style.animation-delay="{index * 70}ms"><MarbleIcon marble={marble_of(index)}/></span>
      }
    </div>
    if game.id.moved(1) is some(next) {
      <button class="primary" on.click={game.open(next)}>
        "Next track"<Icon name={icons.arrow_right}/>
      </button>
    }
  </div>
}
