// The banner that takes the keypad's place once the track is solved.
import icons { Icon }
import ./game
import ./marble { MarbleIcon, marble_of }

pub view Finish() {
  <div class="finish">
    <div role="status">
      <h3>"That's the track!"</h3>
      <p>"All {game.trials.size} marbles run just as the notebook says."</p>
    </div>
    <div class="bouncing">
      for index in 0..game.trials.size {
        <span style.animation-delay="{index * 70}ms"><MarbleIcon marble={marble_of(index)}/></span>
      }
    </div>
    if game.id.moved(1) is some(next) {
      <button class="primary" on.click={game.open(next)}>
        "Next track"<Icon name={icons.arrow_right}/>
      </button>
    }
  </div>
}
