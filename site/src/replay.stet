// The side view of the chosen marble, with a line that says how its run went.
import icons { Icon }
import ./commentary { commentary }
import ./game
import ./layout { Layout }
import ./marble { marble_name, marble_of }
import ./side_view { EmptyKitchen, SideView }

pub view Replay(layout: Layout) {
  <section class="panel replay" aria-label="Side view">
    if game.trial is some(trial) {
      <SideView
        marble={marble_of(game.trial_index)}
        trial={trial}
        ranges={game.ranges}
        layout={layout}
        rolls={game.rolls}
        chosen={game.post}
        on.choose={game.choose_post(value)}
      />
    } else {
      <EmptyKitchen layout={layout}/>
    }
    <div class="caption">
      <p role="status" class={game.verdicts.get(game.trial_index)?.name}>
        if game.trial is some(trial) {
          {commentary(marble_name(game.trial_index), trial, game.ranges)}
        } else {
          "Once you've rolled a marble, it runs here on the heights in your plan."
        }
      </p>
      <button class="small" disabled={game.trial is none} on.click={game.watch_again()}>
        <Icon name={icons.play}/>"Watch again"
      </button>
    </div>
  </section>
}
