// The side view of the chosen marble, with a line that says how its run went.
import icons { Icon }
import ./commentary { commentary }
import ./game
import ./layout { Layout }
import ./marble { marble_name, marble_of }
import ./side_view { SideView }

pub view Replay(layout: Layout) {
  live marble = marble_of(game.trial_index)

  <section class="panel replay" aria-label="Side view">
    <SideView
      marble={@marble}
      trial={game.trial}
      ranges={game.ranges}
      layout={layout}
      rolls={game.rolls}
      chosen={game.post}
      on.choose={game.choose_post(value)}
    />
    <div class="caption">
      <p role="status" class={game.verdicts[game.trial_index].name}>
        {commentary(marble_name(game.trial_index), game.trial, game.ranges)}
      </p>
      <button class="small" on.click={game.roll_again()}>
        <Icon name={icons.play}/>"Roll again"
      </button>
    </div>
  </section>
}
