// The page's frame. The game's state is in game.stet, and README.md has a map of the rest.
import icons { Icon }
import site
import widgets/tabs
import ./coach { Coach }
import ./commands
import ./damage { DamageNotice }
import ./finish { Finish }
import ./game
import ./help { Help }
import ./keypad { Keypad, PlanTools }
import ./launcher { Launcher }
import ./layout { Layout, narrow, wide }
import ./marble { MarbleIcon }
import ./notebook { Notebook }
import ./picker { Picker }
import ./plan { Plan }
import ./replay { Replay }
import ./saving

const config = site.Config { base: "./" }

// A plan is saved whole, so one that was made from an old copy would wipe out another tab's work.
claim before game.keep(_) { saving.catch_up called }

// Whether a marble is a repeat, or finishes the plan, depends on what other tabs have rolled.
claim before game.keep_marble(_) { saving.catch_up called }

// Waiting work is saved in place of what the browser holds, so it has to be joined to that first.
claim before saving.store_waiting_work(mode) { saving.take_in(mode) called }

// The style sheets change to a phone's layout at this width too.
const widest_phone = 640

var window_width = Window.size().0

live drawing = Layout {
  width: if @window_width <= widest_phone { narrow } else { wide },
  columns: game.track.size,
}

task follow_window {
  loop {
    await Window.wait_for(["resize"])
    @window_width = Window.size().0
  }
}

view Page() {
  <div class="page" on.keydown={commands.press(event)}>
    <Masthead/>
    <DamageNotice/>
    <main>
      <tabs.Panel id="levels" class="kitchen">
        <div class="main-column"><Replay layout={@drawing}/><DrawingBoard/></div>
        <div class="side-column">
          if game.can_roll { <Launcher/> }
          <Coach/>
          <Notebook/>
        </div>
      </tabs.Panel>
    </main>
  </div>
}

view Masthead() {
  var shows_help = false

  <header class="masthead">
    <hgroup>
      <h1><MarbleIcon marble={:cherry}/>"Marbles on the Kitchen Coaster"</h1>
      <p>"Find each post's height from where the marbles turned back."</p>
    </hgroup>
    <Picker/>
    <button class="ghost" on.click={@shows_help = true}>
      <Icon name={icons.circle_question_mark}/><span class="wordy">"How to play"</span>
    </button>
  </header>
  if @shows_help {
    <Help width={@drawing.width} on.close={@shows_help = false}/>
  }
}

view DrawingBoard() {
  <section class="panel drawing-board" aria-label="Plan">
    <header><h2>"Your plan"</h2><PlanTools/></header>
    <div class="graph-paper"><Plan layout={@drawing}/></div>
    <div role="status">
      if game.standing == :one_of_several {
        <p class="several">
          "Your plan fits all your marbles, but other tracks fit too. Roll one that tells them apart."
        </p>
      }
    </div>
    if game.is_solved { <Finish/> } else { <Keypad/> }
  </section>
}
