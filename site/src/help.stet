// How to play, with a marble to watch.
import widgets/dialog
import widgets/shortcuts
import ./commands { listed_commands, listed_own_commands }
import ./layout { Layout }
import ./ranges { Range, Ranges }
import ./side_view { SideView }
import ./track { Heights, Post, Track }
import ./trial { Launch, Trial }

const example_heights = Heights { lanes: [[2, 3, 4, 1]] }
const example_plan = Ranges { lanes: example_heights.lanes.map(lane => lane.map(Range.exactly)) }

const example_trial = Trial(
  Launch(Track { lanes: 1, size: 4 }, :drop(Post { lane: 0, column: 0 }, 5), []),
  example_heights,
)

pub view Help(width: F64, on.close) {
  var rolls = 0

  <dialog.Dialog class="help" aria-label="How to play" on.close={on.close()}>
    <header>
      <h2>"How to play"</h2>
      <button class="primary" on.click={on.close()}>"Got it"</button>
    </header>
    <p>
      "Someone has built a marble run across the kitchen on stacks of cans, and kept a notebook of where each test marble turned back. Work out how many cans high every post is."
    </p>
    <figure>
      <SideView
        marble={:damson}
        trial={example_trial}
        ranges={example_plan}
        layout={Layout { width, columns: 4 }}
        rolls={@rolls}
        chosen={none}
        on.choose={@rolls += 1}
      />
      <figcaption>
        "Dropped with 5, this marble has 4 left at A1 and 3 at A2, which is just enough. With 2 left, it can't climb A3. The dashed line shows its energy. "
        <button class="link" on.click={@rolls += 1}>"Watch again"</button>
      </figcaption>
    </figure>
    <Rules/>
    <OwnRules/>
    <details>
      <summary>"Keys"</summary>
      <shortcuts.Sheet commands={listed_commands()}/>
      <p>
        "A letter waits for its number as long as you like. A click or any other key ends the wait."
      </p>
    </details>
    <details>
      <summary>"Keys for Roll your own"</summary><shortcuts.Sheet commands={listed_own_commands()}/>
    </details>
  </dialog.Dialog>
}

view Rules() {
  <ul>
    <li>"A marble "<b>"loses 1 energy"</b>" as it comes to each post."</li>
    <li>
      "If it "<b class="success">"cleared"</b>" a post with 3 left, that post is at most 3 high."
    </li>
    <li>
      "If a post "<b class="danger">"stopped"</b>" it with 2 left, that post is at least 3 high."
    </li>
    <li>"Each lane uses "<b>"every height once"</b>"."</li>
    <li>
      "A "<b>"crossed switch"</b>" sends a marble into the other lane. The rest are set straight."
    </li>
    <li>
      "From Tea onward, marbles may be "<b>"flicked"</b>
      " off a post. A flick of +2 off a post that's 3 high starts with 5, so these marbles tie two unknown heights together."
    </li>
    <li>
      "Until you know that post's height, the side view gives a flicked marble's energy as a sum. "
      <b>"B1's height − 1"</b>
      " is what's left three posts after a flick of +2 off B1: the marble has gained 2 and lost 3. If B1 is 4 high, that's 3."
    </li>
    <li>
      "The side view runs each marble on your plan. Cans that you aren't sure of are outlines, and a marble waits if they matter."
    </li>
    <li>
      "A marble gets a "<b>"cross"</b>
      " as soon as its trial can't come out right on your plan. The side view says why, and puts a warning sign on the posts to blame."
    </li>
    <li>
      <b>"Check"</b>
      " says how many posts have a mistake, but not which. A mistake is a height or a limit that can't be right. Use it as often as you like."
    </li>
    <li>"Every track has just one answer, and you never need to guess."</li>
  </ul>
}

view OwnRules() {
  <h3>"Roll your own"</h3>
  <ul>
    <li>
      "Turn on "
      <b>"Roll your own"</b>
      " to play the same track with an empty notebook. You choose the marbles, and the page tells you nothing but how they end."
    </li>
    <li>
      "Choose a post and a drop or a flick, and press switches on the plan to cross or straighten them. The plan shows the route. Then press "
      <b>"Roll"</b>"."
    </li>
    <li>
      "Your plan is solved when it's the "
      <b>"only"</b>
      " set of heights that fits all your marbles, so a lucky guess isn't enough."
    </li>
    <li>
      "Try to match the level's "
      <b>"par"</b>
      ", or use fewer marbles still. A repeat isn't counted, but Undo and Start over never take a marble back."
    </li>
    <li>
      "A hint goes by your marbles alone, and offers one to roll when it has no step left to give. If that marble's result is already certain, it gives the limit instead."
    </li>
    <li>
      "Check goes by your marbles too, one post at a time. A guess that could still be right isn't a mistake, though a hint may question it."
    </li>
    <li>
      "If Check says that "<b>"no one post is to blame"</b>
      ", each thing that you've written could be right by itself, but they can't all be right together. Look for a marble with a cross, or a lane that has no room for one of its heights."
    </li>
  </ul>
}
