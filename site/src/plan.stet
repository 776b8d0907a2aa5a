// The track from above, where the player fills in the heights.
import ./draft
import ./game
import ./layout { Layout }
import ./marble { Glass, Marble, marble_of }
import ./marks { is_repeated }
import ./names { figures, lane_name, post_name, spoken, switch_name }
import ./track { Post, Switch }
import ./trial { Trial }

const lane_pitch = 62.0
const top_margin = 38.0

fn lane_y(lane: Int) -> F64 { top_margin + F64(lane) * lane_pitch }

// The rail from one post to the next, which bends if it changes lanes.
fn rail(from: Post, to: Post, layout: Layout) -> Text {
  (x1, x2) = (layout.x(F64(from.column)), layout.x(F64(to.column)))
  (y1, y2) = (lane_y(from.lane), lane_y(to.lane))
  bend = 0.6 * layout.pitch()
  "M{x1} {y1} C{x1 + bend} {y1} {x2 - bend} {y2} {x2} {y2}"
}

fn trail(start: Post, trial: Trial, layout: Layout) -> Text {
  var path = "", last = start
  for post in trial.posts_met() {
    if post != last { path.add(rail(last, post, layout)) }
    last = post
  }

  if trial.turning_place() is none { path.add("H{mug_x(layout) - 12.0}") }
  path
}

fn mug_x(layout: Layout) -> F64 { layout.x(F64(layout.columns) - 0.25) }

fn lid_radius(layout: Layout) -> F64 {
  if layout.is_narrow() { 19.0 } else { 22.0 }
}

pub fn focus_post(post: Post) { Window.focus("post-{post.lane}-{post.column}") }

pub view Plan(layout: Layout) {
  // A marble that's being set up is drawn all the way to the mug, in the color that it will have.
  live shown = if draft.is_setting_up {
    draft.launch.map(launch => Trial { launch, cleared: launch.route.size })
  } else {
    game.trial
  }

  live marble = marble_of(if draft.is_setting_up { game.trials.size } else { game.trial_index })

  <svg
    class="plan"
    viewBox="0 0 {layout.width} {lane_y(game.track.lanes - 1) + top_margin}"
    role="group"
    aria-label="Plan of the track"
  >
    for lane in 0..game.track.lanes { <Lane lane={lane} layout={layout}/> }
    for switch in game.track.switches key switch { <Branches switch={switch} layout={layout}/> }
    if @shown is some(trial) {
      <Trail trial={trial} marble={@marble} layout={layout}/>
    }
    for switch in game.track.switches key switch { <Knob switch={switch} layout={layout}/> }
    for post in game.track.posts() key post { <Lid post={post} layout={layout}/> }
    if @shown is some(trial) { <Pins trial={trial} marble={@marble} layout={layout}/> }
  </svg>
}

view Lane(lane: Int, layout: Layout) {
  y = lane_y(lane)
  end = mug_x(layout)

  <g class="lane-{lane}" aria-hidden="true">
    <text class="lane-name" x={layout.x(-0.92)} y={y}>{lane_name(lane)}</text>
    <path class="rail" d="M{layout.x(-0.7)} {y} H{end}"/>
    <path class="mug-handle" d="M{end} {y - 4.0} h14 v8 h-14"/>
    <circle class="mug" cx={end} cy={y} r="9"/>
  </g>
}

view Branches(switch: Switch, layout: Layout) {
  for lane in switch.lane..=switch.lane + 1 {
    from = Post { lane, column: switch.column }
    <path
      class="branch"
      class.crossed={draft.crossed.has(switch)}
      d={rail(from, from.next([switch]), layout)}
    />
  }
}

view Knob(switch: Switch, layout: Layout) {
  (x, y) = (layout.x(F64(switch.column) + 0.5), lane_y(switch.lane) + lane_pitch / 2.0)

  <g class="switch" class.crossed={draft.crossed.has(switch)} aria-hidden={not game.can_roll}>
    <circle cx={x} cy={y} r={if game.can_roll { 12 } else { 9 }}/>
    <text x={x} y={y}>{switch_name(switch, game.track)}</text>
    if game.can_roll { <Handle switch={switch} x={x} y={y}/> }
  </g>
}

// It's larger than the knob, so that a finger can hit it on a small phone.
view Handle(switch: Switch, x: F64, y: F64) {
  <circle
    class="handle"
    cx={x}
    cy={y}
    r="18"
    role="button"
    tabindex="0"
    aria-label="Cross switch {switch_name(switch, game.track)}"
    aria-pressed={draft.crossed.has(switch)}
    on.click={draft.throw_switch(switch)}
    on.keydown={
      if event.key is "Enter" | " " {
        event.prevent_default()
        if not event.repeat { draft.throw_switch(switch) }
      }
    }
  />
}

// The way that the chosen marble really went, from its release to its turning place or the mug.
view Trail(trial: Trial, marble: Marble, layout: Layout) {
  (start, x) = match trial.launch.release {
    :drop(before, _) => (before, layout.x(F64(before.column) - 0.5))
    :flick(from, _) => (from, layout.x(F64(from.column)))
  }

  <g
    class="trail"
    class.draft={draft.is_setting_up}
    style.--glass={marble.glass}
    aria-hidden="true"
  >
    <path d="M{x} {lane_y(start.lane)} H{layout.x(F64(start.column))} {trail(start, trial, layout)}"/>
    if trial.launch.release is :drop(_, _) {
      <g transform="translate({x} {lane_y(start.lane)})"><Glass marble={marble} radius={8.0}/></g>
    }
  </g>
}

// Pins on the posts that the chosen marble was flicked off, and turned back at.
view Pins(trial: Trial, marble: Marble, layout: Layout) {
  offset = lid_radius(layout) * 0.9

  <g class="pins" aria-hidden="true">
    if trial.launch.release is :flick(from, _) {
      <g transform="translate({layout.x(F64(from.column)) + offset} {lane_y(from.lane) - offset})">
        <Glass marble={marble} radius={8.0}/>
      </g>
    }
    if trial.turning_place() is some(post) {
      <g
        class="turn"
        transform="translate({layout.x(F64(post.column)) - offset} {lane_y(post.lane) - offset})"
      >
        <circle r="9"/>
        <path d="M-2 4.5 H1 A3.2 3.2 0 0 0 1 -2 H-4 M-1.5 -4.8 L-4.3 -2 L-1.5 0.8"/>
      </g>
    }
  </g>
}

// A post is drawn as the lid of its top can.
view Lid(post: Post, layout: Layout) {
  live range = game.ranges.at(post)
  live is_blank = @range.is_blank(game.track.size)
  live is_chosen = post == game.post
  live is_twice = is_repeated(game.ranges, post)

  radius = lid_radius(layout)

  <g
    id="post-{post.lane}-{post.column}"
    class="lid lane-{post.lane}"
    class.fixed={@range.is_fixed()}
    class.repeated={@is_twice}
    transform="translate({layout.x(F64(post.column))} {lane_y(post.lane)})"
    role="button"
    tabindex={if @is_chosen { 0 } else { -1 }}
    aria-pressed={@is_chosen}
    aria-label="Post {post_name(post)}: {spoken(@range)}{if @is_twice { ", twice in its lane" } else { "" }}"
    on.click={game.choose_post(post)}
    on.keydown={
      if event.key is "Enter" | " " {
        event.prevent_default()
        game.choose_post(post)
      }
    }
  >
    <circle class="halo" r={radius + 5.0}/>
    <circle class="tin" r={radius}/>
    <text class="name" y={-radius * 0.52}>{post_name(post)}</text>
    <text class="height" class.blank={@is_blank} y="6">
      {if @is_blank { "?" } else { figures(@range) }}
    </text>
  </g>
}
