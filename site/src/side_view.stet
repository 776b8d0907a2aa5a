// One marble's route from the side, built to the heights on the plan.
import ./backdrop { Backdrop }
import ./clash { blamed_posts }
import ./deduce { energy_left }
import ./layout { Layout }
import ./marble { Marble }
import ./names { post_name }
import ./profile { Profile, blend }
import ./ranges { Range, Ranges }
import ./rolling { RollingMarble }
import ./run { run_on }
import ./stage { Stage, book_height, counter_y }
import ./track { Post }
import ./trial { Release, Trial, headroom }

const tube_samples = 240

// The marble runs again whenever `rolls` changes, or its run would end somewhere else.
pub view SideView(
  marble: Marble,
  trial: Trial,
  ranges: Ranges,
  layout: Layout,
  rolls: Int,
  chosen: Post?,
  on.choose: Post,
) {
  live stage = stage_for(layout)
  live shape = Profile(trial.launch, ranges)
  live blamed = blamed_posts(trial, ranges)

  <svg
    class="side-view"
    viewBox="0 0 {layout.width} {@stage.height()}"
    role="img"
    aria-label="The marble's route, from the side"
  >
    <Backdrop stage={@stage}/>
    if trial.launch.release is :flick(from, _) {
      <Stack
        post={from}
        range={ranges.at(from)}
        stage={@stage}
        is_chosen={chosen == from}
        on.choose={on.choose(from)}
      />
    }
    for post in trial.launch.route key post {
      <Stack
        post={post}
        range={ranges.at(post)}
        stage={@stage}
        is_chosen={chosen == post}
        is_blamed={@blamed.has(post)}
        on.choose={on.choose(post)}
      />
    }
    <Start release={trial.launch.release} shape={@shape} stage={@stage}/>
    <Tube shape={@shape} stage={@stage}/>
    <EnergyLine trial={trial} ranges={ranges} stage={@stage}/>
    <RollingMarble
      key={(rolls, run_on(trial.launch, ranges))}
      marble={marble}
      launch={trial.launch}
      ranges={ranges}
      stage={@stage}
    />
    <Mug shape={@shape} stage={@stage}/>
    for step, post in trial.posts_met() key post {
      <Ticket
        x={@stage.x(F64(post.column))}
        lines={left_lines(trial.launch.release, step, ranges, layout.is_narrow())}
        kind={if step < trial.cleared { :cleared } else { :stopped }}
        stage={@stage}
      />
    }
  </svg>
}

// This stands in for the side view until there's a marble to show.
pub view EmptyKitchen(layout: Layout) {
  stage = stage_for(layout)

  <svg class="side-view" viewBox="0 0 {layout.width} {stage.height()}" aria-hidden="true">
    <Backdrop stage={stage}/>
  </svg>
}

fn stage_for(layout: Layout) -> Stage { Stage { layout, levels: layout.columns + headroom } }

// Until the post that a marble was flicked off is known, its energy is a sum on that post's height.
fn left_lines(release: Release, step: Int, ranges: Ranges, is_narrow: Bool) -> List<Text> {
  left = energy_left(release, step, ranges)
  match release {
    :flick(from, push) if not left.is_fixed() => {
      (whose, sum) = ("{post_name(from)}'s", "height {signed(push - step - 1)}")
      if is_narrow { [whose, sum] } else { ["{whose} {sum}"] }
    }
    _ if left.low < 0 => [if is_narrow { "none" } else { "none left" }]
    else => ["{left.low} left"]
  }
}

fn signed(amount: Int) -> Text {
  if amount < 0 { "− {-amount}" } else { "+ {amount}" }
}

// The cans that are certainly there are solid, and those that may be are outlines.
view Stack(
  post: Post,
  range: Range,
  stage: Stage,
  is_chosen: Bool,
  is_blamed: Bool = false,
  on.choose,
) {
  (width, height) = (stage.can_width(), stage.can_height())

  <g
    class="stack-of-cans lane-{post.lane}"
    class.chosen={is_chosen}
    transform="translate({stage.x(F64(post.column))} 0)"
    role="presentation"
    on.click={on.choose()}
  >
    <rect
      class="book"
      x={-width * 0.68}
      y={stage.y(0.0)}
      width={width * 1.36}
      height={book_height}
      rx="2"
    />
    <rect
      class="pages"
      x={-width * 0.58}
      y={stage.y(0.0) + 3.5}
      width={width * 1.26}
      height={book_height - 7.0}
    />
    for level in 1..=range.high {
      <g class="can" class.maybe={level > range.low} transform="translate(0 {stage.y(F64(level))})">
        <rect class="metal" x={-width / 2.0} y="0.5" width={width} height={height - 1.0} rx="3"/>
        if level <= range.low {
          <rect class="paper" x={-width / 2.0} y="3.5" width={width} height={height - 7.0}/>
          <rect class="shine" x={-width * 0.38} y="1" width={width * 0.12} height={height - 2.0}/>
        }
        <text y={height / 2.0}>"{level}"</text>
      </g>
    }
    <rect class="name-tag" x="-15" y={counter_y + 8.0} width="30" height="17" rx="5"/>
    <text class="name" y={counter_y + 17.0}>{post_name(post)}</text>
    if is_blamed {
      <Blame top={stage.y(F64(range.high))} width={width * 1.36 + 8.0}/>
    }
  </g>
}

// A frame round a stack and a warning sign at its foot, which stand out without their color.
view Blame(top: F64, width: F64) {
  <g class="blame">
    <rect x={-width / 2.0} y={top - 3.0} width={width} height={counter_y - top + 6.0} rx="6"/>
    <g transform="translate(0 {counter_y - 4.0}) scale(1.2)">
      <path class="sign" d="M0 -8 L8.5 7 H-8.5 Z"/>
      <path class="bang" d="M0 -3 V1.5 M0 4.6 v0.1"/>
    </g>
  </g>
}

// A stair that steps down at each post that the marble really met. It's a band if the energy is
// still a range.
view EnergyLine(trial: Trial, ranges: Ranges, stage: Stage) {
  <g class="energy">
    for step, post in trial.posts_met() key post {
      left = energy_left(trial.launch.release, step, ranges)
      (x, width) = (stage.x(F64(post.column) - 0.5), stage.layout.pitch())
      (top, bottom) = (stage.y(F64(left.high)), stage.y(F64(max(left.low, 0))))
      if left.high >= 0 {
        <rect x={x} y={top} width={width} height={bottom - top}/>
        <path d="M{x} {top - stage.can_height()} V{top} h{width}"/>
      }
    }
  </g>
}

// A dropped marble starts on top of a ruler that stands on its end.
view Start(release: Release, shape: Profile, stage: Stage) {
  x = stage.x(shape.start.column)

  match release {
    :drop(_, energy) => {
      top = stage.y(F64(energy))
      <g class="tower">
        <rect x={x - 5.0} y={top} width="10" height={counter_y - top}/>
        <rect x={x - 14.0} y={counter_y - 6.0} width="28" height="6" rx="2"/>
        <rect x={x - 14.0} y={top} width="28" height="5" rx="2"/>
        for level in 1..energy { <path d="M{x - 5.0} {stage.y(F64(level))} h6"/> }
      </g>
      <Ticket
        x={x}
        lines={[if stage.layout.is_narrow() { "{energy}" } else { "drop {energy}" }]}
        kind={:start}
        stage={stage}
      />
    }
    :flick(_, push) => <Ticket x={x} lines={["flick +{push}"]} kind={:start} stage={stage}/>
  }
}

view Tube(shape: Profile, stage: Stage) {
  live path = tube_path(shape, stage)

  width = 2.0 * stage.marble_radius() + 4.0

  <g class="tube">
    <path class="hose" d={@path} stroke-width={width}/>
    <path class="bore" d={@path} stroke-width={width - 4.0}/>
  </g>
}

fn tube_path(shape: Profile, stage: Stage) -> Text {
  var path = ""
  for sample in 0..=tube_samples {
    column = blend(shape.start.column - 0.08, shape.mouth.column, F64(sample) / F64(tube_samples))
    (x, y) = (stage.x(column), stage.tube_y(shape.level_at(column)))
    path.add("{if sample == 0 { "M" } else { "L" }}{x.to_fixed(1)} {y.to_fixed(1)}")
  }

  path
}

view Mug(shape: Profile, stage: Stage) {
  scale = stage.marble_radius() / 9.0

  <g
    class="mug"
    transform="translate({stage.x(shape.mouth.column) + 8.0 * scale} {counter_y}) scale({scale})"
  >
    <path class="handle" d="M15 -21 q12 0 10 8 q-2 6 -10 6"/>
    <path d="M-16 -26 h32 v19 q0 7 -7 7 h-18 q-7 0 -7 -7 Z"/>
    <path class="stripe" d="M-16 -19 h32 M-16 -13 h32"/>
  </g>
}

table TicketKind | sign: Str {
  start          | ""
  cleared        | "✓ "
  stopped        | "✕ "
}

const line_height = 12.0

// A label on the edge of the counter, which gives the marble's energy in the real trial.
view Ticket(x: F64, lines: List<Text>, kind: TicketKind, stage: Stage) {
  rows = ["{kind.sign}{lines[0]}"] + lines[1..]
  longest = rows.map(row => row.char_count()).max() else panic("a label has a line")
  width = min(F64(longest) * 6.4 + 16.0, stage.layout.pitch() - 3.0)

  <g
    class="ticket {kind.name}"
    class.tight={stage.layout.is_narrow()}
    transform="translate({x} {counter_y + 37.0})"
  >
    <rect x={-width / 2.0} y="-9" width={width} height={F64(rows.size) * line_height + 6.0} rx="9"/>
    for index, row in rows key index { <text y={F64(index) * line_height}>{row}</text> }
  </g>
}
