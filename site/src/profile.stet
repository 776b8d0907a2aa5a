// The shape of the tube along one marble's route, as seen from the side. It's measured in columns
// across and in cans upward. A post whose height is still a range is drawn at its highest.
import math { pi }
import ./ranges { Ranges }
import ./trial { Launch }

pub data Point { column: F64, level: F64 }

// The tube comes down from one top, sags, and climbs to the next.
pub data Span { from: Point, dip: Point, to: Point }

// There's a span that leads to each post on the route, and then the tube runs down to its mouth.
pub data Profile { start: Point, spans: List<Span>, mouth: Point }

// The tube is level for this far on each side of a post's middle.
const flat = 0.12

// A marble that has cleared a post can be one unit short of that height at the next, so the tube
// has to sag by more than one for there to be a slope to turn back on.
const sag = 1.35

pub fn Profile.new(launch: Launch, ranges: Ranges) -> Profile {
  start = match launch.release {
    :drop(before, energy) => Point { column: F64(before.column) - 0.8, level: F64(energy) }
    :flick(from, _) => Point { column: F64(from.column), level: F64(ranges.at(from).high) }
  }

  var spans = List<Span>(), last = start
  for post in launch.route {
    top = Point { column: F64(post.column), level: F64(ranges.at(post).high) }
    spans.push(span_between(last, top))
    last = top
  }

  Profile { start, spans, mouth: Point { column: last.column + 0.64, level: 0.55 } }
}

// The dip is nearer to the lower top, which leaves more room for the longer slope.
fn span_between(left: Point, right: Point) -> Span {
  from = Point { ..left, column: left.column + flat }
  to = Point { ..right, column: right.column - flat }
  level = min(from.level, to.level) - sag
  (fall, rise) = ((from.level - level).sqrt(), (to.level - level).sqrt())
  Span {
    from,
    dip: Point { column: blend(from.column, to.column, fall / (fall + rise)), level },
    to,
  }
}

pub fn Profile.level_at(self, column: F64) -> F64 {
  var last = @start
  for span in @spans {
    if column <= span.dip.column { return slope(span.from, span.dip, column) }
    if column <= span.to.column { return slope(span.dip, span.to, column) }
    last = span.to
  }

  slope(Point { ..last, column: last.column + 2.0 * flat }, @mouth, column)
}

// Where the climb reaches this level.
pub fn Span.column_at(self, level: F64) -> F64 {
  share = ((level - @dip.level) / (@to.level - @dip.level)).clamp(0.0, 1.0)
  blend(@dip.column, @to.column, (1.0 - 2.0 * share).acos() / pi)
}

fn slope(from: Point, to: Point, column: F64) -> F64 {
  share = ((column - from.column) / (to.column - from.column)).clamp(0.0, 1.0)
  blend(from.level, to.level, ease(share))
}

pub fn blend(from: F64, to: F64, share: F64) -> F64 { from + (to - from) * share }

// Goes from 0 to 1 as its argument does, but starts and stops gently.
pub fn ease(share: F64) -> F64 { (1.0 - (share * pi).cos()) / 2.0 }
