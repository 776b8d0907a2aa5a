// The marble's place at each moment of a run. The rules have already decided where the run ends, so
// this only has to get it there convincingly.
import math { pi }
import ./deduce { energy_left }
import ./profile { Point, Profile, Span, blend, ease }
import ./ranges { Ranges }
import ./run { run_on }
import ./trial { Launch }

const frames_a_second = 60.0

// Each swing in a dip goes this far, as a share of the one before.
const rebound = -0.55

pub data Ride { frames: List<Point> } where frames.size > 0

pub fn Ride.new(launch: Launch, ranges: Ranges) -> Ride {
  shape = Profile(launch, ranges)
  run = run_on(launch, ranges)
  energy_at_first = F64(energy_left(launch.release, 0, ranges).high)
  span = shape.spans.get(run.cleared) else return Ride {
    frames: roll_to(shape.mouth.column, shape, energy_at_first) + fall_from(shape.mouth),
  }

  // A marble that's stopped climbs as high as its energy. One that's waiting barely leaves the dip.
  highest = if run.is_settled { energy_at_first - F64(run.cleared) } else { span.dip.level + 0.3 }
  Ride { frames: roll_to(span.dip.column, shape, energy_at_first) + swing(span, highest, shape) }
}

pub fn Ride.seconds(self) -> F64 { F64(@frames.size) / frames_a_second }

pub fn Ride.duration(self) -> Duration {
  Duration.from_ms((@seconds() * 1000.0).to_int_clamped(0, 60_000))
}

pub fn Ride.place_at(self, seconds: F64) -> Point {
  @frames[(seconds * frames_a_second).to_int_clamped(0, @frames.size - 1)]
}

// The marble is faster the more energy it has to spare, so it creeps over a post that it only just
// clears.
fn roll_to(end: F64, shape: Profile, energy_at_first: F64) -> List<Point> {
  first_column = shape.spans[0].to.column
  var frames = List.filled(15, shape.start)
  var column = shape.start.column
  while column < end {
    level = shape.level_at(column)
    frames.push(Point { column, level })
    spare = max(energy_at_first - max(column - first_column, 0.0) - level, 0.0)
    steepness = (shape.level_at(column + 0.01) - level) * 20.0
    column += (0.9 + 1.3 * spare.sqrt()) / (1.0 + steepness * steepness).sqrt() / frames_a_second
  }

  frames
}

// Up the slope as far as `highest`, and then to and fro until it rests in the dip.
fn swing(span: Span, highest: F64, shape: Profile) -> List<Point> {
  var columns = List<F64>()
  var reach = span.column_at(highest) - span.dip.column
  for frame in 1..=20 { columns.push(reach * (F64(frame) / 20.0 * pi / 2.0).sin()) }
  for _ in 0..5 {
    // The slope behind may be the shorter one, and the marble mustn't go back over it.
    next = max(reach * rebound, 0.6 * (span.from.column - span.dip.column))
    for frame in 1..=22 { columns.push(blend(reach, next, ease(F64(frame) / 22.0))) }
    reach = next
  }

  columns.push(0.0)
  columns.map(offset => Point {
    column: span.dip.column + offset,
    level: shape.level_at(span.dip.column + offset),
  })
}

fn fall_from(mouth: Point) -> List<Point> {
  List.filled_by(12, frame => {
    share = F64(frame + 1) / 12.0
    Point { column: mouth.column + 0.05 * share, level: mouth.level - 0.65 * share * share }
  })
}
