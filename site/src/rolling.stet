// The marble in the side view. It runs once when it appears, and then stays where it ended.
import math { pi }
import ./marble { Glass, Marble }
import ./ranges { Ranges }
import ./ride { Ride }
import ./run { run_on }
import ./stage { Stage }
import ./trial { Launch }

pub view RollingMarble(marble: Marble, launch: Launch, ranges: Ranges, stage: Stage) {
  live journey = Ride(launch, ranges)
  live is_waiting = not run_on(launch, ranges).is_settled
  var seconds = 0.0
  var has_ended = Window.matches_media("(prefers-reduced-motion: reduce)")

  task roll {
    run while not @has_ended

    var last_frame = await Window.next_frame()
    while @seconds < @journey.seconds() {
      now = await Window.next_frame()

      // A hidden tab gets no frames, so limit the gap.
      @seconds += min(now - last_frame, 100.0) / 1000.0
      last_frame = now
    }

    @has_ended = true
  }

  place = @journey.place_at(if @has_ended { @journey.seconds() } else { @seconds })
  (x, radius) = (stage.x(place.column), stage.marble_radius())

  <g class="rolling" transform="translate({x} {stage.tube_y(place.level)})">
    <g class="ball"><Glass marble={marble} radius={radius} spin={x / radius * 180.0 / pi}/></g>
    if @has_ended and @is_waiting {
      <g class="puzzled" transform="translate(0 {-radius - 16.0})">
        <path d="M-4 9 L0 15 L4 9 A10 10 0 1 0 -4 9 Z"/>
        <text>"?"</text>
      </g>
    }
  </g>
}
