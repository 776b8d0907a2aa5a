// What the player can write on the plan. A height is just a range with both ends the same.
import ./ranges { Range, Ranges, is_valid_plan }
import ./track { Post, Track }

pub type Mark = exactly(Int) | at_least(Int) | at_most(Int) | erase

// Returns a post's range after a mark, on a track whose heights go up to `size`. A limit replaces
// an exact height. It keeps any other range's other end, unless the two would cross.
pub fn marked(range: Range, mark: Mark, size: Int) -> Range {
  require is_within(range, size)
  claim is_within(result, size)

  // The plan then says what was written. A mark for a height that isn't on the track does nothing.
  claim match mark {
    :exactly(height) | :at_least(height) | :at_most(height) if height < 1 or height > size =>
      result == range
    :exactly(height) => result.low == height and result.high == height
    :at_least(low) => result.low == low
      and result.high == if range.low == range.high or range.high < low { size } else { range.high }
    :at_most(high) => result.high == high
      and result.low == if range.low == range.high or range.low > high { 1 } else { range.low }
    :erase => result.is_blank(size)
  }

  // A true mark never puts a mistake on the plan.
  claim every height in 1..=size {
    if range.has(height) and is_true_of(mark, height) { result.has(height) }
  }

  blank = Range.blank(size)
  limits = if range.is_fixed() { blank } else { range }
  match mark {
    :exactly(height) | :at_least(height) | :at_most(height) if not (1 <= height <= size) => range
    :exactly(height) => Range.exactly(height)
    :at_least(low) => Range { low, high: if low <= limits.high { limits.high } else { size } }
    :at_most(high) => Range { low: if limits.low <= high { limits.low } else { 1 }, high }
    :erase => blank
  }
}

spec fn is_true_of(mark: Mark, height: Int) -> Bool {
  match mark {
    :exactly(written) => height == written
    :at_least(low) => height >= low
    :at_most(high) => height <= high
    :erase => true
  }
}

fn is_within(range: Range, size: Int) -> Bool { 1 <= range.low and range.high <= size }

// A plan that comes from the browser's storage could be any shape.
pub fn is_plan_of(ranges: Ranges, track: Track) -> Bool {
  claim result == is_valid_plan(ranges, track)

  ranges.lanes.size == track.lanes
    and ranges.lanes.all(
      lane => lane.size == track.size and lane.all(range => is_within(range, track.size))
    )
}

// Whether another post in the lane has been given the same height as this one.
pub fn is_repeated(ranges: Ranges, post: Post) -> Bool {
  spec lane = ranges.lanes[post.lane]
  claim result == any column in 0..lane.size {
    column != post.column and lane[column].is_fixed() and lane[column] == lane[post.column]
  }

  range = ranges.at(post)
  range.is_fixed() and ranges.lanes[post.lane].count(other => other == range) > 1
}
