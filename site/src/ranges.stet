// What's known about the heights so far: for each post, the lowest and highest that it could be.
import json { Json }
import ./track { Heights, Post, Track }

pub data Range { low: Int, high: Int } where low <= high
pub Range is Json

pub fn Range.exactly(height: Int) -> Range { Range { low: height, high: height } }

pub fn Range.has(self, height: Int) -> Bool { @low <= height <= @high }

pub fn Range.is_fixed(self) -> Bool { @low == @high }

pub fn Range.plus(self, amount: Int) -> Range { Range { low: @low + amount, high: @high + amount } }

pub data Ranges { lanes: List<List<Range>> }
pub Ranges is Json

// Nothing is known yet, so any post could have any height.
pub fn Ranges.open(track: Track) -> Ranges {
  require track.size > 0

  Ranges {
    lanes: List.filled(track.lanes, List.filled(track.size, Range { low: 1, high: track.size })),
  }
}

pub fn Ranges.at(self, post: Post) -> Range { @lanes[post.lane][post.column] }

pub fn Ranges.set(edit self, post: Post, range: Range) { @lanes[post.lane][post.column] = range }

pub fn Ranges.is_full(self) -> Bool { @lanes.all(lane => lane.all(range => range.is_fixed())) }

// The heights, once every post is fixed.
pub fn Ranges.heights(self) -> Heights? {
  if not @is_full() { return none }
  Heights { lanes: @lanes.map(lane => lane.map(range => range.low)) }
}

// Whether there's a range for each post, and the post's height is in it.
pub spec fn allows(ranges: Ranges, heights: Heights) -> Bool {
  ranges.lanes.size == heights.lanes.size and every lane in 0..ranges.lanes.size {
    ranges.lanes[lane].size == heights.lanes[lane].size
      and every column in 0..ranges.lanes[lane].size {
        ranges.lanes[lane][column].has(heights.lanes[lane][column])
      }
  }
}
