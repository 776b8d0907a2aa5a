// What's known about the heights so far: for each post, the lowest and highest that it could be.
import json { Json }
import ./track { Heights, Post, Track }

pub data Range { low: Int, high: Int } where low <= high
pub Range is Json

pub fn Range.exactly(height: Int) -> Range { Range { low: height, high: height } }

// A post with nothing written on it could have any height up to the track's size.
pub fn Range.blank(size: Int) -> Range {
  require size > 0
  claim result.is_blank(size)

  Range { low: 1, high: size }
}

pub fn Range.is_blank(self, size: Int) -> Bool { @low == 1 and @high == size }

pub fn Range.has(self, height: Int) -> Bool { @low <= height <= @high }

pub spec fn Range.spans(self, inner: Range) -> Bool { @low <= inner.low and inner.high <= @high }

pub fn Range.is_fixed(self) -> Bool { @low == @high }

pub fn Range.plus(self, amount: Int) -> Range { Range { low: @low + amount, high: @high + amount } }

pub data Ranges { lanes: List<List<Range>> }
pub Ranges is Json

// Nothing is known yet, so any post could have any height.
pub fn Ranges.open(track: Track) -> Ranges {
  require track.size > 0
  claim is_valid_plan(result, track)
  claim every lane in result.lanes {
    every range in lane { range.is_blank(track.size) }
  }

  Ranges { lanes: List.filled(track.lanes, List.filled(track.size, Range.blank(track.size))) }
}

pub fn Ranges.at(self, post: Post) -> Range { @lanes[post.lane][post.column] }

pub fn Ranges.set(edit self, post: Post, range: Range) {
  // No other post changes.
  claim @lanes.size == old @lanes.size
  claim every lane, was in old @lanes {
    @lanes[lane] == if lane == post.lane { was.with_item_at(post.column, range) } else { was }
  }

  @lanes[post.lane][post.column] = range
}

pub fn Ranges.is_full(self) -> Bool {
  claim result == every lane in @lanes {
    every range in lane { range.low == range.high }
  }

  @lanes.all(lane => lane.all(range => range.is_fixed()))
}

// The posts that aren't fixed yet, lane by lane.
pub fn Ranges.open_posts(self) -> List<Post> {
  claim result.is_empty() == @is_full()
  claim every post in result { covers(self, post) and not range_of(post, self).is_fixed() }

  var posts = List<Post>()
  for lane, ranges in @lanes {
    invariant posts.is_empty() == every done in @lanes[..lane] {
      every range in done { range.low == range.high }
    }

    for column, range in ranges {
      if not range.is_fixed() { posts.push(Post { lane, column }) }
    }
  }

  posts
}

// The heights, once every post is fixed.
pub fn Ranges.heights(self) -> Heights? {
  claim (result is none) == not @is_full()
  claim if result is some(found) {
    every heights: Heights { allows(self, heights) == (heights == found) }
  }

  if not @is_full() { return none }
  Heights { lanes: @lanes.map(lane => lane.map(range => range.low)) }
}

// Whether there's a range for each post, and the post's height is in it.
pub spec fn allows(ranges: Ranges, heights: Heights) -> Bool {
  ranges.lanes.size == heights.lanes.size and every lane in 0..ranges.lanes.size {
    ranges.lanes[lane].size == heights.lanes[lane].size
      and every column in 0..ranges.lanes[lane].size {
        ranges.lanes[lane][column].has(heights.lanes[lane][column])
      }
  }
}

// Whether there's a range for each of the track's posts, with no height that the track lacks.
// Code asks `is_plan_of` in marks.stet, which is proved against this.
pub spec fn is_valid_plan(ranges: Ranges, track: Track) -> Bool {
  ranges.lanes.size == track.lanes and every lane in ranges.lanes {
    lane.size == track.size and every range in lane { 1 <= range.low and range.high <= track.size }
  }
}

pub spec fn covers(ranges: Ranges, post: Post) -> Bool {
  0 <= post.lane < ranges.lanes.size and 0 <= post.column < ranges.lanes[post.lane].size
}

// Claims use this in place of `Ranges.at`, which panics for a post that's off the plan.
pub spec fn range_of(post: Post, ranges: Ranges) -> Range {
  if covers(ranges, post) {
    ranges.lanes[post.lane][post.column]
  } else {
    Range { low: 0, high: 0 }
  }
}

// Whether the two have the same posts, and the first allows no height that the second rules out.
pub spec fn is_inside(inner: Ranges, outer: Ranges) -> Bool {
  inner.lanes.size == outer.lanes.size and every lane in 0..inner.lanes.size {
    inner.lanes[lane].size == outer.lanes[lane].size and every column in 0..inner.lanes[lane].size {
      outer.lanes[lane][column].spans(inner.lanes[lane][column])
    }
  }
}

// How many wrong heights the ranges still allow, which each step makes fewer.
pub spec fn doubt(ranges: Ranges) -> Int {
  claim result >= 0

  ranges.lanes.sum(lane => lane.sum(range => range.high - range.low))
}

pub proof fn narrower_has_less_doubt(inner: Ranges, outer: Ranges) {
  require is_inside(inner, outer)
  claim inner == outer or doubt(inner) < doubt(outer)
}
