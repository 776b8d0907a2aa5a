// The layout of the track as seen from above: lanes of posts, with switches between the lanes.
// Marbles roll from column 0 toward the last column.
import json { Json }

pub data Post { lane: Int, column: Int }
pub Post is Json

// A switch lies in the gap after `column`, and joins `lane` to the lane below it. When it's
// crossed, a marble in either of the two lanes changes to the other.
pub data Switch { lane: Int, column: Int }
pub Switch is Json

pub fn Switch.leads_to(self, post: Post) -> Bool {
  post.column == @column + 1 and @lane <= post.lane <= @lane + 1
}

// Each lane has `size` posts, whose heights run from 1 to `size`.
pub data Track { lanes: Size, size: Size, switches: List<Switch> = [] }
  where are_inside(switches, lanes, size) and are_apart(switches)

// Each switch has a post at all four of its ends, so none leads off the track.
fn are_inside(switches: [Switch], lanes: Size, size: Size) -> Bool {
  switches.all(switch => 0 <= switch.lane < lanes - 1 and 0 <= switch.column < size - 1)
}

// No lane meets two of these switches in one gap, where a marble wouldn't know which to take.
fn are_apart(switches: [Switch]) -> Bool {
  not switches.any(upper => switches.any(lower => lower.is_just_below(upper)))
}

fn Switch.is_just_below(self, upper: Switch) -> Bool {
  @column == upper.column and upper.lane.checked_add(1) == @lane
}

pub fn Track.has(self, post: Post) -> Bool { 0 <= post.lane < @lanes and 0 <= post.column < @size }

pub fn Track.posts(self) -> List<Post> {
  // Each post is listed just once, so none is counted twice.
  claim every post: Post { result.has(post) == @has(post) }
  claim result.size == @lanes * @size

  var posts = List<Post>()
  for lane in 0..@lanes {
    for column in 0..@size { posts.push(Post { lane, column }) }
  }

  posts
}

// The post that a marble comes to after this one. It may be past the end of the track.
pub fn Post.next(self, crossed: [Switch]) -> Post {
  claim result.column == @column + 1

  // A marble that comes to a crossed switch leaves by its other lane.
  claim every switch in crossed {
    if are_apart(crossed) and switch.joins(self) {
      result.lane != @lane and switch.lane <= result.lane <= switch.lane + 1
    }
  }

  // Nothing else makes it change lanes.
  claim result.lane == @lane or any switch in crossed { switch.joins(self) }

  column = @column + 1
  if crossed.has(Switch { lane: @lane, column: @column }) {
    Post { lane: @lane + 1, column }
  } else if crossed.has(Switch { lane: @lane - 1, column: @column }) {
    Post { lane: @lane - 1, column }
  } else {
    Post { lane: @lane, column }
  }
}

// Whether a marble that leaves this post comes to the switch.
spec fn Switch.joins(self, post: Post) -> Bool {
  post.column == @column and (post.lane == @lane or post.lane == @lane + 1)
}

// However a track's switches are set, marbles from two posts never run into each other.
pub proof fn lanes_never_merge(track: Track, crossed: [Switch], one: Post, other: Post) {
  require every switch in crossed { track.switches.has(switch) }
  require track.has(one) and track.has(other)
  claim if one.next(crossed) == other.next(crossed) { one == other }
}

// Only a switch that leads to the next post has a say in which that is.
pub proof fn other_switches_do_nothing(
  track: Track,
  post: Post,
  crossed: [Switch],
  fewer: [Switch],
) {
  require track.has(post)
  require every switch in fewer { crossed.has(switch) }
  require every switch in crossed {
    if switch.leads_to(post.next(crossed)) { fewer.has(switch) }
  }

  claim post.next(fewer) == post.next(crossed)
}

// The height of every post, in cans, a lane at a time.
pub data Heights { lanes: List<List<Int>> }

pub fn Heights.at(self, post: Post) -> Int {
  claim result == height_of(post, self)

  @lanes[post.lane][post.column]
}

// Claims use this in place of `Heights.at`, which panics for a post that's off the track. This
// gives 0 there, and Puzzle claims that no marble meets such a post.
pub spec fn height_of(post: Post, heights: Heights) -> Int {
  lane = heights.lanes.get(post.lane) else return 0
  lane.get(post.column) else 0
}

// Whether every lane of the track uses each height once.
pub fn Heights.keep_lane_rule(self, track: Track) -> Bool {
  claim result == is_stacked(self, track)

  @lanes.size == track.lanes and @lanes.all(lane => uses_each_once(lane, track.size))
}

fn uses_each_once(lane: [Int], size: Size) -> Bool {
  claim result == is_full_set(lane, size)

  if lane.size != size { return false }
  for column, height in lane {
    if not (1 <= height <= size) or lane[..column].has(height) { return false }
  }

  for height in 1..=size {
    if not lane.has(height) { return false }
  }

  true
}

pub spec fn is_stacked(heights: Heights, track: Track) -> Bool {
  heights.lanes.size == track.lanes
    and every lane in heights.lanes { is_full_set(lane, track.size) }
}

pub spec fn is_full_set(lane: [Int], size: Int) -> Bool {
  lane.size == size
    and (every height in lane { 1 <= height <= size })
    and (every height in 1..=size { lane.has(height) })
    and (every later in 0..size {
      every earlier in 0..later { lane[earlier] != lane[later] }
    })
}
