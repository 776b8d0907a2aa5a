// What things are called on the page.
import ./ranges { Range }
import ./track { Post, Switch, Track }

pub fn lane_name(lane: Int) -> Text { "{Char(u8(65 + lane))}" }

pub fn post_name(post: Post) -> Text { "{lane_name(post.lane)}{post.column + 1}" }

// Switches are lettered from P, so that none is mistaken for a lane.
pub fn switch_name(switch: Switch, track: Track) -> Text {
  index = track.switches.find(switch) else panic("the switch is on the track")
  "{Char(u8(80 + index))}"
}

// A range in figures, as in "2–4".
pub fn figures(range: Range) -> Text {
  if range.is_fixed() { "{range.low}" } else { "{range.low}–{range.high}" }
}

// A range in a sentence, as in "2 to 4".
pub fn spoken(range: Range) -> Text {
  if range.is_fixed() { "{range.low}" } else { "{range.low} to {range.high}" }
}

// Just the end of a range that an argument rests on.
pub fn bound(range: Range, is_upper: Bool = false) -> Text {
  if range.is_fixed() { return "{range.low}" }
  if is_upper { "at most {range.high}" } else { "at least {range.low}" }
}
