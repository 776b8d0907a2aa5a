// A small track that the tests work out by hand.
//
//   A  2   4   1   3
//        X       X        Switches after columns 1 and 3.
//   B  3   1   4   2
import ./track { Heights, Post, Switch, Track }
import ./trial { Launch, Trial }

pub const first_switch = Switch { lane: 0, column: 0 }
pub const last_switch = Switch { lane: 0, column: 2 }
pub const small_track = Track { lanes: 2, size: 4, switches: [first_switch, last_switch] }
pub const small_heights = Heights { lanes: [[2, 4, 1, 3], [3, 1, 4, 2]] }

// Reads a post's name, such as "B3".
pub fn post(name: Str) -> Post { Post { lane: Int(name[0]) - 65, column: Int(name[1]) - 49 } }

pub fn dropped(before: Str, energy: Int, crossed: List<Switch> = []) -> Trial {
  Trial(Launch(small_track, :drop(post(before), energy), crossed), small_heights)
}

pub fn flicked(from: Str, push: Int, crossed: List<Switch> = []) -> Trial {
  Trial(Launch(small_track, :flick(post(from), push), crossed), small_heights)
}
