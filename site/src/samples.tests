// The tracks, marbles and plans that the tests share. The small track is worked out by hand.
//
//   A  2   4   1   3
//        X       X        Switches after columns 1 and 3.
//   B  3   1   4   2
import random { Rng }
import ./names { switch_name }
import ./puzzle { Puzzle }
import ./ranges { Range, Ranges }
import ./setup { Setup }
import ./track { Heights, Post, Switch, Track }
import ./trial { Launch, Trial }

pub const first_switch = Switch { lane: 0, column: 0 }
pub const last_switch = Switch { lane: 0, column: 2 }
pub const small_track = Track { lanes: 2, size: 4, switches: [first_switch, last_switch] }
pub const small_heights = Heights { lanes: [[2, 4, 1, 3], [3, 1, 4, 2]] }

// The real heights of two tracks, a lane at a time.
pub const breakfast_1 = "4123 2413"
pub const tea_1 = "21453 42153"

// These five fix every height of Tea 1.
pub const tea_marbles: List<Text> = [
  "B1 flick +2 P Q", "A1 flick +1 P Q", "A1 drop 3", "A2 drop 5", "A4 flick +1",
]

// The notebook of Breakfast 1, after "A3 drop 5" and "B1 drop 3".
pub const cherry_and_lemon: List<Text> = [
  "Cherry dropped before A3 with 5 cleared A3 A4 into the mug",
  "Lemon dropped before B1 with 3 cleared B1 turned back at B2",
]

// Reads a marble from words such as "B1 flick +2 P Q", which end with its crossed switches.
pub fn read_marble(marble: Str, track: Track) -> Setup {
  words = marble.words().list()
  (place, amount) = (post(words[0]), words[2].to_int() else panic("the third word is a number"))
  Setup {
    release: if words[1] == "flick" { :flick(place, amount) } else { :drop(place, amount) },
    crossed: track.switches.filter(
      switch => words[3..].any(it => it == switch_name(switch, track))
    ),
  }
}

// Reads a post's name, such as "B3".
pub fn post(name: Str) -> Post { Post { lane: Int(name[0]) - 65, column: Int(name[1]) - 49 } }

pub fn dropped(before: Str, energy: Int, crossed: List<Switch> = []) -> Trial {
  Trial(Launch(small_track, :drop(post(before), energy), crossed), small_heights)
}

pub fn flicked(from: Str, push: Int, crossed: List<Switch> = []) -> Trial {
  Trial(Launch(small_track, :flick(post(from), push), crossed), small_heights)
}

// These trials fix every height of the small track.
pub fn small_trials() -> List<Trial> {
  [
    dropped("A1", 5),                  // A2 stops it with 3 left.
    dropped("A1", 3, [first_switch]),  // It clears A1 with 2 left, and B2 with 1.
    flicked("B2", 1, []),              // B3 stops it, so B3 is higher than B2.
    dropped("A3", 2),                  // It clears A3 with 1 left.
    flicked("B3", 1, [last_switch]),   // It clears A4, so A4 is no higher than B3.
    flicked("A1", 2, [first_switch]),  // It clears B2, and B3 stops it.
    dropped("B3", 4),                  // B3 stops it with 3 left.
    dropped("B4", 3),                  // It clears B4 with 2 left.
  ]
}

// Writes ranges as "1-4 2 1-3 4 / …", a lane at a time.
pub fn written(ranges: Ranges) -> Text {
  ranges.lanes.map(lane => lane.map(range_text).join(" ")).join(" / ")
}

fn range_text(range: Range) -> Text {
  if range.is_fixed() { "{range.low}" } else { "{range.low}-{range.high}" }
}

// Reads ranges in the form that `written` gives.
pub fn plan(text: Str) -> Ranges {
  Ranges { lanes: text.split('/').list().map(lane => lane.words().list().map(read_range)) }
}

fn read_range(word: Str) -> Range {
  Range { low: Int(word[0]) - 48, high: Int(word[word.size - 1]) - 48 }
}

// A plan that's partly filled in, with this many posts wrong and the rest right.
pub fn scribbled(puzzle: Puzzle, edit rng: Rng, mistakes: Size) -> Ranges {
  (posts, size) = (puzzle.track.posts(), puzzle.track.size)
  var ranges = Ranges.open(puzzle.track)
  for place in posts {
    height = puzzle.answer.at(place)
    ranges.set(place, Range { low: rng.between(1, height), high: rng.between(height, size) })
  }

  for place in rng.sample(posts, mistakes) {
    height = puzzle.answer.at(place)
    ranges.set(
      place,
      if height == 1 {
        Range { low: 2, high: size }
      } else {
        Range { low: rng.between(1, height - 1), high: height - 1 }
      },
    )
  }

  ranges
}

// A plan that owes nothing to the answer, with about a third of its posts blank.
pub fn guessed(track: Track, edit rng: Rng) -> Ranges {
  var ranges = Ranges.open(track)
  for place in track.posts() {
    (one, other) = (rng.between(1, track.size), rng.between(1, track.size))
    if rng.below(3) > 0 {
      ranges.set(place, Range { low: min(one, other), high: max(one, other) })
    }
  }

  ranges
}
