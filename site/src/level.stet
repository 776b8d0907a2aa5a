// The sizes of track on offer. Each level has a numbered series of tracks.
import json { Json }

// `flicks` is how many in 100 of the marbles that the setter tries are flicked and not dropped.
pub table Level | title: Str  | lanes: Size | size: Size | flicks: Int {
  breakfast     | "Breakfast" | 2           | 4          | 0
  lunch         | "Lunch"     | 3           | 5          | 0
  tea           | "Tea"       | 2           | 5          | 85
  dinner        | "Dinner"    | 3           | 6          | 85
  feast         | "Feast"     | 4           | 6          | 95
}

pub Level is Json

// The count of marbles to aim for in Roll your own.
pub fn Level.par(self) -> Int {
  match self {
    :breakfast => 6
    :lunch => 14
    :tea => 9
    :dinner => 19
    :feast => 25
  }
}

pub const last_number = 9999

pub type TrackNumber = Int where 1 <= it <= last_number

// This is all that's needed to set the same puzzle again, on any device.
pub data PuzzleId { level: Level, number: TrackNumber }
pub PuzzleId is Json

pub fn PuzzleId.parse(level: Str, number: Str) -> PuzzleId? {
  PuzzleId { level: try Level.from_name(level), number: try TrackNumber.of(try number.to_int()) }
}

// The level and the number that go in an address are read back as the same track.
pub proof fn address_reads_back(id: PuzzleId) {
  claim PuzzleId.parse(id.level.name, "{id.number}") == id
}

// The track that's this far along the same series, if there is one.
pub fn PuzzleId.moved(self, by: Int) -> PuzzleId? {
  claim (result is none) == not (1 <= @number + by <= last_number)
  claim if result is some(id) { id.level == @level and id.number == @number + by }

  PuzzleId { level: @level, number: try TrackNumber.of(@number + by) }
}
