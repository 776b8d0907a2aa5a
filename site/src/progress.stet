// What the browser remembers between visits.
import json { Json }
import ./level { Level, PuzzleId, TrackNumber, last_number }
import ./ranges { Ranges }

// `was_solved` stays true if the player starts the track over.
pub data Attempt { plan: Ranges? = none, was_solved: Bool = false }
pub Attempt is Json

pub data Progress {
  last_played: PuzzleId = PuzzleId { level: :breakfast, number: 1 },
  attempts: Map<Text, Attempt> = Map(),
}

pub Progress is Json

fn key_of(id: PuzzleId) -> Text { "{id.level.name}-{id.number}" }

pub fn Progress.attempt(self, id: PuzzleId) -> Attempt { @attempts.get(key_of(id)) else Attempt {} }

pub fn Progress.keep_plan(edit self, id: PuzzleId, plan: Ranges, is_solved: Bool) {
  edit attempt = @attempts.get_or_insert(key_of(id), Attempt {})
  attempt.plan = plan
  if is_solved { attempt.was_solved = true }
  @last_played = id
}

pub fn Progress.first_unsolved(self, level: Level) -> PuzzleId {
  for number in 1..last_number {
    id = PuzzleId { level, number }
    if not @attempt(id).was_solved { return id }
  }

  PuzzleId { level, number: last_number }
}
