// What the browser remembers of one mode between visits.
import json { Json }
import ./level { Level, PuzzleId, TrackNumber, last_number }
import ./marks { is_plan_of }
import ./ranges { Ranges, is_valid_plan }
import ./scraps { Scrap, says, scraps_of }
import ./setter { set_puzzle, track_of }
import ./setup { Setup, clues_from }
import ./standing { standing_of }
import ./track { Track }

// `was_solved` stays true if the player starts the track over. `marbles` is none, and so isn't
// written, until one is rolled.
pub data Attempt { plan: Ranges? = none, was_solved: Bool = false, marbles: List<Setup>? = none }
pub Attempt is Json

pub fn Attempt.rolled(self) -> List<Setup> { @marbles else [] }

// Only the methods here can change this.
pub type Progress {
  pub readonly last_played: PuzzleId = PuzzleId { level: :breakfast, number: 1 },
  attempts: Map<Text, Attempt> = Map(),
  // Something couldn't be read, and the player hasn't yet dismissed the line that says so.
  pub readonly has_damage: Bool = false,
  // This mode was played last. Only Roll your own's progress ever says so.
  pub readonly is_latest: Bool = false,
}
  // A solved track stays solved, no track's plan is dropped, and no marble is lost or changed.
  claim every method { keeps_work(old self, self) }

// So the text for the child's notebook has no field that a tab from before Roll your own would take
// for damage.
pub Progress is Json { omits_defaults = true }

spec fn keeps_work(was: Progress, now: Progress) -> Bool {
  every id: PuzzleId {
    (now.attempt(id).was_solved or not was.attempt(id).was_solved)
      and (now.attempt(id).plan is not none or was.attempt(id).plan is none)
      and begins_with(now.attempt(id).rolled(), was.attempt(id).rolled())
  }
}

spec fn begins_with(marbles: [Setup], earlier: [Setup]) -> Bool {
  earlier.size <= marbles.size and marbles[..earlier.size] == earlier
}

pub fn Progress.new() -> Progress {
  claim every id: PuzzleId {
    result.attempt(id) == Attempt { plan: none, was_solved: false, marbles: none }
  }

  Progress {}
}

fn key_of(id: PuzzleId) -> Text { "{id.level.name}-{id.number}" }

fn id_of(key: Str) -> PuzzleId? {
  (level, some(number)) = key.cut('-') else return none
  id = try PuzzleId.parse(level, number)
  if key_of(id) == key { id } else { none }
}

pub proof fn keys_differ(one: PuzzleId, other: PuzzleId) {
  claim if key_of(one) == key_of(other) { one == other }
}

pub fn Progress.attempt(self, id: PuzzleId) -> Attempt { @under(key_of(id)) }

fn Progress.under(self, key: Str) -> Attempt { @attempts.get(key) else Attempt {} }

pub fn Progress.visit(edit self, id: PuzzleId) {
  claim identical(self, Progress { ..old self, last_played: id })

  @last_played = id
}

pub fn Progress.set_latest(edit self, is_latest: Bool) {
  claim identical(self, Progress { ..old self, is_latest })

  @is_latest = is_latest
}

pub fn Progress.dismiss_damage(edit self) {
  claim identical(self, Progress { ..old self, has_damage: false })

  @has_damage = false
}

pub fn Progress.keep_plan(edit self, id: PuzzleId, plan: Ranges, is_solved: Bool) {
  claim @attempt(id).plan == plan and @last_played == id
  claim @attempt(id).was_solved == (is_solved or old @attempt(id).was_solved)
  claim @attempt(id).marbles == old @attempt(id).marbles

  // Every other track is left as it was.
  claim every other: PuzzleId { other == id or @attempt(other) == (old self).attempt(other) } by {
    keys_differ(id, other)
  }

  edit attempt = @attempts.get_or_insert(key_of(id), Attempt {})
  attempt.plan = plan
  if is_solved { attempt.was_solved = true }
  @last_played = id
}

// The marble joins the end of the notebook, unless it's there already.
pub fn Progress.keep_marble(edit self, id: PuzzleId, marble: Setup, is_solved: Bool) {
  spec earlier = (old self).attempt(id).rolled()
  claim @attempt(id).rolled() == if earlier.has(marble) { earlier } else { earlier + [marble] }
  claim @attempt(id).plan == old @attempt(id).plan and @last_played == id
  claim @attempt(id).was_solved == (is_solved or old @attempt(id).was_solved)
  claim every other: PuzzleId { other == id or @attempt(other) == (old self).attempt(other) } by {
    keys_differ(id, other)
  }

  edit attempt = @attempts.get_or_insert(key_of(id), Attempt {})
  if not attempt.rolled().has(marble) { attempt.marbles = attempt.rolled() + [marble] }
  if is_solved { attempt.was_solved = true }
  @last_played = id
}

// Adds the work that a tab had no room to save, which is whatever `mine` has that `before` hasn't.
pub fn Progress.add_unsaved(edit self, mine: Progress, before: Progress) {
  claim every id: PuzzleId {
    joins(@attempt(id), (old self).attempt(id), mine.attempt(id), before.attempt(id))
  }

  for key, attempt in mine.attempts {
    invariant every name: Text {
      if _rest.has(name) {
        @under(name) == (old self).under(name)
      } else {
        joins(@under(name), (old self).under(name), mine.under(name), before.under(name))
      }
    }

    earlier = before.under(key)
    if attempt != earlier {
      @attempts.get_or_insert(key, Attempt {}).add_unsaved(attempt, earlier)
    }
  }
}

spec fn joins(joined: Attempt, saved: Attempt, mine: Attempt, before: Attempt) -> Bool {
  // A plan that another tab has saved meanwhile stays, since there was room for that one.
  keeps_saved_plan = mine.plan is none
    or mine.plan == before.plan
    or (saved.plan is not none and saved.plan != before.plan)

  joined.plan == (if keeps_saved_plan { saved.plan } else { mine.plan })
    and (joined.was_solved or not saved.was_solved)
    and (joined.was_solved or before.was_solved or not mine.was_solved)
    and begins_with(joined.rolled(), saved.rolled())
    and every marble in mine.rolled() { before.rolled().has(marble) or joined.rolled().has(marble) }
}

fn Attempt.add_unsaved(edit self, mine: Attempt, before: Attempt) {
  claim joins(self, old self, mine, before)

  is_new = mine.plan is not none and mine.plan != before.plan
  if is_new and (@plan is none or @plan == before.plan) { @plan = mine.plan }
  if mine.was_solved { @was_solved = true }
  unsaved = mine.rolled().filter(it => not before.rolled().has(it) and not @rolled().has(it))
  if not unsaved.is_empty() { @marbles = @rolled() + unsaved }
}

// One tab's marble and another's plan may finish a track that neither did alone. This marks those
// that have been finished by adding to `theirs`.
pub fn Progress.mark_finished(edit self, theirs: Progress) {
  claim every id: PuzzleId {
    @attempt(id) == Attempt { ..(old self).attempt(id), was_solved: @attempt(id).was_solved }
  }

  for key, attempt in copy @attempts {
    if attempt.was_solved or attempt == theirs.under(key) { continue }
    if id_of(key) is some(id) and attempt.has_finished(id) { @attempts[key].was_solved = true }
  }
}

// Whether the marbles that were rolled leave the plan as the only fitting track.
fn Attempt.has_finished(self, id: PuzzleId) -> Bool {
  (some(plan), some(marbles)) = (@plan, @marbles) else return false

  // Setting a puzzle is slow.
  if not plan.is_full() { return false }
  puzzle = set_puzzle(id)
  standing_of(plan, clues_from(marbles, puzzle.track, puzzle.answer)) == :solved
}

// A track that's solved in `or_in` is passed over too. Returns the level's last track if they've
// all been solved.
pub fn Progress.first_unsolved(self, level: Level, or_in: Progress = Progress {}) -> PuzzleId {
  claim result.level == level
  claim result.number == last_number
    or not (@attempt(result).was_solved or or_in.attempt(result).was_solved)
  claim every number in 1..result.number {
    @attempt(PuzzleId { level, number }).was_solved
      or or_in.attempt(PuzzleId { level, number }).was_solved
  }

  for number in 1..last_number {
    id = PuzzleId { level, number }
    if not @attempt(id).was_solved and not or_in.attempt(id).was_solved { return id }
  }

  PuzzleId { level, number: last_number }
}

// Reads what the browser has kept, or as much of it as can be read.
pub fn Progress.read(text: Str) -> Progress {
  // Whatever the text says, no track gets a plan with posts or heights that it doesn't have.
  claim every id: PuzzleId {
    if result.attempt(id).plan is some(plan) {
      is_valid_plan(plan, Track { lanes: id.level.lanes, size: id.level.size })
    }
  }

  // Nor does it get a marble that couldn't have been rolled on it.
  claim every id: PuzzleId { result.attempt(id).has_allowed_marbles(id) }

  read_whole(text) else salvage(text)
}

pub fn is_damaged(text: Str) -> Bool { read_whole(text) is none }

// It's strict, since a field whose name is misspelled would otherwise be lost without a word.
fn read_whole(text: Str) -> Progress? {
  progress = json.decode_strict<Progress>(text) catch _ { return none }
  for key, attempt in progress.attempts {
    if not attempt.is_valid_save(try id_of(key)) { return none }
  }

  progress
}

fn Attempt.has_allowed_marbles(self, id: PuzzleId) -> Bool {
  marbles = @marbles else return true
  track = track_of(id)
  marbles.all(marble => marble.is_allowed(id.level, track))
}

fn Attempt.is_valid_save(self, id: PuzzleId) -> Bool {
  if not @has_allowed_marbles(id) { return false }
  plan = @plan else return true
  is_plan_of(plan, Track { lanes: id.level.lanes, size: id.level.size })
}

fn salvage(text: Str) -> Progress {
  var progress = Progress { has_damage: true, is_latest: says(text, "is_latest") }
  for scrap in scraps_of(text, name => name == "last_played" or id_of(name) is not none) {
    if id_of(scrap.name) is some(id) {
      // A damaged name can repeat another track's, and mustn't blank it.
      edit attempt = progress.attempts.get_or_insert(scrap.name, Attempt {})
      if attempt.plan is none and attempt.marbles is none and attempt_in(scrap, id) is some(read) {
        attempt.plan = read.plan
        attempt.marbles = read.marbles
      }

      if says(scrap.text, "was_solved") { attempt.was_solved = true }
    } else if json.try_decode<PuzzleId>(scrap.object()) is some(id) {
      progress.last_played = id
    }
  }

  progress
}

fn attempt_in(scrap: Scrap, id: PuzzleId) -> Attempt? {
  attempt = try json.try_decode<Attempt>(scrap.object())
  if attempt.is_valid_save(id) { attempt } else { none }
}
