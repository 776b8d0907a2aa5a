import ./ranges { Range }
import ./samples { plan, post, read_marble, tea_marbles }

fn track(level: Level, number: TrackNumber) -> PuzzleId { PuzzleId { level, number } }

// A key's spelling is in people's browsers, and nothing else would notice a change to it.
test "what the first release saved is still read" {
  text = `{"last_played":{"level":"tea","number":12},"attempts":{"tea-12":{"plan":{"lanes":[[{"low":2,"high":3}]]},"was_solved":true}}}`
  progress = json.decode<Progress>(text)
  expect progress.last_played == track(:tea, 12)
  expect progress.attempt(track(:tea, 12)) == Attempt { plan: plan("2-3"), was_solved: true }
  expect progress.attempt(track(:tea, 1)) == Attempt {}
}

test "whatever is kept is read back" (saves: List<(PuzzleId, Ranges, Bool)>) {
  var progress = Progress()
  for (id, ranges, is_solved) in saves { progress.keep_plan(id, ranges, is_solved) }
  expect json.decode<Progress>(json.encode(progress)) == progress
}

test "a level opens at its first gap, or at its last track once all are solved" {
  var progress = Progress()
  for number in 1..=last_number {
    progress.keep_plan(track(:tea, number), plan("1"), number != 700)
  }

  expect progress.first_unsolved(:tea) == track(:tea, 700)
  expect progress.first_unsolved(:lunch) == track(:lunch, 1)
  progress.keep_plan(track(:tea, 700), plan("1"), true)
  expect progress.first_unsolved(:tea) == track(:tea, last_number)
}

// A plan that has the level's shape, and that differs with the number.
fn plan_for(id: PuzzleId) -> Ranges {
  size = id.level.size
  Ranges {
    lanes: List.filled_by(id.level.lanes, lane => List.filled_by(size, column => Range {
      low: 1 + (id.number + lane + column) % size,
      high: size,
    })),
  }
}

fn marble_for(id: PuzzleId, energy: Size) -> Setup {
  Setup { release: :drop(post("A1"), energy), crossed: track_of(id).switches[..1] }
}

// The odd-numbered tracks are solved. In Roll your own, each has two marbles.
fn progress_on(ids: [PuzzleId], is_own: Bool = false) -> Progress {
  var progress = Progress()
  progress.set_latest(is_own)
  for id in ids {
    progress.keep_plan(id, plan_for(id), id.number % 2 == 1)
    if not is_own { continue }
    for energy in [6, 2 + id.number % 4] { progress.keep_marble(id, marble_for(id, energy), false) }
  }

  progress
}

// Saves these tracks, and puts `junk` in place of some of the text. Each part that this didn't
// touch has to be read as it was, and again after another save.
fn expect_rest_kept(ids: [PuzzleId], is_own: Bool, at: Size, cut: Size, junk: Str) {
  saved = progress_on(ids, is_own: is_own)
  text = json.encode(saved)
  from = at % text.size
  to = min(from + cut, text.size)
  opened = Progress.read("{text[..from]}{junk}{text[to..]}")

  for progress in [opened, Progress.read(json.encode(opened))] {
    if is_outside(from, to, text, "last_played", json.encode(saved.last_played)) {
      expect progress.last_played == saved.last_played
    }

    if is_own and is_outside(from, to, text, "is_latest", "true") { expect progress.is_latest }
    for id in ids {
      if is_outside(from, to, text, key_of(id), json.encode(saved.attempt(id))) {
        expect (id, progress.attempt(id)) == (id, saved.attempt(id))
      }
    }
  }
}

fn is_outside(from: Size, to: Size, text: Str, name: Str, value: Str) -> Bool {
  part = "\"{name}\":{value}"
  start = text.bytes.find_bytes(part) else panic("each part is saved under its name")
  to <= start or from >= start + part.size
}

const three_tracks = [track(:breakfast, 1), track(:tea, 12), track(:breakfast, 3)]

test "a slip at any place in the saved text costs only the part that it's in" {
  set_time_limit(120s)
  junk = each("", "x", `"x"`, "9", `"`, `\`, "\{", "}", "]", ",")
  is_own = each(false, true)
  for at in 0..json.encode(progress_on(three_tracks, is_own: is_own)).size {
    for cut in [0, 1] { expect_rest_kept(three_tracks, is_own, at, cut, junk) }
  }
}

test "whatever takes the place of a stretch of the saved text, the rest is kept" (
  numbers: (TrackNumber, TrackNumber, TrackNumber),
  at: u16,
  cut: u8,
  junk: Text,
) {
  ids = [track(:tea, numbers.0), track(:feast, numbers.1), track(:lunch, numbers.2)]
  expect_rest_kept(ids, each(false, true), at, cut, junk)
}

test "a save that's cut short keeps what came before the cut" {
  is_own = each(false, true)
  for at in 0..json.encode(progress_on(three_tracks, is_own: is_own)).size {
    expect_rest_kept(three_tracks, is_own, at, 10_000, "")
  }
}

test "a plan that can't be read, or has the wrong shape, leaves its track blank but still solved" {
  text = json.encode(progress_on([track(:breakfast, 1)]))
  (right, wrong) = each(
    (`"low":2`, `"low":"x"`),
    (`"low":2`, `"low":x`),
    (`"low":2`, `"low":0`),
    (`"low":2`, `"low":5`),
    (`"high":4`, `"high":5`),
    (`],[`, `,`),
    (`"plan"`, `"plun"`),
  )

  damaged = text.replace(right, wrong)
  expect Progress.read(damaged).has_damage
  expect Progress.read(damaged).attempt(track(:breakfast, 1)) == Attempt { was_solved: true }
}

test "an entry whose name is no track's, or another entry's, is damage" {
  saved = progress_on([track(:tea, 2), track(:breakfast, 1), track(:breakfast, 12)])
  damaged = json.encode(saved).replace(
    each("tea-2", "breakfast-12"),
    each("brunch-2", "tea-02", "tea-0", "tea", "breakfast-1"),
  )

  expect Progress.read(damaged).has_damage
  expect Progress.read(damaged).attempt(track(:breakfast, 1)) == saved.attempt(track(:breakfast, 1))
}

test "a save that's been laid out by an editor is still read, with or without damage" {
  saved = progress_on(three_tracks)
  text = json.pretty(json.encode(saved)).replace(":", " :")
  expect Progress.read(text) == saved
  expect three_tracks.all(id => Progress.read("x{text}").attempt(id) == saved.attempt(id))
}

test "whatever the page saves opens whole" (ids: List<PuzzleId>) {
  saved = progress_on(ids, is_own: each(false, true))
  text = json.encode(saved)
  expect not is_damaged(text) and Progress.read(text) == saved
}

test "a marble is saved once, in this spelling, and a new plan leaves it alone" {
  id = track(:tea, 1)
  flick = Setup { release: :flick(post("B1"), 2), crossed: [] }
  var progress = Progress()
  for marble in [marble_for(id, 3), flick, marble_for(id, 3)] {
    progress.keep_marble(id, marble, false)
  }

  expect json.encode(progress.attempt(id))
    == `{"was_solved":false,"marbles":[{"release":{"drop":[{"lane":0,"column":0},3]},"crossed":[{"lane":0,"column":0}]},{"release":{"flick":[{"lane":1,"column":0},2]},"crossed":[]}]}`
  progress.keep_plan(id, plan_for(id), false)
  expect progress.attempt(id).rolled() == [marble_for(id, 3), flick]
}

test "a marble that can't be read, or couldn't have been rolled, leaves its track blank but solved" {
  text = json.encode(progress_on([track(:breakfast, 1)], is_own: true))
  (right, wrong) = each(
    (`},6]`, `},7]`),
    (`},6]`, `},1]`),
    (`},6]`, `},x]`),
    (`"drop":[{"lane":0,"column":0},6]`, `"flick":[{"lane":0,"column":0},1]`),
    (`"drop":[{"lane":0`, `"drop":[{"lane":2`),
    (`"drop":[{"lane":0`, `"drop":[{"lane":-9223372036854775808`),
    (`"column":1}`, `"column":2}`),
    (`"crossed"`, `"crosed"`),
  )

  opened = Progress.read(text.replace(right, wrong))
  expect opened.has_damage and opened.attempt(track(:breakfast, 1)) == Attempt { was_solved: true }
}

// A tab that was opened before Roll your own would take any other name for damage.
test "the text for the child's notebook has no new field" {
  text = json.encode(progress_on(three_tracks))
  expect not text.contains("marbles") and not text.contains("is_latest")
}

test "a level can open at its first track that's solved in neither mode" {
  (own, child) = (progress_on([track(:tea, 1), track(:tea, 5)]), progress_on([track(:tea, 3)]))
  var both = copy child
  both.keep_plan(track(:tea, 2), plan("1"), true)
  expect own.first_unsolved(:tea, or_in: child) == track(:tea, 2)
  expect own.first_unsolved(:tea, or_in: both) == track(:tea, 4)
  expect both.first_unsolved(:tea) == track(:tea, 1)
}

test "work that's added to another tab's marks a track only if it leaves one fitting track" {
  id = track(:tea, 1)
  marbles = tea_marbles.map(marble => read_marble(marble, track_of(id)))
  (count, lane_b, is_finished) = each(
    (5, "4 2 1 5 3", true),
    (4, "4 2 1 5 3", false),
    (0, "4 2 1 5 3", false),
    (5, "2 4 1 5 3", false),
    (5, "4 2 1 5 2-3", false),
  )

  var theirs = Progress()
  theirs.keep_plan(id, plan("2 1 4 5 3 / {lane_b}"), false)
  var both = copy theirs
  for marble in marbles[..count] { both.keep_marble(id, marble, false) }
  both.mark_finished(theirs)
  expect both.attempt(id).was_solved == is_finished
}
