// When storage fills up, the browser still has to hold all the work that there was room for.
import random { Rng }
import test_tabs { BrowserTab, css, open_tab }
import ./level { PuzzleId }
import ./names { figures }
import ./playing {
  change_mode, choose, choose_marble, entries, open_own, plan_text, roll, track_label, write,
  write_all,
}
import ./progress { Attempt, Progress }
import ./samples { breakfast_1, cherry_and_lemon }
import ./setup { Setup }
import ./track { Post }

with test_tabs

fn shows_warning(tab: BrowserTab) -> Bool {
  tab.texts(css("[role=alert]")).any(it => it.contains("couldn't be saved"))
}

test "the game can be played when nothing can be saved" {
  tab = open_tab("/")
  tab.set_storage_full(true)
  write(tab, "A1", "exactly 4")
  write(tab, "B4", "exactly 3")
  expect plan_text(tab) == "4 . . . . . . 3"
}

test "a plan that couldn't be saved isn't replaced by what another tab saves" {
  (one, other) = (open_tab("/"), open_tab("/?level=tea&track=1"))
  one.set_storage_full(true)
  write(one, "A1", "exactly 4")
  one.set_storage_full(false)
  write(other, "A1", "exactly 2")
  write(one, "B4", "exactly 3")
  expect plan_text(one) == "4 . . . . . . 3" and plan_text(other) == "2 . . . . . . . . ."
}

test "once there's room again, work is saved, even if another tab has saved meanwhile" {
  tab = open_tab("/")
  tab.set_frame_rate(1)
  tab.set_storage_full(true)
  write(tab, "A1", "exactly 4")
  tab.click("Dismiss")
  tab.set_storage_full(false)
  other = open_tab("/?level=tea&track=1")
  write(other, "A1", "exactly 2")
  other.close()
  write_all(tab, breakfast_1)
  tab.click("Next track")
  write(tab, "A1", "exactly 3")
  tab.reload()
  expect tab.is_visible("Track 2") and plan_text(tab) == "3 . . . . . . ."
  tab.click("Previous track")
  expect plan_text(tab) == "4 1 2 3 2 4 1 3"
  expect track_label(tab) == "Track 1 (solved)"
  tab.click("Tea")
  expect plan_text(tab) == "2 . . . . . . . . ."
}

test "a marble that couldn't be saved stays in its tab, and never replaces another tab's" {
  (one, other) = (open_own(), open_own())
  one.set_storage_full(true)
  roll(one, "B1 drop 3")
  expect entries(one).size == 1 and shows_warning(one)
  one.set_storage_full(false)
  roll(other, "A3 drop 5")
  roll(one, "B2 drop 3")
  expect one.count(css("[role=alert]")) == 0
  for tab in [one, other] {
    tab.reload()
    expect entries(tab) == cherry_and_lemon + ["Mint dropped before B2 with 3 turned back at B2"]
  }
}

type Step = write | write_again | undo | roll | other_track | other_mode | dismiss | reload

// A Breakfast track in one of the modes.
data Place { is_own: Bool, number: Int }

// What the browser has to hold for a place. `plans` has the last one that there was room for, and
// then any that came later, which may have been saved since.
data Owed { plans: List<Text> = [". . . . . . . ."], marbles: List<Setup> = [] }

fn place_of(tab: BrowserTab) -> Place {
  Place {
    is_own: tab.address().contains("mode=own"),
    number: if tab.address().contains("track=1") { 1 } else { 2 },
  }
}

fn saved_at(place: Place, tab: BrowserTab) -> Attempt {
  text = tab.stored(:local, if place.is_own { "own-progress" } else { "progress" })
  Progress.read(text else return Attempt {})
    .attempt(PuzzleId { level: :breakfast, number: place.number })
}

fn lids_of(attempt: Attempt) -> Text {
  plan = attempt.plan else return ". . . . . . . ."
  plan.lanes.flat_map(lane => lane.map(figures)).join(" ").replace("1–4", ".")
}

fn expect_saved(owed: Map<Place, Owed>, tab: BrowserTab) {
  for place, work in owed {
    saved = saved_at(place, tab)
    expect work.plans.has(lids_of(saved))
    for marble in work.marbles { expect saved.rolled().count(it => it == marble) == 1 }
  }
}

fn take_step(
  step: Step,
  tab: BrowserTab,
  has_room: Bool,
  edit all: Map<Place, Owed>,
  edit rng: Rng,
) {
  edit owed = all.get_or_insert(place_of(tab), Owed {})
  post = Post { lane: rng.below(2), column: rng.below(4) }
  match step {
    :write | :write_again | :undo => {
      if step == :undo and tab.is_disabled("Undo") { return }
      if step == :write { tab.click(css("#post-{post.lane}-{post.column}")) }

      // With no 4 the track is never solved, so marbles can always be rolled.
      tab.press(match step {
        :write => "{rng.between(1, 3)}"
        :write_again => "1"
        else => "ctrl+z"
      })

      if has_room { owed.plans.clear() }
      owed.plans.push(plan_text(tab))
    }
    :roll => if place_of(tab).is_own {
      // Nothing else crosses a switch, so they're all straight.
      energy = rng.between(2, 3)
      tab.click(css("#post-{post.lane}-{post.column}"))
      for key in ["d", "{energy}", "g"] { tab.press(key) }
      if has_room {
        owed.marbles.push(Setup { release: :drop(post, energy), crossed: [] })
      }
    }
    :other_track =>
      tab.click(if place_of(tab).number == 1 { "Following track" } else { "Previous track" })
    :other_mode => change_mode(tab)
    :dismiss => if tab.count("Dismiss") == 1 { tab.click("Dismiss") }
    :reload => tab.reload()
  }
}

// Two tabs take turns at random, and what's saved is checked after each step.
test "whenever storage fills and is freed, only work that there was no room for is lost" {
  set_time_limit(120s)
  (seed, mode) = (each(1..=3), each("", "&mode=own"))
  var rng = random.new(seed)
  tabs = [1, 1 + seed % 2].map(number => open_tab("/?level=breakfast&track={number}{mode}"))
  for tab in tabs { tab.set_frame_rate(1) }
  var owed = Map<Place, Owed>()
  steps: List<Step> = Step.all + [:write, :write, :write, :write_again, :roll, :roll, :roll]
  for has_room in [true, false, true, false, true, false, true, false, true] {
    for tab in tabs { tab.set_storage_full(not has_room) }
    for _ in 0..rng.between(3, 6) {
      (tab, step) = (tabs[rng.below(2)], steps[rng.below(steps.size)])
      take_step(step, tab, has_room, edit owed, edit rng)
      expect_saved(owed, tab)
    }
  }
}

// A real tab can hear of a save while the tab in use is making its next, so any write of its own
// could go over that one.
test "waiting work is saved by its tab's next write, roll or change of track, and no sooner" {
  set_time_limit(120s)
  (seed, mode, next) = each(
    (1, "", Step.write),
    (2, "", Step.other_track),
    (3, "", Step.other_mode),
    (4, "&mode=own", Step.write),
    (5, "&mode=own", Step.roll),
    (6, "&mode=own", Step.other_track),
  )

  var rng = random.new(seed), owed = Map<Place, Owed>()
  address = "/?level=breakfast&track=1{mode}"
  (tab, elsewhere) = (open_tab(address), open_tab(address, browser: "elsewhere"))
  for it in [tab, elsewhere] { it.set_frame_rate(1) }
  var steps: List<Step> = [:write, :roll, :other_mode, :write, :other_track, :roll, :other_mode]

  // In the end there's room for all of this, so it's all owed.
  tab.set_storage_full(true)
  rng.shuffle(edit steps)
  for step in steps { take_step(step, tab, true, edit owed, edit rng) }
  tab.set_storage_full(false)

  tab.store(:local, "any other key", "x")
  expect tab.stored_keys(:local) == ["any other key"]
  keys = ["progress", "own-progress"]
  rng.shuffle(edit steps)
  for step in steps[..4] {
    take_step(step, elsewhere, true, edit owed, edit rng)
    for key in keys { tab.store(:local, key, elsewhere.stored(:local, key)) }
    for key in keys {
      expect tab.stored(:local, key) == elsewhere.stored(:local, key)
    }
  }

  take_step(next, tab, true, edit owed, edit rng)
  expect_saved(owed, tab)
}

test "Undo saves the waiting work, and the warning stays until then, in its own tab alone" {
  first = open_tab("/")
  first.set_storage_full(true)
  write(first, "A1", "exactly 4")
  write(first, "A2", "exactly 1")
  first.set_storage_full(false)
  second = open_tab("/?level=tea&track=1")
  write(second, "A1", "exactly 2")
  expect shows_warning(first) and not shows_warning(second)
  first.click("Undo")
  expect not shows_warning(first)
  for tab in [first, second] { tab.reload() }
  expect plan_text(first) == "4 . . . . . . ." and plan_text(second) == "2 . . . . . . . . ."
}

test "Redo saves the waiting work" {
  tab = open_tab("/")
  tab.set_storage_full(true)
  write(tab, "A1", "exactly 4")
  write(tab, "A2", "exactly 1")
  tab.click("Undo")
  tab.set_storage_full(false)
  expect shows_warning(tab)
  tab.click("Redo")
  expect not shows_warning(tab)
  tab.reload()
  expect plan_text(tab) == "4 1 . . . . . ."
}

test "Start over saves a marble that was waiting" {
  tab = open_own()
  tab.set_storage_full(true)
  roll(tab, "B1 drop 3")
  write(tab, "A1", "exactly 4")
  tab.set_storage_full(false)
  expect shows_warning(tab)
  tab.click("Start over")
  expect not shows_warning(tab)
  tab.reload()
  expect plan_text(tab) == ". . . . . . . ."
  expect entries(tab) == ["Cherry dropped before B1 with 3 cleared B1 turned back at B2"]
}

test "Hint, Check and choosing a post or a marble don't save the waiting work" {
  tab = open_tab("/")
  tab.set_storage_full(true)
  write(tab, "A1", "exactly 4")
  tab.set_storage_full(false)
  for button in ["Hint", "Check"] { tab.click(button) }
  choose(tab, "B2")
  choose_marble(tab, 3)
  expect shows_warning(tab) and tab.stored_keys(:local).is_empty()
  tab.reload()
  expect plan_text(tab) == ". . . . . . . ."
}

// Leaves room to change a plan that's saved, but not to add one.
fn nearly_fill(tab: BrowserTab, slot: Str) {
  saved = tab.stored(:local, slot) else panic("something has been saved")
  tab.store(:local, "filler", "x".repeat(5 * 1024 * 1024 - saved.size - 200))
}

test "work that there's room for isn't held up by earlier work that there's none for" {
  (mode, slot) = each(("", "progress"), ("&mode=own", "own-progress"))
  tab = open_tab("/?level=breakfast&track=1{mode}")
  tab.press("1")
  nearly_fill(tab, slot)
  tab.click("Following track")
  tab.press("2")
  tab.click("Dismiss")
  tab.click("Previous track")
  tab.press("3")
  expect lids_of(saved_at(place_of(tab), tab)) == "3 . . . . . . ."

  // The earlier work is still in the tab, and is saved once there's room for it.
  tab.store(:local, "filler", none)
  tab.press("4")
  tab.reload()
  expect plan_text(tab) == "4 . . . . . . ."
  tab.click("Following track")
  expect plan_text(tab) == "2 . . . . . . ."
}

test "writing the same height again, or repeating a marble, saves what there was no room for" {
  tab = open_own()
  tab.set_storage_full(true)
  roll(tab, "A1 drop 3")
  tab.press("4")
  tab.click("Dismiss")
  tab.set_storage_full(false)
  if each(false, true) { tab.press("4") } else { roll(tab, "A1 drop 3") }
  tab.reload()
  expect plan_text(tab) == "4 . . . . . . ." and entries(tab).size == 1
}

test "a plan that there was no room for gives way to one that another tab has saved" {
  (one, other) = (open_tab("/"), open_tab("/"))
  one.set_storage_full(true)
  one.press("4")
  one.set_storage_full(false)
  other.press("2")
  expect plan_text(one) == "2 . . . . . . ." and one.is_disabled("Undo")
}

test "clearing the site's storage to make room keeps the plan that was waiting for it" {
  tab = open_tab("/")
  tab.press("4")
  tab.set_storage_full(true)
  write(tab, "A2", "exactly 1")
  tab.set_storage_full(false)
  tab.store(:local, "progress", none, is_heard: each(false, true))
  write(tab, "A3", "exactly 2")
  tab.reload()
  expect plan_text(tab) == "4 1 2 . . . . ."
}

// With "A3 drop 2", these fix every height of Breakfast 1.
const all_but_one_marble: List<Text> = [
  "B1 drop 6 P", "A2 drop 3 P", "A3 drop 5", "B1 drop 3", "B4 drop 4",
]

test "a track is marked when an unsaved marble and another tab's plan finish it together" {
  set_time_limit(120s)
  (one, other) = (open_own(), open_own())
  for marble in all_but_one_marble { roll(one, marble) }
  write_all(other, "4123 241")
  one.set_storage_full(true)
  roll(one, "A3 drop 2")
  one.set_storage_full(false)
  write(other, "B4", "exactly 3")
  expect track_label(one) == "Track 1 (solved)"
  one.click("Next track")
  other.reload()
  expect other.is_visible("That's the track!")
  expect track_label(other) == "Track 1 (solved)"
}

test "marbles that were written over can finish a track, and wait with any other unsaved work" {
  set_time_limit(120s)
  (tab, elsewhere) = (open_own(), open_own(browser: "elsewhere"))
  for marble in all_but_one_marble + ["A3 drop 2"] { roll(tab, marble) }
  is_waiting = each(false, true)
  tab.set_storage_full(is_waiting)
  tab.click("Following track")
  tab.set_storage_full(false)
  write_all(elsewhere, breakfast_1)
  theirs = elsewhere.stored(:local, "own-progress")
  tab.store(:local, "own-progress", theirs)
  expect (tab.stored(:local, "own-progress") == theirs) == is_waiting
  if is_waiting { tab.press("1") }
  tab.visit("/?level=breakfast&track=1&mode=own")
  expect entries(tab).size == 6 and track_label(tab) == "Track 1 (solved)"
}
