// What's saved, and how tabs share it. Full storage is in no_room.tests, and damage in
// damage.tests.
import json
import test_tabs { BrowserTab, open_tab }
import ./playing {
  chosen_marble, entries, open_own, plan_text, roll, set_up, track_label, write, write_all,
}
import ./progress { Progress }
import ./samples { breakfast_1, cherry_and_lemon, plan }

with test_tabs

test "each track keeps its own plan, even after a reload" {
  tab = open_tab("/")
  expect tab.is_disabled("Previous track")
  write(tab, "A2", "at most 2")
  tab.click("Following track")
  expect plan_text(tab) == ". . . . . . . ." and tab.is_disabled("Undo")
  write(tab, "B1", "exactly 4")
  tab.visit("/")
  expect tab.is_visible("Track 2") and plan_text(tab) == ". . . . 4 . . ."
  tab.click("Previous track")
  expect plan_text(tab) == ". 1–2 . . . . . ."
}

test "a solved track stays solved when it's started over, even after a reload" {
  tab = open_tab("/")
  write_all(tab, breakfast_1)
  tab.click("Start over")
  tab.reload()
  expect plan_text(tab) == ". . . . . . . ."
  expect track_label(tab) == "Track 1 (solved)"
}

test "two tabs share a plan, and neither can undo the other's work" {
  (one, other) = (open_tab("/"), open_tab("/"))
  write(one, "A1", "exactly 4")
  write(other, "B1", "exactly 2")
  expect plan_text(one) == "4 . . . 2 . . ." and one.is_disabled("Undo")
}

test "Start over can still be undone after another tab has saved a different track" {
  (one, other) = (open_tab("/"), open_tab("/?level=tea&track=1"))
  write(one, "A1", "exactly 4")
  one.click("Start over")
  if each(true, false) { write(other, "B1", "exactly 2") } else { other.click("Following track") }
  expect not one.is_disabled("Undo")
  one.click("Undo")
  expect plan_text(one) == "4 . . . . . . ."
}

// What a tab saves after it has written that A1 is 4 and A2 is 1.
fn saved_elsewhere() -> Text {
  var progress = Progress()
  progress.keep_plan(progress.last_played, plan("4 1 1-4 1-4 / 1-4 1-4 1-4 1-4"), false)
  json.encode(progress)
}

test "a tab that slept through another's save adds to that plan" {
  tab = open_tab("/")
  tab.store(:local, "progress", saved_elsewhere(), is_heard: false)
  write(tab, "B1", "exactly 2")
  expect plan_text(tab) == "4 1 . . 2 . . ."
}

// Gives a tab something to undo, something to redo and a hint, and then replaces its plan. Returns
// what's saved after this key, and the plan after an Undo.
fn when_overtaken(tab: BrowserTab, key: Str, is_heard: Bool) -> (Text?, Text) {
  tab.store(:local, "progress", none)
  for earlier in ["down", "2", "right", "4", "ctrl+z", "h"] { tab.press(earlier) }
  tab.store(:local, "progress", saved_elsewhere(), is_heard: is_heard)
  if key == "Start over" { tab.click(key) } else { tab.press(key) }
  saved = tab.stored(:local, "progress")
  tab.press("ctrl+z")
  (saved, plan_text(tab))
}

test "whatever is pressed, a tab that missed a save keeps what one that heard it would" {
  set_time_limit(120s)
  tab = open_tab("/")
  tab.set_frame_rate(1)
  key = each("3", "backspace", "h", "ctrl+z", "ctrl+shift+z", "Start over")
  awake = when_overtaken(tab, key, true)
  tab.reload()
  expect when_overtaken(tab, key, false) == awake
  expect awake.1 == "4 1 . . . . . ."
}

test "tabs share marbles, even after a reload" {
  (one, other) = (open_own(), open_own())
  set_up(other, "B1 drop 3")
  roll(one, "A3 drop 5")
  other.click("Roll")
  expect chosen_marble(one) == "Cherry" and chosen_marble(other) == "Lemon"
  for tab in [one, other] {
    expect entries(tab) == cherry_and_lemon
    tab.reload()
    expect entries(tab) == cherry_and_lemon
  }
}

// What another tab saves, when all that it knows of is the marble that it has just rolled.
fn rolled_elsewhere(marble: Str) -> Text? {
  tab = open_own(browser: "elsewhere")
  roll(tab, marble)
  tab.stored(:local, "own-progress")
}

test "whatever is pressed, a tab that slept through a roll keeps that marble" {
  set_time_limit(120s)
  tab = open_own()
  write(tab, "A1", "exactly 4")
  set_up(tab, "B1 drop 3")
  tab.store(:local, "own-progress", rolled_elsewhere("A3 drop 5"), is_heard: false)
  control = each("Roll", "Undo", "Start over", "exactly 2", "Tea", "Roll your own")
  tab.click(control)
  tab.visit("/?level=breakfast&track=1&mode=own")
  expect entries(tab) == cherry_and_lemon[..if control == "Roll" { 2 } else { 1 }]
}

test "when two tabs roll at the same moment, both marbles are kept" {
  tab = open_own()
  roll(tab, "B1 drop 3")
  if each(false, true) { tab.click("Following track") }
  tab.store(:local, "own-progress", rolled_elsewhere("A3 drop 5"))
  tab.visit("/?level=breakfast&track=1&mode=own")
  expect entries(tab) == cherry_and_lemon
}

test "marbles don't come back once the browser's storage has been cleared" {
  tab = open_own()
  for marble in ["B1 drop 3", "B2 drop 3"] { roll(tab, marble) }
  tab.store(:local, "own-progress", none)
  expect entries(tab).is_empty()
  tab.store(:local, "own-progress", rolled_elsewhere("A3 drop 5"))
  expect entries(tab) == cherry_and_lemon[..1] and chosen_marble(tab) == "Cherry"
}
