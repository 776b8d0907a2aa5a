import test_tabs { BrowserTab, css, open_tab }
import ./playing { change_mode, entries, open_own, plan_text, roll, track_label, write, write_all }
import ./samples { breakfast_1 }

with test_tabs

fn shows_line(tab: BrowserTab) -> Bool { tab.is_visible("Some saved progress couldn't be read.") }

// Edits the saved text, as someone might by hand. Returns the text as it then is.
fn damage(
  tab: BrowserTab,
  right: Str,
  wrong: Str,
  is_heard: Bool = false,
  slot: Str = "progress",
) -> Text {
  saved = tab.stored(:local, slot) else panic("something has been saved")
  expect saved.contains(right)
  damaged = saved.replace(right, wrong)
  tab.store(:local, slot, damaged, is_heard: is_heard)
  damaged
}

fn is_first_track_solved(tab: BrowserTab) -> Bool {
  plan_text(tab) == "4 1 2 3 2 4 1 3" and track_label(tab) == "Track 1 (solved)"
}

test "a damaged plan costs only its own track, through later saves too" {
  tab = open_tab("/?level=tea&track=1")
  write(tab, "A1", "exactly 2")
  tab.click("Breakfast")
  write_all(tab, breakfast_1)
  _ = damage(
    tab,
    `"tea-1":{"plan":{"lanes":[[{"low":2`,
    `"tea-1":{"plan":{"lanes":[[{"low":` + each(`"x"`, "x"),
  )
  tab.reload()
  expect is_first_track_solved(tab) and shows_line(tab)
  tab.click("Tea")
  expect plan_text(tab) == ". . . . . . . . . ."
  tab.click("Dismiss")
  tab.click("Lunch")
  write(tab, "A1", "exactly 3")
  tab.reload()
  expect plan_text(tab) == "3 . . . . . . . . . . . . . ." and not shows_line(tab)
  tab.visit("/?level=breakfast&track=1")
  expect is_first_track_solved(tab)
}

test "a saved plan of the wrong shape is set aside" {
  tab = open_tab("/")
  tab.store(
    :local,
    "progress",
    `{"attempts":{"breakfast-1":{"plan":{"lanes":[[{"low":9,"high":9}]]}}}}`,
  )
  tab.reload()
  write(tab, "B4", "exactly 3")
  expect plan_text(tab) == ". . . . . . . 3"
}

test "a damaged note of the last track played costs only that note" {
  tab = open_tab("/")
  write_all(tab, breakfast_1)
  _ = damage(tab, `"level":"breakfast"`, `"level":"brunch"`)
  tab.visit("/")
  expect tab.address() == "/?level=breakfast&track=1" and is_first_track_solved(tab)
  expect shows_line(tab)
}

test "each damaged text is kept once, even if there was no room at first" {
  tab = open_tab("/")
  write(tab, "A1", "exactly 4")
  first = damage(tab, `"low":4`, `"low":"x"`)
  tab.reload()
  tab.set_storage_full(each(false, true))
  if each(false, true) { tab.click("Dismiss") }
  write(tab, "A1", "exactly 3")
  tab.set_storage_full(false)
  write(tab, "A2", "exactly 1")

  // This time the tab hasn't heard of the damage when it saves.
  second = damage(tab, `"low":3`, `"low":`)
  for _ in 0..2 { tab.click("Following track") }
  kept = ["", ".2", ".3"].map(ending => tab.stored(:local, "progress.unread{ending}"))
  expect kept == [some(first), some(second), none]
}

test "the line stays until it's dismissed, and comes back only for new damage" {
  tab = open_tab("/")
  expect not shows_line(tab)
  text = each("", "not JSON", "[]", `{"attempts":{"tea-1":{"plan":{"lanes":[]}}}}`)
  tab.store(:local, "progress", text)
  tab.reload()
  if each(false, true) {
    write(tab, "A1", "exactly 4")
    tab.reload()
  }

  expect shows_line(tab)
  tab.click("Dismiss")
  expect not shows_line(tab)
  tab.reload()
  expect not shows_line(tab) and tab.stored(:local, "progress.unread") == text
  _ = damage(tab, `"number":1`, `"number":0`)
  tab.reload()
  expect shows_line(tab)
}

test "open tabs all show the line, keep their Undo, and lose the line when one dismisses it" {
  (one, other) = (open_tab("/"), open_tab("/?level=tea&track=1"))
  write(one, "A1", "exactly 4")
  write(other, "A1", "exactly 2")
  _ = damage(one, `"low":2`, `"low":x`, is_heard: true)
  expect shows_line(one) and shows_line(other)
  expect plan_text(other) == ". . . . . . . . . ."
  other.click("Dismiss")
  expect not shows_line(one) and not shows_line(other)
  expect plan_text(one) == "4 . . . . . . ." and not one.is_disabled("Undo")
}

test "what the last release saved opens whole, with no line" {
  tab = open_tab("/")
  lanes = [[4, 1, 2, 3], [2, 4, 1, 3]].map(
    lane => lane.map(height => `{"low":H,"high":H}`.replace("H", "{height}")).join(",")
  )

  text = `{"last_played":{"level":"tea","number":12},"attempts":{"breakfast-1":{"plan":{"lanes":[[LANES]]},"was_solved":true}}}`
  tab.store(:local, "progress", text.replace("LANES", lanes.join("],[")))
  tab.visit("/")
  expect tab.address() == "/?level=tea&track=12" and not shows_line(tab)
  tab.visit("/?level=breakfast&track=1")
  expect is_first_track_solved(tab)
}

test "on a small phone, it's still one line" {
  tab = open_tab("/")
  tab.resize(320, 700)
  tab.store(:local, "progress", "x")
  expect tab.bounding_box(css(".damage p")).height < 25.0
  expect not tab.overflows_horizontally(css("html"))
}

test "a damaged marble costs only that track in Roll your own" {
  set_time_limit(120s)
  tab = open_tab("/")
  tab.set_frame_rate(1)
  write_all(tab, breakfast_1)
  change_mode(tab)
  roll(tab, "A1 drop 6")
  tab.click("Tea")
  roll(tab, "A1 drop 3")
  (wrong, is_heard) = each(("},x]", false), ("},9]", true))
  text = damage(tab, "},6]", wrong, is_heard: is_heard, slot: "own-progress")
  tab.visit("/")
  expect shows_line(tab) and tab.address() == "/?level=tea&track=1&mode=own"
  expect entries(tab) == ["Cherry dropped before A1 with 3 cleared A1 A2 turned back at A3"]
  tab.click("Breakfast")
  expect tab.address() == "/?level=breakfast&track=2&mode=own"
  tab.click("Previous track")
  expect entries(tab).is_empty() and tab.stored(:local, "own-progress.unread") == text
  change_mode(tab)
  expect is_first_track_solved(tab) and shows_line(tab)
}

test "one line stands for damage in both modes, and damage in one leaves the other alone" {
  tab = open_own()
  roll(tab, "A1 drop 6")
  tab.store(:local, "progress", "x")
  expect shows_line(tab) and entries(tab).size == 1
  tab.store(:local, "own-progress", "y")
  tab.click("Dismiss")
  tab.reload()
  expect not shows_line(tab)
  expect tab.stored(:local, "progress.unread") == "x"
    and tab.stored(:local, "own-progress.unread") == "y"
}
