// Writing heights with the buttons. The keyboard is in commands.tests.
import test_tabs { css, open_tab }
import ./playing { choose, plan_text, write }

with test_tabs

test "heights and limits are written on the chosen post" {
  tab = open_tab("/")
  expect plan_text(tab) == ". . . . . . . ."
  write(tab, "A2", "exactly 3")
  write(tab, "B3", "at most 3")
  tab.click("at least 2")
  expect plan_text(tab) == ". 3 . . . . 2–3 ."
  expect tab.texts(css(".keys [aria-pressed=true]")) == ["2", "3"]
  tab.click("at most 2")
  expect tab.is_visible("Post B3: 2")
  tab.click("Erase")
  expect plan_text(tab) == ". 3 . . . . . ."
}

test "a limit replaces an exact height, but joins another limit" {
  (first, second, range) = each(
    ("exactly 3", "at least 2", "2–4"),
    ("exactly 2", "at most 3", "1–3"),
    ("exactly 3", "at least 3", "3–4"),
    ("at least 2", "at most 3", "2–3"),
  )

  tab = open_tab("/")
  write(tab, "A1", first)
  tab.click(second)
  expect plan_text(tab) == "{range} . . . . . . ."
}

test "a height that's used twice in a lane is pointed out" {
  tab = open_tab("/")
  write(tab, "A1", "exactly 3")
  write(tab, "B1", "exactly 3")
  expect tab.count(css(".repeated")) == 0
  write(tab, "A4", "exactly 3")
  expect tab.count(css(".repeated")) == 2
  expect tab.is_visible("Post A1: 3, twice in its lane")
}

test "Undo takes back one change, even Start over, and a key that's pressed twice counts once" {
  tab = open_tab("/")
  expect tab.is_disabled("Undo") and tab.is_disabled("Redo")
  write(tab, "A1", "exactly 2")
  choose(tab, "B4")
  tab.double_click("exactly 4")
  tab.click("Start over")
  expect plan_text(tab) == ". . . . . . . ."
  tab.click("Undo")
  expect plan_text(tab) == "2 . . . . . . 4"
  tab.click("Undo")
  expect plan_text(tab) == "2 . . . . . . ."
  tab.click("Redo")
  expect plan_text(tab) == "2 . . . . . . 4"
}
