import test_tabs { css, open_tab }
import ./playing { change_mode, count_of, open_own, plan_text, track_label, write, write_all }
import ./samples { breakfast_1 }

with test_tabs

test "Roll your own starts with an empty notebook, and gives the level's par" {
  (level, par) = each(("breakfast", 6), ("lunch", 14), ("tea", 9), ("dinner", 19), ("feast", 25))
  tab = open_own(level: level)
  for key in ["n", "p", "r"] { tab.press(key) }
  expect tab.is_checked("Roll your own") and tab.is_disabled("Watch again")
  expect tab.count(css(".entry, .trail, .stack-of-cans, .switch.crossed")) == 0
  expect count_of(tab) == "0 marbles, par {par}"
}

test "changing mode keeps the track and clears Undo, and each mode has its own plan" {
  tab = open_tab("/?level=breakfast&track=2")
  write(tab, "A1", "exactly 1")
  change_mode(tab)
  expect tab.address() == "/?level=breakfast&track=2&mode=own"
  expect plan_text(tab) == ". . . . . . . ." and tab.is_disabled("Undo")
  write(tab, "B4", "exactly 2")
  change_mode(tab)
  expect tab.address() == "/?level=breakfast&track=2" and tab.count(css(".count")) == 0
  expect plan_text(tab) == "1 . . . . . . ." and tab.is_disabled("Undo")
  change_mode(tab)
  tab.reload()
  expect plan_text(tab) == ". . . . . . . 2"
}

test "a track that's solved in the other mode is passed over, but isn't marked" {
  tab = open_tab("/")
  write_all(tab, breakfast_1)
  change_mode(tab)
  expect track_label(tab) == "Track 1" and not tab.is_visible("That's the track!")
  tab.click("Tea")
  tab.click("Breakfast")
  expect tab.address() == "/?level=breakfast&track=2&mode=own"
}

test "a guess that fits gets the same page whether or not it's right" {
  // Breakfast 3 has other heights.
  (lucky, unlucky) = (open_own(), open_own(number: 3))
  expect lucky.count(css(".several")) == 0
  for tab in [lucky, unlucky] { write_all(tab, breakfast_1) }
  expect lucky.has_text(css(".several"), "other tracks fit too")
  expect lucky.texts(css("main")) == unlucky.texts(css("main"))
  lucky.press("4")
  expect lucky.count(css(".several")) == 0
}
