// Breakfast 1 is 4123 2413, and Tea 1 is 21453 42153.
import test_tabs { BrowserTab, css, open_tab, wait }
import ./playing {
  change_mode, choose, choose_marble, chosen_marble, count_of, open_own, plan_text, roll, set_up,
  write, write_all,
}
import ./samples { tea_marbles }

with test_tabs

// This is empty if no answer shows.
fn answer(tab: BrowserTab) -> Text { tab.texts(css(".coach .finding")).join("") }

fn checked(tab: BrowserTab) -> Text {
  tab.click("Check")
  answer(tab)
}

test "a blank plan has nothing to check, and a true height and limit have no mistakes" {
  tab = open_tab("/")
  expect checked(tab) == "Nothing to check yet." and tab.is_disabled("Undo")
  write(tab, "A1", "exactly 4")
  write(tab, "B2", "at least 3")
  expect checked(tab) == "No mistakes so far."
}

test "a wrong height and a wrong limit are counted, and the answer goes with its plan" {
  tab = open_tab("/")
  write(tab, "A2", "exactly 2")
  expect checked(tab) == "1 post has a mistake."
  write(tab, "B4", "at most 2")
  expect answer(tab) == ""
  expect checked(tab) == "2 posts have mistakes."
  tab.click("Undo")
  expect plan_text(tab) == ". 2 . . . . . ." and answer(tab) == ""
  expect checked(tab) == "1 post has a mistake."
  tab.reload()
  expect answer(tab) == ""
}

test "of a repeated height only the wrong one counts, and there's no Check at the finish" {
  tab = open_tab("/")
  write(tab, "A1", "exactly 4")
  write(tab, "A2", "exactly 4")
  expect checked(tab) == "1 post has a mistake."
  write_all(tab, "4213 2413")
  expect checked(tab) == "2 posts have mistakes."
  write(tab, "A2", "exactly 1")
  write(tab, "A3", "exactly 2")
  expect tab.is_visible("That's the track!") and tab.is_disabled("Check")
  tab.press("c")
  expect answer(tab) == "" and tab.is_visible("How high is each post?")
}

test "the post and the marble stay chosen, and the answer and a hint take each other's place" {
  tab = open_tab("/?level=tea&track=1")
  write(tab, "A3", "exactly 1")
  choose(tab, "B5")
  choose_marble(tab, 4)
  tab.press("c")
  expect answer(tab) == "1 post has a mistake."
  expect tab.attribute("Post B5: 1 to 5", "aria-pressed") == "true"
  expect chosen_marble(tab) == "Mango"

  // The second H comes after a hint has been replaced, so it has none to take.
  for _ in 0..2 {
    tab.press("h")
    expect tab.texts(css(".advice")) == ["Look again Your plan has A3 as 1, and that isn't right."]
    expect answer(tab) == "" and plan_text(tab) == ". . 1 . . . . . . ."
    expect checked(tab) == "1 post has a mistake." and tab.count(css(".advice")) == 0
  }
}

test "in Roll your own, it finds a mistake that the marbles show but no step does" {
  set_time_limit(120s)
  tab = open_own(level: "tea")
  for marble in tea_marbles { roll(tab, marble) }
  write(tab, "A1", "exactly 2")
  write(tab, "B1", "exactly 5")
  expect checked(tab) == "1 post has a mistake."
  expect count_of(tab) == "5 marbles, par 9"
  write(tab, "B1", "exactly 4")
  expect checked(tab) == "No mistakes so far."
}

test "in Roll your own, a guess gets the same answer whether or not it's right" {
  tab = open_own()
  roll(tab, "A1 drop 5")
  write(tab, "A2", each("exactly 1", "exactly 2", "exactly 3"))
  expect checked(tab) == "No mistakes so far."

  // The marble cleared A2 with 3 left.
  write(tab, "A2", "exactly 4")
  expect checked(tab) == "1 post has a mistake."
}

const no_one_post = "No one post is to blame, but your plan can't be right as a whole."

test "guesses that could each be right don't pass if a marble rules them out together" {
  tab = open_own(level: "tea")
  roll(tab, "A1 flick +1")
  write(tab, "A1", "exactly 2")
  write(tab, "A2", "exactly 3")
  expect checked(tab) == no_one_post
  write(tab, "A1", "exactly 1")
  expect checked(tab) == "1 post has a mistake."
  write(tab, "A1", "exactly 3")
  write(tab, "A2", "exactly 2")
  expect checked(tab) == "No mistakes so far."
}

test "nor do they pass if the lanes' rule does" {
  tab = open_own()
  for name in ["A1", "A2", "A3"] { write(tab, name, "at most 2") }
  expect checked(tab) == no_one_post
  tab.click("Erase")
  expect checked(tab) == "No mistakes so far."
  tab.click("Start over")
  for name in ["A1", "A2"] { write(tab, name, "exactly 4") }
  expect checked(tab) == no_one_post
  change_mode(tab)
  for name in ["A1", "A2"] { write(tab, name, "exactly 4") }
  expect checked(tab) == "1 post has a mistake."
}

test "an answer shows only in its own tab, and goes when another tab changes the plan" {
  (first, second) = (open_tab("/"), open_tab("/"))
  write(first, "A1", "exactly 3")
  expect checked(first) == "1 post has a mistake." and answer(second) == ""
  write(second, "A1", "exactly 4")
  expect answer(first) == ""
}

test "the answer goes whenever a hint would, and stays when a hint would" {
  set_time_limit(120s)
  tab = open_own()
  roll(tab, "A1 drop 3")
  write(tab, "A1", "exactly 1")
  expect checked(tab) == "1 post has a mistake."
  tab.click("exactly 1")
  set_up(tab, "B2 drop 4")
  choose_marble(tab, 0)
  roll(open_own(number: 2), "A1 drop 3")
  expect answer(tab) == "1 post has a mistake."
  match each("roll", "repeat", "tab", "track", "mode", "start over") {
    "roll" => roll(tab, "B1 drop 3")
    "repeat" => roll(tab, "A1 drop 3")
    "tab" => roll(open_own(), "B1 drop 3")
    "track" => tab.click("Following track")
    "mode" => change_mode(tab)
    else => tab.click("Start over")
  }

  expect answer(tab) == ""
}

// All that's saved, and all that shows outside the card.
fn all_but_the_card(tab: BrowserTab) -> List<Text> {
  tab.stored_keys(:local).map(key => "{key}: {tab.stored(:local, key) else "none"}")
    + tab.texts(css(".replay .caption, .launcher, .lid, .entry, [aria-pressed=true], :disabled"))
}

test "Check changes nothing else, even in a tab that slept through another's save" {
  tab = open_own()
  roll(tab, "A1 drop 3")
  earlier = tab.stored(:local, "own-progress")
  for key in ["1", "right", "2", "ctrl+z"] { tab.press(key) }
  set_up(tab, "B1 drop 4 P")
  if each(false, true) { tab.store(:local, "own-progress", earlier, is_heard: false) }
  before = all_but_the_card(tab)
  expect checked(tab) == "1 post has a mistake."
  expect all_but_the_card(tab) == before
  expect not tab.is_disabled("Undo") and not tab.is_disabled("Redo")
}

test "on a phone, the answer comes into view" {
  tab = open_tab("/?level=feast&track=1")
  tab.resize(390, 800)
  tab.set_frame_rate(10)
  expect tab.bounding_box("Check").y > 800.0
  tab.press("c")
  wait(1s)
  box = tab.bounding_box(css(".finding"))
  expect answer(tab) == "Nothing to check yet." and box.y >= 0.0 and box.y + box.height <= 800.0
}

test "Check fits beside Hint in the narrowest cards, and neither moves when it's pressed" {
  tab = open_tab("/?level=feast&track=1")
  tab.resize(each(320, 1001), 2000)
  (check, hint) = (tab.bounding_box("Check"), tab.bounding_box("Hint"))
  expect check.y == hint.y and check.x + check.width <= hint.x
  for button in ["Check", "Hint"] {
    expect not tab.overflows_horizontally(css("html, .coach"))
    tab.click(button)
    expect (tab.bounding_box("Check"), tab.bounding_box("Hint")) == (check, hint)
  }
}
