import random
import test_tabs { BrowserTab, css, open_tab, wait }
import ./playing { choose, chosen_marble, entries, open_own, plan_text }
import ./level { Level, PuzzleId }
import ./setter { track_of }

with test_tabs

test "the plan can be filled in from the keyboard" {
  tab = open_tab("/")
  for key in ["up", "left", "4", "right", "m", "3", "l", "2", "down", "down", "2", "5"] {
    tab.press(key)
  }

  expect plan_text(tab) == "4 2–3 . . . 2 . ." and tab.is_focused("Post B2: 2")
  tab.press("backspace")
  expect plan_text(tab) == "4 2–3 . . . . . ."
  tab.press("ctrl+z")
  expect plan_text(tab) == "4 2–3 . . . 2 . ."
}

test "the keys go round the marbles, and get a hint and take it" {
  tab = open_tab("/")
  tab.press("p")
  expect chosen_marble(tab) == "Damson"
  tab.press("n")
  expect chosen_marble(tab) == "Cherry"
  tab.press("h")
  expect plan_text(tab) == ". . . . . . . ."
  tab.press("h")
  expect plan_text(tab) == ". . . . . . 1 ."
}

test "after a level is clicked, the arrows go to the plan" {
  tab = open_tab("/")
  tab.click("Lunch")
  wait(100ms)
  tab.press("right")
  expect tab.address() == "/?level=lunch&track=1" and tab.is_focused("Post A2: 1 to 5")
}

test "on a level's tab, the arrows change the level alone" {
  tab = open_tab("/")
  tab.press_in("Breakfast", "right")
  expect tab.address() == "/?level=lunch&track=1" and tab.is_focused("Lunch")
}

fn hold(tab: BrowserTab, key: Str, repeats: Int) {
  tab.key_down(key)
  for _ in 0..repeats { tab.key_repeat(key) }
  tab.key_up(key)
}

test "holding H shows one hint, and doesn't give the track away" {
  tab = open_tab("/")
  hold(tab, "h", 4)
  expect plan_text(tab) == ". . . . . . . ." and tab.is_visible("Pencil it in")
}

test "a limit stays a limit if its number is held" {
  tab = open_tab("/")
  tab.press("l")
  hold(tab, "3", 1)
  expect plan_text(tab) == "3–4 . . . . . . ."
}

// The heading of each group of buttons that's outlined.
fn outlined_group(tab: BrowserTab) -> Text { tab.texts(css(".waiting > span")).join(", ") }

test "a letter waits for its number however long that takes, until a click or another key" {
  tab = open_own()
  tab.press("l")
  wait(1m)
  before = outlined_group(tab)
  tab.press("3")
  expect plan_text(tab) == "3–4 . . . . . . ."
  expect before == "A1 is at least" and outlined_group(tab) == ""
  tab.press("d")
  wait(5s)
  expect outlined_group(tab) == "Drop with"
  tab.press("3")
  expect tab.attribute("drop with 3", "aria-pressed") == "true"
  tab.press("l")
  choose(tab, "A2")
  tab.press("1")
  choose(tab, "A3")
  for key in ["l", "m", "2"] { tab.press(key) }
  choose(tab, "A4")
  tab.press("l")
  hold(tab, "shift", 0)
  tab.press("3")
  choose(tab, "B1")
  for key in ["l", "escape", "2"] { tab.press(key) }
  expect plan_text(tab) == "3–4 1 1–2 3–4 2 . . ."
}

test "each letter picks out its own group, and holding it neither ends the wait nor begins another" {
  (letter, group) =
    each(("l", "A1 is at least"), ("m", "A1 is at most"), ("d", "Drop with"), ("f", "Flick with"))
  tab = open_own(level: "tea")
  tab.key_down(letter)
  tab.key_repeat(letter)
  expect outlined_group(tab) == group
  tab.press("2")
  tab.key_repeat(letter)
  expect outlined_group(tab) == "" and not plan_text(tab).starts_with("2 ")
}

test "any click or other key ends the wait, even one that does nothing else" {
  tab = open_tab("/")
  tab.focus("Breakfast")
  tab.press("l")
  match each(
    "9",
    "d",
    "ctrl",
    "tab",
    "home",
    "end",
    "left",
    "right",
    "down",
    "heading",
    "disabled",
    "help",
  ) {
    "heading" => tab.click(css("h1"))
    "disabled" => {
      (tools, redo) = (tab.bounding_box(css(".tools")), tab.bounding_box("Redo"))
      tab.point_at(css(".tools"), redo.x - tools.x + redo.width / 2.0, tools.height / 2.0)
      tab.pointer_down()
      tab.pointer_up()
    }
    "help" => for button in ["How to play", "Got it"] { tab.click(button) }
    key => hold(tab, key, 0)
  }

  expect outlined_group(tab) == ""
  tab.press("3")
  expect plan_text(tab).split(' ').list().has("3")
}

test "Delete erases a post, and a number that's too high ends the wait and writes nothing" {
  tab = open_tab("/")
  for key in ["4", "right", "1", "delete"] { tab.press(key) }
  expect plan_text(tab) == "4 . . . . . . ."
  tab.click("Undo")
  expect plan_text(tab) == "4 1 . . . . . ."
  for key in ["l", "5"] { tab.press(key) }
  expect plan_text(tab) == "4 1 . . . . . ." and outlined_group(tab) == ""
  tab.press("3")
  expect plan_text(tab) == "4 3 . . . . . ."
}

test "scrolling the notebook doesn't end the wait" {
  tab = open_tab("/?level=feast&track=1")
  tab.press("m")
  tab.scroll_by(css("#trials"), 0.0, 200.0)
  tab.press("3")
  expect plan_text(tab).starts_with("1–3 ")
}

// Holds a key such as "mod+shift+z", of which only the last part repeats.
fn hold_chord(tab: BrowserTab, chord: Str, repeats: Int) {
  parts = chord.replace("mod", "ctrl").split('+').list().map(part => "{part}")
  modifiers = parts[..parts.size - 1]
  for modifier in modifiers { tab.key_down(modifier) }
  hold(tab, parts[parts.size - 1], repeats)
  for modifier in modifiers { tab.key_up(modifier) }
}

fn all_that_shows(tab: BrowserTab) -> Text { "{plan_text(tab)}\n{tab.screen()}" }

// The keys to press for each command, such as ["l", "3"]. The numbers come first, so that there's
// something to undo.
fn key_sequences(level: Level, is_own: Bool) -> List<List<Text>> {
  track = track_of(PuzzleId { level, number: 1 })
  var commands = List<Command<Action>>()
  for group in groups_in(is_own) {
    for number in 1..=group.highest_number(track) { commands.push(group.example(number)) }
  }

  commands.append(single_keys(track, is_own))
  commands.map(it => it.keys.split(' ').list().map(chord => "{chord}"))
}

test "every key counts once however long it's held, but for those that step along" {
  set_time_limit(120s)
  (held, tapped) =
    (open_tab("/?level=lunch&track=1"), open_tab("/?level=lunch&track=1", browser: "other"))
  stepping: List<Text> = ["left", "right", "up", "down", "n", "p", "mod+z", "mod+shift+z"]
  for index, chords in key_sequences(:lunch, is_own: false) {
    repeats = 1 + index % 2
    for chord in chords {
      hold_chord(held, chord, repeats)
      taps = if stepping.has(chord) { 1 + repeats } else { 1 }
      for _ in 0..taps { hold_chord(tapped, chord, 0) }
    }

    expect (chords, all_that_shows(held)) == (chords, all_that_shows(tapped))
  }
}

test "no pause changes what any key does" {
  set_time_limit(120s)
  (slow, quick) = (open_own(level: "tea"), open_own(level: "tea", browser: "other"))
  var sequences = key_sequences(:tea, is_own: true), rng = random.new(1)
  rng.shuffle(edit sequences)
  for chords in sequences {
    for chord in chords { hold_chord(quick, chord, 0) }
    for chord in chords {
      hold_chord(slow, chord, 0)
      wait(10m)
    }

    expect (chords, all_that_shows(slow)) == (chords, all_that_shows(quick))
  }
}

test "a marble can be set up and rolled by its keys" {
  tab = open_own(level: "lunch")
  for key in ["g", "down", "d", "5", "shift+p", "shift+q", "shift+q"] { tab.press(key) }
  hold_chord(tab, "shift+r", 1)
  hold(tab, "g", 1)
  expect entries(tab)
    == ["Cherry dropped before B1 with 5, P R crossed cleared B1 A2 A3 B4 turned back at B5"]

  // Lunch has no flicks, and no drop is this low.
  for key in ["f", "2", "g", "d", "1", "g"] { tab.press(key) }
  expect entries(tab).size == 1
    and not plan_text(tab).contains("1")
    and not plan_text(tab).contains("2")
}

test "a marble can be set up and rolled by the keys that press any button" {
  tab = open_tab("/?level=tea&track=1")
  for key in ["d", "f", "shift+p", "g"] { tab.press(key) }
  expect entries(tab).size == 6
  tab.press_in("Roll your own", "space")
  tab.press("down")
  tab.press("shift+tab")
  expect tab.is_focused("Cross switch Q")
  tab.press("space")
  tab.press("shift+tab")
  hold(tab, "enter", 1)
  tab.press_in("flick with +2", "enter")
  tab.press_in("Roll", "enter")
  expect entries(tab)
    == ["Cherry flicked off B1 with +2, P Q crossed cleared A2 A3 turned back at B4"]
  expect tab.is_focused("Roll")
}
