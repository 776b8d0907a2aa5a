import test_tabs { css, open_tab, wait }
import ./playing {
  change_mode, choose_marble, chosen_marble, count_of, entries, open_own, plan_text, roll, set_up,
  ticks, track_label, write, write_all,
}
import ./samples { breakfast_1, tea_1, tea_marbles }

with test_tabs

test "the right heights finish the track, and lead on to the next" {
  tab = open_tab("/")
  write_all(tab, breakfast_1)
  expect tab.is_visible("All 6 marbles run just as the notebook says.")
  expect ticks(tab) == "yyyyyy" and tab.is_disabled("Hint")
  tab.click("Next track")
  expect tab.is_visible("Track 2") and plan_text(tab) == ". . . . . . . ."
  expect not tab.is_visible("That's the track!")
}

test "a full plan that gets a tick for every marble but repeats a height isn't finished" {
  tab = open_tab("/")
  write_all(tab, breakfast_1)
  expect tab.is_visible("That's the track!")
  tab.click("Undo")
  write(tab, "B4", "exactly 2")
  expect ticks(tab) == "yyyyyy" and not tab.is_visible("That's the track!")
}

test "hints alone finish a track with flicks" {
  tab = open_tab("/?level=tea&track=1")
  while not tab.is_disabled("Hint") {
    tab.click("Hint")
    tab.click("Pencil it in")
  }

  expect plan_text(tab) == "2 1 4 5 3 4 2 1 5 3" and tab.is_visible("That's the track!")
}

test "every marble then runs in turn, unless the player takes over" {
  tab = open_tab("/")
  tab.set_frame_rate(2)
  choose_marble(tab, 3)
  write_all(tab, breakfast_1)
  var seen: List<Text> = []
  for _ in 0..40 {
    if seen.last() != chosen_marble(tab) { seen.push(chosen_marble(tab)) }
    wait(1s)
  }

  expect seen == ["Cherry", "Lemon", "Mint", "Plum", "Mango", "Damson"]

  tab.click("Undo")
  tab.click("exactly 3")
  choose_marble(tab, 2)
  wait(30s)
  expect chosen_marble(tab) == "Mint"
}

test "in Roll your own, the real heights are solved only once the marbles leave no others" {
  set_time_limit(120s)
  tab = open_own(level: "tea")
  write_all(tab, tea_1)
  for marble in tea_marbles {
    expect tab.has_text(css(".several"), "other tracks fit too")
      and not tab.is_visible("That's the track!")
    expect track_label(tab) == "Track 1"
    roll(tab, marble)
  }

  expect tab.texts(css(".entry .route")) == [
    "cleared A2 A3 turned back at B4",
    "cleared B2 B3 turned back at A4",
    "cleared A1 A2 turned back at A3",
    "cleared A2 turned back at A3",
    "cleared A5 into the mug",
  ]

  expect tab.is_visible("You fixed every height with 5 marbles, which is 4 under par.")
  expect chosen_marble(tab) == "Mango"
    and tab.count(css(".several, .launcher, .switch [role=button]")) == 0
  tab.click("Start over")
  tab.reload()
  expect track_label(tab) == "Track 1 (solved)" and tab.is_visible("Roll")
  change_mode(tab)
  expect track_label(tab) == "Track 1"
  tab.click("Lunch")
  tab.click("Tea")
  expect tab.address() == "/?level=tea&track=1"
}

test "the last height finishes it too, and a tab that missed that can't roll" {
  set_time_limit(120s)
  tab = open_own(level: "tea")
  for marble in tea_marbles { roll(tab, marble) }
  unsolved = tab.stored(:local, "own-progress")
  write_all(tab, tea_1)
  expect track_label(tab) == "Track 1 (solved)"
  solved = tab.stored(:local, "own-progress")
  tab.store(:local, "own-progress", unsolved)
  set_up(tab, "B2 drop 4")
  tab.store(:local, "own-progress", solved, is_heard: false)
  tab.click("Roll")
  expect entries(tab).size == 5 and tab.is_visible("That's the track!")
  tab.click("Next track")
  expect tab.address() == "/?level=tea&track=2&mode=own" and entries(tab).is_empty()
}

test "after a whole bag of marbles, hints alone finish the largest track" {
  set_time_limit(300s)
  tab = open_own(level: "feast")
  for lane in ["A", "B", "C", "D"] {
    for column in 1..=6 { roll(tab, "{lane}{column} drop 2") }
  }

  roll(tab, "A1 drop 3")
  expect chosen_marble(tab) == "Cherry 2" and tab.has_text(css(".caption"), "Cherry 2 ")
  var count = 25
  while not tab.is_disabled("Hint") {
    tab.click("Hint")
    if tab.count(css(".topic.marble")) == 0 {
      tab.click("Pencil it in")
      continue
    }

    tab.click("Set it up")
    tab.click("Roll")
    count += 1
    expect count_of(tab) == "{count} marbles, par 25"
  }

  expect plan_text(tab) == "6 4 2 1 5 3 1 2 5 4 6 3 3 1 5 4 2 6 5 6 2 1 3 4"
  expect tab.has_text(css(".finish"), "{count} marbles, which is {count - 25} over par.")
}

test "a level's last track can be finished, and leads on to no other" {
  tab = open_tab("/?level=breakfast&track=9999")
  expect tab.is_disabled("Following track")
  write_all(tab, "3421 2413")
  expect tab.is_visible("All 6 marbles run just as the notebook says.")
  expect track_label(tab) == "Track 9999 (solved)"
  expect tab.count("Next track") == 0
}
