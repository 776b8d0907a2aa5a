import test_tabs { BrowserTab, css, open_tab, wait }
import ./playing { choose_marble, chosen_marble, plan_text, solve_first_track, ticks, write }

with test_tabs

test "the right heights finish the track, and lead on to the next" {
  tab = open_tab("/")
  solve_first_track(tab)
  expect tab.is_visible("All 6 marbles run just as the notebook says.")
  expect ticks(tab) == "yyyyyy" and tab.is_disabled("Hint")
  tab.click("Next track")
  expect tab.is_visible("Track 2") and plan_text(tab) == ". . . . . . . ."
  expect not tab.is_visible("That's the track!")
}

test "a full plan that suits every marble but repeats a height isn't finished" {
  tab = open_tab("/")
  solve_first_track(tab)
  expect tab.is_visible("That's the track!")
  tab.click("Undo")
  write(tab, "B4", "exactly 2")
  expect ticks(tab) == "yyyyyy" and not tab.is_visible("That's the track!")
}

test "hints alone finish a track with flicks" {
  tab = open_tab("/?level=tea&track=1")
  while not tab.is_disabled("Hint") {
    tab.click("Hint")
    tab.click("Pencil it in")
  }

  expect plan_text(tab) == "2 1 4 5 3 4 2 1 5 3" and tab.is_visible("That's the track!")
}

test "every marble then runs in turn, unless the player takes over" {
  tab = open_tab("/")
  tab.set_frame_rate(2)
  choose_marble(tab, 3)
  solve_first_track(tab)
  var seen: List<Text> = []
  for _ in 0..40 {
    if seen.last() != chosen_marble(tab) { seen.push(chosen_marble(tab)) }
    wait(1s)
  }

  expect seen == ["Cherry", "Lemon", "Mint", "Plum", "Mango", "Damson"]

  tab.click("Undo")
  tab.click("exactly 3")
  choose_marble(tab, 2)
  wait(30s)
  expect chosen_marble(tab) == "Mint"
}
