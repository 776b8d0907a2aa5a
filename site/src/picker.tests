import test_tabs { css, open_tab, wait }
import ./level { Level }
import ./playing { choose_marble, plan_text, track_label, write, write_all }
import ./samples { breakfast_1 }

with test_tabs

test "a smaller track can be opened while the last post and marble of a larger one are chosen" {
  tab = open_tab("/?level=feast&track=1")
  write(tab, "D6", "exactly 6")
  choose_marble(tab, tab.count(css(".entry")) - 1)
  tab.click("Breakfast")
  tab.click("exactly 1")
  expect plan_text(tab) == "1 . . . . . . ."
}

test "a level opens at its first unsolved track" {
  tab = open_tab("/")
  write_all(tab, breakfast_1)
  expect track_label(tab) == "Track 1 (solved)"
  tab.click("Lunch")
  tab.click("Breakfast")
  expect track_label(tab) == "Track 2"
}

test "no click on a level or a track moves the page, and the arrows then go to the plan" {
  set_time_limit(120s)
  tab = open_tab("/?level=lunch&track=2")
  (width, height) = each((600, 500), (900, 600), (1280, 400))
  tab.resize(width, height)
  tab.set_frame_rate(10)
  top = tab.bounding_box(css("h1")).y
  for control in ["Following track", "Previous track"] + Level.all.map(level => "{level.title}") {
    tab.click(control)
    wait(300ms)
    expect (control, tab.bounding_box(css("h1")).y) == (control, top)
  }

  tab.press("right")
  expect tab.address() == "/?level=feast&track=1" and tab.is_focused("Post A2: 1 to 6")
}
