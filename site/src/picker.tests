import test_tabs { css, open_tab, wait }
import ./level { Level }

with test_tabs

test "no click on a level or a track moves the page, and the arrows then go to the plan" {
  set_time_limit(120s)
  tab = open_tab("/?level=lunch&track=2")
  (width, height) = each((600, 500), (900, 600), (1280, 400))
  tab.resize(width, height)
  tab.set_frame_rate(10)
  top = tab.bounding_box(css("h1")).y
  for control in ["Following track", "Previous track"] + Level.all.map(level => "{level.title}") {
    tab.click(control)
    wait(300ms)
    expect (control, tab.bounding_box(css("h1")).y) == (control, top)
  }

  tab.press("right")
  expect tab.address() == "/?level=feast&track=1" and tab.is_focused("Post A2: 1 to 6")
}
