// The page as a whole: its layout at each width, and that nothing breaks it.
import test_tabs { css, open_tab, wait }
import ./playing { write_all }
import ./samples { breakfast_1 }

with test_tabs

test "the largest track fits a phone, and the notebook follows the chosen marble" {
  tab = open_tab("/?level=feast&track=1")
  (width, height) = each((360, 740), (800, 1000), (1280, 800))
  tab.resize(width, height)
  tab.press("p")
  expect not tab.overflows_horizontally(css("html"))
  (entry, list) =
    (tab.bounding_box(css(".entry[aria-pressed=true]")), tab.bounding_box(css("#trials")))
  expect entry.x + entry.width < list.x + list.width + 1.0
  expect entry.y + entry.height < list.y + list.height + 1.0
}

test "nothing that's pressed at random breaks the page" {
  set_time_limit(120s)
  tab = open_tab(each("/", "/?level=tea&track=3", "/?level=tea&track=3&mode=own"))
  tab.set_frame_rate(4)
  tab.run_random_steps(80)
}

test "in a small window, Following track stays under the mouse when it's clicked" {
  tab = open_tab("/")
  tab.resize(900, 600)
  before = tab.bounding_box("Following track")
  tab.click("Following track")
  wait(1s)
  expect tab.bounding_box("Following track") == before
}

test "Start over isn't cut off on a small phone" {
  tab = open_tab("/")
  tab.resize(320, 700)
  (button, board) = (tab.bounding_box("Start over"), tab.bounding_box(css(".drawing-board")))
  expect button.x + button.width <= board.x + board.width
}

test "no panel cuts anything off, at either end of each layout's widths" {
  set_time_limit(120s)
  tab = open_tab(each("/?level=feast&track=9999", "/"))
  tab.set_frame_rate(4)
  if tab.is_visible("Track 1") { write_all(tab, breakfast_1) } else { tab.click("Hint") }
  for width in [320, 344, 360, 640, 641, 1000, 1001, 1280] {
    tab.resize(width, 800)
    wait(500ms)
    expect (width, tab.overflows_horizontally(css("html, .panel, .keypad"))) == (width, false)
  }
}

test "the title keeps to one line from 390 pixels up, with How to play beside it" {
  set_time_limit(120s)
  tab = open_tab(each("/", "/?level=feast&track=9999&mode=own"))
  tab.set_frame_rate(4)
  for width in [390, 640, 641, 1000, 1001, 1020, 1100, 1200, 1201, 1280] {
    tab.resize(width, 800)
    (title, help) = (tab.bounding_box(css("h1")), tab.bounding_box("How to play"))

    // Even on a phone, two lines would be taller than this.
    expect (width, title.height < 30.0) == (width, true)
    expect (width, help.y < title.y + title.height) == (width, true)
    expect (width, tab.overflows_horizontally(css("html, h1"))) == (width, false)
  }
}
