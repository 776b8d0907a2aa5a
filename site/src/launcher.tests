import test_tabs { BrowserTab, css, wait }
import ./playing {
  change_mode, choose, choose_marble, chosen_marble, count_of, entries, open_own, plan_text, roll,
  set_up, ticks, write,
}

with test_tabs

fn report_of(tab: BrowserTab) -> Text { tab.texts(css(".launcher p")).join("") }

test "a marble is set up, rolled and kept, whatever then happens to the plan" {
  tab = open_own()
  expect tab.texts(css(".starts button")) == ["2", "3", "4", "5", "6"]
  set_up(tab, "A1 drop 6 P")
  expect report_of(tab) == "Its route is A1 A2 B3 B4." and tab.count(css(".trail.draft")) == 1
  expect entries(tab).is_empty() and tab.count(css(".pins .turn")) == 0
  tab.click("Roll")
  cherry: List<Text> = [
    "Cherry dropped before A1 with 6, P crossed cleared A1 A2 B3 turned back at B4",
  ]
  expect entries(tab) == cherry and chosen_marble(tab) == "Cherry"
  expect report_of(tab) == "Cherry cleared A1 A2 B3, and turned back at B4."
  expect tab.texts(css(".ticket")) == ["drop 6", "✓ 5 left", "✓ 4 left", "✓ 3 left", "✕ 2 left"]
  write(tab, "A1", "exactly 2")
  for control in ["Start over", "Undo", "Undo"] { tab.click(control) }
  expect tab.is_disabled("Undo")
  tab.reload()
  expect entries(tab) == cherry and count_of(tab) == "1 marble, par 6"
  write(tab, "B4", "at most 2")
  expect ticks(tab) == "n"
  change_mode(tab)
  expect entries(tab).size == 6 and plan_text(tab) == ". . . . . . . ."
  expect tab.count(css(".launcher, .switch [role=button]")) == 0
}

test "a marble that would only repeat an entry isn't counted, and that entry is chosen" {
  tab = open_own()
  roll(tab, "A1 drop 4 P")
  expect entries(tab) == ["Cherry dropped before A1 with 4 turned back at A1"]
  expect report_of(tab) == "Cherry turned back at A1."
  roll(tab, "A3 drop 5")
  expect report_of(tab) == "Lemon cleared A3 A4, and ran into the mug."
  roll(tab, each("A1 drop 4", "A1 drop 4 P"))
  expect report_of(tab) == "That would only repeat Cherry, so it isn't counted."
  expect count_of(tab) == "2 marbles, par 6" and chosen_marble(tab) == "Cherry"
}

test "a marble can be flicked off any post but a lane's last" {
  tab = open_own(level: "tea")
  expect tab.texts(css(".starts button")) == ["2", "3", "4", "5", "6", "7", "+1", "+2"]
  set_up(tab, "B1 flick +2 P Q")
  expect report_of(tab) == "Its route is A2 A3 B4 B5."
  choose(tab, "B5")
  expect tab.is_disabled("flick with +1")
    and tab.is_disabled("Roll")
    and tab.count(css(".trail")) == 0
  expect report_of(tab) == "A marble can't be flicked off a lane's last post."
  tab.press_in("Roll", "enter")
  choose(tab, "B1")
  tab.click("Roll")
  expect entries(tab)
    == ["Cherry flicked off B1 with +2, P Q crossed cleared A2 A3 turned back at B4"]
}

test "a marble begins with the switches as they're shown, and choosing an entry puts it away" {
  tab = open_own()
  roll(tab, "A1 drop 6 P")
  expect tab.is_disabled("Roll") and tab.count(css(".trail.draft")) == 0
  tab.click("drop with 5")
  expect report_of(tab) == "Its route is A1 A2 B3 B4."
  tab.click("Cross switch P")
  expect report_of(tab) == "Its route is A1 A2 A3 A4." and tab.count(css(".switch.crossed")) == 0
  choose_marble(tab, 0)
  expect tab.is_disabled("Roll") and tab.texts(css(".switch.crossed")) == ["P"]
}

test "the route is drawn from the chosen post, over a crossed switch and on to the mug" {
  tab = open_own()
  tab.resize(1280, 800)
  set_up(tab, "A2 drop 2 P")
  trail = tab.bounding_box(css(".trail > path"))
  (first, last) = (tab.bounding_box(css("#post-0-1")), tab.bounding_box(css("#post-1-3")))
  expect first.x - 100.0 < trail.x < first.x and first.y < trail.y < first.y + first.height
  expect trail.x + trail.width > last.x + last.width
  expect last.y < trail.y + trail.height < last.y + last.height
}

test "the largest track can be played at any width, with controls that a finger can hit" {
  set_time_limit(120s)
  tab = open_own(level: "feast", number: 9999)
  for index, width in [320, 640, 641, 1000, 1001, 1280] {
    tab.resize(width, 800)
    roll(tab, "C{index + 1} drop 8 Q V")
    wait(1s)
    expect (width, entries(tab).size) == (width, index + 1)
    expect tab.bounding_box(css("#trial-{index}")).overlaps(tab.bounding_box(css("#trials")))
    expect (width, tab.overflows_horizontally(css("html, .panel, .starts"))) == (width, false)
    for box in tab.bounding_boxes(css(".starts button, .switch [role=button]")) {
      expect (width, min(box.width, box.height) >= 24.0) == (width, true)
    }
  }
}
