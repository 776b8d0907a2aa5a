import test_tabs { BrowserTab, css, open_tab, wait }
import ./playing { choose_marble, ticks, write }

with test_tabs

// How many of the stacks in the side view are to the left of the marble.
fn stacks_passed(tab: BrowserTab) -> Int {
  marble = tab.bounding_box(css(".ball"))
  names = tab.texts(css(".stack-of-cans .name"))
  names.count(name => tab.bounding_box(css(".stack-of-cans .name", text: name)).x < marble.x)
}

fn blamed_stacks(tab: BrowserTab) -> List<Text> {
  tab.texts(css(".stack-of-cans:has(.blame) .name"))
}

test "the marble runs as far as the plan can take it, and again when that changes" {
  tab = open_tab("/")
  tab.set_frame_rate(10)
  expect stacks_passed(tab) == 0
  wait(8s)
  expect stacks_passed(tab) == 2 and tab.count(css(".puzzled")) == 1
  expect tab.is_visible("Cherry waits at A3. It has 3 left there, and your plan has A3 as 1 to 4.")

  write(tab, "A3", "exactly 2")
  write(tab, "A4", "exactly 3")
  expect stacks_passed(tab) == 0
  wait(8s)
  expect stacks_passed(tab) == 3 and tab.count(css(".puzzled")) == 0
  expect tab.is_visible("Cherry turns back at A4, just as it really did.")

  // A post that makes no difference to the run doesn't start it over.
  write(tab, "B1", "exactly 2")
  expect stacks_passed(tab) == 3
  if each(true, false) { tab.click("Watch again") } else { tab.press("r") }
  expect stacks_passed(tab) == 0
}

test "choosing another marble in the middle of a run starts that one from its release" {
  tab = open_tab("/")
  tab.set_frame_rate(10)
  write(tab, "B4", "exactly 3")
  wait(1s)
  choose_marble(tab, 4)
  expect stacks_passed(tab) == 0
  wait(8s)
  expect stacks_passed(tab) == 1
  expect tab.is_visible("Mango runs into the mug, just as it really did.")
}

test "a marble with a cross still waits where the plan stops deciding, and is given the reason" {
  tab = open_tab("/")
  tab.set_frame_rate(10)
  choose_marble(tab, 3)
  write(tab, "B2", "exactly 1")
  expect ticks(tab) == "...n.."
  wait(8s)
  expect stacks_passed(tab) == 0 and tab.count(css(".puzzled")) == 1
  expect tab.is_visible("B2 really stopped Plum with 1 left, but your plan has B2 as 1.")
  expect blamed_stacks(tab) == ["B2"]
  tab.click("Undo")
  expect ticks(tab) == "......" and blamed_stacks(tab).is_empty()
}

test "a flick gets a cross for two posts that can't go together" {
  tab = open_tab("/?level=tea&track=1")
  choose_marble(tab, 4)
  write(tab, "A3", "exactly 4")
  expect ticks(tab) == "......"
  write(tab, "B4", "exactly 2")
  expect ticks(tab) == "n...n."
  expect tab.is_visible(
    "On your plan, clearing A3 needs B1 to be at least 4, but stopping at B4 needs it to be at most 2. Mango really did both."
  )
  expect blamed_stacks(tab) == ["A3", "B4"]
  tab.click("exactly 4")
  expect ticks(tab) == "n....." and blamed_stacks(tab).is_empty()

  // Cherry's run is settled, and the post that its sentence blames is picked out too.
  choose_marble(tab, 0)
  expect tab.is_visible("On your plan Cherry clears B4, but it really turned back there.")
  expect blamed_stacks(tab) == ["B4"]
}

test "the longest sentence doesn't move the plan, at either end of each layout's widths" {
  set_time_limit(120s)
  (short, long) =
    (open_tab("/?level=tea&track=1", browser: "other"), open_tab("/?level=tea&track=1"))
  choose_marble(long, 4)
  write(long, "A3", "exactly 4")
  write(long, "B4", "exactly 2")
  for tab in [short, long] { tab.set_frame_rate(4) }
  for width in [320, 374, 375, 479, 480, 640, 641, 1000, 1001, 1280] {
    for tab in [short, long] { tab.resize(width, 800) }
    heights = [short, long].map(tab => tab.bounding_box(css(".caption")).height)
    expect (width, heights[1]) == (width, heights[0])
  }
}
