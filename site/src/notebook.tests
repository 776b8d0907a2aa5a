// These use the first Breakfast track, whose heights are 4 1 2 3 in lane A and 2 4 1 3 in lane B.
import test_tabs { BrowserTab, css, open_tab, wait }
import ./playing { choose, choose_marble, count_of, entries, open_own, roll, ticks, write }

with test_tabs

test "each trial gives its release, its switches and its turning place" {
  tab = open_tab("/")
  expect entries(tab) == [
    "Cherry dropped before B1 with 6, P crossed cleared B1 B2 A3 turned back at A4",
    "Lemon dropped before A2 with 3, P crossed cleared A2 B3 turned back at B4",
    "Mint dropped before A3 with 5 cleared A3 A4 into the mug",
    "Plum dropped before B1 with 3 cleared B1 turned back at B2",
    "Mango dropped before B4 with 4 cleared B4 into the mug",
    "Damson dropped before A3 with 2 turned back at A3",
  ]
}

test "the ticks and crosses follow the plan" {
  tab = open_tab("/")
  expect ticks(tab) == "......"
  write(tab, "B4", "at most 3")
  expect ticks(tab) == "....y."
  write(tab, "A3", "exactly 1")
  expect ticks(tab) == "....yn"
  expect tab.texts(css(".tally")) == ["1 of 6 match your plan"]
  tab.click("at least 2")
  expect ticks(tab) == "....yy"
}

test "the plan shows the chosen marble's switches, and the notebook the chosen post" {
  tab = open_tab("/")
  expect tab.texts(css(".switch.crossed")) == ["P"]
  choose_marble(tab, 2)
  expect tab.count(css(".switch.crossed")) == 0
  choose(tab, "A3")
  expect tab.texts(css(".tag.chosen")) == ["A3", "A3", "A3"]
}

test "the trail and its pin are drawn where the marble went" {
  tab = open_tab("/")
  tab.resize(1280, 800)
  choose_marble(tab, 1)
  (trail, pin) = (tab.bounding_box(css(".trail > path")), tab.bounding_box(css(".pins .turn")))
  (first, last) = (tab.bounding_box(css("#post-0-1")), tab.bounding_box(css("#post-1-3")))
  expect first.x - 100.0 < trail.x < first.x and first.y < trail.y < first.y + first.height
  expect last.x < trail.x + trail.width < last.x + last.width
  expect (pin.x - last.x).abs() < 10.0 and (pin.y - last.y).abs() < 10.0
}

test "a flicked marble is given by the post that it left, in the notebook and in the side view" {
  // The first Tea track is 2 1 4 5 3 in lane A, and 4 2 1 5 3 in lane B.
  tab = open_tab("/?level=tea&track=1")
  choose_marble(tab, 4)
  expect tab.texts(css("#trial-4"))
    == ["Mango flicked off B1 with +2, P Q crossed cleared A2 A3 turned back at B4"]
  expect tab.texts(css(".switch.crossed")) == ["P", "Q"]
  expect tab.texts(css(".stack-of-cans .name")) == ["B1", "A2", "A3", "B4", "B5"]
  expect tab.texts(css(".ticket"))
    == ["flick +2", "✓ B1's height + 1", "✓ B1's height + 0", "✕ B1's height − 1"]
  write(tab, "B1", "exactly 4")
  expect tab.texts(css(".ticket")) == ["flick +2", "✓ 5 left", "✓ 4 left", "✕ 3 left"]
}

test "a flicked marble's trail starts at its own post, and ends where it turned back" {
  tab = open_tab("/?level=tea&track=1")
  tab.resize(1280, 800)
  choose_marble(tab, 4)
  (trail, pin) =
    (tab.bounding_box(css(".trail > path")), tab.bounding_box(css(".pins > g:not(.turn)")))
  (first, last) = (tab.bounding_box(css("#post-1-0")), tab.bounding_box(css("#post-1-3")))
  expect first.x < trail.x < first.x + first.width
  expect last.x < trail.x + trail.width < last.x + last.width
  expect first.x < pin.x < first.x + first.width and (pin.y - first.y).abs() < 10.0
}

test "a hint brings its marble into view, even if that one was already chosen" {
  tab = open_tab("/?level=feast&track=9999")
  tab.scroll_by(css("#trials"), 0.0, 2000.0)
  wait(1s)
  tab.click("Hint")
  wait(1s)
  expect tab.has_text(css(".advice"), "Cherry cleared B4")
  expect tab.bounding_box(css("#trial-0")).overlaps(tab.bounding_box(css("#trials")))
}

fn shows_chosen_entry(tab: BrowserTab) -> Bool {
  entry = tab.bounding_box(css(".entry[aria-pressed=true]"))
  list = tab.bounding_box(css("#trials"))
  list.x - 1.0 < entry.x
    and entry.x + entry.width < list.x + list.width + 1.0
    and list.y - 1.0 < entry.y
    and entry.y + entry.height < list.y + list.height + 1.0
}

test "wherever the notebook has been scrolled to, a marble that's rolled comes into view" {
  set_time_limit(120s)
  tab = open_tab("/?level=feast&track=9999")
  (width, height) = each((390, 800), (1280, 800))
  tab.resize(width, height)
  tab.set_frame_rate(10)
  for key in ["r", "h", "p", "r", "p", "n", "n"] {
    // The list goes to whichever end is further from the chosen marble.
    away = if tab.attribute(css("#trial-0"), "aria-pressed") == "true" { 9000.0 } else { -9000.0 }
    if width < 1000 {
      tab.scroll_by(css("#trials"), away, 0.0)
    } else {
      tab.scroll_by(css("#trials"), 0.0, away)
    }

    wait(500ms)
    expect not shows_chosen_entry(tab)
    tab.press(key)
    wait(500ms)
    expect (key, shows_chosen_entry(tab)) == (key, true)
  }
}

test "a cross comes for every marble whose trial a mark contradicts, and for no other" {
  tab = open_tab("/?level=lunch&track=1")
  write(tab, "B4", "exactly 3")
  expect ticks(tab) == "n.n....."
  tab.click("Erase")
  tab.click("at least 2")
  expect ticks(tab) == "n......."
}

test "a repeated height gives no marble a cross" {
  tab = open_tab("/")
  write(tab, "A1", "exactly 1")
  write(tab, "A2", "exactly 1")
  expect tab.count(css(".repeated")) == 2 and not ticks(tab).has('n')
}

// How far a card's heading is below its top.
fn room_above_heading(tab: BrowserTab, card: Str) -> F64 {
  tab.bounding_box(css("{card} h2")).y - tab.bounding_box(css(card)).y
}

test "over a long list, the heading has as much room as the others, and is clear of the entries" {
  set_time_limit(120s)
  tab = open_own(level: "feast")
  for index in 0..21 {
    roll(tab, "{["A", "B", "C", "D"][index / 6]}{index % 6 + 1} drop 2")
  }

  expect count_of(tab) == "21 marbles, par 25"
  for width in [1280, 1020, 390] {
    tab.resize(width, 800)
    for card in [".drawing-board", ".launcher", ".coach"] {
      is_roomy = room_above_heading(tab, ".notebook") >= room_above_heading(tab, card)
      expect (width, card, is_roomy) == (width, card, true)
    }

    tally = tab.bounding_box(css(".tally"))
    expect tally.y + tally.height + 6.0 <= tab.bounding_box(css("#trials")).y
  }
}
