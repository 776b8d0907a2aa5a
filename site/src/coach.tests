import test_tabs { BrowserTab, css, open_tab, wait }
import ./playing { choose, chosen_marble, count_of, entries, open_own, plan_text, roll, write }

with test_tabs

test "a hint shows its marble and its post, and writes nothing until it's taken" {
  tab = open_tab("/")
  tab.click("Hint")
  expect tab.texts(css(".advice"))
    == ["Cleared Lemon cleared B3 with 1 left, so B3 is at most 1. That leaves only 1."]
  expect chosen_marble(tab) == "Lemon"
  expect tab.attribute("Post B3: 1 to 4", "aria-pressed") == "true"
  expect plan_text(tab) == ". . . . . . . ."

  // It goes on the hint's own post, even if the player has since chosen another.
  tab.click("Post A1: 1 to 4")
  tab.click("Pencil it in")
  expect plan_text(tab) == ". . . . . . 1 ." and tab.count(css(".advice")) == 0
  tab.click("Undo")
  expect plan_text(tab) == ". . . . . . . ."
}

test "a hint finds a mistake, and offers to rub it out" {
  tab = open_tab("/")
  write(tab, "B2", "at most 3")
  write(tab, "A1", "exactly 4")
  tab.click("Hint")
  expect tab.texts(css(".advice"))
    == ["Look again Your plan has B2 as 1 to 3, and that isn't right."]
  tab.click("Rub it out")
  expect plan_text(tab) == "4 . . . . . . ."
}

test "a mistake is rubbed out in the same way in both modes, and Undo brings it back" {
  (mode, words) = each(
    ("", "Your plan has A1 as 1, and that isn't right."),
    ("&mode=own", "Your plan has A1 as 1, but going by your marbles, A1 could still be 2."),
  )

  tab = open_tab("/?level=breakfast&track=1{mode}")
  write(tab, "A1", "exactly 1")
  choose(tab, "B4")
  tab.click("Hint")
  expect tab.texts(css(".topic")) == ["Look again"]
  expect tab.texts(css(".advice")) == ["Look again {words}"]
  tab.click("Rub it out")
  expect plan_text(tab) == ". . . . . . . ." and tab.is_focused("Hint")
  tab.click("Undo")
  expect plan_text(tab) == "1 . . . . . . ." and tab.count(css(".advice")) == 0
}

test "a hint goes away when the plan that it was for changes" {
  tab = open_tab("/")
  write(tab, "A1", "exactly 4")
  tab.click("Hint")
  expect tab.is_visible("Pencil it in")
  match each("key", "undo", "track", "tab") {
    "key" => tab.click("exactly 2")
    "undo" => tab.click("Undo")
    "track" => tab.click("Following track")
    else => write(open_tab("/"), "B3", "exactly 1")
  }

  expect not tab.is_visible("Pencil it in")
}

fn is_hint_on_screen(tab: BrowserTab, height: Int) -> Bool {
  boxes = [tab.bounding_box(css(".advice")), tab.bounding_box(css(".coach .primary"))]
  boxes.all(box => box.y >= 0.0 and box.y + box.height <= F64(height))
}

// Scrolls the page until the bottom of the Hint button is this far down the window, if it can be.
fn scroll_hint_button_to(tab: BrowserTab, y: Int) {
  button = tab.bounding_box("Hint")
  tab.scroll_by(css("html"), 0.0, button.y + button.height - F64(y))
  wait(500ms)
}

test "on a phone, a hint that's asked for at the bottom of the screen comes into view" {
  tab = open_tab("/?level=feast&track=1")
  tab.resize(390, 800)
  tab.set_frame_rate(10)
  scroll_hint_button_to(tab, 799)
  expect tab.bounding_box("Hint").y > 760.0
  tab.click("Hint")
  wait(1s)
  expect tab.texts(css(".advice"))
    == ["Cleared Plum cleared C2 with 1 left, so C2 is at most 1. That leaves only 1."]
  expect tab.is_visible("Pencil it in") and is_hint_on_screen(tab, 800)
}

test "wherever the page is, a hint comes into view, and nothing scrolls if it's there already" {
  set_time_limit(120s)
  (width, height) = each((320, 500), (800, 700), (1100, 400))
  tab = open_tab("/?level=feast&track=1")
  tab.resize(width, height)
  tab.set_frame_rate(4)

  // A hint that's asked for again has the same words, so it's known beforehand whether they fit.
  tab.press("h")
  wait(500ms)
  expect is_hint_on_screen(tab, height)
  foot = tab.bounding_box(css(".coach .primary"))
  depth = (foot.y + foot.height - tab.bounding_box("Hint").y - foot.height).to_int_clamped(0, 999)
  for y in [height - 1, height - depth + 3, height - depth - 3, 40, -200] {
    scroll_hint_button_to(tab, y)
    (was_in_view, before) = (is_hint_on_screen(tab, height), tab.bounding_box(css(".page")))
    tab.press_in("Hint", "enter")
    wait(500ms)
    expect (y, is_hint_on_screen(tab, height)) == (y, true)
    if was_in_view { expect (y, tab.bounding_box(css(".page"))) == (y, before) }
  }
}

test "in Roll your own, a guess is questioned in the same way whether or not it's right" {
  (right, wrong) = (open_own(), open_own(number: 3))
  for tab in [right, wrong] {
    roll(tab, "A1 drop 5")
    expect entries(tab) == ["Cherry dropped before A1 with 5 cleared A1 A2 A3 turned back at A4"]
    write(tab, "A2", "exactly 1")
    tab.click("Hint")
    expect tab.texts(css(".advice"))
      == ["Look again Your plan has A2 as 1, but going by your marbles, A2 could still be 2."]
  }

  expect right.texts(css(".page")).map(it => it.replace("Track 1", "Track 3"))
    == wrong.texts(css(".page"))
  right.click("Rub it out")
  expect plan_text(right) == ". . . . . . . ."
}

test "a limit that the marbles show isn't questioned, though no one step gives it" {
  tab = open_own(level: "feast")
  for marble in ["D3 drop 4", "D5 drop 4"] { roll(tab, marble) }
  expect tab.texts(css(".entry .route"))
    == ["cleared D3 D4 turned back at D5", "cleared D5 turned back at D6"]
  write(tab, "D1", "at least 4")
  tab.click("Hint")
  expect tab.is_visible("Pencil it in")
  write(tab, "D1", "at least 5")
  tab.click("Hint")
  expect tab.has_text(css(".advice"), "D1 could still be 4.")
}

test "when the steps run out, a hint sets up a marble, and leaves Roll to the player" {
  tab = open_own()
  tab.click("Post B2: 1 to 4")
  tab.click("Hint")
  expect tab.texts(css(".advice")) == [
    "Roll one Drop a marble before A1 with 3. If it gets over, A1 is at most 2. If not, A1 is at least 3.",
  ]
  tab.click("Post B2: 1 to 4")
  tab.click("Set it up")
  expect entries(tab).is_empty() and tab.is_focused("Roll")
  tab.press("enter")
  expect entries(tab) == ["Cherry dropped before A1 with 3 turned back at A1"]
  tab.click("Hint")
  expect tab.texts(css(".advice"))
    == ["Stopped Cherry was stopped by A1 with 2 left, so A1 is at least 3."]
}

// Asks for a hint and takes it, and returns its words.
fn take_hint(tab: BrowserTab) -> Text {
  tab.press("h")
  words = tab.texts(css(".advice")).join("")
  tab.press("h")
  words
}

test "a hint gives the limit in place of a marble whose result is certain" {
  set_time_limit(120s)
  tab = open_own()
  for marble in ["A2 drop 3 P", "A3 drop 3"] { roll(tab, marble) }
  for _ in 0..7 { expect take_hint(tab).contains(", so ") }
  expect plan_text(tab).starts_with(". 1–2 1–2 ")
  tab.click("Hint")
  expect tab.texts(css(".advice"))
    == ["No need to roll On every track that fits your marbles, A1 is at least 3."]
  tab.click("Pencil it in")
  expect plan_text(tab).starts_with("3–4 1–2 1–2 ")
  expect count_of(tab) == "2 marbles, par 6"
  expect take_hint(tab).starts_with("Roll one Drop a marble before A1 with 4.")
  tab.click("Undo")
  expect plan_text(tab).starts_with(". 1–2 1–2 ")
}

test "hints offer no marble once the notebook fixes every height" {
  set_time_limit(120s)
  tab = open_own(level: "tea")
  for marble in ["A5 drop 4", "A1 drop 3", "B1 flick +2 P Q", "B2 drop 3 Q"] { roll(tab, marble) }
  var limits = List<Text>()
  while not tab.is_visible("That's the track!") {
    words = take_hint(tab)
    expect not words.contains("Drop a marble")
    if words.cut_text("On every track that fits your marbles, ") is (_, some(limit)) {
      limits.push(limit)
    }
  }

  expect limits == ["A3 is at most 4.", "B1 is at most 4."]
  expect tab.is_visible("You fixed every height with 4 marbles, which is 5 under par.")
}

test "a roll takes away the hint, even if it's a repeat or in another tab, but leaves Undo" {
  tab = open_own()
  roll(tab, "A1 drop 3")
  write(tab, "A1", "at least 2")
  tab.click("Hint")
  roll(open_own(number: 2), "A1 drop 3")
  expect tab.is_visible("Pencil it in")
  match each("new", "repeat", "tab") {
    "new" => roll(tab, "B1 drop 3")
    "repeat" => roll(tab, "A1 drop 3")
    else => roll(open_own(), "B1 drop 3")
  }

  expect tab.count(css(".advice")) == 0 and not tab.is_disabled("Undo")
}
