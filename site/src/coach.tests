import test_tabs { BrowserTab, css, open_tab, wait }
import ./playing { plan_text, write }

with test_tabs

test "a hint shows its marble and its post, and writes nothing until it's taken" {
  tab = open_tab("/")
  tab.click("Hint")
  expect tab.texts(css(".advice"))
    == ["Cleared Lemon cleared B3 with 1 left, so B3 is at most 1. That leaves only 1."]
  expect tab.texts(css(".entry[aria-pressed=true] .release b")) == ["Lemon"]
  expect tab.attribute("Post B3: 1 to 4", "aria-pressed") == "true"
  expect plan_text(tab) == ". . . . . . . ."

  // It goes on the hint's own post, even if the player has since chosen another.
  tab.click("Post A1: 1 to 4")
  tab.click("Pencil it in")
  expect plan_text(tab) == ". . . . . . 1 ." and tab.count(css(".advice")) == 0
  tab.click("Undo")
  expect plan_text(tab) == ". . . . . . . ."
}

test "a hint finds a mistake, and offers to rub it out" {
  tab = open_tab("/")
  write(tab, "B2", "at most 3")
  write(tab, "A1", "exactly 4")
  tab.click("Hint")
  expect tab.texts(css(".advice"))
    == ["Look again Your plan has B2 as 1 to 3, and that isn't right."]
  tab.click("Rub it out")
  expect plan_text(tab) == "4 . . . . . . ."
}

test "a hint goes away when the plan that it was for changes" {
  tab = open_tab("/")
  write(tab, "A1", "exactly 4")
  tab.click("Hint")
  expect tab.is_visible("Pencil it in")
  match each("key", "undo", "track", "tab") {
    "key" => tab.click("exactly 2")
    "undo" => tab.click("Undo")
    "track" => tab.click("Following track")
    else => write(open_tab("/"), "B3", "exactly 1")
  }

  expect not tab.is_visible("Pencil it in")
}

fn is_hint_on_screen(tab: BrowserTab, height: Int) -> Bool {
  boxes = [tab.bounding_box(css(".advice")), tab.bounding_box(css(".coach .primary"))]
  boxes.all(box => box.y >= 0.0 and box.y + box.height <= F64(height))
}

// Scrolls the page until the bottom of the Hint button is this far down the window, if it can be.
fn scroll_hint_button_to(tab: BrowserTab, y: Int) {
  button = tab.bounding_box("Hint")
  tab.scroll_by(css("html"), 0.0, button.y + button.height - F64(y))
  wait(500ms)
}

test "on a phone, a hint that's asked for at the bottom of the screen comes into view" {
  tab = open_tab("/?level=feast&track=1")
  tab.resize(390, 800)
  tab.set_frame_rate(10)
  scroll_hint_button_to(tab, 799)
  expect tab.bounding_box("Hint").y > 760.0
  tab.click("Hint")
  wait(1s)
  expect tab.texts(css(".advice"))
    == ["Cleared Plum cleared C2 with 1 left, so C2 is at most 1. That leaves only 1."]
  expect tab.is_visible("Pencil it in") and is_hint_on_screen(tab, 800)
}

test "wherever the page is, a hint comes into view, and nothing scrolls if it's there already" {
  set_time_limit(120s)
  (width, height) = each((320, 500), (800, 700), (1100, 400))
  tab = open_tab("/?level=feast&track=1")
  tab.resize(width, height)
  tab.set_frame_rate(4)

  // A hint that's asked for again has the same words, so it's known beforehand whether they fit.
  tab.press("h")
  wait(500ms)
  expect is_hint_on_screen(tab, height)
  foot = tab.bounding_box(css(".coach .primary"))
  depth = (foot.y + foot.height - tab.bounding_box("Hint").y - foot.height).to_int_clamped(0, 999)
  for y in [height - 1, height - depth + 3, height - depth - 3, 40, -200] {
    scroll_hint_button_to(tab, y)
    (was_in_view, before) = (is_hint_on_screen(tab, height), tab.bounding_box(css(".page")))
    tab.press_in("Hint", "enter")
    wait(500ms)
    expect (y, is_hint_on_screen(tab, height)) == (y, true)
    if was_in_view { expect (y, tab.bounding_box(css(".page"))) == (y, before) }
  }
}
