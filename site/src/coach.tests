import test_tabs { css, open_tab }
import ./playing { plan_text, write }

with test_tabs

test "a hint shows its marble and its post, and writes nothing until it's taken" {
  tab = open_tab("/")
  tab.click("Hint")
  expect tab.texts(css(".advice"))
    == ["Cleared Lemon cleared B3 with 1 left, so B3 is at most 1. That leaves only 1."]
  expect tab.texts(css(".entry[aria-pressed=true] .release b")) == ["Lemon"]
  expect tab.attribute("Post B3: 1 to 4", "aria-pressed") == "true"
  expect plan_text(tab) == ". . . . . . . ."

  // It goes on the hint's own post, even if the player has since chosen another.
  tab.click("Post A1: 1 to 4")
  tab.click("Pencil it in")
  expect plan_text(tab) == ". . . . . . 1 ." and tab.count(css(".advice")) == 0
  tab.click("Undo")
  expect plan_text(tab) == ". . . . . . . ."
}

test "a hint finds a mistake, and offers to rub it out" {
  tab = open_tab("/")
  write(tab, "B2", "at most 3")
  write(tab, "A1", "exactly 4")
  tab.click("Hint")
  expect tab.texts(css(".advice"))
    == ["Look again Your plan has B2 as 1 to 3, and that isn't right."]
  tab.click("Rub it out")
  expect plan_text(tab) == "4 . . . . . . ."
}

test "a hint goes away when the plan that it was for changes" {
  tab = open_tab("/")
  write(tab, "A1", "exactly 4")
  tab.click("Hint")
  expect tab.is_visible("Pencil it in")
  match each("key", "undo", "track", "tab") {
    "key" => tab.click("exactly 2")
    "undo" => tab.click("Undo")
    "track" => tab.click("Following track")
    else => write(open_tab("/"), "B3", "exactly 1")
  }

  expect not tab.is_visible("Pencil it in")
}
