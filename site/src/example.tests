// The example in README.md has to run as it's shown there.
import test_tabs { css, open_tab }
import ./playing { choose_marble, chosen_marble, plan_text, ticks, write }

test "the first steps of Breakfast 1 go as the README says" with test_tabs {
  tab = open_tab("/?level=breakfast&track=1")
  choose_marble(tab, 1)
  expect chosen_marble(tab) == "Lemon"
  expect tab.texts(css(".ticket"))[..3] == ["drop 3", "✓ 2 left", "✓ 1 left"]
  write(tab, "B3", "exactly 1")
  expect tab.is_visible("B3 is exactly") and ticks(tab) == "......"
  write(tab, "A2", "at most 2")
  expect ticks(tab) == ".y...."
  write(tab, "A3", "at least 2")
  expect ticks(tab) == ".y...y"
  tab.click("Check")
  expect tab.is_visible("No mistakes so far.")
  tab.click("Hint")
  expect tab.texts(css(".advice"))
    == ["Stopped Cherry was stopped by A4 with 2 left, so A4 is at least 3."]
  tab.click("Pencil it in")
  expect plan_text(tab) == ". 1–2 2–4 3–4 . . 1 ."
}
