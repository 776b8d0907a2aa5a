import test_tabs { css, open_tab }
import ./playing { choose_marble, plan_text }

test "the help's example shows what its caption says, and its keys don't reach the plan"
    with test_tabs {
  tab = open_tab("/")
  tab.click("How to play")
  expect tab.texts(css("dialog .ticket")) == ["drop 5", "✓ 4 left", "✓ 3 left", "✕ 2 left"]
  tab.press("3")
  tab.click("Got it")
  expect tab.count(css("dialog")) == 0 and plan_text(tab) == ". . . . . . . ."
}

test "the help explains a sum, in the words of a real label" with test_tabs {
  // Mango was flicked off B1 with +2, and B4 is its third post.
  tab = open_tab("/?level=tea&track=1")
  choose_marble(tab, 4)
  expect tab.texts(css(".ticket.stopped")) == ["✕ B1's height − 1"]
  tab.click("How to play")
  expect tab.has_text(
    css("dialog"),
    "B1's height − 1 is what's left three posts after a flick of +2 off B1",
  )
}

test "the help explains Roll your own, and lists its keys" with test_tabs {
  tab = open_tab("/")
  tab.click("How to play")
  expect tab.has_text(
    css("dialog"),
    "Turn on Roll your own to play the same track with an empty notebook",
  )
  tab.click("Keys for Roll your own")
  expect tab.is_visible("Cross or straighten switch P")
}

test "the help explains Check, and lists its key" with test_tabs {
  tab = open_tab("/")
  tab.click("How to play")
  expect tab.has_text(css("dialog"), "Check says how many posts have a mistake, but not which.")
  expect tab.has_text(css("dialog"), "If Check says that no one post is to blame, each thing")
  tab.click("Keys")
  expect tab.texts(css("dialog details[open]"))[0].contains("Check my plan C ")
}
