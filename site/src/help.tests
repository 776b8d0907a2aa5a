import test_tabs { css, open_tab }
import ./playing { plan_text }

test "the help's example shows what its caption says, and its keys don't reach the plan"
    with test_tabs {
  tab = open_tab("/")
  tab.click("How to play")
  expect tab.texts(css("dialog .ticket")) == ["drop 5", "✓ 4 left", "✓ 3 left", "✕ 2 left"]
  tab.press("3")
  tab.click("Got it")
  expect tab.count(css("dialog")) == 0 and plan_text(tab) == ". . . . . . . ."
}
