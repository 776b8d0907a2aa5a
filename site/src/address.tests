// The address names the track and the mode.
import test_tabs { css, open_tab }
import ./playing { change_mode, plan_text, write }

with test_tabs

test "the address gives a friend the same track, without the plan" {
  tab = open_tab("/")
  tab.click("Tea")
  tab.click("Following track")
  write(tab, "A1", "exactly 1")
  expect tab.address() == "/?level=tea&track=2"
  friend = open_tab(tab.address(), browser: "friend")
  expect friend.texts(css(".release")) == tab.texts(css(".release"))
  expect plan_text(friend) == ". . . . . . . . . ."
}

test "an address that names no track opens the first one" {
  tab = open_tab(
    each("/?level=brunch&track=2", "/?level=tea&track=0", "/?level=tea&track=10000", "/?level=tea")
  )
  expect tab.address() == "/?level=breakfast&track=1"
}

test "the last track played includes the mode, but an address with no mode means the first one" {
  tab = open_tab("/?level=tea&track=4")
  change_mode(tab)
  tab.click("Following track")
  tab.visit("/")
  expect tab.address() == "/?level=tea&track=5&mode=own"
  tab.visit(each("/?level=lunch&track=3", "/?level=lunch&track=3&mode=other"))
  expect tab.address() == "/?level=lunch&track=3" and not tab.is_checked("Roll your own")
  write(tab, "A1", "exactly 1")
  tab.visit("/")
  expect tab.address() == "/?level=lunch&track=3"
}
