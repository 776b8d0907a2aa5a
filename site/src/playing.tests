// Steps and questions that the page tests share.
import test_tabs { BrowserTab, css, open_tab }
import ./samples { post }

pub fn choose(tab: BrowserTab, name: Str) {
  chosen = post(name)
  tab.click(css("#post-{chosen.lane}-{chosen.column}"))
}

pub fn write(tab: BrowserTab, name: Str, key: Str) {
  choose(tab, name)
  tab.click(key)
}

// What's written on the plan, with a dot for each blank post.
pub fn plan_text(tab: BrowserTab) -> Text {
  tab.texts(css(".lid .height")).join(" ").replace("?", ".")
}

pub fn choose_marble(tab: BrowserTab, index: Int) { tab.click(css("#trial-{index}")) }

// The mark beside each trial: y for a tick, n for a cross, and a dot if it's still open.
pub fn ticks(tab: BrowserTab) -> Text {
  var marks = ""
  for index in 0..tab.count(css(".entry")) {
    has_tick = tab.count(css("#trial-{index} .agrees")) == 1
    has_cross = tab.count(css("#trial-{index} .disagrees")) == 1
    marks.add(if has_tick { "y" } else if has_cross { "n" } else { "." })
  }

  marks
}

pub fn open_own(level: Str = "breakfast", number: Int = 1, browser: Str = "tab") -> BrowserTab {
  tab = open_tab("/?level={level}&track={number}&mode=own", browser: browser)
  tab.set_frame_rate(1)
  tab
}

pub fn change_mode(tab: BrowserTab) { tab.click("Roll your own") }

// Writes every height, from a text such as "4123 2413".
pub fn write_all(tab: BrowserTab, heights: Str) {
  for lane, row in heights.words().list() {
    for column in 0..row.size {
      tab.click(css("#post-{lane}-{column}"))
      tab.press(row[column..column + 1])
    }
  }
}

// Sets up a marble from words such as "B1 flick +2 P Q". Other switches are straightened.
pub fn set_up(tab: BrowserTab, marble: Str) {
  words = marble.words().list()
  choose(tab, words[0])
  tab.click("{words[1]} with {words[2]}")
  crossed = tab.texts(css(".switch.crossed"))
  for name in tab.texts(css(".switch")) {
    if crossed.has(name) != words[3..].any(it => it == name) { tab.click("Cross switch {name}") }
  }
}

pub fn roll(tab: BrowserTab, marble: Str) {
  set_up(tab, marble)
  tab.click("Roll")
}

pub fn entries(tab: BrowserTab) -> List<Text> { tab.texts(css(".entry")) }

pub fn chosen_marble(tab: BrowserTab) -> Text {
  tab.texts(css(".entry[aria-pressed=true] .release b")).join("")
}

// As in "2 marbles, par 6". This is empty with the child's notebook.
pub fn count_of(tab: BrowserTab) -> Text { tab.texts(css(".count")).join("") }

// As in "Track 2", or "Track 1 (solved)" if it has the solved mark.
pub fn track_label(tab: BrowserTab) -> Text { tab.texts(css(".track-number")).join("") }
