// Steps and questions that the page tests share.
import test_tabs { BrowserTab, css }
import ./samples { post }

pub fn choose(tab: BrowserTab, name: Str) {
  chosen = post(name)
  tab.click(css("#post-{chosen.lane}-{chosen.column}"))
}

pub fn write(tab: BrowserTab, name: Str, key: Str) {
  choose(tab, name)
  tab.click(key)
}

// What's written on the plan, with a dot for each blank post.
pub fn plan_text(tab: BrowserTab) -> Text {
  tab.texts(css(".lid"))
    .map(lid => if lid.size > 2 { Text(lid[2..].trim()) } else { "." })
    .join(" ")
}
