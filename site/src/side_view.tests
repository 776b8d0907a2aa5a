import test_tabs { css, open_tab }
import ./playing { choose_marble, write }
import ./samples { flicked, plan }

test "a flicked marble's energy is a sum on its post's height until that's known" {
  release = flicked("A1", 2).launch.release
  open = plan("1-3 1-4 1-4 1-4 / 1-4 1-4 1-4 1-4")
  expect [0, 1, 2].flat_map(step => left_lines(release, step, open, false))
    == ["A1's height + 1", "A1's height + 0", "A1's height − 1"]
  known = plan("1 1-4 1-4 1-4 / 1-4 1-4 1-4 1-4")
  expect [0, 1, 2, 3].flat_map(step => left_lines(release, step, known, false))
    == ["2 left", "1 left", "0 left", "none left"]
}

test "the sums fit their labels on the most crowded track, and on a phone too" with test_tabs {
  tab = open_tab("/?level=feast&track=1")
  tab.resize(each(320, 390, 641, 1280), 800)
  choose_marble(tab, 6)
  expect tab.texts(css(".ticket text")).join(" ")
    == "flick +2 ✓ A1's height + 1 ✓ A1's height + 0 ✓ A1's height − 1 ✓ A1's height − 2 ✕ A1's height − 3"
  (label, words) =
    (tab.bounding_box(css(".stopped rect")), tab.bounding_box(css(".stopped text:last-child")))
  picture = tab.bounding_box(css(".side-view"))
  expect label.x < words.x and words.x + words.width < label.x + label.width
  expect words.y + words.height <= label.y + label.height < picture.y + picture.height
}

test "the side view follows the chosen marble's route, with its energy at each post"
    with test_tabs {
  tab = open_tab("/")
  expect tab.texts(css(".stack-of-cans .name")) == ["B1", "B2", "A3", "A4"]
  expect tab.texts(css(".ticket")) == ["drop 6", "✓ 5 left", "✓ 4 left", "✓ 3 left", "✕ 2 left"]
  choose_marble(tab, 3)
  expect tab.texts(css(".stack-of-cans .name")) == ["B1", "B2", "B3", "B4"]
  expect tab.texts(css(".ticket")) == ["drop 3", "✓ 2 left", "✕ 1 left"]
}

test "a stack has solid cans up to its lowest height, and outlines up to its highest"
    with test_tabs {
  tab = open_tab("/")
  choose_marble(tab, 4)
  write(tab, "B4", "at least 2")
  tab.click("at most 3")
  expect tab.texts(css(".can:not(.maybe)")) == ["1", "2"]
  expect tab.texts(css(".can.maybe")) == ["3"]
}

test "the energy line is level with the top of the highest stack that the marble could clear"
    with test_tabs {
  tab = open_tab("/")
  choose_marble(tab, 4)
  line = tab.bounding_box(css(".energy rect"))
  expect (line.y - tab.bounding_box(css(".can", text: "3")).y).abs() < 2.0
}

test "pressing a stack chooses its post" with test_tabs {
  tab = open_tab("/")
  tab.click(css(".stack-of-cans .name", text: "A3"))
  expect tab.attribute("Post A3: 1 to 4", "aria-pressed") == "true"
}
