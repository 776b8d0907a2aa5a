import test_tabs { css, open_tab }
import ./playing { choose_marble, write }
import ./samples { flicked, plan }

test "a flicked marble's energy is named after its post until that's known" {
  release = flicked("A1", 2).launch.release
  open = plan("1-3 1-4 1-4 1-4 / 1-4 1-4 1-4 1-4")
  expect [0, 1, 2].map(step => left_text(release, step, open)) == ["A1+1", "A1", "A1−1"]
  known = plan("1 1-4 1-4 1-4 / 1-4 1-4 1-4 1-4")
  expect [0, 1, 2, 3].map(step => left_text(release, step, known)) == ["2", "1", "0", "none"]
}

test "the side view follows the chosen marble's route, with its energy at each post"
    with test_tabs {
  tab = open_tab("/")
  expect tab.texts(css(".stack-of-cans .name")) == ["B1", "B2", "A3", "A4"]
  expect tab.texts(css(".ticket")) == ["drop 6", "✓ 5 left", "✓ 4 left", "✓ 3 left", "✕ 2 left"]
  choose_marble(tab, 3)
  expect tab.texts(css(".stack-of-cans .name")) == ["B1", "B2", "B3", "B4"]
  expect tab.texts(css(".ticket")) == ["drop 3", "✓ 2 left", "✕ 1 left"]
}

test "a stack has solid cans up to its lowest height, and outlines up to its highest"
    with test_tabs {
  tab = open_tab("/")
  choose_marble(tab, 4)
  write(tab, "B4", "at least 2")
  tab.click("at most 3")
  expect tab.texts(css(".can:not(.maybe)")) == ["1", "2"]
  expect tab.texts(css(".can.maybe")) == ["3"]
}

test "the energy line is level with the top of the highest stack that the marble could clear"
    with test_tabs {
  tab = open_tab("/")
  choose_marble(tab, 4)
  line = tab.bounding_box(css(".energy rect"))
  expect (line.y - tab.bounding_box(css(".can", text: "3")).y).abs() < 2.0
}

test "pressing a stack chooses its post" with test_tabs {
  tab = open_tab("/")
  tab.click(css(".stack-of-cans .name", text: "A3"))
  expect tab.attribute("Post A3: 1 to 4", "aria-pressed") == "true"
}
