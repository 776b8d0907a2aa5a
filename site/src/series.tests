// Saved plans and shared addresses name a track only by its number. test/every_track.stet pins them
// all as native code, and these pin what the page itself shows. Breakfast's is in notebook.tests.
import test_tabs { css, open_tab }

with test_tabs

fn first_notebook(level: Str) -> List<Text> {
  open_tab("/?level={level}&track=1").texts(css(".entry"))
}

test "Lunch 1 goes on having the same trials" {
  expect first_notebook("lunch") == [
    "Cherry dropped before B1 with 5, P R crossed cleared B1 A2 A3 B4 turned back at B5",
    "Lemon dropped before A1 with 4, R crossed cleared A1 A2 A3 turned back at B4",
    "Mint dropped before B3 with 4, S crossed cleared B3 B4 C5 into the mug",
    "Plum dropped before C3 with 6, S crossed cleared C3 C4 turned back at B5",
    "Mango dropped before C1 with 4 cleared C1 C2 turned back at C3",
    "Damson dropped before A3 with 7, R crossed cleared A3 B4 turned back at B5",
    "Candy dropped before B3 with 7, R crossed cleared B3 A4 turned back at A5",
    "Lime dropped before B1 with 3, P crossed cleared B1 turned back at A2",
  ]
}

test "Tea 1 goes on having the same trials" {
  expect first_notebook("tea") == [
    "Cherry dropped before B2 with 7 cleared B2 B3 turned back at B4",
    "Lemon dropped before B2 with 3 cleared B2 B3 turned back at B4",
    "Mint dropped before A2 with 2 cleared A2 turned back at A3",
    "Plum dropped before A1 with 3, P crossed cleared A1 turned back at B2",
    "Mango flicked off B1 with +2, P Q crossed cleared A2 A3 turned back at B4",
    "Damson flicked off A3 with +2 cleared A4 A5 into the mug",
  ]
}

test "Dinner 1 goes on having the same trials" {
  expect first_notebook("dinner") == [
    "Cherry dropped before A2 with 8, R crossed cleared A2 A3 turned back at B4",
    "Lemon dropped before C1 with 5 cleared C1 C2 turned back at C3",
    "Mint dropped before C4 with 2, S crossed cleared C4 turned back at B5",
    "Plum dropped before B4 with 7, S crossed cleared B4 turned back at C5",
    "Mango dropped before C4 with 5, S crossed cleared C4 turned back at B5",
    "Damson dropped before A3 with 2, R crossed cleared A3 turned back at B4",
    "Candy dropped before A1 with 3, P crossed cleared A1 turned back at B2",
    "Lime dropped before B3 with 2, R crossed cleared B3 turned back at A4",
    "Cocoa dropped before B1 with 3 turned back at B1",
    "Ice flicked off B2 with +2, Q S T crossed cleared C3 C4 B5 A6 into the mug",
    "Peach flicked off A2 with +2, R crossed cleared A3 B4 B5 B6 into the mug",
    "Olive flicked off C3 with +1, S crossed cleared C4 B5 B6 into the mug",
    "Grape flicked off B2 with +1, R crossed cleared B3 turned back at A4",
    "Honey flicked off C1 with +1 turned back at C2",
  ]
}

test "Feast 1 goes on having the same trials" {
  expect first_notebook("feast") == [
    "Cherry dropped before B1 with 6, P crossed cleared B1 A2 A3 A4 turned back at A5",
    "Lemon dropped before C2 with 8, R S crossed cleared C2 B3 A4 turned back at A5",
    "Mint dropped before C1 with 7 cleared C1 C2 turned back at C3",
    "Plum dropped before C2 with 2 cleared C2 turned back at C3",
    "Mango dropped before B1 with 2 cleared B1 turned back at B2",
    "Damson dropped before A3 with 2 turned back at A3",
    "Candy flicked off A1 with +2, P R T W crossed cleared B2 C3 D4 D5 turned back at C6",
    "Lime flicked off D2 with +2 cleared D3 D4 D5 D6 into the mug",
    "Cocoa flicked off A2 with +2, S U crossed cleared A3 B4 C5 turned back at C6",
    "Ice flicked off C3 with +1, W crossed cleared C4 C5 turned back at D6",
    "Peach flicked off B3 with +2, S V crossed cleared A4 A5 B6 into the mug",
    "Olive flicked off C3 with +2, U crossed cleared C4 turned back at B5",
    "Grape flicked off B1 with +2 cleared B2 turned back at B3",
    "Honey flicked off D4 with +2 turned back at D5",
    "Pepper flicked off A3 with +2, S crossed turned back at B4",
    "Melon flicked off C5 with +2, W crossed turned back at D6",
    "Beet flicked off D3 with +2, T crossed turned back at C4",
  ]
}
