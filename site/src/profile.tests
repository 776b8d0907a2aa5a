import ./samples { dropped, first_switch, flicked, plan }

test "the tube starts at the release, and rests on each post of the route" {
  ranges = plan("2 4 1 3 / 3 1-2 4 2")
  shape = Profile(dropped("A1", 6, [first_switch]).launch, ranges)
  levels =
    [shape.start.column, 0.0, 1.0, 2.0, 3.0].map(column => shape.level_at(column).to_fixed(2))
  expect levels == ["6.00", "2.00", "2.00", "4.00", "2.00"]
  expect Profile(flicked("A2", 1).launch, ranges).start == Point { column: 1.0, level: 4.0 }
}

test "a climb can be asked where it reaches a level" {
  shape = Profile(dropped("A1", 6).launch, plan("2 4 1 3 / 3 1 4 2"))
  level = F64(each(1..=3))
  expect (shape.level_at(shape.spans[1].column_at(level)) - level).abs() < 0.001
}
