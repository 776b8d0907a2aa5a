import ./samples { plan, post, small_track }

const two_to_four = Range { low: 2, high: 4 }

test "a limit keeps the other end of the range, unless they'd cross" {
  expect marked(two_to_four, :at_most(3), 5) == Range { low: 2, high: 3 }
  expect marked(two_to_four, :at_least(4), 5) == Range.exactly(4)
  expect marked(two_to_four, :at_least(5), 6) == Range { low: 5, high: 6 }
  expect marked(Range.exactly(4), :at_most(2), 5) == Range { low: 1, high: 2 }
}

test "a limit replaces an exact height" {
  expect marked(Range.exactly(3), :at_least(2), 5) == Range { low: 2, high: 5 }
  expect marked(Range.exactly(3), :at_most(4), 5) == Range { low: 1, high: 4 }
  expect marked(Range.exactly(3), :at_most(3), 5) == Range { low: 1, high: 3 }
  expect marked(Range.exactly(3), :at_least(6), 5) == Range.exactly(3)
}

expect marked(two_to_four, :exactly(1), 5) == Range.exactly(1)
expect marked(two_to_four, :exactly(6), 5) == two_to_four
expect marked(two_to_four, :erase, 5) == Range { low: 1, high: 5 }

test "only heights in the same lane repeat each other" {
  ranges = plan("2 1-2 1-2 2 / 3 2 1-4 1-4")
  expect small_track.posts().filter(it => is_repeated(ranges, it)) == ["A1", "A4"].map(post)
}

expect is_plan_of(plan("2 1-2 1-2 2 / 3 2 1-4 1-4"), small_track)
expect not is_plan_of(plan("2 1-2 1-2 2 / 3 2 1-4"), small_track)
expect not is_plan_of(plan("2 1-2 1-2 2 / 3 2 1-4 1-5"), small_track)
expect not is_plan_of(plan("2 1-2 1-2 2"), small_track)
