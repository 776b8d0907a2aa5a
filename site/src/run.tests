import ./samples { dropped, flicked, plan }

test "a marble waits at the first post that could go either way" {
  // It has 3, 2 and 1 left at B1, B2 and B3, and B3 really stopped it.
  trial = dropped("B1", 4)
  ranges = plan("1-4 1-4 1-4 1-4 / 1-3 1-3 2-4 1-4")
  expect run_on(trial.launch, ranges) == Run { cleared: 1, is_settled: false }
  expect judge(trial, ranges) == :open
}

test "ranges are enough to settle a run" {
  trial = dropped("B1", 4)
  expect judge(trial, plan("1-4 1-4 1-4 1-4 / 1-3 1-2 2-4 1-4")) == :agrees
  expect judge(trial, plan("1-4 1-4 1-4 1-4 / 1-3 3-4 1-4 1-4")) == :disagrees

  // It would get past B3, so it doesn't matter that B4 is open.
  expect judge(dropped("B1", 6), plan("1-4 1-4 1-4 1-4 / 1-4 1-4 1-3 1-4")) == :disagrees
}

test "a flick is only as certain as the post that it leaves" {
  trial = flicked("B2", 1)
  expect judge(trial, plan("1-4 1-4 1-4 1-4 / 1-4 1-3 3 1-4")) == :open
  expect judge(trial, plan("1-4 1-4 1-4 1-4 / 1-4 1-2 3 1-4")) == :agrees
  expect judge(trial, plan("1-4 1-4 1-4 1-4 / 1-4 3-4 3 1-4")) == :disagrees
}

test "a marble that's waiting gets its cross if a later post is sure to be wrong" {
  // It really cleared B1 and B2, with 3 and 2 left.
  trial = dropped("B1", 4)
  expect judge(trial, plan("1-4 1-4 1-4 1-4 / 1-4 4 1-4 1-4")) == :disagrees
  expect judge(trial, plan("1-4 1-4 1-4 1-4 / 1-3 4 1-4 1-4")) == :disagrees
}
