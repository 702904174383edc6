// How many of a large crowd may set off in each of these steps, counting from 1.
fn turns(pace: Pace, first_step: Int, count: Size) -> List<Size> {
  release = Release { minute: 480, pace }
  List.filled_by(count, at => release.may_set_off(1_000_000, tick_of(480) + first_step - 1 + at))
}

test "a pace's turns are spread over the minute, with any odd one first" {
  expect turns(20, 1, 4) == [1, 1, 1, 1]
  expect turns(21, 1, 4) == [2, 1, 1, 1] and turns(21, 20, 3) == [1, 2, 1]
  expect turns(210, 1, 4) == [11, 10, 11, 10]
  expect turns(100_000, 1, 2) == [5000, 5000]
}

test "any 20 steps in a row have as many turns as the pace" (pace: Pace, skipped: u16) {
  expect turns(pace, 1 + Int(skipped), 20).sum() == pace
}

test "all who are waiting may set off if the group is free, or has turns to spare" {
  expect Release { minute: 480, pace: each(none, 200) }.may_set_off(7, tick_of(480)) == 7
}
