fn at_the_moment(first_drift: Int, second_drift: Int) -> Verdict {
  verdict(Standing { are_touching: false, is_due: true, first_drift, second_drift })
}

test "of two pieces that miss, the one that's further off course is lost" {
  expect at_the_moment(-3, 1) is :lose_first and at_the_moment(-1, 2) is :lose_second
  expect at_the_moment(-2, 2) is :lose_second
}

test "pieces that are sliding to the same place join" {
  expect at_the_moment(0, 0) is :join and at_the_moment(2, 2) is :join
}
