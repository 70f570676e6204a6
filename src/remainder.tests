import ./samples

fn square_without(run: Size) -> Remainder {
  without(samples.survey_from("A,B,0.002 B,C,0 A,C,0 C,D,0.002 D,A,0"), run)
}

test "two loops that shared the deleted run become one, with both their errors" {
  expect square_without(2).passes(:flat(40)) and not square_without(2).passes(:flat(39))
  expect square_without(0).passes(:flat(20)) and not square_without(0).passes(:flat(19))
}

test "the runs that are avoided are numbered as in the whole survey" {
  expect square_without(0).avoids([0, 1]) and not square_without(0).avoids([2])
  expect square_without(3).avoids([3, 4]) and not square_without(3).avoids([2])
  expect square_without(2).avoids([2]) and not square_without(2).avoids([3])
}
