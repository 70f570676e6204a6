const triangle: List<Run> = [
  Run { from: 0, to: 1, rise: 10_000, line: 2 },
  Run { from: 1, to: 2, rise: 5_000, line: 3 },
  Run { from: 0, to: 2, rise: 14_960, line: 4 },
]

fn forward(run: Size) -> Step { Step { run, is_forward: true } }
fn backward(run: Size) -> Step { Step { run, is_forward: false } }

test "a backward run counts against the total" {
  expect misclosure([forward(0), forward(1), backward(2)], triangle) == 40
  expect misclosure([forward(2), backward(1), backward(0)], triangle) == -40
}

test "the largest rises add up exactly" {
  runs = [
    Run { from: 0, to: 1, rise: Int.max_value(), line: 2 },
    Run { from: 0, to: 1, rise: Int.min_value(), line: 3 },
  ]

  expect misclosure([forward(0), backward(1)], runs) == 18_446_744_073_709_551_615
}

test "a walk with a gap or a loose end isn't closed" {
  expect is_closed([forward(0), forward(1), backward(2)], triangle)
  expect not is_closed([forward(0), forward(1), forward(2)], triangle)
  expect not is_closed([forward(0), forward(1)], triangle)
  expect not is_closed([forward(0), backward(2)], triangle)
  expect not is_closed([forward(3)], triangle)
  expect not is_closed([], triangle)
}

test "going out and back along one run is closed, but isn't a loop" {
  expect is_loop([forward(0), forward(1), backward(2)], triangle)
  expect is_closed([forward(0), backward(0)], triangle)
  expect not is_loop([forward(0), backward(0)], triangle)
}
