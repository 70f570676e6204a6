import vectors { vec2 }

fn line(x1: F64, y1: F64, x2: F64, y2: F64) -> Arc {
  Arc { from: vec2(x1, y1), to: vec2(x2, y2), bend: 0.0 }
}

// The cost of one new run, beside a run from (0, 0) to (400, 0).
fn cost_of(arc: Arc, is_tied_at_end: Bool = false) -> F64 {
  var drawn = Board.new()
  drawn.add(line(0.0, 0.0, 400.0, 0.0))
  cost(drawn, [arc], is_tied_at_end, F64.infinity())
}

test "a run that heads away from the others costs nothing" {
  expect cost_of(line(0.0, 0.0, 0.0, 140.0)) == 0.0
}

test "the more misleading a flaw is, the more it costs" {
  crossing = cost_of(line(210.0, -110.0, 210.0, 110.0))
  mark_on_a_run = cost_of(line(210.0, -110.0, 210.0, -2.0))
  run_on_a_run = cost_of(line(0.0, 0.0, 400.0, 0.0), is_tied_at_end: true)
  mark_on_a_mark = cost_of(line(400.0, -110.0, 400.0, -20.0))
  expect 0.0 < crossing < mark_on_a_run < run_on_a_run < mark_on_a_mark
}
