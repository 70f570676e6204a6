import vectors { vec2 }

const origin = vec2(0.0, 0.0)

test "a ring is a circle of runs of the ideal length" {
  arcs = ring(origin, 0.0, List.filled(6, each(false, true)), 1.0).arcs
  expect distance(arcs[0].from, origin) < 1e-6 and arcs[5].to == arcs[0].from
  for arc in arcs {
    expect distance(arc.from, arc.to).is_near(run_length, 1e-6)
    expect distance(arc.at(0.3), vec2(run_length, 0.0)).is_near(run_length, 1e-6)
  }
}

test "a small ring's walls are straight" {
  expect ring(origin, 0.0, [true, false, false], 1.0).arcs.map(arc => arc.is_straight())
    == [true, false, false]
}

test "a petal is closed, and opens no wider than its room" {
  room = each(0.05, 0.9, 1.9, 3.0)
  petal = ring_within(room, origin, 0.0, List.filled(each(2, 3, 4, 30), false), 1.0)
  (first, last) = (petal.arcs[0], petal.arcs[petal.arcs.size - 1].reversed())
  expect petal.cost.is_finite()
    and distance(first.from, origin) + distance(last.from, origin) < 1e-6
  expect [first, last].all(
    arc => geometry.direction(arc.heading(0.0)).x > (room / 2.0).cos() - 1e-6
  )
  for at in 1..petal.arcs.size {
    expect distance(petal.arcs[at - 1].to, petal.arcs[at].from) < 1e-6
  }
}

test "the cheapest ear of three walls completes a square" {
  shapes = ears(origin, vec2(run_length, 0.0), [true, true, true], Variation { offset: 0.5 })
  best = shapes.min_by(shape => shape.cost) else panic("there are shapes")
  expect distance(best.arcs[1].from, vec2(0.0, run_length)) < 0.01
  expect distance(best.arcs[1].to, vec2(run_length, run_length)) < 0.01
}

test "every ear joins its two marks" {
  end = vec2(each(1.0, 5000.0), 0.0)
  for shape in ears(origin, end, List.filled(each(1, 2, 40), false), Variation {
    offset: each(0.0, 0.99),
  }) {
    expect shape.cost.is_finite() and shape.arcs[0].from == origin
    expect distance(shape.arcs[shape.arcs.size - 1].to, end) < 1e-3
  }
}

test "a spur heads the way that it's told" {
  expect spur(origin, 2.0, 1.0).arcs[0].heading(0.0).is_near(2.0, 1e-9)
}
