import vectors { vec2 }

const floor = Arc { from: vec2(0.0, 0.0), to: vec2(200.0, 0.0), bend: 0.0 }

// A straight run that hangs down from this spot.
fn hanging(x: F64, y: F64) -> Arc { Arc { from: vec2(x, y), to: vec2(x, y + 150.0), bend: 0.0 } }

fn first(count: Size) -> Set<Size> { Set.of(List.filled_by(count, run => Size(run))) }

test "a network that has room is left as it is" {
  arcs = [floor, hanging(0.0, 0.0), hanging(100.0, 20.0)]
  expect spread(arcs, Set()) == Spaced { arcs, zoom: 1.0 }
}

test "a run is bent just clear of a mark, on the side where it already is" {
  spaced = spread([floor, hanging(100.0, 6.0)], Set())
  expect spaced.zoom == 1.0 and spaced.arcs[1] == hanging(100.0, 6.0)
  expect -9.0 < spaced.arcs[0].at(0.5).y <= -8.0
}

test "a network is enlarged where no bend would do" {
  spaced = spread([floor, hanging(0.0, 10.0)], Set())
  expect 1.4 <= spaced.zoom < 1.5
}

test "repeats that lie on top of each other are fanned out, whichever way they were measured" {
  arcs = List.filled_by(each(2, 5, 40), at => if at % 2 == 0 { floor } else { floor.reversed() })
  spaced = spread(arcs, repeats: first(arcs.size))
  heights = spaced.arcs.map(arc => spaced.zoom * arc.at(0.5).y).sorted_by(height => height)
  for at in 1..heights.size { expect heights[at] - heights[at - 1] >= 10.0 - 1e-6 }
}

test "where the repeats have no room, they still keep clear of a mark" {
  set_time_limit(120s)
  spaced = spread(List.filled(600, floor) + [hanging(100.0, 0.0)], repeats: first(600))
  expect spaced.arcs[..600].all(arc => spaced.zoom * arc.distance_to(vec2(100.0, 0.0)) >= 14.0)
}
