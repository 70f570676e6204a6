import vectors { vec2 }

test "an item is found from any spot in its area, and not from a cell away" (x: i8, y: i8) {
  area = Rect { low: vec2(-40.0, -5.0), high: vec2(25.0, 60.0) }
  var grid = new<Int>(32.0)
  grid.add(7, area)
  spot = vec2(F64(x), F64(y))
  if area.has(spot) { expect grid.at(spot) == [7] }
  if not area.grown(32.0).has(spot) { expect grid.at(spot).is_empty() }
  expect grid.any_in(Rect.around([spot, area.high]), item => item == 7)
  expect not grid.any_in(Rect.around([spot, area.high]), item => item == 8)
}

test "an item that's added once isn't listed twice" {
  var grid = new<Int>(32.0)
  for item in [7, 8, 7] { grid.add_once(item, Rect.around([Point.zero()])) }
  expect grid.at(Point.zero()) == [7, 8]
}

test "an arc is found within half a cell of any of its points" (bend: i8) {
  arc = Arc { from: vec2(-90.0, 4.0), to: vec2(70.0, -30.0), bend: F64(bend) / 50.0 }
  var grid = new<Int>(32.0)
  grid.add_along(7, arc)
  expect arc.points(5.0).all(point => grid.any_in(Rect.around_disk(point, 16.0), _ => true))
}
