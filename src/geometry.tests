import math { pi }

fn segment(x1: F64, y1: F64, x2: F64, y2: F64) -> Segment {
  Segment { from: vec2(x1, y1), to: vec2(x2, y2) }
}

test "an arc that bends by a right angle is a semicircle" {
  arc = Arc { from: vec2(0.0, 0.0), to: vec2(20.0, 0.0), bend: pi / 2.0 }
  expect distance(arc.at(0.5), vec2(10.0, 10.0)) < 1e-9
  expect arc.length().is_near(10.0 * pi, 1e-9)
  expect arc.heading(0.5).abs() < 1e-9
  expect arc.points(1.0).all(point => distance(point, vec2(10.0, 0.0)).is_near(10.0, 1e-9))
}

test "a reversed arc passes through the same points" {
  arc = Arc { from: vec2(3.0, 4.0), to: vec2(-20.0, 9.0), bend: each(0.0, -0.4, 3.0) }
  expect distance(arc.at(0.25), arc.reversed().at(0.75)) < 1e-9
  expect distance(arc.at(1.0), arc.to) < 1e-9
}

test "an arc is as far from a spot as its nearest point is" (x: i8, y: i8, bend: i8) {
  arc = Arc { from: vec2(-30.0, 4.0), to: vec2(20.0, -9.0), bend: F64(bend) / 44.0 }
  spot = vec2(F64(x), F64(y))
  nearest = arc.points(0.5).min_by(point => distance(point, spot)) else panic("it has points")
  expect (arc.distance_to(spot) - distance(nearest, spot)).abs() <= 0.25
}

test "segments are measured and crossed only between their ends" {
  floor = segment(0.0, 0.0, 10.0, 0.0)
  expect floor.distance_to(vec2(5.0, 2.0)) == 2.0 and floor.distance_to(vec2(13.0, 4.0)) == 5.0
  expect floor.crosses(segment(5.0, -1.0, 6.0, 1.0))
  expect not floor.crosses(segment(11.0, -1.0, 11.0, 1.0))
  expect floor.crosses(segment(5.0, -1.0, 5.0, 0.0)) != floor.crosses(segment(5.0, 0.0, 5.0, 1.0))
}

test "a polygon has an area with a sign, and an inside" {
  corners = [vec2(0.0, 0.0), vec2(4.0, 0.0), vec2(0.0, 3.0)]
  expect signed_area(corners) == 6.0 and signed_area(corners.reversed()) == -6.0
  expect encloses(corners, vec2(1.0, 1.0)) and not encloses(corners, vec2(3.0, 2.0))
  expect Rect.around(corners).grown(1.0).size() == vec2(6.0, 5.0)
}
