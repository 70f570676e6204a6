const origin = vec2(0.0, 0.0)
const name_size = vec2(60.0, 14.0)

fn line(x1: F64, y1: F64, x2: F64, y2: F64) -> Arc {
  Arc { from: vec2(x1, y1), to: vec2(x2, y2), bend: 0.0 }
}

test "a name goes on the side of its mark that has no lines" {
  var placer = Placer.new([line(0.0, 0.0, 99.0, 0.0), line(0.0, -99.0, 0.0, 99.0)])
  label = placer.beside(origin, name_size)
  expect label.area.high.x < 0.0 and label.points_to is none
}

test "labels at one point keep off each other, and the far ones point to it" {
  var placer = Placer.new([]), placed = List<Label>()
  for _ in 0..8 {
    label = placer.beside(origin, name_size)
    expect not placed.any(other => other.area.overlaps(label.area))
    placed.push(label)
  }

  expect placed[7].points_to == origin
}

test "a label isn't put on a line or on another label" {
  var placer = Placer.new([line(-99.0, 0.0, 99.0, 0.0)])
  expect placer.on(origin, name_size) is none
  expect placer.on(vec2(0.0, 30.0), name_size) is not none
  expect placer.on(vec2(10.0, 35.0), name_size) is none
}

test "the roomiest spot in a thin crescent is inside it" {
  outer = Arc { from: origin, to: vec2(200.0, 0.0), bend: 1.6 }
  arcs = [outer, Arc { ..outer, bend: 1.45 }.reversed()]
  outline = geometry.outline(arcs)
  expect geometry.encloses(outline, Placer.new(arcs).roomiest_spot(outline, _ => false))
}

test "the roomiest spot in a triangle is at its middle" {
  arcs = [line(0.0, 0.0, 120.0, 0.0), line(120.0, 0.0, 0.0, 90.0), line(0.0, 90.0, 0.0, 0.0)]
  spot = Placer.new(arcs).roomiest_spot(geometry.outline(arcs), _ => false)
  expect geometry.distance(spot, vec2(30.0, 30.0)) < 4.0
}

test "a small part that's left showing is better than a large one that's hidden" {
  arcs = [line(0.0, 0.0, 900.0, 0.0), line(900.0, 0.0, 0.0, 900.0), line(0.0, 900.0, 0.0, 0.0)]
  showing = Rect { low: vec2(100.0, 0.0), high: vec2(120.0, 20.0) }
  spot = Placer.new(arcs).roomiest_spot(geometry.outline(arcs), each => not showing.has(each))
  expect showing.has(spot)
}

test "a name that would reach to the next mark is given a line to its own" {
  corners = List.filled_by(12, at => geometry.direction(F64(at) * tau / 12.0).scale(45.0))
  var placer =
    Placer.new(corners.map(corner => Arc { from: corner, to: corner.scale(9.0), bend: 0.0 }))
  expect placer.beside(origin, name_size).points_to == origin
}

test "a badge finds the only gap on its run, wherever that is" {
  (arc, gap) = (line(0.0, 0.0, 200.0, 0.0), F64(each(2..19)) * 10.0)
  var placer = Placer.new([arc])
  placer.reserve(Rect { low: vec2(-50.0, -5.0), high: vec2(gap - 12.5, 5.0) })
  placer.reserve(Rect { low: vec2(gap + 12.5, -5.0), high: vec2(250.0, 5.0) })
  label = placer.along(arc, 11.0) else panic("there's room")
  expect geometry.distance(label.area.center(), vec2(gap, 0.0)) <= 1.5
  expect placer.along(arc, 11.0) is none
}

test "a leader goes out through the one opening among other labels" {
  var placer = Placer.new([])
  opening = each(0..4)
  walls = [vec2(25.0, 0.0), vec2(0.0, 25.0), vec2(-25.0, 0.0), vec2(0.0, -25.0)]
  for at, center in walls {
    size = if at % 2 == 0 { vec2(10.0, 39.0) } else { vec2(60.0, 10.0) }
    if at != opening { expect placer.on(center, size) is not none }
  }

  leader = placer.away_from(origin, name_size).leader() else panic("it has a leader")
  expect leader.from.normalize_or_zero().dot(walls[opening].normalize_or_zero()) > 0.7
}

test "a label isn't put across a leader that's already there" {
  var placer = Placer.new([])
  placer.reserve(Rect.centered(origin, vec2(6.0, 6.0)))
  leader = placer.away_from(origin, name_size).leader() else panic("it has a leader")
  label = placer.on(leader.from.mix(leader.to, 0.5), vec2(4.0, 4.0))
  expect label is none
}

test "a spot for a leader to point to isn't under a label" {
  arcs = [line(0.0, 0.0, 120.0, 0.0), line(120.0, 0.0, 0.0, 90.0), line(0.0, 90.0, 0.0, 0.0)]
  var placer = Placer.new(arcs)
  label = placer.on(vec2(30.0, 30.0), vec2(50.0, 30.0)) else panic("there's room")
  spot = placer.roomiest_spot(geometry.outline(arcs), _ => false)
  expect geometry.encloses(geometry.outline(arcs), spot) and not label.area.has(spot)
}
