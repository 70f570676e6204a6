// Reads a picture back from its SVG, as a viewer would show it. This follows the SVG standard and
// shares no geometry with the code that draws. All points are the page's.
import math { tau }
import unicode
import vectors { Vec2, vec2 }

pub type Spot = Vec2<F64>

// The file gives coordinates to a tenth of a pixel, and an arc is worked out from those.
pub const slack = 0.5

// A line, as points that are close enough together to be joined straight.
pub type Trace = List<Spot>

pub data Box { low: Spot, high: Spot }
pub data DrawnRun { title: Text, class: Text, trace: Trace, arrow: Trace }
pub data Region { class: Text, trace: Trace }

// `leader` is the line from a label to what it describes, if it has one.
pub data Badge { name: Text, center: Spot, leader: Trace? }
pub data Name { text: Text, box: Box, leader: Trace? }
pub data Tag { class: Text, name: Text, error: Text, box: Box, leader: Trace? }

// Each list is in the order of painting.
pub data Chart {
  regions: List<Region> = [],
  glows: List<Trace> = [],
  runs: List<DrawnRun> = [],
  dots: List<Spot> = [],
  badges: List<Badge> = [],
  tags: List<Tag> = [],
  names: List<Name> = [],
}

// The parts of the page, in the file's order.
pub type Panel = heading | chart | lists

// A panel's own SVG, which is the same wherever it is on the page.
pub fn source(svg: Str, panel: Panel) -> Text {
  group = svg.split_text("<g transform=").get(1 + Int(panel)) else panic("there's no such panel")
  group.cut('>').1 else panic("a tag isn't closed")
}

pub fn chart(svg: Str) -> Chart { read_chart(panels(svg)[Int(Panel.chart)]) }

// Reads a chart that isn't on a page.
pub fn lone_chart(svg: Str) -> Chart { read_chart(panels(svg)[0]) }

fn read_chart(elements: [Element]) -> Chart {
  var seen = Chart {}
  for at, element in elements {
    rest = elements[at + 1..]
    match element.kind() {
      "path loop" => seen.regions.push(Region { class: element.class(), trace: element.trace() })
      "path glow" => seen.glows.push(element.trace())
      "title " => seen.runs.push(read_run(element, rest))
      "circle mark" => seen.dots.push(element.spot("cx", "cy"))
      "g badge" => seen.badges.push(read_badge(rest, leader_in(elements[..at])))
      "g tag" => seen.tags.push(read_tag(element, rest))
      "text name" => {
        leader = leader_in(elements[..at])
        seen.names.push(Name { text: element.text, box: element.text_box(), leader })
      }
      else => {}
    }
  }

  seen
}

// The lines of text in the lists beside the chart, from the top.
pub fn listed(svg: Str) -> List<Text> {
  panels(svg)[Int(Panel.lists)]
    .filter(element => element.name == "text")
    .map(element => element.text)
}

// The part of the plane that the file shows.
pub fn page(svg: Str) -> Box {
  root = read_element(svg.split('<').get(1) else panic("the file is empty"), Spot.zero())
  [x, y, width, height] = numbers(root.attributes["viewBox"]) else panic("a box has four numbers")
  Box { low: vec2(x, y), high: vec2(x + width, y + height) }
}

// What the heading, the chart and the lists each cover.
pub fn extents(svg: Str) -> List<Box> {
  panels(svg).map(elements => box_around(elements.flat_map(element => element.reach())))
}

pub fn box_around(spots: [Spot]) -> Box {
  var box = Box { low: spots[0], high: spots[0] }
  for spot in spots {
    box = Box { low: box.low.min(spot), high: box.high.max(spot) }
  }

  box
}

fn read_run(title: Element, rest: [Element]) -> DrawnRun {
  [line, arrow, ..] = rest else panic("a run has a line and an arrowhead")
  expect arrow.class() == line.class().replace("run", "arrow")
  DrawnRun { title: title.text, class: line.class(), trace: line.trace(), arrow: arrow.trace() }
}

// The leader of the name or badge that comes just after these elements.
fn leader_in(before: [Element]) -> Trace? {
  if before[before.size - 1].kind() != "circle tip" { return none }
  before[before.size - 2].trace()
}

fn read_badge(rest: [Element], leader: Trace?) -> Badge {
  [disk, name, ..] = rest else panic("a badge has a disk and a name")
  center = disk.spot("cx", "cy")
  expect distance(name.spot("x", "y"), center) < disk.number("r") / 2.0
  Badge { name: name.text, center, leader }
}

fn read_tag(group: Element, rest: [Element]) -> Tag {
  has_leader = rest[0].kind() == "path leader"
  [frame, name, error, ..] =
    rest[if has_leader { 2 } else { 0 }..] else panic("a tag has a frame and two lines")
  low = frame.spot("x", "y")
  box = Box { low, high: low + vec2(frame.number("width"), frame.number("height")) }
  expect box.distance_to(name.spot("x", "y")) == 0.0
    and box.distance_to(error.spot("x", "y")) == 0.0
  leader = if has_leader { rest[0].trace() } else { none }
  Tag { class: group.class(), name: name.text, error: error.text, box, leader }
}

data Element { name: Text, attributes: Map<Text, Text>, text: Text, origin: Spot }

// The elements of each group that's moved into place on the page.
fn panels(svg: Str) -> List<List<Element>> {
  var found = List<List<Element>>(), origin = Spot.zero(), depth = 0
  for piece in svg.split('<') {
    if piece.starts_with("/g>") { depth -= 1 }
    if piece.is_empty() or piece.starts_with("/") { continue }
    element = read_element(piece, origin)
    if element.name == "g" { depth += 1 }
    if element.attributes.get("transform") is some(move) {
      [x, y] = numbers(move.trim_prefix("translate(").trim_suffix(")")) else panic("not a shift")
      origin = vec2(x, y)
      found.push([])
    } else if depth > 0 {
      found[found.size - 1].push(element)
    }
  }

  found
}

// Reads what comes between one `<` and the next.
fn read_element(piece: Str, origin: Spot) -> Element {
  (inside, some(text)) = piece.cut('>') else panic("a tag isn't closed")
  (name, rest) = inside.cut(' ')
  quoted = (rest else "").replace("\"", "'")
  parts = quoted.split('\'').list()
  var attributes = Map<Text, Text>()
  for at in 1..parts.size by 2 {
    attributes[parts[at - 1].trim().trim_suffix("=")] = parts[at]
  }

  Element { name, attributes, text, origin }
}

fn numbers(text: Str) -> List<F64> {
  text.words().map(word => word.to_float() else panic("{word} isn't a number"))
}

fn Element.class(self) -> Text { @attributes.get("class") else "" }

// Its name and its first class.
fn Element.kind(self) -> Text { "{@name} {@class().cut(' ').0}" }

fn Element.number(self, name: Str) -> F64 { numbers(@attributes[name])[0] }

fn Element.spot(self, x: Str, y: Str) -> Spot { @origin + vec2(@number(x), @number(y)) }

// Roughly what a centered line of 12-pixel text covers.
fn Element.text_box(self) -> Box {
  half = 3.0 * F64(@text.char_count())
  Box { low: @spot("x", "y") - vec2(half, 9.0), high: @spot("x", "y") + vec2(half, 1.0) }
}

// Spots that are as far out as the element goes. Text is taken to be narrow.
fn Element.reach(self) -> List<Spot> {
  match @name {
    "path" => @trace()
    "circle" => [@spot("cx", "cy")]
    "rect" => [@spot("x", "y"), @spot("x", "y") + vec2(@number("width"), @number("height"))]
    "text" if @class() == "name" => [@text_box().low, @text_box().high]
    "text" if @class() is "" | "id" => [@spot("x", "y")]
    "text" => [@spot("x", "y"), @spot("x", "y") + vec2(5.0 * F64(@text.char_count()), -9.0)]
    else => []
  }
}

fn Element.trace(self) -> Trace {
  var trace = List<Spot>()
  commands = @attributes["d"].trim_prefix("M").trim_suffix("Z").replace("A", "L")
  for command in commands.split('L') {
    match numbers(command) {
      [x, y] => trace.push(@origin + vec2(x, y))
      [radius, _, _, large, sweep, x, y] => {
        from = trace[trace.size - 1]
        trace.extend(arc_to(from, @origin + vec2(x, y), radius, large == 1.0, sweep == 1.0))
      }
      else => panic("{command} isn't a line or an arc")
    }
  }

  trace
}

// The points after `from` on an arc, as in appendix B.2.4 of SVG 2.
fn arc_to(from: Spot, to: Spot, radius: F64, is_large: Bool, is_clockwise: Bool) -> Trace {
  half = (to - from).scale(0.5)
  depth = max(0.0, radius.powi(2) / half.length_squared() - 1.0).sqrt()
  center =
    from + half + vec2(-half.y, half.x).scale(if is_large == is_clockwise { -depth } else { depth })
  (first, last) = (from - center, to - center)
  clockwise = first.cross(last).atan2(first.dot(last)).floor_mod(tau)
  turn = if is_clockwise { clockwise } else { clockwise - tau }
  count = (turn.abs() * radius.sqrt() * 1.5).to_int_clamped(2, 1000)
  List.filled_by(count, at => {
    angle = turn * F64(at + 1) / F64(count)
    center + first.rotate(vec2(angle.cos(), angle.sin()))
  })
}

pub fn distance(a: Spot, b: Spot) -> F64 { (a - b).length() }

pub fn Box.center(self) -> Spot { @low.mix(@high, 0.5) }

pub fn Box.distance_to(self, spot: Spot) -> F64 { distance(spot, spot.max(@low).min(@high)) }

pub fn Box.overlaps(self, other: Box) -> Bool {
  shared_size = @high.min(other.high) - @low.max(other.low)
  shared_size.x > slack and shared_size.y > slack
}

// Where a tag says that its loop is.
pub fn Tag.spot(self) -> Spot {
  if @leader is some(line) { end_of(line) } else { @box.center() }
}

// Where a badge says that its run is.
pub fn Badge.spot(self) -> Spot {
  if @leader is some(line) { end_of(line) } else { @center }
}

pub fn end_of(trace: [Spot]) -> Spot { trace[trace.size - 1] }

// The spot that's halfway along a line.
pub fn middle_of(trace: [Spot]) -> Spot {
  var left = 0.0
  for at in 1..trace.size { left += distance(trace[at - 1], trace[at]) / 2.0 }
  for at in 1..trace.size {
    piece = distance(trace[at - 1], trace[at])
    if piece >= left { return trace[at - 1].mix(trace[at], left / piece) }
    left -= piece
  }

  panic("half of a line is shorter than all of it")
}

// How far a spot is from a line, and the way that the line is heading where it's nearest.
pub data Approach { gap: F64, heading: Spot }

pub fn approach(trace: [Spot], spot: Spot) -> Approach {
  var nearest = Approach { gap: F64.infinity(), heading: Spot.zero() }
  for at in 1..trace.size {
    (from, to) = (trace[at - 1], trace[at])
    heading = (to - from).normalize_or_zero()
    gap = distance(
      spot,
      from + heading.scale((spot - from).dot(heading).clamp(0.0, distance(from, to))),
    )
    if gap < nearest.gap { nearest = Approach { gap, heading } }
  }

  nearest
}

// Whether the even-odd rule paints this spot: the outline goes around it an odd number of times.
pub fn Region.covers(self, spot: Spot) -> Bool {
  var turned = 0.0
  for at, corner in @trace {
    (from, to) = (corner - spot, @trace[(at + 1) % @trace.size] - spot)
    turned += from.cross(to).atan2(from.dot(to))
  }

  (turned / tau).round().to_int_clamped() % 2 != 0
}

test "an arc goes the way that its flags say" {
  seen = lone_chart(
    "<g transform='translate(5 5)'><path class='loop' d='M0 0A10 10 0 0 1 10 10L0 10Z'/></g>"
  )
  region = seen.regions[0]
  expect approach(region.trace, vec2(12.07, 7.93)).gap < slack
  expect region.covers(vec2(11.0, 9.0)) and not region.covers(vec2(14.0, 6.0))
}

// Whether a viewer keeps each arrow and rise in this line after what's written before it. By the
// Unicode Bidirectional Algorithm, spaces, signs and figures are drawn into the right-to-left text
// that they follow, unless a left-to-right letter or U+200E comes between.
pub fn keeps_its_order(line: Str) -> Bool {
  var is_leftward = false
  for c in line.chars {
    if unicode.script(c) is :hebrew | :arabic | :syriac | :thaana | :nko | :adlam {
      is_leftward = true
    } else if unicode.is_letter(c) or c == '\u{200e}' {
      is_leftward = false
    } else if is_leftward and c is '→' | ',' {
      return false
    }
  }

  true
}
