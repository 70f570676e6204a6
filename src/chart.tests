// These tests read the finished picture back, and check where things are on its chart.
import vectors { vec2 }
import ./loops { Step }
import ./picture
import ./samples
import ./tolerance { Tolerance }
import ./viewer { Chart, DrawnRun, Region, Spot, approach, distance, end_of, slack }

// A survey, with what was found in it and what its picture shows.
data Scene { measured: Survey, found: Findings, seen: Chart }

// A large chart is much quicker to make without its writing: the names, errors and badges.
fn Scene.new(measured: Survey, tolerance: Tolerance, has_writing: Bool = true) -> Scene {
  found = findings.examine(measured, tolerance)
  seen = if has_writing {
    viewer.chart(picture.svg(measured, found))
  } else {
    viewer.lone_chart(draw(measured, found, layout.arrange(measured, found)).at(Spot.zero()).xml())
  }

  Scene { measured, found, seen }
}

fn Scene.drawn(self, run: Size) -> DrawnRun {
  title = "line {@measured.runs[run].line}: "
  @seen.runs.first_where(drawn => drawn.title.starts_with(title)) else panic("a run is missing")
}

// Where the first run that has this mark puts it.
fn Scene.spot(self, mark: Size) -> Spot {
  run = @measured.runs.find_where(each => each.from == mark or each.to == mark)
    else panic("a file's marks are all on runs")
  if @measured.runs[run].from == mark { @drawn(run).trace[0] } else { end_of(@drawn(run).trace) }
}

// Whether the spots are all on these lines.
fn are_on(spots: [Spot], lines: [List<Spot>]) -> Bool {
  spots.all(spot => lines.any(line => approach(line, spot).gap < slack))
}

// The shading whose outline is these runs, and no more.
fn Scene.region(self, steps: [Step]) -> Region {
  lines = steps.map(step => @drawn(step.run).trace)
  @seen.regions.first_where(region => {
    are_on(region.trace, lines) and lines.all(line => are_on(line, [region.trace]))
  }) else panic("a loop isn't shaded")
}

fn Scene.expect_runs_join_their_marks(self) {
  expect @seen.runs.size == @measured.runs.size and @seen.dots.size == @measured.marks.size
  for mark in 0..@measured.marks.size {
    expect @seen.dots.count(dot => distance(dot, @spot(mark)) < 12.0) == 1
    expect @seen.dots.any(dot => distance(dot, @spot(mark)) < slack)
  }

  for at, run in @measured.runs {
    drawn = @drawn(at)
    expect drawn.title.contains(": {@measured.marks[run.from]} → {@measured.marks[run.to]}, ")
    expect distance(drawn.trace[0], @spot(run.from)) < slack
    expect distance(end_of(drawn.trace), @spot(run.to)) < slack
  }
}

// Two lines that are this close for all their length look like one.
fn Scene.expect_no_run_hidden(self) {
  for at, drawn in @seen.runs {
    for other in @seen.runs[..at] {
      expect (drawn.trace + other.trace).any(spot => {
        max(approach(drawn.trace, spot).gap, approach(other.trace, spot).gap) > 4.0
      })
    }
  }
}

// A dot's radius is 7 pixels with its rim, and a highlight reaches 6 to each side of its run.
fn Scene.expect_runs_clear_of_other_marks(self) {
  for drawn in @seen.runs {
    expect @seen.dots.count(dot => approach(drawn.trace, dot).gap < 13.0) == 2
  }
}

// A highlight reaches 6 pixels to each side of its run, and a stroke is up to 2.6 wide. So this
// leaves a gap on either side, whichever of the two is suspect.
fn Scene.expect_repeats_apart(self) {
  pairs = @measured.runs.map(run => (min(run.from, run.to), max(run.from, run.to)))
  for at, pair in pairs {
    if pairs.count(other => other == pair) == 1 { continue }
    middle = viewer.middle_of(@drawn(at).trace)
    expect @seen.runs.count(other => approach(other.trace, middle).gap < 8.5) == 1
  }
}

// An arrowhead's tip is the corner that's on the line.
fn Scene.expect_arrows_point_as_measured(self) {
  for drawn in @seen.runs {
    [tip, left, right] = drawn.arrow.sorted_by(corner => approach(drawn.trace, corner).gap)
      else panic("an arrowhead has three corners")
    base = left.mix(right, 0.5)
    along = approach(drawn.trace, tip.mix(base, 0.5))
    expect along.gap < slack
    expect (tip - base).normalize_or_zero().dot(along.heading) > 0.95
  }
}

fn Scene.expect_only_suspects_highlighted(self) {
  count = @found.suspects.sum(group => group.size)
  expect @seen.glows.size == count and @seen.badges.size == count
  for at, group in @found.suspects {
    for run in group {
      drawn = @drawn(run)
      expect drawn.class == "run suspect" and @seen.glows.has(drawn.trace)
      own = @seen.badges.filter(
        badge => badge.name == "S{at + 1}" and are_on([badge.spot()], [drawn.trace])
      )
      expect not own.is_empty()
      expect own.any(badge => badge.leader is none) or not @has_room_for_a_badge(drawn)
    }
  }

  // A badge on a mark could belong to any of its runs.
  for badge in @seen.badges {
    expect @seen.dots.all(dot => distance(dot, badge.spot()) > 10.0)
    if badge.leader is some(leader) { expect distance(leader[0], badge.center) < 16.0 }
  }
}

// Whether a badge would fit anywhere on the run, a few pixels clear of the marks, the arrowheads
// and the badges that are on their own runs.
fn Scene.has_room_for_a_badge(self, drawn: DrawnRun) -> Bool {
  arrows = @seen.runs.map(run => viewer.box_around(run.arrow))
  for at in 1..drawn.trace.size {
    for part in 0..200 {
      spot = drawn.trace[at - 1].mix(drawn.trace[at], F64(part) / 200.0)
      if @seen.dots.all(dot => distance(dot, spot) > 21.0)
          and arrows.all(arrow => arrow.distance_to(spot) > 12.5)
          and @seen.badges.all(
            badge => badge.leader is not none or distance(badge.center, spot) > 28.0
          ) {
        return true
      }
    }
  }

  false
}

fn Scene.expect_loops_shaded_by_verdict(self) {
  expect @seen.regions.size == @found.closures.size
  for closure in @found.closures {
    expect @region(closure.steps).class == if closure.passes { "loop" } else { "loop failing" }
  }
}

// A reader takes a name for the mark that its leader points to, or else for the nearest one.
fn Scene.expect_names_at_their_marks(self) {
  expect @seen.names.map(name => name.text).sorted() == @measured.marks.sorted()
  for name in @seen.names {
    own = @spot(@measured.marks.find(name.text) else panic("the name is a mark's"))
    if name.leader is some(leader) {
      expect name.box.distance_to(leader[0]) < 10.0 and distance(end_of(leader), own) < slack
    } else {
      nearest = @seen.dots.min_by(dot => name.box.distance_to(dot)) else panic("there are marks")
      expect distance(nearest, own) < slack and name.box.distance_to(own) < 30.0
    }
  }
}

// A reader takes an error for the loop that shows at its middle, or where its leader points.
fn Scene.expect_errors_in_their_loops(self) {
  expect @seen.tags.size == @found.closures.size
  for index, closure in @found.closures {
    tag = @seen.tags.first_where(each => each.name == "L{index + 1}") else panic("no tag")
    expect tag.error == wording.signed_millimeters(closure.error)
    if tag.leader is some(leader) { expect tag.box.distance_to(leader[0]) < slack }
    own = @region(closure.steps)
    expect own.covers(tag.spot())
    expect @shows(own, tag.spot()) or not @has_room_showing(own)
  }
}

fn Scene.shows(self, region: Region, spot: Spot) -> Bool {
  @seen.regions.last_where(each => each.covers(spot)) == region
}

// Where runs cross, smaller loops can cover a loop completely. This says whether a disk 20 pixels
// wide fits against one of its runs, in a part that they leave showing.
fn Scene.has_room_showing(self, region: Region) -> Bool {
  for at in 1..region.trace.size {
    (from, to) = (region.trace[at - 1], region.trace[at])
    across = (to - from).normalize_or_zero().perpendicular()
    for spot in [10.0, -10.0].map(side => from.mix(to, 0.5) + across.scale(side)) {
      if @shows(region, spot) and @seen.runs.all(run => approach(run.trace, spot).gap > 9.5) {
        return true
      }
    }
  }

  false
}

fn Scene.expect_no_label_covered(self) {
  boxes = @seen.tags.map(tag => tag.box) + @seen.names.map(name => name.box)
  for at, box in boxes {
    expect not boxes[..at].any(other => other.overlaps(box))
    expect (@seen.dots + @seen.badges.map(badge => badge.center)).all(
      spot => box.distance_to(spot) > 0.0
    )
  }
}

fn Scene.expect_no_arrow_or_badge_covered(self) {
  corners = @seen.runs.flat_map(run => run.arrow)
  for box in @seen.tags.map(tag => tag.box) + @seen.names.map(name => name.box) {
    inside = viewer.Box { low: box.low + vec2(slack, slack), high: box.high - vec2(slack, slack) }
    expect corners.all(corner => inside.distance_to(corner) > 0.0)
  }

  radius = 10.5
  for at, badge in @seen.badges {
    expect (corners + @seen.dots).all(spot => distance(spot, badge.center) > radius)
    expect @seen.badges[..at].all(other => distance(other.center, badge.center) > 2.0 * radius)
  }
}

fn Scene.expect_no_leader_through_a_label(self) {
  disk = vec2(7.5, 7.5)
  labels = @seen.tags.map(tag => (tag.box, tag.leader))
    + @seen.names.map(name => (name.box, name.leader))
    + @seen.badges.map(
      badge => (viewer.box_around([badge.center - disk, badge.center + disk]), badge.leader)
    )
  for own, (_, leader) in labels {
    line = leader else continue
    spots = List.filled_by(101, at => line[0].mix(end_of(line), F64(at) / 100.0))
    for other, (box, _) in labels {
      expect other == own or spots.all(spot => box.distance_to(spot) > 0.0)
    }
  }
}

fn Scene.expect_all_in_place(self) {
  @expect_runs_join_their_marks()
  @expect_no_run_hidden()
  @expect_repeats_apart()
  @expect_runs_clear_of_other_marks()
  @expect_arrows_point_as_measured()
  @expect_only_suspects_highlighted()
  @expect_loops_shaded_by_verdict()
  @expect_names_at_their_marks()
  @expect_errors_in_their_loops()
  @expect_no_label_covered()
  @expect_no_arrow_or_badge_covered()
  @expect_no_leader_through_a_label()
}

const harbor: [u8] = embed "../examples/harbor.csv"

test "everything is in its place in the example" {
  scene = Scene(survey.parse(harbor.utf8() else panic("the example is text")), :flat(30))
  expect scene.seen.badges.size == 1
  scene.expect_all_in_place()
}

const double_run: [u8] = embed "../examples/double_run.csv"

test "everything is in its place in a harbor that was leveled both ways" {
  Scene(survey.parse(double_run.utf8() else panic("the example is text")), :flat(30))
    .expect_all_in_place()
}

test "leaders keep clear of other labels in a survey that needs many" {
  set_time_limit(300s)
  scene = Scene(samples.tangle(u64(each(0..4)), 12, 45), :flat(3))
  expect scene.seen.tags.count(tag => tag.leader is not none) >= 2
  scene.expect_no_leader_through_a_label()
}

test "everything is in its place with several groups of suspects" {
  scene =
    Scene(samples.survey_from("C,D,-0.002 D,A,0 A,B,0.0035 B,C,0 A,C,0.0001 B,Gauge,1"), :flat(30))
  expect scene.found.suspects == [[2, 3], [4]]
  scene.expect_all_in_place()
}

test "everything is in its place in a tangled survey" (seed: u64) {
  set_time_limit(300s)
  for (mark_count, run_count) in [(4, 7), (7, 11), (12, 20)] {
    Scene(samples.tangle(seed, mark_count, run_count), :flat(3)).expect_all_in_place()
  }
}

test "everything is in its place when the loops are chosen by length" (seed: u64) {
  set_time_limit(300s)
  for (mark_count, run_count) in [(4, 7), (9, 15)] {
    measured = samples.with_lengths(samples.tangle(seed, mark_count, run_count), seed)
    Scene(measured, :per_root_km(2, 2)).expect_all_in_place()
  }
}

test "no label covers anything but lines, even in a crowded survey" {
  set_time_limit(300s)
  (mark_count, run_count) = each((2, 70), (5, 60), (12, 70))
  scene = Scene(samples.tangle(u64(each(0..2)), mark_count, run_count), :flat(3))
  scene.expect_no_label_covered()
  scene.expect_no_arrow_or_badge_covered()
  scene.expect_only_suspects_highlighted()
  scene.expect_names_at_their_marks()
}

test "a repeat that's short of room isn't drawn along the first measurement" {
  rows = "8,10,0 8,7,0 6,4,0 1,2,0 7,1,0 8,11,0 0,4,0 3,10,0 3,11,0 11,9,0 3,0,0 11,10,0 2,5,0 "
    + "8,6,0 1,10,0 11,10,0 7,3,0 9,11,0 5,0,0 5,4,0 6,7,0 9,6,0 6,11,0 5,8,0"
  Scene(samples.survey_from(rows), :flat(3)).expect_all_in_place()
}

test "an error isn't put in a smaller loop that lies across its own" {
  rows = each(
    "1,6,0 4,5,0 0,2,0 4,6,0 3,4,0 5,2,0 4,1,0 3,6,0 1,0,0 2,6,0 1,3,0",
    "1,2,0 2,11,0 3,0,0 1,4,0 1,7,0 10,0,0 2,0,0 2,3,0 3,11,0 3,11,0 8,1,0 3,4,0 11,1,0 11,5,0 "
      + "8,10,0 3,9,0",
  )

  Scene(samples.survey_from(rows), :flat(3)).expect_all_in_place()
}

test "a long name isn't put nearer to another mark than to its own" {
  Scene(samples.tangle(22, 7, 11), :flat(3)).expect_all_in_place()
}

test "a loop that's inside another isn't painted over" {
  scene = Scene(samples.survey_from("A,B,0 A,B,1 A,B,0 A,B,1 A,B,0 A,B,1"), :flat(3))
  scene.expect_all_in_place()
  for tag in scene.seen.tags {
    top = scene.seen.regions.last_where(region => region.covers(tag.spot()))
      else panic("no shading")
    expect (top.class == "loop failing") == (tag.class == "tag failing")
  }

  expect scene.seen.tags.any(
    tag => scene.seen.regions.count(region => region.covers(tag.spot())) > 1
  )
}

test "an error isn't written over an arrowhead" {
  seen = Scene(samples.survey_from("A,B,0 ".repeat(6)), :flat(3)).seen
  for run in seen.runs {
    expect not seen.tags.any(tag => run.arrow.all(corner => tag.box.distance_to(corner) == 0.0))
  }
}

test "two short suspects side by side don't have their badges in one place" {
  rows = "3,6,0 5,6,0.0001 5,2,0 6,4,0 0,3,-0.0001 6,3,0.0001 2,5,-0.0001 2,3,-0.0001 1,4,0.0006 "
    + "1,3,0 2,7,0 3,4,0.0001 7,4,0 5,0,0.0001 1,7,0.0001 0,7,0.0001 7,6,0.0001 2,5,0.0001 "
    + "7,4,-0.0001 6,3,0.0001 4,2,0.0001 1,4,0 2,5,0.0001"
  scene = Scene(samples.survey_from(rows), :flat(5))
  scene.expect_only_suspects_highlighted()
  badges = scene.seen.badges
  expect badges.size > 1 and badges.any(badge => badge.leader is not none)
  for at, badge in badges {
    expect badges[..at].all(other => distance(badge.center, other.center) > 21.0)
  }
}

test "errors don't cover each other when every pair of 12 marks is measured" {
  var rows = List<Text>()
  for from in 0..12 {
    for to in 0..from { rows.push("M{from},M{to},0") }
  }

  Scene(samples.survey_from(rows.join(" ")), :flat(3)).expect_no_label_covered()
}

test "no run seems to tie a town's dangling part to a loop, or a gauge's marks to each other" {
  Scene(each(samples.flat(samples.town()), samples.fan(40)), :flat(30))
    .expect_runs_clear_of_other_marks()
}

test "runs keep clear of other marks and of repeats, in a dense survey or at a busy mark" {
  set_time_limit(300s)
  seed = u64(each(251, 4, 18, 29))
  size = Int(seed % 30)
  traverse = samples.survey_from(samples.traverse_rows(seed, 8 + size / 2, 20 + size).join(" "))
  for measured in [
    samples.tangle(seed, 10 + size, 40 + 2 * size),
    traverse,
    samples.fan(30 + size),
  ] {
    scene = Scene(measured, :flat(3), has_writing: false)
    scene.expect_runs_clear_of_other_marks()
    scene.expect_repeats_apart()
  }
}

test "five marks that are leveled monthly have a stroke for each month, and one highlighted" {
  set_time_limit(300s)
  rows = List.filled_by(each(12, 20), month => {
    "A,B,1 B,C,1 C,D,1 D,A,-3 A,Gauge,{if month == 10 { "1.02" } else { "1" }}"
  })

  scene = Scene(samples.survey_from(rows.join(" ")), :flat(30))
  expect scene.found.suspects == [[54]] and scene.measured.runs[54].line == 56
  scene.expect_repeats_apart()
  scene.expect_runs_clear_of_other_marks()
  scene.expect_only_suspects_highlighted()
}

test "the repeats are apart in any small network that's leveled again and again" {
  set_time_limit(300s)
  seed = each(0..8)
  once = samples.tangle(u64(seed), 2 + seed, 1 + seed)
  runs = List.filled_by(once.runs.size * (10 + 60 / once.runs.size), at => {
    survey.Run { ..once.runs[at % once.runs.size], line: at + 2 }
  })

  scene = Scene(Survey { ..once, runs }, :flat(3), has_writing: false)
  scene.expect_repeats_apart()
  scene.expect_runs_clear_of_other_marks()
}
