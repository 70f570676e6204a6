import ./geometry { Segment, distance }
import ./samples
import ./shapes

fn layout_of(measured: Survey) -> Layout { arrange(measured, findings.examine(measured, :flat(0))) }

// Counts the places where two runs cross, away from their marks.
fn crossings(layout: Layout) -> Int {
  pieces = layout.arcs.map(arc => {
    List.filled_by(16, at => {
      Segment { from: arc.at(0.02 + 0.06 * F64(at)), to: arc.at(0.02 + 0.06 * F64(at + 1)) }
    })
  })

  var count = 0
  for at, ours in pieces {
    for theirs in pieces[..at] {
      count += ours.sum(piece => theirs.count(other => piece.crosses(other)))
    }
  }

  count
}

fn expect_nothing_hidden(measured: Survey) {
  layout = layout_of(measured)
  for at, run in measured.runs {
    arc = layout.arcs[at]
    expect arc.from == layout.marks[run.from] and arc.to == layout.marks[run.to]
    expect layout.arcs[..at].all(other => {
      distance(arc.at(0.5), other.at(0.5)) + distance(arc.at(0.3), other.at(0.3)) > 1.0
        and distance(arc.at(0.5), other.at(0.5)) + distance(arc.at(0.3), other.at(0.7)) > 1.0
    })
  }

  for at, point in layout.marks {
    expect layout.marks[..at].all(other => distance(point, other) > 20.0)
  }
}

test "each run joins its own marks, and no mark or run hides another" (sample: samples.Sample) {
  expect_nothing_hidden(samples.survey_of(sample))
}

test "a spur that's shut inside a loop doesn't escape by landing on a mark" {
  rows = "3,4,0 3,4,0 6,0,0 1,4,0 2,4,0 6,1,0 2,4,0 4,5,0 3,5,0 3,4,0 4,2,0"
  expect_nothing_hidden(samples.survey_from(rows))
}

test "the largest loop is a circle, wherever it is in the file" {
  layout = layout_of(samples.survey_from("X,A,0 X,B,0 A,B,0 B,C,0 C,D,0 D,E,0 E,F,0 F,A,0"))
  center = layout.marks[1].mix(layout.marks[4], 0.5)
  for arc in layout.arcs[2..] {
    expect distance(arc.at(0.5), center).is_near(shapes.run_length, 1e-6)
  }
}

test "a mesh of squares or of triangles has no crossings" {
  expect crossings(layout_of(samples.flat(samples.mesh(5, has_diagonals: each(false, true))))) == 0
}

test "a mesh of mixed lengths has no crossings either" {
  measured = samples.with_lengths(samples.flat(samples.mesh(5)), u64(each(0..6)))
  expect crossings(arrange(measured, findings.examine(measured, :per_root_km(40, none)))) == 0
}

test "the largest loop by length is a circle too, with a long line as an arc beside it" {
  measured = samples.leveled_from("A,C,0,3 A,B,0,0.1 B,C,0,0.1 C,D,0,0.1 D,E,0,0.1 E,A,0,0.1")
  layout = arrange(measured, findings.examine(measured, :per_root_km(40, none)))
  sides = layout.arcs[1..].map(arc => distance(arc.from, arc.to))
  expect sides.all(side => side.is_near(sides[0], 1e-6))
  expect not geometry.encloses(geometry.outline(layout.arcs[1..]), layout.arcs[0].at(0.5))
}

test "repeats, spurs, linked loops and separate networks have no crossings" {
  rows = each(
    "A,B,0 B,A,0 B,C,0 C,B,0 C,A,0 A,C,0",
    "A,B,0 A,C,0 A,D,0 A,E,0 B,F,0 B,G,0 C,H,0 C,I,0",
    "A,B,0 B,C,0 C,A,0 C,D,0 D,E,0 E,F,0 F,D,0 A,G,0 G,H,0 H,A,0",
    "A,B,0 B,C,0 C,A,0 D,E,0 E,F,0 F,D,0 G,H,0",
    "A,B,0 A,C,0 A,D,0 B,C,0 B,D,0 C,D,0",
  )

  expect crossings(layout_of(samples.survey_from(rows))) == 0
}

// No runs cross, and no loop goes around a mark.
fn expect_side_by_side(measured: Survey) {
  found = findings.examine(measured, :flat(30))
  layout = arrange(measured, found)
  expect crossings(layout) == 0
  for closure in found.closures {
    own = loops.marks_along(closure.steps, measured.runs)
    outline = geometry.outline(layout.arcs_along(closure.steps))
    for mark, point in layout.marks {
      expect own.has(mark) or not geometry.encloses(outline, point)
    }
  }
}

test "a tide station's three ties are drawn side by side" {
  rows = "Staff,BM,2.1435 BM,Staff,-2.1434 BM,Quay,1.3525 Quay,BM,-1.3523 BM,Sensor,-2.2068 "
    + "Sensor,BM,2.2068"
  expect_side_by_side(samples.survey_from(rows))
}

test "so are up to eight ties at a mark, and a few of other kinds or on a larger loop" {
  (rest, tie, count) = each(
    ("", "A,G,0 G,A,0", 8),
    ("G,A,0 ", "A,G,0 G,A,0", 4),
    ("", "A,G,0 G,H,0 H,A,0", 4),
    ("A,B,0 B,C,0 C,D,0 D,A,0 ", "A,G,0 G,A,0", 3),
    ("A,B,0 B,C,0 C,D,0 D,A,0 ", "A,G,0 G,H,0 H,I,0 I,A,0", 3),
    ("", "A,G,0 G,A,0 A,G,0", 3),
  )

  var rows: Text = rest
  for at in 0..count {
    rows.add(tie.replace("G", "G{at}").replace("H", "H{at}").replace("I", "I{at}") + " ")
    expect_side_by_side(samples.survey_from(rows))
  }
}

test "a gauge that's tied in every month isn't shut in by the other repeats" {
  measured = samples.survey_from("A,B,0 B,C,0 C,D,0 D,A,0 A,Gauge,0 ".repeat(each(12, 20)))
  found = findings.examine(measured, :flat(0))
  layout = arrange(measured, found)
  for closure in found.closures {
    if loops.marks_along(closure.steps, measured.runs).has(4) { continue }
    expect not geometry.encloses(
      geometry.outline(layout.arcs_along(closure.steps)),
      layout.marks[4],
    )
  }
}

test "the thin petals at a busy mark don't put their own marks together" {
  rows = List.filled_by(20, at => "A,G{at},0 G{at},H{at},0 H{at},I{at},0 I{at},A,0")
  expect_nothing_hidden(samples.survey_from(rows.join(" ")))
}

test "a mark with many loops around it shares out its angle" {
  spokes = each(5, 9, 14)
  rows = List.filled_by(spokes, at => "Hub,R{at},0 R{at},R{(at + 1) % spokes},0")
  expect crossings(layout_of(samples.survey_from(rows.join(" ")))) == 0
}

test "a network that can't lie flat is still drawn" {
  layout = layout_of(samples.survey_from("A,X,0 A,Y,0 A,Z,0 B,X,0 B,Y,0 B,Z,0 C,X,0 C,Y,0 C,Z,0"))
  expect 1 <= crossings(layout) <= 3
}

test "a network with thin loops is enlarged" {
  plain = layout_of(samples.survey_from("A,B,0 B,C,0 C,A,0"))
  doubled = layout_of(samples.survey_from("A,B,0 B,C,0 C,A,0{" B,A,0".repeat(6)}"))
  expect distance(plain.marks[0], plain.marks[1]).is_near(shapes.run_length, 1e-6)
  expect distance(doubled.marks[0], doubled.marks[1]) > 1.1 * shapes.run_length
}
