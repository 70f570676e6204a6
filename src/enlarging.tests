import vectors { vec2 }
import ./geometry { Arc, Point, distance }
import ./samples

test "runs to two marks that landed on one spot are spread like repeats" {
  measured = samples.survey_from("Hub,A,0 Hub,B,0")
  line = Arc { from: Point.zero(), to: vec2(200.0, 0.0), bend: 0.0 }
  var placed = Layout { marks: [line.from, line.to, line.to], arcs: [line, line] }
  network = Network { marks: Set.of([Size(0), 1, 2]), runs: Set.of([Size(0), 1]) }
  make_room(edit placed, network, measured, findings.examine(measured, :flat(0)))
  expect distance(placed.arcs[0].at(0.5), placed.arcs[1].at(0.5)) >= 10.0
}
