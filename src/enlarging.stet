// Enlarges a network that's too cramped to read.
import ./findings { Findings }
import ./geometry
import ./growth { Network }
import ./layout { Layout }
import ./repeats
import ./spacing
import ./survey { Run, Survey }

// A label needs a run this long, or a loop that holds a circle of about this radius.
const shortest_run = 90.0
const narrowest_radius = 30.0

// A label with no room can have a leader instead, so labels are only worth this much of a zoom.
const max_label_zoom = 1.7

// There are two zooms, for two needs. The one for labels can be worked out from the sketch. The one
// for the gaps between runs is a last resort, which spacing only takes where bending them isn't
// enough. It has to be second, since the gaps are in pixels and the first may already give them.
pub fn make_room(edit layout: Layout, network: Network, survey: Survey, findings: Findings) {
  label_zoom = zoom_for_labels(layout, network, findings)
  layout.move(network, point => point.scale(label_zoom))

  runs = network.runs.keys()
  repeated = repeats.among(runs_as_seen(layout, network, survey))
  spaced = spacing.spread(runs.map(run => layout.arcs[run]), repeated)
  for at, run in runs { layout.arcs[run] = spaced.arcs[at] }
  layout.move(network, point => point.scale(spaced.zoom))
}

fn zoom_for_labels(layout: Layout, network: Network, findings: Findings) -> F64 {
  var zoom = 1.0, own_loops = Set<Size>()
  for run in network.runs {
    zoom = max(zoom, shortest_run / layout.arcs[run].length())
    own_loops.add_all(findings.loops_of_run[run])
  }

  for index in own_loops {
    arcs = layout.arcs_along(findings.closures[index].steps)
    var perimeter = 0.0
    for arc in arcs { perimeter += arc.length() }
    radius = 2.0 * geometry.signed_area(geometry.outline(arcs)).abs() / perimeter
    zoom = max(zoom, narrowest_radius / radius)
  }

  min(zoom, max_label_zoom)
}

// Around a mark with hundreds of runs, other marks can land on the very same spot. They look like
// one mark, so their runs have to be kept apart as if they were repeats.
fn runs_as_seen(layout: Layout, network: Network, survey: Survey) -> List<Run> {
  by_spot = network.marks.keys().sorted_by(mark => (layout.marks[mark].x, layout.marks[mark].y))
  var seen_as = Map<Size, Size>()
  for stack in by_spot.chunks_by(mark => layout.marks[mark]) {
    for mark in stack { seen_as[mark] = stack[0] }
  }

  network.runs.map(at => {
    run = survey.runs[at]
    Run { ..run, from: seen_as[run.from], to: seen_as[run.to] }
  })
}
