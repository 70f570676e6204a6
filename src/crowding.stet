// What it costs to draw a stretch of runs among the lines that are already on the board. The costs
// are on the same scale as a shape's own.
import ./board { Board }
import ./geometry { Arc, Point, Segment, distance }
import ./sizes { highlight_reach, touching_distance }

pub const crossing_cost = 25.0

// A crossing is only untidy. A line through a mark shows a connection that isn't there, and a mark
// on a mark, or a run along a run, hides one of them.
const false_joint_cost = 60.0
const hidden_run_cost = 100.0
const hidden_mark_cost = 1000.0

// The most that it costs for a new mark, or a point of a new line, to be near another line.
const cramped_mark_cost = 20.0
const cramped_line_cost = 3.0

// No run could pass between two marks that are nearer than this.
const hidden_mark_distance = 2.0 * touching_distance

// A new mark that's nearer than this to a line seems to be on it.
const false_joint_distance = 10.0

// The stretch starts at a mark that's already placed, and `is_tied_at_end` says whether it ends at
// one too. This stops counting once it's over budget.
pub fn cost(drawn: Board, arcs: [Arc], is_tied_at_end: Bool, budget: F64) -> F64 {
  (start, end) = (arcs[0].from, arcs[arcs.size - 1].to)
  var total = cost_of_hiding_a_run(drawn, arcs), previous = arcs[0].at(1.0 / arcs[0].length())
  for index, arc in arcs {
    points = arc.points(board.piece_length)
    for at in 1..points.size {
      if total > budget { return total }
      is_mark = at == points.size - 1
      is_tie = is_mark and is_tied_at_end and index == arcs.size - 1

      // Meeting other runs at a mark isn't crossing them, so stop just short of it.
      point = if is_tie { arc.at(1.0 - 1.0 / arc.length()) } else { points[at] }
      total += crossing_cost * F64(drawn.crossings(Segment { from: previous, to: point }))
      previous = point
      if is_tie { continue }

      if is_mark {
        add_cost_of_mark(edit total, drawn, point)
      } else {
        var from_tie = distance(point, start)
        if is_tied_at_end { from_tie = min(from_tie, distance(point, end)) }
        add_cost_of_line(edit total, drawn, point, from_tie)
      }
    }
  }

  total
}

// A longer stretch can't lie along a run without putting a mark on it.
fn cost_of_hiding_a_run(drawn: Board, arcs: [Arc]) -> F64 {
  is_hidden = arcs.size == 1
    and [0.3, 0.5, 0.7].all(part => drawn.clearance(arcs[0].at(part)) < highlight_reach)
  if is_hidden { hidden_run_cost } else { 0.0 }
}

// This and the next add to the total a cost at a time. A subtotal would be rounded differently, and
// could tip the choice between two shapes.
fn add_cost_of_mark(edit total: F64, drawn: Board, mark: Point) {
  clearance = drawn.clearance(mark)
  total += shortfall(clearance, board.reach) * cramped_mark_cost
  if drawn.has_mark_near(mark, hidden_mark_distance) { total += hidden_mark_cost }
  if clearance < false_joint_distance { total += false_joint_cost }
}

// `from_tie` is how far the point is from a placed mark that the stretch joins. Near one, what
// matters is the angle to its other runs.
fn add_cost_of_line(edit total: F64, drawn: Board, point: Point, from_tie: F64) {
  total += shortfall(drawn.clearance(point), min(board.reach, 0.75 * from_tie)) * cramped_line_cost
  if from_tie > touching_distance and drawn.has_mark_near(point, touching_distance) {
    total += false_joint_cost
  }
}

// From 0, with all the clearance that's wanted, to 1 with none.
fn shortfall(clearance: F64, wanted: F64) -> F64 { max(0.0, 1.0 - clearance / wanted).powi(2) }
