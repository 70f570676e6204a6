// The order in which a network is sketched. It grows from its largest loop, by a loop at a time,
// and by a dangling run whenever no loop touches what's drawn.
import ./findings { Findings }
import ./loops { Step }
import ./repeats
import ./sketch { Sketch }
import ./survey { Survey }

// A repeat is usually paired with the first run between its marks. So a run that's on more loops
// than this is taken to have been leveled again and again. It's a rough figure, for about how many
// repeats fit beside a run and still leave room at its marks.
const few_loops = 6

// Marks that are joined by runs, as positions in the survey.
pub data Network { marks: Set<Size> = Set(), runs: Set<Size> = Set() }

// Sketches all of a survey, and returns its separate networks. Those with loops come first.
pub fn grow_all(edit sketch: Sketch, survey: Survey, findings: Findings) -> List<Network> {
  var networks = List<Network>()
  for index, closure in findings.closures {
    mark = closure.steps[0].start(survey.runs)
    if sketch.marks[mark] is none {
      networks.push(grow(edit sketch, survey, findings, mark, index))
    }
  }

  for mark in 0..survey.marks.size {
    if sketch.marks[mark] is none {
      networks.push(grow(edit sketch, survey, findings, mark, none))
    }
  }

  networks
}

// The part of one network that's drawn, and what could be attached to it next.
data Growth {
  drawn: Network = Network {},
  touching_loops: Map<Size, Contact> = Map(),
  spurs: Deque<Step> = Deque(),
}

// How many of a loop's marks and runs are drawn already. `since` is how many runs the network had
// when it first touched the loop.
data Contact { marks: Int = 0, runs: Int = 0, since: Int }

fn grow(
  edit sketch: Sketch,
  survey: Survey,
  findings: Findings,
  first_mark: Size,
  first_loop: Size?,
) -> Network {
  var growth = Growth {}, next_loop = first_loop
  sketch.begin_network(first_mark)
  growth.note_mark(first_mark, sketch.exits[first_mark], findings)
  loop {
    var steps = List<Step>()
    if next_loop is some(index) {
      sketch.attach_loop(index)
      steps = findings.closures[index].steps
    } else {
      spur = growth.spurs.pop_front() else return growth.drawn
      if growth.drawn.runs.has(spur.run) { continue }
      sketch.attach_spur(spur)
      steps = [spur]
    }

    for step in steps {
      end = step.end(survey.runs)
      growth.note_mark(end, sketch.exits[end], findings)
      growth.note_run(step.run, findings)
    }

    if next_loop is some(index) { _ = growth.touching_loops.swap_remove(index) }
    next_loop = growth.next_loop(findings)
  }
}

fn Growth.note_mark(edit self, mark: Size, exits: [Step], findings: Findings) {
  if @drawn.marks.has(mark) { return }
  @drawn.marks.add(mark)
  var through = Set<Size>()
  for step in exits {
    through.add_all(findings.loops_of_run[step.run])
    if findings.is_dangling(step.run) { @spurs.push_back(step) }
  }

  for index in through { @contact(index).marks += 1 }
}

fn Growth.note_run(edit self, run: Size, findings: Findings) {
  if @drawn.runs.has(run) { return }
  @drawn.runs.add(run)
  for index in findings.loops_of_run[run] { @contact(index).runs += 1 }
}

fn Growth.contact(edit self, index: Size) -> edit Contact {
  @touching_loops.get_or_insert(index, Contact { since: @drawn.runs.size })
}

fn Growth.next_loop(self, findings: Findings) -> Size? {
  var best: Rank? = none
  for index, contact in @touching_loops {
    rank = rank_of(index, contact, findings)
    if best is some(leader) and leader < rank { continue }
    best = rank
  }

  best?.index
}

// The loop with the lowest rank is drawn next. Each field breaks the ties in those above it.
data Rank {
  // Many repeats of one run would take all the room at its marks. So they wait until the other
  // loops are drawn, and then go in the file's order, in which the marks usually get equal shares.
  // This is the later run of such a pair, and 0 for a loop that doesn't wait.
  place_in_queue: Size,

  // A loop that only hangs from marks can go wherever there's room left.
  shares_no_run: Bool,

  // A pair of repeats takes less room than a loop through other marks, so it can wait too.
  is_pair: Bool,

  // A loop that needs just one arc can't wall in another.
  arcs_needed: Int,

  // The number of runs that are drawn, negated, so that a loop that fills a notch comes before one
  // that sticks out.
  sticks_out: Int,

  // The network grows evenly if the loop that has waited longest is next.
  touched_since: Int,
  index: Size,
}

Rank is Ordered

fn rank_of(index: Size, contact: Contact, findings: Findings) -> Rank {
  steps = findings.closures[index].steps
  is_pair = repeats.is_pair(steps)
  is_one_of_many = is_pair
    and contact.runs > 0
    and steps.any(step => findings.loops_of_run[step.run].size > few_loops)
  Rank {
    place_in_queue: if is_one_of_many { max(steps[0].run, steps[1].run) } else { 0 },
    shares_no_run: contact.runs == 0,
    is_pair,
    arcs_needed: contact.marks - contact.runs,
    sticks_out: -contact.runs,
    touched_since: contact.since,
    index,
  }
}
