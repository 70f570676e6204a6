// Chooses a survey's short independent loops: a minimum cycle basis, by Horton's method.
//
// Of two equally long paths or loops, the one with fewer runs counts as the shorter, and then the
// one that avoids the latest run in which they differ. With no ties, the choice depends only on
// which loops exist. So removing either of two runs that lie on the same loops leads to the same
// choice, and removing any run keeps the chosen loops that avoid it.
import bitset { BitSet }
import ./independence { Witness }
import ./loops { Loop, Step }
import ./paths { Paths, weight }
import ./span { Span }
import ./survey { Run, Survey }

// Returns the loops, most runs first. Each begins with its earliest run, walked forward.
pub fn shortest_loops(survey: Survey) -> List<Loop> {
  claim every steps in result { loops.forms_loop(steps, survey.runs) }
  claim independence.are_independent(result)
  claim result.size == survey.runs.size - survey.marks.size + loops.count_networks(survey)

  choices = search(survey)
  chosen = choices.map(choice => choice.steps)
  if not chosen.all(steps => loops.is_loop(steps, survey.runs)) { panic("a chosen loop is closed") }
  if not independence.is_shown(chosen, choices.map(choice => choice.witness), survey.runs.size) {
    panic("the chosen loops are independent")
  }

  if chosen.size != survey.runs.size - survey.marks.size + loops.count_networks(survey) {
    panic("the loop count is measurements minus marks plus networks")
  }

  chosen
}

data Choice { steps: Loop, witness: Witness }

fn search(survey: Survey) -> List<Choice> {
  total_length = survey.runs.sum(run => weight(run))
  var chosen = List<Choice>(), span = Span.new(survey), shortest = Paths.new(survey), max_length = 2

  // A run with a bypass is on no shortest path, so its only loop is with that. Taking those first
  // saves searching as far as a long line reaches, across all the short ones around it.
  for run in copy span.open_runs {
    if shortest.bypass(run) is some(steps) { choose(edit chosen, edit span, steps) }
  }

  // Most loops are short, and a search that stays near its root finds them cheaply.
  while not span.open_runs.is_empty() {
    if max_length > 2 * total_length { panic("no loop is longer than all of the runs") }
    var found = candidates(survey.runs, edit shortest, span, max_length)
    found.sort_with((a, b) => a.rank < b.rank)
    for candidate in found { choose(edit chosen, edit span, candidate.steps) }
    max_length *= 2
  }

  chosen.sorted_by(choice => (-choice.steps.size, choice.steps.map(step => step.run).sorted()))
}

// Adds the loop, unless it can be made from those that are chosen.
fn choose(edit chosen: List<Choice>, edit span: Span, steps: [Step]) {
  runs = span.add(steps) else return
  chosen.push(Choice {
    steps: from_earliest_run(steps),
    witness: Witness { turn: chosen.size, runs },
  })
}

data Candidate { steps: Loop, rank: (Int, Size, List<Size>) }

// Returns loops of at most `max_length`, among which are all of that length that are still to be
// chosen. Seen from any of its marks, such a loop is two shortest paths joined by one run.
fn candidates(runs: [Run], edit shortest: Paths, span: Span, max_length: Int) -> List<Candidate> {
  var found = List<Candidate>(), finished_roots = BitSet.new()
  for open_run in span.open_runs {
    root = runs[open_run].from
    if finished_roots.has(root) or weight(runs[open_run]) > max_length { continue }
    shortest.search(root, max_length / 2, finished_roots)
    for mark in shortest.reached {
      for step in shortest.exits[mark] {
        steps = shortest.close_loop(step, max_length) else continue
        if span.is_independent(steps) {
          latest_first = steps.map(part => part.run).sorted().reversed()
          rank = (steps.sum(part => weight(runs[part.run])), steps.size, latest_first)
          found.push(Candidate { steps, rank })
        }
      }
    }

    finished_roots.add(root)
  }

  found
}

fn from_earliest_run(steps: [Step]) -> Loop {
  first = steps.find_min_by(step => step.run) else panic("a loop has runs")
  if not steps[first].is_forward { return from_earliest_run(loops.walked_back(steps)) }
  steps[first..] + steps[..first]
}
