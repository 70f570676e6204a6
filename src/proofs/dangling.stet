// Why a loop can't use a gate: it would have to leave its highest zone by the run that it came in
// on.
part of dangling

spec fn zone_of(mark: Int, zones: Zones) -> Int { zones.of_mark.get(mark) else 0 }

// Whether the run dangles exactly if it joins two zones, and is then the higher one's gate.
spec fn fits(at: Int, runs: [Run], zones: Zones, is_dangling: [Bool]) -> Bool {
  run = runs.get(at) else return false
  (from, to) = (zone_of(run.from, zones), zone_of(run.to, zones))
  is_dangling.get(at) == (from != to)
    and (from == to or zones.gates.get(max(from, to)) is some(some(gate)) and gate == at)
}

proof fn loop_stays_in_one_zone(steps: [Step], runs: [Run], zones: Zones, is_dangling: [Bool]) {
  require loops.forms_loop(steps, runs)
  require every at in 0..runs.size { fits(at, runs, zones, is_dangling) }
  claim avoids(steps, is_dangling)

  // Step `at` goes from `route[at]` to `route[at + 1]`.
  size = steps.size
  route = steps.map(step => zone_of(loops.start_of(step, runs), zones))
    + [zone_of(loops.start_of(steps[0], runs), zones)]

  top = highest(route)
  prove every at in 0..size { fits(steps[at].run, runs, zones, is_dangling) }
  prove every at in 0..size {
    if crosses(route, at, top) {
      zones.gates.get(top) is some(some(gate)) and gate == steps[at].run
    }
  }

  prove every at in 0..size { not crosses(route, at, top) } by {
    if crosses(route, at, top) {
      // Only the gate crosses, and the loop uses it once, so it would end on the other side.
      prove every other in 0..size { other == at or not crosses(route, other, top) }
      keeps_its_side(route, 0, at, top)
      keeps_its_side(route, at + 1, size, top)
    }
  }

  keeps_its_side(route, 0, size, top)
}

spec fn highest(route: [Int]) -> Int {
  claim route.size == 0 or route.has(result)
  claim every zone in route { zone <= result }

  if route.size <= 1 { route.first() else 0 } else { max(route[0], highest(route[1..])) }
}

spec fn crosses(route: [Int], at: Int, zone: Int) -> Bool {
  (route.get(at) == zone) != (route.get(at + 1) == zone)
}

proof fn keeps_its_side(route: [Int], first: Int, last: Int, zone: Int) {
  require 0 <= first <= last < route.size
  require every at in first..last { not crosses(route, at, zone) }
  claim every at in first..=last { (route[at] == zone) == (route[first] == zone) }

  if first < last { keeps_its_side(route, first, last - 1, zone) }
}
