// Unrolls the visits to a ring's calls, which can lead back to one another, into a list in which
// each item only uses earlier ones. Whichever gates are open, an item still leads to all the calls
// that its visit does.

import graph as graphs
import ./rings { Gate, Step }
import ./rules { NodeId }

// Some visits whose own edges count, and the steps that lead on from them.
pub data Stop {
  visits: List<Size>,
  steps: List<Step>,
  // For a loop of visits, this is the argument that moves wherever it's entered.
  argument: NodeId? = none,
}

// `ends` has the position of the stop for each of the visits that were asked for.
pub data Tour { stops: List<Stop>, ends: List<Size> }

// Takes the steps from each visit.
pub fn unroll(steps: [List<Step>], starts: [Size]) -> Tour {
  stops = with_loops_joined(steps)
  links = graphs.Graph.of_lists(stops.map(stop => stop.steps.map(step => Int(step.to))))
  components = links.strongly_connected_components()

  var groups = List.filled(components.count, List<Size>())

  // allow(slow-guard): The check looks at each start once.
  for at in links.postorder(starts.map(start => Int(start))) {
    groups[Int(components.labels[Int(at)])].push(Size(at))
  }

  var unrolled = List<Stop>(), latest = Map<Size, Size>()
  for at in groups.flat_map(group => rounds(stops, group)) {
    onward = stops[at].steps.filter_map(step => latest.get(step.to).map(to => Step { ..step, to }))
    latest[at] = unrolled.size
    unrolled.push(Stop { ..stops[at], steps: onward })
  }

  ends = starts.map(start => latest.get(start) else panic("each start is in a group"))
  Tour { stops: unrolled, ends }
}

// Repeats stops that can all reach one another, until every path that needs no stop twice can be
// read off backward.
fn rounds(stops: [Stop], group: [Size]) -> List<Size> {
  var places = Map<Size, Size>()
  for place, at in group { places[at] = place }

  // For each stop, the others that it has a step to or from, split by whether they come before it.
  var sides = List.filled(group.size, [Neighbors {}, Neighbors {}])
  for from, at in group {
    for step in stops[at].steps {
      to = places.get(step.to) else continue
      sides[from][if to < from { 0 } else { 1 }].targets.add(to)
      sides[to][if from < to { 0 } else { 1 }].sources.add(from)
    }
  }

  // Going the same way each time, a step to a later stop takes another round. Going back and forth,
  // each change of direction does.
  setbacks = sides.count(side => not side[0].sources.is_empty())
  bends = sides.count(side => side.any(neighbors => neighbors.let_paths_through()))
  var order = List<Size>()
  for round in 0..=min(setbacks, bends + 1) {
    order.append(if setbacks > bends + 1 and round % 2 == 1 { group.reversed() } else { group })
  }

  order
}

data Neighbors { sources: Set<Size> = Set(), targets: Set<Size> = Set() }

// Says whether a path can come from one of these, and go on to another.
fn Neighbors.let_paths_through(self) -> Bool {
  not @sources.is_empty() and not @targets.is_empty() and @sources.union(@targets).size > 1
}

// Returns a stop for each visit, and then one for each loop. A loop's visits all reach one another
// through the same gate, so a step through that gate to one of them reaches them all.
fn with_loops_joined(steps: [List<Step>]) -> List<Stop> {
  var by_gate = Map<Gate, List<(Size, Size)>>(), stops = List<Stop>()
  for from, onward in steps {
    stops.push(Stop { visits: [from], steps: onward.filter(step => step.to != from) })
    for step in onward { by_gate.get_or_insert(step.gate, []).push((from, step.to)) }
  }

  var loops = Map<Step, Size>()
  for gate, pairs in by_gate {
    callers = Set.of(pairs.map(pair => pair.0))
    inner = pairs.filter(pair => callers.has(pair.1))
    for visits in graphs.strongly_connected_components(callers.keys(), inner) {
      if visits.size == 1 { continue }

      members = Set.of(visits)
      for to in visits { loops[Step { gate: copy gate, to }] = stops.size }
      outward = visits.flat_map(at => steps[at].filter(step => not members.has(step.to)))
      stops.push(Stop { visits, steps: outward, argument: gate.argument })
    }
  }

  for edit stop in stops {
    stop.steps =
      Set.of(stop.steps.map(step => Step { ..step, to: loops.get(step) else step.to })).keys()
  }

  stops
}
