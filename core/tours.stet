// Unrolls the visits to a ring's calls, which can lead back to one another, into a list in which
// each item only uses earlier ones. Whichever gates are open, an item still leads to all the calls
// that its visit does. rings.stet works through an example.

import graph as graphs
import ./rings { Gate, Hop }
import ./rules { NodeId }

// Some visits whose own edges count, and the hops that lead on from them.
pub data Stop {
  visits: List<Size>,
  hops: List<Hop>,
  // For a loop of visits, this is the argument that moves wherever it's entered.
  argument: NodeId? = none,
}

// `ends` has the position of the stop for each of the visits that were asked for.
pub data Tour { stops: List<Stop>, ends: List<Size> }

// Takes the hops from each visit.
pub fn unroll(hops: [List<Hop>], starts: [Size]) -> Tour {
  stops = with_loops_joined(hops)
  links = graphs.Graph.of_lists(stops.map(stop => stop.hops.map(hop => Int(hop.to))))
  components = links.strongly_connected_components()

  var groups = List.filled(components.count, List<Size>())

  // allow(slow-guard): The check looks at each start once.
  for at in links.postorder(starts.map(start => Int(start))) {
    groups[Int(components.labels[Int(at)])].push(Size(at))
  }

  var unrolled = List<Stop>(), latest = Map<Size, Size>()
  for at in groups.flat_map(group => rounds(stops, group)) {
    onward = stops[at].hops.filter_map(hop => latest.get(hop.to).map(to => Hop { ..hop, to }))
    latest[at] = unrolled.size
    unrolled.push(Stop { ..stops[at], hops: onward })
  }

  ends = starts.map(start => latest.get(start) else panic("each start is in a group"))
  Tour { stops: unrolled, ends }
}

// Repeats stops that can all reach one another, until every path that needs no stop twice can be
// read off backward.
fn rounds(stops: [Stop], group: [Size]) -> List<Size> {
  var places = Map<Size, Size>()
  for place, at in group { places[at] = place }

  var sides = List.filled(group.size, Sides {})
  for from, at in group {
    for hop in stops[at].hops {
      to = places.get(hop.to) else continue
      edit targets = if to < from { sides[from].before.targets } else { sides[from].after.targets }
      targets.add(to)
      edit sources = if from < to { sides[to].before.sources } else { sides[to].after.sources }
      sources.add(from)
    }
  }

  // Going the same way each time, a hop to a later stop takes another round. Going back and forth,
  // each change of direction does.
  setbacks = sides.count(side => not side.before.sources.is_empty())
  bends = sides.count(side => side.before.let_paths_through() or side.after.let_paths_through())
  var order = List<Size>()
  for round in 0..=min(setbacks, bends + 1) {
    order.append(if setbacks > bends + 1 and round % 2 == 1 { group.reversed() } else { group })
  }

  order
}

// A stop's neighbors, split by whether they come before it in its group.
data Sides { before: Neighbors = Neighbors {}, after: Neighbors = Neighbors {} }

// The stops that hop to one, and those that it hops to.
data Neighbors { sources: Set<Size> = Set(), targets: Set<Size> = Set() }

// Says whether a path can come from one of these, and go on to another.
fn Neighbors.let_paths_through(self) -> Bool {
  not @sources.is_empty() and not @targets.is_empty() and @sources.union(@targets).size > 1
}

// Returns a stop for each visit, and then one for each loop. A loop's visits all reach one another
// through the same gate, so a hop through that gate to one of them reaches them all.
fn with_loops_joined(hops: [List<Hop>]) -> List<Stop> {
  var by_gate = Map<Gate, List<(Size, Size)>>(), stops = List<Stop>()
  for from, onward in hops {
    stops.push(Stop { visits: [from], hops: onward.filter(hop => hop.to != from) })
    for hop in onward { by_gate.get_or_insert(hop.gate, []).push((from, hop.to)) }
  }

  var loops = Map<Hop, Size>()
  for gate, pairs in by_gate {
    callers = Set.of(pairs.map(pair => pair.0))
    inner = pairs.filter(pair => callers.has(pair.1))
    for visits in graphs.strongly_connected_components(callers.keys(), inner) {
      if visits.size == 1 { continue }

      members = Set.of(visits)
      for to in visits { loops[Hop { gate: copy gate, to }] = stops.size }
      outward = visits.flat_map(at => hops[at].filter(hop => not members.has(hop.to)))
      stops.push(Stop { visits, hops: outward, argument: gate.argument })
    }
  }

  for edit stop in stops {
    stop.hops = Set.of(stop.hops.map(hop => Hop { ..hop, to: loops.get(hop) else hop.to })).keys()
  }

  stops
}
