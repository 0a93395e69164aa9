import random

// Returns the visits that a stop leads to, through the gates whose arguments are listed as open.
fn visits_from(stops: [Stop], start: Size, open: Set<Size>) -> Set<Size> {
  var seen = Set.of([start]), waiting: List<Size> = [start], visits = Set<Size>()
  while waiting.pop() is some(at) {
    visits.extend(stops[at].visits)
    for hop in stops[at].hops {
      if open.has(Size(Int(hop.gate.argument))) and seen.add(hop.to) { waiting.push(hop.to) }
    }
  }

  visits
}

type VisitCount = Int where 1 <= it <= 14

test "an unrolled stop leads to just the visits that it did, whichever gates are open" (
  seed: u64,
  count: VisitCount,
) {
  var rng = random.new(seed), hops = List.filled(count, List<Hop>())
  gate_count = rng.between(1, 2 * count)
  (ahead, behind, across) = (rng.float().sqrt(), rng.float(), rng.float().powi(3))
  for from in 0..count {
    for (chance, to) in [
      (ahead, from + 1),
      (behind, from + count - 1),
      (across, rng.below(count)),
    ] {
      gate = Gate { argument: NodeId(rng.below(gate_count)), veils: [] }
      if rng.chance(chance + 0.2) { hops[from].push(Hop { gate, to: to % count }) }
    }
  }

  starts = List.filled_by(count, at => Size(at))
  tour = unroll(hops, starts)
  for position, stop in tour.stops { expect stop.hops.all(hop => hop.to < position) }

  plain = starts.map(at => Stop { visits: [at], hops: hops[at] })
  for _ in 0..30 {
    open = Set.of(List.filled_by(gate_count, gate => Size(gate)).filter(_ => rng.chance(0.8)))
    for start in starts {
      expect visits_from(tour.stops, tour.ends[start], open) == visits_from(plain, start, open)
    }
  }
}
