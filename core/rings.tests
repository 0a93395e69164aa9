import ./tours

// In the example at the top of rings.stet, this is a call on x - shift.
fn call_at(function: Text, shift: Int) -> Call { Call { function, arguments: [NodeId(shift)] } }

fn example_turns(call: Call) -> List<Turn> {
  argument = call.arguments[0]
  shift = Int(argument)
  if call.function == "g" {
    return [Turn { gate: Gate { argument, veils: [:taken_where(0)] }, callee: call_at("h", shift) }]
  }

  gate = Gate { argument, veils: [] }
  [Turn { gate, callee: call_at("g", shift) }, Turn { gate, callee: call_at("g", shift + 2) }]
}

test "the example ring has the visits, hops, peers and stops that rings.stet gives" {
  found = survey(call_at("g", 0), example_turns)
  expect found.calls == [call_at("g", 0), call_at("h", 0), call_at("g", 2), call_at("h", 2)]
  expect found.hops.map(hops => hops.map(hop => hop.to)) == [[1], [0, 2], [3], [2]]
  expect found.peers.sorted() == [0, 1]

  tour = tours.unroll(found.hops, found.peers)
  expect tour.stops.flat_map(stop => stop.visits) == [3, 2, 3, 2, 0, 1, 0, 1]
}

test "a ring of four has as many kinds of lap as are told apart" {
  var laps = Set.of([Lap {}])
  for _ in 0..4 {
    for lap in laps.keys() {
      for ends in 0..16 {
        if lap.after(ends / 4, ends % 4) is some(next) { laps.add(next) }
      }
    }
  }

  expect laps.size == max_laps
}
