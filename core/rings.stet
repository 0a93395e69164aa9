// Says how far to follow templates whose slopes call one another in a ring.

import graph as graphs

// Functions that can all reach one another. Any other function is in a ring of its own.
pub data Ring { id: Size, size: Size }

// Finds each function's ring, from pairs of a caller and a callee.
pub fn find(functions: [Text], calls: [(Text, Text)]) -> Map<Text, Ring> {
  var rings = Map<Text, Ring>()
  for id, members in graphs.strongly_connected_components(functions, calls) {
    for name in members { rings[name] = Ring { id, size: members.size } }
  }

  rings
}

// How far a path of calls has come within one ring. Calls that just pass their arguments on are
// only counted, so that the many paths through a tangled ring share their work.
pub data Lap {
  // How many such calls there have been since the arguments last changed.
  passes: Size = 0,
  // The two ends of the calls that changed them, each in sorted order.
  callers: List<Text> = [],
  callees: List<Text> = [],
}

// Returns none once a function must have been given these arguments already.
pub fn Lap.passing_on(self, ring: Ring) -> Lap? {
  if @passes + 1 < ring.size { Lap { ..self, passes: @passes + 1 } } else { none }
}

// Returns none if the path has gone round already.
pub fn Lap.changing(self, caller: Text, callee: Text) -> Lap? {
  if @callers.has(caller) or @callees.has(callee) { return none }
  Lap { callers: (@callers + [caller]).sorted(), callees: (@callees + [callee]).sorted() }
}
