// What's needed to work out slopes, whichever variable moves.

import ./builder { Builder }
import ./rules { Node, NodeId }
import ./switches { Switches }
import ./walks { reached }

pub data Plan {
  nodes: [Node],
  switches: Switches,
  // The roots, and the nodes whose slopes go into theirs.
  needs_slope: Set<NodeId>,
  // The roots whose own tests will be asked for.
  tested_roots: Set<NodeId>,
}

// The roots are the nodes whose slopes are wanted. `has_variable` says of each node whether it's
// made from any variable.
pub fn Plan.new(
  edit b: Builder,
  nodes: [Node],
  has_variable: [Bool],
  roots: [NodeId],
  is_for_second_slopes: Bool = false,
) -> Plan {
  switches = Switches.new(edit b, nodes, has_variable)

  // A polynomial's first slope needs no tests.
  tested = roots.filter(id => is_for_second_slopes or not switches.is_polynomial(id))
  Plan {
    nodes,
    switches,
    needs_slope: reached(roots, id => nodes[Int(id)].shape.followed()),
    tested_roots: Set.of(tested),
  }
}
