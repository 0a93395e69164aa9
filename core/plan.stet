// What's needed to work out slopes, whichever variable moves.

import ./builder { Builder }
import ./rules { Node, NodeId }
import ./switches { Switches }
import ./walks { reached }

pub data Plan {
  nodes: [Node],
  switches: Switches,
  // The nodes whose slopes are wanted.
  roots: Set<NodeId>,
  // Those, and the nodes whose slopes go into theirs.
  needs_slope: Set<NodeId>,
}

// `has_variable` says of each node whether it's made from any variable.
pub fn Plan.new(edit b: Builder, nodes: [Node], has_variable: [Bool], roots: [NodeId]) -> Plan {
  Plan {
    nodes,
    switches: Switches.new(edit b, nodes, has_variable),
    roots: Set.of(roots),
    needs_slope: reached(roots, id => nodes[Int(id)].shape.followed()),
  }
}
