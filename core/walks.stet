// Walks through a model's nodes, with work in proportion to those that are reached.

import ./rules { Node, NodeId }

// Returns the starts, and all that can be reached from them.
pub fn reached(starts: [NodeId], next: fn(NodeId) -> List<NodeId>) -> Set<NodeId> {
  var found = Set.of(starts), waiting = found.keys()
  while waiting.pop() is some(id) {
    for other in next(id) {
      if found.add(other) { waiting.push(other) }
    }
  }

  found
}

// Returns the roots, and all that they're made from.
pub fn parts_of(nodes: [Node], roots: [NodeId]) -> Set<NodeId> {
  reached(roots, id => nodes[Int(id)].shape.operands())
}
