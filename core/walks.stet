// Walks through a model's nodes, with work in proportion to those that are reached.

import ./rules { NodeId }

// Returns the starts, and all that can be reached from them.
pub fn reached(starts: [NodeId], next: fn(NodeId) -> List<NodeId>) -> Set<NodeId> {
  var found = Set.of(starts), waiting = found.keys()
  while waiting.pop() is some(id) {
    for other in next(id) {
      if found.add(other) { waiting.push(other) }
    }
  }

  found
}
