// Walks through a model's nodes, with work in proportion to those that are reached.

import ./rules { Node, NodeId }

// Returns the starts, and all that can be reached from them.
pub fn reached(starts: [NodeId], next: fn(NodeId) -> List<NodeId>) -> Set<NodeId> {
  claim every start in starts { result.has(start) }

  var found = Set.of(starts), waiting = found.keys()
  while waiting.pop() is some(id) {
    for other in next(id) {
      if found.add(other) { waiting.push(other) }
    }
  }

  found
}

// Returns the roots, and all that they're made from.
pub fn parts_of(nodes: [Node], roots: [NodeId]) -> Set<NodeId> {
  claim every root in roots { result.has(root) }

  reached(roots, id => nodes[Int(id)].shape.operands())
}

pub spec fn is_user(users: [List<NodeId>], id: NodeId, user: NodeId) -> Bool {
  users.get(Int(id)) is some(found) and found.has(user)
}

pub spec fn lists_users(users: [List<NodeId>], nodes: [Node]) -> Bool {
  every id: NodeId {
    every user: NodeId {
      is_user(users, id, user)
        == (nodes.get(Int(user)) is some(node) and node.shape.operand_list().has(id))
    }
  }
}

// Returns, for each node, the nodes that have it as an operand.
pub fn users_of(nodes: [Node]) -> List<List<NodeId>> {
  claim lists_users(result, nodes)

  users_among(nodes, List.filled_by(nodes.size, position => NodeId(position)))
}

// Lists only these users, and in this order.
pub fn users_among(nodes: [Node], among: [NodeId]) -> List<List<NodeId>> {
  claim every id: NodeId {
    every user: NodeId {
      is_user(result, id, user)
        == (among.has(user)
          and nodes.get(Int(user)) is some(node)
          and node.shape.operand_list().has(id))
    }
  }

  var users = List.filled(nodes.size, List<NodeId>())
  for user in among {
    add_user(edit users, user, nodes[Int(user)].shape.operands())
  }

  users
}

fn add_user(edit users: List<List<NodeId>>, user: NodeId, operands: [NodeId]) {
  claim users.size == old users.size
    and every operand in operands { 0 <= Int(operand) < users.size }
  claim every id, found in users {
    every other: NodeId {
      found.has(other)
        == ((old users)[id].has(other) or (other == user and operands.has(NodeId(id))))
    }
  }

  for operand in operands { users[Int(operand)].push(user) }
}
