// Finds the pairs of variables that outputs join, without looking at any other pair.

import ./rules { Node, NodeId }
import ./walks { parts_of, reached, users_among }

// Outputs and variables are known here by their nodes.
pub type Joins {
  outputs: Set<NodeId>,
  // For each node, the outputs' parts that have it as an operand.
  users: List<List<NodeId>>,
  // For each of those parts, the variables that it mentions.
  mentioned: List<List<NodeId>>,
}

pub fn Joins.new(nodes: [Node], outputs: [NodeId], variables: [NodeId]) -> Joins {
  users = users_among(nodes, parts_of(nodes, outputs).keys())
  var mentioned = List.filled(nodes.size, List<NodeId>())
  for variable in variables {
    for id in made_from(users, [variable]) { mentioned[Int(id)].push(variable) }
  }

  Joins { outputs: Set.of(outputs), users, mentioned }
}

// Returns each variable that's joined with this one, and the outputs that join the two. It leaves
// out the variables that aren't wanted.
pub fn Joins.partners(
  self,
  nodes: [Node],
  variable: NodeId,
  is_wanted: fn(NodeId) -> Bool,
) -> List<(NodeId, List<NodeId>)> {
  moving = made_from(@users, [variable])
  var joiners = Map<NodeId, List<NodeId>>()
  for id in moving {
    for part in joined_parts(id, nodes[Int(id)], moving) {
      for other in @mentioned[Int(part)] {
        if is_wanted(other) { joiners.get_or_insert(other, []).push(id) }
      }
    }
  }

  joiners.map(
    (other, parts) => (other, made_from(@users, parts).keys().filter(id => @outputs.has(id)))
  )
}

// Returns the parts whose variables this node joins with the one that the moving nodes mention.
fn joined_parts(id: NodeId, node: Node, moving: Set<NodeId>) -> List<NodeId> {
  match node.shape {
    :chain(_, :straight) | :plateau(_, _) | :extreme(_, _, _) | :branch(_, _, _, _) => []
    :constant | :variable(_) | :watcher(_) => []
    :chain(_, :product) => {
      [u, v] = node.shape.operands() else panic("a product's node has two factors")
      [(u, v), (v, u)].filter(sides => moving.has(sides.0)).map(sides => sides.1)
    }
    :chain(_, :reciprocal(_) | :power(_, _) | :builtin(_, _)) | :call(_, _, _) => [id]
  }
}

fn made_from(users: [List<NodeId>], parts: [NodeId]) -> Set<NodeId> {
  reached(parts, id => users[Int(id)])
}
