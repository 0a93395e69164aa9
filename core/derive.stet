// Carries each variable's slopes forward, through just the nodes that mention it.

import ./model { Model }
import ./motion { Motion }
import ./problem { ModelError }
import ./rules { Node, NodeId }
import ./slope_table { Entry, Output, Table }
import ./source { Source }

// Builds the partial derivatives of the model's outputs in these variables. Any other variable is
// held constant.
pub fn differentiate(model: Model, variables: [Text]) -> Table fails ModelError {
  var source = Source.new(model)
  check_variables(source, variables)
  users = users_of(source.nodes)
  var rows = Map<NodeId, List<Size>>()
  for row, (_, output) in source.outputs { rows.get_or_insert(output.node, []).push(row) }

  var entries = List<Entry>()
  for column, name in variables {
    variable = source.variables.get(name) else continue
    var motion = Motion.new()
    for id in mentioning(users, variable.node) {
      node = source.nodes[Int(id)]
      motion.find_continuity(edit source.terms, id, node.shape)
      slope = motion.find_slope(edit source.terms, id, node.shape)
      for row in rows.get(id) else continue {
        condition = source.terms.both(node.defined, slope.smooth)
        entries.push(Entry { row, column, formula: slope.formula, condition })
      }
    }
  }

  outputs = source.outputs.map(((name, output)) => Output {
    name,
    value: output.value,
    defined: output.defined,
  })

  slope_table.assemble(source.terms.graph, variables, outputs, entries)
}

fn check_variables(source: Source, variables: [Text]) fails ModelError {
  var seen = Set<Text>()
  for name in variables {
    if source.definitions.has(name) { fail :not_a_variable(name) }
    if not seen.add(name) { fail :repeated_variable(name) }
  }
}

// Returns, for each node, the nodes that have it as an operand.
fn users_of(nodes: [Node]) -> List<List<NodeId>> {
  var users = List.filled(nodes.size, List<NodeId>())
  for position, node in nodes {
    for operand in node.shape.operands() { users[Int(operand)].push(NodeId(position)) }
  }

  users
}

// Returns the variable's node and all that depend on it, in order.
fn mentioning(users: [List<NodeId>], variable: NodeId) -> List<NodeId> {
  var found = Set.of([variable]), waiting: List<NodeId> = [variable]
  while waiting.pop() is some(id) {
    for user in users[Int(id)] {
      if found.add(user) { waiting.push(user) }
    }
  }

  found.keys().sorted()
}
