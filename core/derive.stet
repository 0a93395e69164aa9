// Carries each variable's slopes forward, through just the nodes that mention it.

import ./model { Model }
import ./motion { Motion }
import ./problem { MissingSlope, ModelError }
import ./rules { Node, NodeId }
import ./slope_table { Entry, Output, Table }
import ./source { Source }

// Builds the partial derivatives of the model's outputs in these variables. Any other variable is
// held constant.
pub fn differentiate(model: Model, variables: [Text]) -> Table fails ModelError {
  var source = Source.new(model)
  check_variables(source, variables)
  is_used = used_by_outputs(source)
  check_templates(source, variables, is_used)

  users = users_of(source.nodes)
  var rows = Map<NodeId, List<Size>>()
  for row, (_, output) in source.outputs { rows.get_or_insert(output.node, []).push(row) }

  var entries = List<Entry>()
  for column, name in variables {
    variable = source.variables.get(name) else continue
    var motion = Motion.new()
    for id in mentioning(users, variable.node) {
      node = source.nodes[Int(id)]
      motion.find_nearby(edit source.terms, id, node.shape)
      if not is_used[Int(id)] { continue }

      slope = motion.find_slope(edit source.terms, id, node.shape)
      for row in rows.get(id) else continue {
        condition = source.terms.both(node.defined, slope.smooth)
        entries.push(Entry { row, column, formula: slope.formula, condition })
      }
    }
  }

  outputs = source.outputs.map(((name, output)) => Output {
    name,
    value: output.value,
    defined: output.defined,
  })

  slope_table.assemble(source.terms.graph, variables, outputs, entries)
}

fn check_variables(source: Source, variables: [Text]) fails ModelError {
  var seen = Set<Text>()
  for name in variables {
    if source.definitions.has(name) { fail :not_a_variable(name) }
    if not seen.add(name) { fail :repeated_variable(name) }
  }
}

// Says of each node whether an output is made from it. The rest need no slopes, since they're in
// unused definitions or in templates.
fn used_by_outputs(source: Source) -> List<Bool> {
  var is_used = List.filled(source.nodes.size, false)
  for (_, output) in source.outputs { is_used[Int(output.node)] = true }
  for position, node in reverse source.nodes {
    if not is_used[position] { continue }
    for operand in node.shape.operands() { is_used[Int(operand)] = true }
  }

  is_used
}

fn check_templates(source: Source, variables: [Text], is_used: [Bool]) fails ModelError {
  var moves = List.filled(source.nodes.size, false), missing = Set<MissingSlope>()
  for name in variables {
    if source.variables.get(name) is some(variable) { moves[Int(variable.node)] = true }
  }

  for position, node in source.nodes {
    if node.shape.operands().any(operand => moves[Int(operand)]) { moves[position] = true }
    if not is_used[position] { continue }
    :call(function, links) = node.shape else continue
    for index, link in links {
      if link.partial is none and moves[Int(link.operand)] {
        _ = missing.add(MissingSlope { function, argument: index + 1 })
      }
    }
  }

  if not missing.is_empty() { fail :missing_templates(missing.keys()) }
}

// Returns, for each node, the nodes that have it as an operand.
fn users_of(nodes: [Node]) -> List<List<NodeId>> {
  var users = List.filled(nodes.size, List<NodeId>())
  for position, node in nodes {
    for operand in node.shape.operands() { users[Int(operand)].push(NodeId(position)) }
  }

  users
}

// Returns the variable's node and all that depend on it, in order.
fn mentioning(users: [List<NodeId>], variable: NodeId) -> List<NodeId> {
  var found = Set.of([variable]), waiting: List<NodeId> = [variable]
  while waiting.pop() is some(id) {
    for user in users[Int(id)] {
      if found.add(user) { waiting.push(user) }
    }
  }

  found.keys().sorted()
}
