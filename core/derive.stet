// Carries each variable's slopes forward, through just the nodes that mention it.

part second_order, derive_specs

import ./axis { Axis }
import ./builder { Builder }
import ./cases { Mover }
import ./joins { Joins }
import ./mentions { Marks, are_mentions, output_names }
import ./model { Definition, Model }
import ./pair { Pair, SlopeFormulas }
import ./plan { Plan }
import ./problem { MissingSlope, ModelError }
import ./rules { Node, NodeId }
import ./slope_table { Entry, Output, SecondEntry, SecondSlopes, Table, has_cell }
import ./source { Source }
import ./walks { parts_of }

// Builds the partial derivatives of the model's outputs in these variables. Any other variable is
// held constant. The outputs that are named in `second_slopes` get those too.
pub fn differentiate(model: Model, variables: [Text], second_slopes: [Text] = []) -> Table
    fails ModelError {
  // There's a row for each output, and an entry exactly where the output mentions the variable.
  claim if succeeds {
    result.variables == variables
      and result.outputs.map(output => output.name) == output_names(model.definitions)
  }

  claim if succeeds {
    every column, variable in variables {
      is_column(result.entries, column, model.definitions, variable)
    }
  }

  var source = Source.new(model)
  check_variables(source, variables)
  second_rows = named_rows(source, second_slopes)
  is_used = used_by_outputs(source)
  var missing = missing_slopes(source, variables, is_used)
  if not missing.is_empty() {
    // The error names what second slopes lack too.
    missing.add_all(read_for_second_slopes(edit source, variables, second_rows).missing)
    fail :missing_templates(missing.keys())
  }

  users = users_of(source.nodes)
  rows = rows_of(source)
  plan = Plan.new(edit source.terms, source.nodes, source.has_variable, rows.keys())
  max_uses = cases.usual_limit(variables.size)

  var entries = List<Entry>()
  for column, name in variables {
    // Each column is right once it's added, and later ones leave it alone.
    invariant every done in 0..column {
      is_column(entries, done, model.definitions, variables[done])
    }

    moving = if source.variables.get(name) is some(variable) {
      mentioning(users, variable.node)
    } else {
      []
    }

    added = column_entries(edit source.terms, plan, max_uses, moving, rows, column)
    proof column_is_right(source, model.definitions, name, users, moving, added, column)
    proof columns_join(entries, added, column, model.definitions, variables)
    entries.append(added)
  }

  outputs = source.outputs.map(((name, output)) => Output {
    name,
    value: output.value,
    defined: output.defined,
  })

  second = second_slopes_of(edit source, variables, second_rows)
  slope_table.assemble(source.terms.graph, variables, outputs, entries, second)
}

// Returns the entries for one variable, given the nodes that mention it, in order.
fn column_entries(
  edit terms: Builder,
  plan: Plan,
  max_uses: Size?,
  moving: [NodeId],
  rows: Map<NodeId, List<Size>>,
  column: Size,
) -> List<Entry> {
  claim lists_rows(result, moving, rows, column)

  outputs = moving.filter(id => rows.has(id))
  slopes = Mover { plan, moving, outputs, max_uses }.slopes(edit terms)
  var entries = List<Entry>()
  for position, id in outputs {
    in_rows = rows.get(id) else panic("an output has a row")
    slope = slopes[position]
    condition = terms.both(plan.nodes[Int(id)].defined, slope.smooth)
    entries.append(in_rows.map(row => Entry { row, column, formula: slope.formula, condition }))
  }

  entries
}

// Returns the rows of the outputs that each node is.
fn rows_of(source: Source) -> Map<NodeId, List<Size>> {
  claim every row, output in source.outputs { is_row_of(result, output.1.node, row) }
  claim every id, found in result {
    every row in found { source.outputs.get(row)?.1.node == id }
  }

  var rows = Map<NodeId, List<Size>>()
  for row, (_, output) in source.outputs { rows.get_or_insert(output.node, []).push(row) }
  rows
}

fn check_variables(source: Source, variables: [Text]) fails ModelError {
  claim if succeeds {
    every name in variables { not source.definitions.has(name) }
  }

  var seen = Set<Text>()
  for name in variables {
    if source.definitions.has(name) { fail :not_a_variable(name) }
    if not seen.add(name) { fail :repeated_variable(name) }
  }
}

// Says of each node whether an output is made from it. The rest need no templates, since they're in
// unused definitions or in templates.
fn used_by_outputs(source: Source) -> List<Bool> {
  claim every output in source.outputs { result.get(Int(output.1.node)) == true }

  var is_used = List.filled(source.nodes.size, false)
  for (_, output) in source.outputs { is_used[Int(output.node)] = true }
  for position, node in reverse source.nodes {
    if not is_used[position] { continue }
    for operand in node.shape.operands() { is_used[Int(operand)] = true }
  }

  is_used
}

// Says of each node whether it mentions any of the variables.
fn moved_by(source: Source, variables: [Text]) -> List<Bool> {
  var moves = List.filled(source.nodes.size, false)
  for name in variables {
    if source.variables.get(name) is some(variable) { moves[Int(variable.node)] = true }
  }

  for position, node in source.nodes {
    if node.shape.operands().any(operand => moves[Int(operand)]) { moves[position] = true }
  }

  moves
}

// Returns the slopes that the used nodes need, and that no template gives.
fn missing_slopes(source: Source, variables: [Text], is_used: [Bool]) -> Set<MissingSlope> {
  moves = moved_by(source, variables)
  is_watched = watched_for_jumps(source.nodes, is_used, moves)
  var missing = Set<MissingSlope>()
  for position, node in source.nodes {
    :call(function, links, _) = node.shape else continue

    // A function that only a slope formula calls needs a template, but that needs no slopes.
    lacks_template = is_watched[position] and not source.has_template(function)
    if not is_used[position] and not lacks_template { continue }
    for index, link in links {
      if link.partial is none and moves[Int(link.operand)] {
        _ = missing.add(MissingSlope { function, argument: index + 1 })
      }
    }
  }

  missing
}

// Says of each node whether an output is made from it, or a template's formula that's looked at is.
fn watched_for_jumps(nodes: [Node], is_used: [Bool], moves: [Bool]) -> List<Bool> {
  var is_watched = copy is_used
  for position, node in reverse nodes {
    if not is_watched[position] { continue }
    for operand in node.shape.operands() { is_watched[Int(operand)] = true }

    :call(_, links, _) = node.shape else continue
    for link in links {
      if not moves[Int(link.operand)] { continue }
      for part in link.watched_parts() { is_watched[Int(part)] = true }
    }
  }

  is_watched
}

// Returns, for each node, the nodes that have it as an operand.
fn users_of(nodes: [Node]) -> List<List<NodeId>> {
  claim lists_users(result, nodes)

  var users = List.filled(nodes.size, List<NodeId>())
  for position, node in nodes {
    add_user(edit users, NodeId(position), node.shape.operands())
  }

  users
}

fn add_user(edit users: List<List<NodeId>>, user: NodeId, operands: [NodeId]) {
  claim users.size == old users.size
    and every operand in operands { 0 <= Int(operand) < users.size }
  claim every id, found in users {
    every other: NodeId {
      found.has(other)
        == ((old users)[id].has(other) or (other == user and operands.has(NodeId(id))))
    }
  }

  for operand in operands { users[Int(operand)].push(user) }
}

// Returns the variable's node and all that depend on it, in order.
fn mentioning(users: [List<NodeId>], variable: NodeId) -> List<NodeId> {
  claim is_reach(result, users, variable)
  claim result.is_sorted()

  var found = Set.of([variable]), waiting: List<NodeId> = [variable]
  while waiting.pop() is some(id) {
    invariant is_reached(found, waiting, users, variable)

    for done, user in users[Int(id)] {
      invariant is_reached(found, waiting + [id], users, variable)
      invariant every earlier in users[Int(id)][..done] { found.has(earlier) }

      prove is_user(users, id, user)
      if found.add(user) { waiting.push(user) }
    }
  }

  in_order = found.keys().sorted()
  prove every id: NodeId { in_order.has(id) == found.has(id) }
  in_order
}
