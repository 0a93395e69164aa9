// Carries each variable's slopes forward, through just the nodes that mention it.

part second_order, derive_specs

import ./axis { Axis }
import ./builder { Builder }
import ./cases { Mover }
import ./joins { Joins }
import ./mentions { Marks, are_mentions, output_names }
import ./model { Definition, Model }
import ./pair { Pair, SlopeFormulas }
import ./plan { Plan }
import ./problem { MissingSlope, ModelError }
import ./rules { Node, NodeId }
import ./slope_table { Entry, Output, SecondEntry, SecondSlopes, Table, has_cell }
import ./source { Source }
import ./walks { is_user, lists_users, parts_of, reached, users_of }

// Builds the partial derivatives of the model's outputs in these variables. Any other variable is
// held constant. The outputs that are named in `second_slopes` get those too.
pub fn differentiate(model: Model, variables: [Text], second_slopes: [Text] = []) -> Table
    fails ModelError {
  // There's a row for each output, and an entry exactly where the output mentions the variable.
  claim if succeeds {
    result.variables == variables
      and result.outputs.map(output => output.name) == output_names(model.definitions)
  }

  claim if succeeds {
    every column, variable in variables {
      is_column(result.entries, column, model.definitions, variable)
    }
  }

  var source = Source.new(model)
  check_variables(source, variables)
  second_rows = named_rows(source, second_slopes)
  rows = rows_of(source, List.filled_by(source.outputs.size, row => Size(row)))
  var missing = missing_slopes(source, variables, rows.keys())
  if not missing.is_empty() {
    // The error names what second slopes lack too.
    named = rows_of(source, second_rows).keys()
    missing.add_all(read_for_second_slopes(edit source, variables, named).missing)
    fail :missing_templates(missing.keys())
  }

  users = users_of(source.nodes)
  plan = Plan.new(edit source.terms, source.nodes, source.has_variable, rows.keys())
  max_uses = cases.usual_limit(variables.size)

  var entries = List<Entry>()
  for column, name in variables {
    // Each column is right once it's added, and later ones leave it alone.
    invariant every done in 0..column {
      is_column(entries, done, model.definitions, variables[done])
    }

    moving = if source.variables.get(name) is some(variable) {
      mentioning(users, variable.node)
    } else {
      []
    }

    added = column_entries(edit source.terms, plan, max_uses, moving, rows, column)
    proof column_is_right(source, model.definitions, name, users, moving, added, column)
    proof columns_join(entries, added, column, model.definitions, variables)
    entries.append(added)
  }

  outputs = source.outputs.map(((name, output)) => Output {
    name,
    value: output.value,
    defined: output.defined,
  })

  second = second_slopes_of(edit source, variables, second_rows)
  slope_table.assemble(source.terms.graph, variables, outputs, entries, second)
}

// Returns the entries for one variable, given the nodes that mention it, in order.
fn column_entries(
  edit terms: Builder,
  plan: Plan,
  max_uses: Size?,
  moving: [NodeId],
  rows: Map<NodeId, List<Size>>,
  column: Size,
) -> List<Entry> {
  claim lists_rows(result, moving, rows, column)

  outputs = moving.filter(id => rows.has(id))
  slopes = Mover { plan, moving, outputs, max_uses }.slopes(edit terms)
  var entries = List<Entry>()
  for position, id in outputs {
    invariant lists_rows(entries, outputs[..position], rows, column)

    in_rows = rows.get(id) else panic("an output has a row")
    slope = slopes[position]
    condition = terms.both(plan.nodes[Int(id)].defined, slope.smooth)
    entries.append(in_rows.map(row => Entry { row, column, formula: slope.formula, condition }))
  }

  entries
}

// Groups these rows by the nodes that their outputs are.
fn rows_of(source: Source, rows: [Size]) -> Map<NodeId, List<Size>> {
  claim every row in rows {
    source.outputs.get(row) is some(output) and is_row_of(result, output.1.node, row)
  }

  claim every id, found in result {
    every row in found { source.outputs.get(row)?.1.node == id }
  }

  var by_node = Map<NodeId, List<Size>>()
  for row in rows {
    by_node.get_or_insert(source.outputs[row].1.node, []).push(row)
  }

  by_node
}

fn check_variables(source: Source, variables: [Text]) fails ModelError {
  claim if succeeds {
    every name in variables { not source.definitions.has(name) }
  }

  var seen = Set<Text>()
  for name in variables {
    if source.definitions.has(name) { fail :not_a_variable(name) }
    if not seen.add(name) { fail :repeated_variable(name) }
  }
}

// Returns the nodes that mention any of the variables.
fn moved_by(source: Source, variables: [Text]) -> Set<NodeId> {
  var moved = Set.of(variables.filter_map(name => source.variables.get(name)?.node))
  for position, node in source.nodes {
    if node.shape.operands().any(operand => moved.has(operand)) { moved.add(NodeId(position)) }
  }

  moved
}

// Returns the slopes that the roots need, and that no template gives.
fn missing_slopes(source: Source, variables: [Text], roots: [NodeId]) -> Set<MissingSlope> {
  moved = moved_by(source, variables)
  var gaps = slope_gaps(source.nodes, moved)
  if gaps.is_empty() { return Set() }

  // A function that only a slope formula calls needs a template, but that needs no slopes.
  used = parts_of(source.nodes, roots)
  gaps.retain(((id, slope)) => used.has(id) or not source.has_template(slope.function))
  if gaps.is_empty() { return Set() }

  // A call that isn't looked at, as in an unused definition, needs nothing.
  looked_at = reached(roots, id => source.nodes[Int(id)].shape.parts(operand => moved.has(operand)))
  Set.of(gaps.filter(gap => looked_at.has(gap.0)).map(gap => gap.1))
}

// Returns each call that has no slope in an argument that moves, whether or not it's used.
fn slope_gaps(nodes: [Node], moved: Set<NodeId>) -> List<(NodeId, MissingSlope)> {
  var gaps = List<(NodeId, MissingSlope)>()
  for position, node in nodes {
    :call(function, links, _) = node.shape else continue
    for index, link in links {
      if link.partial is none and moved.has(link.operand) {
        gaps.push((NodeId(position), MissingSlope { function, argument: index + 1 }))
      }
    }
  }

  gaps
}

// Returns the variable's node and all that depend on it, in order.
fn mentioning(users: [List<NodeId>], variable: NodeId) -> List<NodeId> {
  claim is_reach(result, users, variable)
  claim result.is_sorted()

  var found = Set.of([variable]), waiting: List<NodeId> = [variable]
  while waiting.pop() is some(id) {
    invariant is_reached(found, waiting, users, variable)

    for done, user in users[Int(id)] {
      invariant is_reached(found, waiting + [id], users, variable)
      invariant every earlier in users[Int(id)][..done] { found.has(earlier) }

      prove is_user(users, id, user)
      if found.add(user) { waiting.push(user) }
    }
  }

  in_order = found.keys().sorted()
  prove every id: NodeId { in_order.has(id) == found.has(id) }
  in_order
}
