// Builds the second slopes, a pair of variables at a time. This comes after all the work on values
// and first slopes, and only adds terms, so it can't change those.

part of derive

// Returns the rows of the outputs with these names, in order.
fn named_rows(source: Source, names: [Text]) -> List<Size> fails ModelError {
  var left = Set.of(names), rows = List<Size>()
  for row, (name, _) in source.outputs {
    if left.swap_remove(name) { rows.push(row) }
  }

  if names.first_where(name => left.has(name)) is some(name) { fail :not_an_output(name) }
  rows
}

fn second_slopes_of(edit source: Source, variables: [Text], rows: [Size]) -> SecondSlopes {
  if rows.is_empty() { return SecondSlopes {} }

  var columns = Map<NodeId, Size>(), outputs = Map<NodeId, List<Size>>()
  for column, name in variables {
    if source.variables.get(name) is some(variable) { columns[variable.node] = column }
  }

  for row in rows {
    outputs.get_or_insert(source.outputs[row].1.node, []).push(row)
  }

  SecondSlopes { rows, entries: second_entries(edit source.terms, source.nodes, outputs, columns) }
}

// Returns the entries, given the rows of the outputs' nodes and the columns of the variables'.
fn second_entries(
  edit terms: Builder,
  nodes: [Node],
  rows: Map<NodeId, List<Size>>,
  columns: Map<NodeId, Size>,
) -> List<SecondEntry> {
  joins = Joins.new(nodes, rows.keys(), columns.keys())
  users = users_of(nodes)
  used = parts_of(nodes, rows.keys())

  var motions = Map<NodeId, Motion>(), waiting = copy columns, entries = List<SecondEntry>()
  for variable, earlier in columns {
    for (other, outputs) in joins.partners(nodes, variable, id => waiting.has(id)) {
      for id in [variable, other] {
        if not motions.has(id) {
          motions[id] = motion_of(edit terms, nodes, mentioning(users, id), used)
        }
      }

      (some(first), some(second), some(later)) = (
        motions.get(variable),
        motions.get(other),
        columns.get(other),
      ) else panic("both are variables that have been moved")
      pair = Pair.new(edit terms, nodes, outputs, first, second)
      for output in outputs {
        formula = pair.formula(edit terms, output)
        condition = pair.condition(edit terms, output)
        for row in rows.get(output) else panic("each output has a row") {
          entries.push(SecondEntry { row, earlier, later, formula, condition })
        }
      }
    }

    _ = waiting.swap_remove(variable)
    _ = motions.swap_remove(variable)
  }

  entries
}

// Moves one variable, given the nodes that mention it, in order.
fn motion_of(edit terms: Builder, nodes: [Node], moving: [NodeId], used: Set<NodeId>) -> Motion {
  var motion = Motion.new()
  for id in moving {
    shape = nodes[Int(id)].shape
    motion.find_nearby(edit terms, id, shape)
    if used.has(id) { _ = motion.find_slope(edit terms, id, shape) }
  }

  motion
}
