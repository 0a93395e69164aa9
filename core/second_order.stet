// Builds the second slopes, a pair of variables at a time. This comes after all the work on values
// and first slopes, and only adds terms, so it can't change those.

part of derive

// Returns the rows of the outputs with these names, in order.
fn named_rows(source: Source, names: [Text]) -> List<Size> fails ModelError {
  var left = Set.of(names), rows = List<Size>()
  for row, (name, _) in source.outputs {
    if left.swap_remove(name) { rows.push(row) }
  }

  if names.first_where(name => left.has(name)) is some(name) { fail :not_an_output(name) }
  rows
}

// What second slopes take from templates.
data Reading {
  formulas: SlopeFormulas,
  // The named outputs, and those formulas.
  roots: List<NodeId>,
  missing: Set<MissingSlope>,
}

fn read_for_second_slopes(edit source: Source, variables: [Text], outputs: [NodeId]) -> Reading {
  moved = moved_by(source, variables)
  var formulas = SlopeFormulas()
  for id in parts_of(source.nodes, outputs) {
    :call(function, links, _) = source.nodes[Int(id)].shape else continue
    if not moved.has(id) { continue }

    operands = links.map(link => link.operand)
    for position, formula in source.slope_formulas(function, operands) {
      if formula is some(part) and moved.has(operands[position]) { formulas[(id, position)] = part }
    }
  }

  roots = outputs + formulas.values()
  Reading { formulas, roots, missing: missing_slopes(source, variables, roots) }
}

fn second_slopes_of(edit source: Source, variables: [Text], rows: [Size]) -> SecondSlopes
    fails ModelError {
  if rows.is_empty() { return SecondSlopes {} }

  outputs = rows_of(source, rows)
  reading = read_for_second_slopes(edit source, variables, outputs.keys())
  if not reading.missing.is_empty() { fail :missing_templates(reading.missing.keys()) }

  var columns = Map<NodeId, Size>()
  for column, name in variables {
    if source.variables.get(name) is some(variable) { columns[variable.node] = column }
  }

  plan = Plan.new(
    edit source.terms,
    source.nodes,
    source.has_variable,
    reading.roots,
    is_for_second_slopes: true,
  )
  entries = second_entries(edit source.terms, plan, reading.formulas, outputs, columns)
  SecondSlopes { rows, entries }
}

// Returns the entries, given the rows of the outputs' nodes and the columns of the variables'.
fn second_entries(
  edit terms: Builder,
  plan: Plan,
  formulas: SlopeFormulas,
  rows: Map<NodeId, List<Size>>,
  columns: Map<NodeId, Size>,
) -> List<SecondEntry> {
  nodes = plan.nodes
  joins = Joins.new(nodes, rows.keys(), columns.keys())
  users = users_of(nodes)

  var axes = Map<NodeId, Axis>(), waiting = copy columns, entries = List<SecondEntry>()
  for variable, earlier in columns {
    for (other, outputs) in joins.partners(nodes, variable, id => waiting.has(id)) {
      for id in [variable, other] {
        if not axes.has(id) { axes[id] = Axis.new(edit terms, plan, mentioning(users, id)) }
      }

      first = axes.get(variable) else panic("it's been moved")
      second = axes.get(other) else panic("it's been moved")
      later = columns.get(other) else panic("a partner is one of the variables")
      var pair =
        Pair.new(edit terms, plan, formulas, outputs, first, second, is_mixed: other != variable)
      for output in outputs {
        formula = pair.formula(edit terms, output)
        condition = pair.condition(edit terms, output)
        for row in rows.get(output) else panic("each output has a row") {
          entries.push(SecondEntry { row, earlier, later, formula, condition })
        }
      }
    }

    // All of this variable's pairs are done.
    _ = waiting.swap_remove(variable)
    _ = axes.swap_remove(variable)
  }

  entries
}
