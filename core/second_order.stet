// Builds the second slopes, a pair of variables at a time. This comes after all the work on values
// and first slopes, and only adds terms, so it can't change those.

part of derive

// Returns the rows of the outputs with these names, in order.
fn named_rows(source: Source, names: [Text]) -> List<Size> fails ModelError {
  var left = Set.of(names), rows = List<Size>()
  for row, (name, _) in source.outputs {
    if left.swap_remove(name) { rows.push(row) }
  }

  if names.first_where(name => left.has(name)) is some(name) { fail :not_an_output(name) }
  rows
}

// What second slopes take from templates.
data Reading {
  formulas: SlopeFormulas,
  // The named outputs, and those formulas.
  roots: Set<NodeId>,
  needs_slope: List<Bool>,
  missing: Set<MissingSlope>,
}

fn read_for_second_slopes(edit source: Source, variables: [Text], rows: [Size]) -> Reading {
  moves = moved_by(source, variables)
  outputs = rows.map(row => source.outputs[row].1.node)
  var formulas = SlopeFormulas()
  for id in parts_of(source.nodes, outputs) {
    :call(function, links, _) = source.nodes[Int(id)].shape else continue
    if not moves[Int(id)] { continue }

    operands = links.map(link => link.operand)
    for position, formula in source.slope_formulas(function, operands) {
      if formula is some(part) and moves[Int(operands[position])] {
        formulas[(id, position)] = part
      }
    }
  }

  roots = outputs + formulas.values()
  used = parts_of(source.nodes, roots)
  is_used = List.filled_by(source.nodes.size, position => used.has(NodeId(position)))
  Reading {
    formulas,
    roots: Set.of(roots),
    needs_slope: followed_from(source.nodes, roots),
    missing: missing_slopes(source, variables, is_used),
  }
}

fn second_slopes_of(edit source: Source, variables: [Text], rows: [Size]) -> SecondSlopes
    fails ModelError {
  if rows.is_empty() { return SecondSlopes {} }

  reading = read_for_second_slopes(edit source, variables, rows)
  if not reading.missing.is_empty() { fail :missing_templates(reading.missing.keys()) }

  var columns = Map<NodeId, Size>(), outputs = Map<NodeId, List<Size>>()
  for column, name in variables {
    if source.variables.get(name) is some(variable) { columns[variable.node] = column }
  }

  for row in rows {
    outputs.get_or_insert(source.outputs[row].1.node, []).push(row)
  }

  switches = Switches.new(edit source.terms, source.nodes, source.has_variable)
  entries = second_entries(edit source.terms, source.nodes, switches, reading, outputs, columns)
  SecondSlopes { rows, entries }
}

// Returns the entries, given the rows of the outputs' nodes and the columns of the variables'.
fn second_entries(
  edit terms: Builder,
  nodes: [Node],
  switches: Switches,
  reading: Reading,
  rows: Map<NodeId, List<Size>>,
  columns: Map<NodeId, Size>,
) -> List<SecondEntry> {
  joins = Joins.new(nodes, rows.keys(), columns.keys())
  users = users_of(nodes)

  var motions = Map<NodeId, Frozen<Motion>>(), waiting = copy columns, entries = List<SecondEntry>()
  for variable, earlier in columns {
    for (other, outputs) in joins.partners(nodes, variable, id => waiting.has(id)) {
      for id in [variable, other] {
        if not motions.has(id) {
          motion = motion_of(edit terms, nodes, switches, mentioning(users, id), reading)
          motions[id] = Frozen.of(motion)
        }
      }

      first = motions.get(variable) else panic("it's been moved")
      second = motions.get(other) else panic("it's been moved")
      later = columns.get(other) else panic("a partner is one of the variables")
      pair = Pair.new(
        edit terms,
        nodes,
        switches,
        reading.formulas,
        outputs,
        first,
        second,
        is_mixed: other != variable,
      )
      for output in outputs {
        formula = pair.formula(edit terms, output)
        condition = pair.condition(edit terms, output)
        for row in rows.get(output) else panic("each output has a row") {
          entries.push(SecondEntry { row, earlier, later, formula, condition })
        }
      }
    }

    // All of this variable's pairs are done.
    _ = waiting.swap_remove(variable)
    _ = motions.swap_remove(variable)
  }

  entries
}

// Moves one variable, given the nodes that mention it, in order.
fn motion_of(
  edit terms: Builder,
  nodes: [Node],
  switches: Switches,
  moving: [NodeId],
  reading: Reading,
) -> Motion {
  var motion = Motion.new()
  for id in moving {
    motion.work_out(edit terms, switches, id, nodes[Int(id)].shape, reading.needs_slope[Int(id)])
    if reading.roots.has(id) { motion.settle(edit terms, id) }
  }

  motion.note_unswitched(edit terms, nodes, moving)
  motion
}
