// Why a table has an entry exactly where an output mentions a variable.

part of derive

// Says whether the column has an entry in just the rows whose outputs mention the variable.
spec fn is_column(
  entries: [Entry],
  column: Int,
  definitions: [Definition],
  variable: Text,
) -> Bool {
  opaque
  any names: SpecSet<Text> {
    are_mentions(names, definitions, variable) and has_rows(entries, column, definitions, names)
  }
}

spec fn has_rows(
  entries: [Entry],
  column: Int,
  definitions: [Definition],
  names: SpecSet<Text>,
) -> Bool {
  every row, output in output_names(definitions) {
    has_cell(entries, row, column) == names.has(output)
  }
}

spec fn is_row_of(rows: Map<NodeId, List<Size>>, id: NodeId, row: Int) -> Bool {
  rows.get(id) is some(found) and any each in found { each == row }
}

// Says whether the entries are in the rows of the moving nodes, and in no others.
spec fn lists_rows(
  entries: [Entry],
  moving: [NodeId],
  rows: Map<NodeId, List<Size>>,
  column: Int,
) -> Bool {
  (every entry in entries {
    entry.column == column and any id in moving { is_row_of(rows, id, entry.row) }
  })
    and every id in moving {
      if rows.get(id) is some(found) {
        every row in found { has_cell(entries, row, column) }
      }
    }
}

// Says whether the nodes are the variable's, and all that are made from it.
spec fn is_reach(found: [NodeId], users: [List<NodeId>], variable: NodeId) -> Bool {
  found.has(variable)
    and (every user in found {
      user == variable or any id in found { is_user(users, id, user) }
    })
    and every id in found {
      every user: NodeId {
        if is_user(users, id, user) { found.has(user) }
      }
    }
}

// The same, but the users of the waiting nodes may be missing.
spec fn is_reached(
  found: Set<NodeId>,
  waiting: [NodeId],
  users: [List<NodeId>],
  variable: NodeId,
) -> Bool {
  found.has(variable)
    and (every id in waiting { found.has(id) })
    and (every user in found {
      user == variable or any id in found { is_user(users, id, user) }
    })
    and every id in found {
      waiting.has(id) or every user: NodeId {
        if is_user(users, id, user) { found.has(user) }
      }
    }
}

proof fn column_is_right(
  source: Source,
  definitions: [Definition],
  name: Text,
  users: [List<NodeId>],
  moving: [NodeId],
  entries: [Entry],
  column: Int,
) {
  require source.mirrors(definitions),
    not source.definitions.has(name),
    lists_users(users, source.nodes)
  require if source.variables.get(name) is some(variable) {
    is_reach(moving, users, variable.node)
  } else {
    moving.is_empty()
  }

  require every row, output in source.outputs {
    has_cell(entries, row, column) == moving.has(output.1.node)
  }

  claim is_column(entries, column, definitions, name)

  nodes = SpecSet.of(moving)
  defined = SpecSet.of(source.definitions.keys())
  names = defined
    .filter(each => source.definitions.get(each) is some(operand) and nodes.has(operand.node))
    .with_key(name)
  marks = Marks { names, nodes }
  prove every id, node in source.nodes { marks.obey(NodeId(id), node.shape) }
  prove marks.agree(source.variables)
  prove marks.agree(source.definitions)
}

proof fn columns_join(
  entries: [Entry],
  added: [Entry],
  column: Int,
  definitions: [Definition],
  variables: [Text],
) {
  require 0 <= column < variables.size, is_column(added, column, definitions, variables[column])
  require every entry in entries { entry.column < column },
    every entry in added { entry.column == column }
  require every done in 0..column { is_column(entries, done, definitions, variables[done]) }
  claim every done in 0..=column {
    is_column(entries + added, done, definitions, variables[done])
  }
}
