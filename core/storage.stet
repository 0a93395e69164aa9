// A table as JSON. One that's read back is checked, so a damaged file can't cause a panic later.

part of slope_table

pub data Stored {
  variables: List<Text>,
  terms: List<Term>,
  outputs: List<Output>,
  entries: List<Entry>,
  // This is left out if no output was named for second slopes.
  second: SecondSlopes? = none,
}

pub Table is Json

pub Table is StandIn {
  fn stand_in(self) -> Stored {
    second = SecondSlopes { rows: @second_rows.keys(), entries: @second_entries }
    Stored {
      variables: @variables,
      terms: @graph.terms,
      outputs: @outputs,
      entries: @entries,
      second: if second.rows.is_empty() { none } else { second },
    }
  }

  rejection = "must be a table whose terms, outputs and entries refer to one another properly"

  fn from_stand_in(take stored: Stored) -> Table? {
    graph = try Graph.of(stored.terms)
    second = stored.second else SecondSlopes {}
    if not stored.is_consistent() or not stored.fits(second) { return none }
    assemble(graph, stored.variables, stored.outputs, stored.entries, second)
  }
}

fn Stored.is_consistent(self) -> Bool {
  Set.of(@variables).size == @variables.size
    and Set.of(@outputs.map(output => output.name)).size == @outputs.size
    and Set.of(@entries.map(entry => (entry.row, entry.column))).size == @entries.size
    and @outputs.all(output => @is_number_and_test(output.value, output.defined))
    and @entries.all(entry => entry.row < @outputs.size and entry.column < @variables.size)
    and @entries.all(entry => @is_number_and_test(entry.formula, entry.condition))
}

fn Stored.fits(self, second: SecondSlopes) -> Bool {
  rows = Set.of(second.rows)
  cells = Set.of(second.entries.map(entry => (entry.row, entry.earlier, entry.later)))
  rows.size == second.rows.size
    and cells.size == second.entries.size
    and rows.all(row => row < @outputs.size)
    and cells.all(((row, earlier, later)) => rows.has(row) and earlier <= later < @variables.size)
    and second.entries.all(entry => @is_number_and_test(entry.formula, entry.condition))
}

fn Stored.is_number_and_test(self, number: TermId, test: TermId) -> Bool {
  @terms.get(number)?.is_test() == false and @terms.get(test)?.is_test() == true
}
