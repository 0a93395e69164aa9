// The result: a sparse table of partial derivatives, over one list of shared terms.

part second_entries, storage

import json { Json }
import ./c_code { CodeError }
import ./fraction { Fraction }
import ./graph { Graph, Term, TermId }
import ./point { Point }
import ./showing { show_name }

// A table's text counts an output's structural zeros if there are too many to list.
const max_listed_zeros = 10

// `value` means something only where the test `defined` holds.
pub data Output { name: Text, value: TermId, defined: TermId }

// The slope of `outputs[row]` in `variables[column]`. Wherever the test `condition` holds, the
// output is defined, the slope exists, and `formula` is that slope.
pub data Entry { row: Size, column: Size, formula: TermId, condition: TermId }

pub type NameError =
  | no_such_output(Text)
  | no_such_variable(Text)
  // The output wasn't named for second slopes.
  | no_second_slopes(Text)

pub NameError is Shown {
  fn text(self) -> Text {
    match self {
      :no_such_output(name) => "the table has no output named {show_name(name)}"
      :no_such_variable(name) => "the table has no slopes in {show_name(name)}"
      :no_second_slopes(name) => "second slopes of {show_name(name)} weren't asked for"
    }
  }
}

pub type Table {
  graph: Graph,
  pub readonly variables: List<Text>,
  pub readonly outputs: List<Output>,
  pub readonly entries: List<Entry>,
  // The rows of the outputs that were named for second slopes.
  pub readonly second_rows: Set<Size>,
  pub readonly second_entries: List<SecondEntry>,
  rows: Map<Text, Size>,
  columns: Map<Text, Size>,
  // The outputs' values.
  values: Set<TermId>,
}
  // The entries are in order of row, and then of column.
  claim every later in 0..@entries.size {
    every earlier in 0..later { @entries[earlier].cell() <= @entries[later].cell() }
  }
  claim every later in 0..@second_entries.size {
    every earlier in 0..later {
      @second_entries[earlier].cell() <= @second_entries[later].cell()
    }
  }
  claim indexes(@rows, @outputs.map(output => output.name)) and indexes(@columns, @variables)

spec fn Entry.cell(self) -> (Int, Int) { (@row, @column) }

internal spec fn has_cell(entries: [Entry], row: Int, column: Int) -> Bool {
  any entry in entries { entry.row == row and entry.column == column }
}

spec fn indexes(index: Map<Text, Size>, names: [Text]) -> Bool {
  (every name in names { index.has(name) })
    and every name, position in index { names.get(position) == name }
}

// Makes a table that has only the terms that it uses.
pub fn assemble(
  graph: Graph,
  variables: [Text],
  outputs: [Output],
  entries: [Entry],
  second: SecondSlopes = SecondSlopes {},
) -> Table {
  claim result.variables == variables
  claim result.outputs.map(output => output.name) == outputs.map(output => output.name)
  claim every entry in entries { has_cell(result.entries, entry.row, entry.column) }
  claim every entry in result.entries { has_cell(entries, entry.row, entry.column) }

  (kept, moved) = graph.pruned(roots_of(outputs, entries, second.entries))
  Table {
    graph: kept,
    variables,
    outputs: outputs.map(output => Output {
      ..output,
      value: new_id(moved, output.value),
      defined: new_id(moved, output.defined),
    }),
    entries: entries.sorted_by(entry => (entry.row, entry.column)).map(entry => Entry {
      ..entry,
      formula: new_id(moved, entry.formula),
      condition: new_id(moved, entry.condition),
    }),
    second_rows: Set.of(second.rows),
    second_entries: second.entries
      .sorted_by(entry => (entry.row, entry.earlier, entry.later))
      .map(entry => SecondEntry {
        ..entry,
        formula: new_id(moved, entry.formula),
        condition: new_id(moved, entry.condition),
      }),
    rows: positions(outputs.map(output => output.name)),
    columns: positions(variables),
    values: Set.of(outputs.map(output => new_id(moved, output.value))),
  }
}

fn roots_of(outputs: [Output], entries: [Entry], second_entries: [SecondEntry]) -> List<TermId> {
  var roots = List<TermId>()
  for output in outputs { roots.extend([output.value, output.defined]) }
  for entry in entries { roots.extend([entry.formula, entry.condition]) }
  for entry in second_entries { roots.extend([entry.formula, entry.condition]) }
  roots
}

fn new_id(moved: Map<TermId, TermId>, id: TermId) -> TermId {
  moved.get(id) else panic("pruning keeps each root")
}

fn positions(names: [Text]) -> Map<Text, Size> {
  claim indexes(result, names)

  var found = Map<Text, Size>()
  for position, name in names { found[name] = position }
  found
}

// Returns the terms that the outputs and entries refer to. Each comes after those that it uses.
pub fn Table.terms(self) -> [Term] {
  claim every id, term in result { term.uses_only_before(id) }
  claim every a in 0..result.size {
    every b in 0..a { result[a] != result[b] }
  }

  @graph.terms
}

pub fn Table.row(self, output: Str) -> Size fails NameError {
  @rows.get(output) else fail :no_such_output(output)
}

fn Table.column(self, variable: Str) -> Size fails NameError {
  @columns.get(variable) else fail :no_such_variable(variable)
}

// Returns none for a structural zero, which is when the output never mentions the variable.
pub fn Table.entry(self, output: Str, variable: Str) -> Entry? fails NameError {
  claim succeeds == (@outputs.any(each => each.name == output) and @variables.has(variable))
  claim if succeeds and @rows.get(output) is some(row) and @columns.get(variable) is some(column) {
    match result {
      some(entry) => @entries.has(entry) and entry.row == row and entry.column == column
      none => not has_cell(@entries, row, column)
    }
  }

  column = @column(variable)
  in_row = @row_entries(@row(output))
  entry = try in_row.get(in_row.partition_point(each => each.column < column))
  if entry.column == column { entry } else { none }
}

fn Table.row_entries(self, row: Size) -> [Entry] {
  start = @entries.partition_point(entry => entry.row < row)
  @entries[start..@entries.partition_point(entry => entry.row <= row)]
}

// Returns the variables that the output never mentions.
pub fn Table.structural_zeros(self, output: Str) -> List<Text> fails NameError {
  @zeros_in(@row(output))
}

fn Table.zeros_in(self, row: Size) -> List<Text> {
  filled = Set.of(@row_entries(row).map(entry => entry.column))
  var zeros = List<Text>()
  for column, name in @variables {
    if not filled.has(column) { zeros.push(name) }
  }

  zeros
}

// Splits an entry's condition into tests that all have to hold. The list is empty if the formula
// holds everywhere. Try them in order, since a test may be undefined where an earlier one fails.
pub fn Table.conditions(self, entry: Entry) -> List<TermId> { @tests_in(entry.condition) }

fn Table.tests_in(self, condition: TermId) -> List<TermId> {
  var parts = List<TermId>(), seen = Set<TermId>(), waiting: List<TermId> = [condition]
  while waiting.pop() is some(id) {
    if not seen.add(id) { continue }
    match @graph.terms[id] {
      :both(first, second) => waiting.extend([second, first])
      :truth(true) => {}
      else => parts.push(id)
    }
  }

  parts
}

// Prepares to evaluate the table in floats. `functions` is given the name and the arguments of each
// call of one of the user's functions. Each part is worked out as it was written, and that float
// settles the conditions too.
pub fn Table.at(
  self,
  inputs: Map<Text, F64>,
  take functions: fn(Str, [F64]) -> F64? = no_functions,
) -> Point<F64> {
  point.new(self, inputs, functions, max_bits: 64)
}

// Prepares to evaluate the table with no rounding. A short formula can have a huge value, so it's
// an error for a numerator or a denominator to take more than max_bits.
pub fn Table.exactly_at(
  self,
  inputs: Map<Text, Fraction>,
  take functions: fn(Str, [Fraction]) -> Fraction? = no_functions,
  max_bits: Size = 1_000_000,
) -> Point<Fraction> {
  point.new(self, inputs, functions, max_bits)
}

// Returns the names that the table needs values for: its variables, and then any that it holds
// constant.
pub fn Table.inputs(self) -> List<Text> {
  var names = Set.of(@variables)
  for term in @graph.terms {
    if term is :variable(name) { _ = names.add(name) }
  }

  names.keys()
}

// Writes a C function, `void name(const double *inputs, double *values, double *slopes)`, whose
// arrays are in the order of `inputs()`, `outputs` and `entries`. A value or a slope is NaN where
// its conditions don't hold, and where `at` would fail because a number isn't finite. If any output
// was named for second slopes, there's also `double *seconds`, in the order of `second_entries`.
//
// The user's function f is called as `name_f`. Every term is worked out, even in a branch that
// isn't taken, so it has to return something for any arguments.
pub fn Table.c_code(self, name: Str) -> Text fails CodeError { c_code.write(self, name) }

fn no_functions<N: Owned>(_name: Str, _arguments: [N]) -> N? { none }

// Writes one of the table's terms, such as an entry's formula or its condition.
pub fn Table.show(self, term: TermId) -> Text { showing.show(@graph, term, @values) }

// Writes the shared terms, and then each output with its slopes and their conditions.
pub Table is Shown {
  fn text(self) -> Text {
    listing = showing.show_all(@graph, roots_of(@outputs, @entries, @second_entries), @values)
    var lines = copy listing.definitions
    for row, output in @outputs {
      name = show_name(output.name)
      lines.push(@line(listing, name, output.value, output.defined))
      in_row = @row_entries(row)
      for entry in in_row {
        label = "  d{name}/d{show_name(@variables[entry.column])}"
        lines.push(@line(listing, label, entry.formula, entry.condition))
      }

      for entry in @row_second_entries(row) {
        (earlier, later) = (@variables[entry.earlier], @variables[entry.later])
        label = "  d2{name}/d{show_name(earlier)} d{show_name(later)}"
        lines.push(@line(listing, label, entry.formula, entry.condition))
      }

      zero_count = @variables.size - in_row.size
      if zero_count > max_listed_zeros {
        lines.push("  structural zeros: {zero_count} variables")
      } else if zero_count > 0 {
        lines.push("  structural zeros: {@zeros_in(row).map(zero => show_name(zero)).join(", ")}")
      }
    }

    lines.join("\n")
  }
}

fn Table.line(self, listing: showing.Listing, label: Str, value: TermId, test: TermId) -> Text {
  equation = "{label} = {listing.text_of(value)}"
  if @graph.terms[test] is :truth(true) { return equation }
  "{equation}  where {listing.text_of(test)}"
}
