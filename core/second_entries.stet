// A table's second partial derivatives.

part of slope_table

// The second slope of `outputs[row]` in `variables[earlier]` and `variables[later]`, which may be
// the same. Wherever the test `condition` holds, the output is defined, the slope exists in both
// orders, and `formula` is that slope.
pub data SecondEntry { row: Size, earlier: Size, later: Size, formula: TermId, condition: TermId }

// The rows that were named for second slopes, and their entries.
pub data SecondSlopes { rows: List<Size> = [], entries: List<SecondEntry> = [] }

spec fn SecondEntry.cell(self) -> (Int, Int, Int) { (@row, @earlier, @later) }

// Takes the variables in either order. Returns none for a structural zero, which is when no part of
// the output joins them.
pub fn Table.second_entry(self, output: Str, first: Str, second: Str) -> SecondEntry?
    fails NameError {
  claim succeeds
    == (@variables.has(first)
      and @variables.has(second)
      and @rows.get(output) is some(row)
      and @second_rows.has(row))
  claim if succeeds
      and @rows.get(output) is some(row)
      and @columns.get(first) is some(a)
      and @columns.get(second) is some(b) {
    match result {
      some(entry) => @second_entries.has(entry) and entry.cell() == (row, min(a, b), max(a, b))
      none => every entry in @second_entries { entry.cell() != (row, min(a, b), max(a, b)) }
    }
  }

  row = @row(output)
  if not @second_rows.has(row) { fail :no_second_slopes(output) }

  (a, b) = (@column(first), @column(second))
  pair = (min(a, b), max(a, b))
  in_row = @row_second_entries(row)
  entry = try in_row.get(in_row.partition_point(each => (each.earlier, each.later) < pair))
  if (entry.earlier, entry.later) == pair { entry } else { none }
}

fn Table.row_second_entries(self, row: Size) -> [SecondEntry] {
  start = @second_entries.partition_point(entry => entry.row < row)
  @second_entries[start..@second_entries.partition_point(entry => entry.row <= row)]
}

// Splits a second entry's condition, as `conditions` does a first one's.
pub fn Table.second_conditions(self, entry: SecondEntry) -> List<TermId> {
  @tests_in(entry.condition)
}
