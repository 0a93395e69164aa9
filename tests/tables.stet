// Builds tables for the tests, and writes out their parts.

import json
import slopes { Table }

pub fn table_of(model: Str, variables: [Text] = ["x", "y"]) -> Table {
  slopes.differentiate(slopes.parse(model), variables)
}

// Returns the table after it's been stored and read back.
pub fn stored(built: Table) -> Table {
  loaded = json.decode<Table>(json.encode(built))
  if loaded.terms() != built.terms() or loaded.second_entries != built.second_entries {
    panic("storing changed the table")
  }

  loaded
}

pub fn stored_table(model: Str) -> Table { stored(table_of(model)) }

// Returns a table with second slopes for every output, which has been stored and read back.
pub fn second_table(model: Str, variables: [Text] = ["x", "y"]) -> Table {
  parsed = slopes.parse(model)
  names = parsed.definitions.filter(each => each.is_output).map(each => each.name)
  stored(slopes.differentiate(parsed, variables, second_slopes: names))
}

pub fn table_in_x(model: Str) -> Table { second_table(model, ["x"]) }

// Returns the slope of a formula in x, and its condition if it has one. Any more statements can
// follow the formula.
pub fn by_x(formula: Str) -> Text {
  found = table_of("f = {formula}")
  entry = found.entry("f", "x") else return "no entry"
  slope = found.show(entry.formula)
  if found.conditions(entry).is_empty() { return slope }
  "{slope} where {found.show(entry.condition)}"
}

// Lists the second entries, as in "f:xy".
pub fn second_cells(found: Table) -> Text {
  names = found.variables
  found.second_entries
    .map(entry => "{found.outputs[entry.row].name}:{names[entry.earlier]}{names[entry.later]}")
    .join(" ")
}

// Puts the definitions of $1, $2 and so on in their places.
pub fn written_out(shown: Str) -> Text {
  (formula, definitions) = shown.cut_text(", with ")
  var text: Text = formula
  for definition in reverse (definitions else "").split_text("; ").list() {
    (name, meaning) = definition.cut_text(" = ")
    text = text.replace(name, "({meaning else continue})")
  }

  text
}
