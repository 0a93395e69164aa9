// Checks a large table, for the scripts, and prints how long that took.

import json
import slopes { Table }
import ./large_shapes { length, numbered }

// Asks for every slope, where all the variables have this value.
fn evaluation_time(found: Table, value: F64) -> Duration {
  start = Clock.monotonic()
  var at = found.at(Map.of(found.variables, name => (name, value)), length)
  for entry in found.entries { _ = at.slope_of(entry) }
  Clock.monotonic() - start
}

// Writes a table as text, as C and as JSON, and returns it as it's read back.
pub fn try_writing(title: Str, found: Table) -> Table {
  line_count = found.terms().size + found.second_entries.size
  if "{found}".size > 100 * line_count { panic("{title}: the text is out of proportion") }
  if found.c_code("model").lines().size < line_count { panic("{title}: the code is cut short") }
  json.decode<Table>(json.encode(found))
}

// The slope of f in x0 has to be `expected` where every variable is 1.
pub fn try_model(title: Str, text: Str, variable_count: Size, expected: F64, max_terms: Size) {
  start = Clock.monotonic()
  variables = numbered(variable_count, i => "x{i}")
  found = slopes.differentiate(slopes.parse(text), variables)
  built = Clock.monotonic()

  term_count = found.terms().size
  if term_count > max_terms { panic("{title}: the table has grown to {term_count} terms") }

  loaded = try_writing(title, found)
  var at = loaded.at(Map.of(variables, name => (name, 1.0)), length)
  for entry in loaded.entries {
    if at.slope_of(entry) is not :value(_) { panic("{title}: a slope is ruled out") }
  }

  if not (at.slope("f", "x0") is :value(slope) and slope.is_near(expected, 1e-9)) {
    panic("{title}: the slope is wrong")
  }

  // Each term is worked out once, even where slopes are ruled out or outputs are undefined. That
  // takes a small part of the time that building them did.
  for value in [-1.0, 0.0, 1.0] {
    if evaluation_time(found, value) > built - start + 1s {
      panic("{title}: evaluating at {value} is slower than building")
    }
  }

  Console.print(
    "{title}: {found.entries.size} entries and {term_count} terms in {built - start}, "
      + "and the rest in {Clock.monotonic() - built}"
  )
}
