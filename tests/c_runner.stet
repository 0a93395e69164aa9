// Compiles and runs the C code for tables, for the scripts.

import exec { Command }
import io
import slopes { EvaluationError, Slope, Table }

// A table's numbers at one point: its values, its slopes, and then its second slopes. Each is none
// where C gives NaN.
pub type Results = List<F64?>

// Scripts run side by side, so each needs files of its own in tmp/.
pub data Program {
  source: Path,
  compile: Command,
  start: Command,
  // The user's functions in C, with an @ where a table's name goes.
  functions: Text = "",
}

const runtime = """
  #include <math.h>
  #include <stdio.h>
  #include <stdlib.h>
  static void read_inputs(const char *point, double *inputs) \{
    for (char *end; *point; point = end + (*end == ',')) *inputs++ = strtod(point, &end);
  }
  static void print_results(const double *results, int count) \{
    for (int r = 0; r < count; r++) isnan(results[r]) ? printf(" NaN") : printf(" %.17g", results[r]);
    puts("");
  }
  """

// Returns each table's results at each point. A point is the inputs in order, as in "1, 0.5, NaN".
pub fn Program.run(self, tables: [Table], points: [Text]) -> List<List<Results>> {
  var code = "{runtime}\n", calls = ""
  for number, found in tables {
    name = "m{number}"
    code.add("{found.c_code(name)}{@functions.replace("@", name)}\n")
    calls.add(calls_of(name, found, points.size))
  }

  code.add("static const char *points[] = \{{points.map(point => "\"{point}\"").join(", ")}};\n")
  io.make_folders("tmp")
  io.save(@source, "{code}int main(void) \{\n{calls}}\n")
  _ = exec.output(@compile)

  results = exec.output(@start).lines().map(line => read_results(line))
  if results.size != tables.size * points.size { panic("the C code printed {results.size} lines") }
  results.chunks(points.size).map(chunk => copy chunk)
}

// Returns the C that prints a line of the table's results for each point.
fn calls_of(name: Str, found: Table, point_count: Size) -> Text {
  before_second = found.outputs.size + found.entries.size
  count = before_second + found.second_entries.size
  seconds = if found.second_rows.is_empty() { "" } else { ", results + {before_second}" }
  """
    for (int p = 0; p < {point_count}; p++) \{
      double inputs[{found.inputs().size}], results[{count}];
      read_inputs(points[p], inputs);
      {name}(inputs, results, results + {found.outputs.size}{seconds});
      print_results(results, {count});
    }

    """
}

// Reads results such as "2 0.5 NaN".
pub fn read_results(line: Str) -> Results { line.words().map(word => read_result(word)) }

fn read_result(word: Str) -> F64? {
  if word == "NaN" { return none }
  word.to_float() else panic("{word} isn't a number")
}

pub fn results_text(results: [F64?]) -> Text {
  results.map(result => "{result else F64.nan()}").join(" ")
}

// Returns what the package's own floats give. If `may_overflow`, a number that isn't finite gives
// none, and otherwise it's a failure.
pub fn own_results(
  found: Table,
  x: F64,
  y: F64,
  take functions: fn(Str, [F64]) -> F64?,
  may_overflow: Bool = false,
) -> Results {
  var at = found.at(Map.of_pairs([("x", x), ("y", y)]), functions), results = Results()
  for output in found.outputs {
    results.push(at.value(output.name) catch EvaluationError.not_finite { overflow(may_overflow) })
  }

  for entry in found.entries {
    results.push(number_in(at.slope_of(entry)) catch EvaluationError.not_finite {
      overflow(may_overflow)
    })
  }

  for entry in found.second_entries {
    results.push(number_in(at.second_slope_of(entry)) catch EvaluationError.not_finite {
      overflow(may_overflow)
    })
  }

  results
}

fn overflow(is_allowed: Bool) -> F64? {
  if not is_allowed { panic("a number isn't finite") }
  none
}

fn number_in(slope: Slope<F64>) -> F64? {
  if slope is :value(number) { number } else { none }
}

// Says whether C gave a number just where one was expected, and within its tolerance of it.
pub fn agrees(from_c: [F64?], expected: [F64?], tolerance: fn(F64) -> F64) -> Bool {
  if from_c.size != expected.size { return false }
  for position, result in from_c {
    is_right = match (result, expected[position]) {
      (some(printed), some(number)) => printed.is_near(number, tolerance(number))
      (none, none) => true
      else => false
    }

    if not is_right { return false }
  }

  true
}
