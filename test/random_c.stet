// Compiles the C code for random models, and compares what it prints with the package's own
// evaluation in floats. It has to give NaN wherever that gives no number.

import exec
import io
import slopes { Table }
import ../tests/random_models { Generator, templates, written_model }

const model_count = 400
const coordinates = [-1.0, 0.0, 0.5, 1.0, 2.0, 800.0, -1e308, F64.infinity(), F64.nan()]

// The random models' functions. Each returns something even outside its domain, as C needs.
const functions = """
  #include <stdio.h>
  #define FUNCTIONS(m) \\
    double m##_relu(double u) \{ return u > 0 ? u : 0; } \\
    double m##_cap(double u) \{ return u * fabs(u); } \\
    double m##_size(double u) \{ return fabs(u); } \\
    double m##_step(double u) \{ return u > 0; } \\
    double m##_toll(double u) \{ return u > 1 ? 2 * u : u; } \\
    double m##_bill(double u) \{ return u > 1 ? u * u - 0.5 : u * u / 2; } \\
    double m##_knee(double u) \{ return u > 0 ? u : 0; } \\
    double m##_area(double u) \{ return u > 0 ? u * u / 2 : 0; } \\
    double m##_parallel(double a, double b) \{ return a * b / (a + b); }
  typedef void Model(const double *, double *, double *, double *);
  static void run(Model *model, int rows, int entries, int seconds) \{
    const double at[] = \{-1, 0, 0.5, 1, 2, 800, -1e308, INFINITY, NAN};
    for (int i = 0; i < 81; i++) \{
      double inputs[] = \{at[i / 9], at[i % 9]}, results[rows + entries + seconds];
      model(inputs, results, results + rows, results + rows + entries);
      for (int r = 0; r < rows + entries + seconds; r++) \{
        isnan(results[r]) ? puts("none") : printf("%.17g\\n", results[r]);
      }
    }
  }
  """

fn user_function(name: Str, arguments: [F64]) -> F64? {
  match (name, arguments) {
    ("area", [u]) => if u > 0.0 { u * u / 2.0 } else { 0.0 }
    ("relu" | "knee", [u]) => if u > 0.0 { u } else { 0.0 }
    ("cap", [u]) => u * u.abs()
    ("size", [u]) => u.abs()
    ("step", [u]) => if u > 0.0 { 1.0 } else { 0.0 }
    ("toll", [u]) => if u > 1.0 { 2.0 * u } else { u }
    ("bill", [u]) => if u > 1.0 { u * u - 0.5 } else { u * u / 2.0 }
    ("parallel", [a, b]) => a * b / (a + b)
    else => none
  }
}

fn expected_results(found: Table, x: F64, y: F64) -> List<F64?> {
  var at = found.at(Map.of_pairs([("x", x), ("y", y)]), user_function), results = List<F64?>()
  for output in found.outputs {
    results.push(at.value(output.name) catch slopes.EvaluationError.not_finite { none })
  }

  for entry in found.entries {
    answer = at.slope_of(entry) catch slopes.EvaluationError.not_finite { :undefined }
    results.push(if answer is :value(slope) { slope } else { none })
  }

  for entry in found.second_entries {
    answer = at.second_slope_of(entry) catch slopes.EvaluationError.not_finite { :undefined }
    results.push(if answer is :value(slope) { slope } else { none })
  }

  results
}

fn agrees(line: Str, expected: F64?) -> Bool {
  number = expected else return line == "none"
  line.to_float() is some(printed) and printed.is_near(number, 1e-9 * (1.0 + number.abs()))
}

fn main() {
  var models = List<(Text, Table)>(), code = "", calls = ""
  for seed in 0..model_count {
    var generator = Generator.new(u64(seed), is_rational: seed % 2 == 0)
    text = written_model(generator.model(1 + seed / 2 % 4))
    found = slopes.differentiate(slopes.parse("{templates}; {text}"), ["x", "y"], second_slopes: [
      "f", "h", "k",
    ])
    code.add("{found.c_code("m{seed}")}FUNCTIONS(m{seed})\n")
    sizes = "{found.outputs.size}, {found.entries.size}, {found.second_entries.size}"
    calls.add("  run(m{seed}, {sizes});\n")
    models.push((text, found))
  }

  io.make_folders("tmp")
  io.save("tmp/random.c", "#include <math.h>\n{functions}\n{code}int main(void) \{\n{calls}}\n")

  // A fused multiply and add would round differently, and so break ties differently.
  _ = exec.output("cc -std=c99 -Wall -Werror -ffp-contract=off -o tmp/random tmp/random.c -lm")
  lines = exec.output("tmp/random").lines().map(line => "{line}")

  var position = 0, at_finite_inputs = 0, numbers = 0
  for (text, found) in models {
    for x in coordinates {
      for y in coordinates {
        for index, expected in expected_results(found, x, y) {
          line = lines[position]
          if not agrees(line, expected) {
            panic("{text}: at {x}, {y}, result {index} is {line} in C")
          }

          position += 1
          if not x.is_finite() or not y.is_finite() { continue }
          at_finite_inputs += 1
          if expected is not none { numbers += 1 }
        }
      }
    }
  }

  if position != lines.size { panic("the C code printed too much") }
  if numbers < at_finite_inputs / 2 {
    panic("only {numbers} of the {at_finite_inputs} results at finite inputs are numbers")
  }
}
