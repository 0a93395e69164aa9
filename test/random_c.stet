// Compiles the C code for random models, and compares what it prints with the package's own
// evaluation in floats. It has to give NaN wherever that gives no number.

import slopes { Table }
import ../tests/c_runner { Program, agrees, own_results, results_text }
import ../tests/random_models { Generator, templates, written_model }

const model_count = 400
const coordinates: List<F64> = [-1.0, 0.0, 0.5, 1.0, 2.0, 800.0, -1e308, F64.infinity(), F64.nan()]

// The random models' functions. Each returns something even outside its domain, as C needs.
const functions = """
  double @_relu(double u) \{ return u > 0 ? u : 0; }
  double @_cap(double u) \{ return u * fabs(u); }
  double @_size(double u) \{ return fabs(u); }
  double @_step(double u) \{ return u > 0; }
  double @_toll(double u) \{ return u > 1 ? 2 * u : u; }
  double @_bill(double u) \{ return u > 1 ? u * u - 0.5 : u * u / 2; }
  double @_knee(double u) \{ return u > 0 ? u : 0; }
  double @_area(double u) \{ return u > 0 ? u * u / 2 : 0; }
  double @_parallel(double a, double b) \{ return a * b / (a + b); }
  """

// A fused multiply and add would round differently, and so break ties differently.
const program = Program {
  source: "tmp/random.c",
  compile: "cc -std=c99 -ffp-contract=off -Wall -Werror -o tmp/random tmp/random.c -lm",
  start: "tmp/random",
  functions,
}

fn user_function(name: Str, arguments: [F64]) -> F64? {
  match (name, arguments) {
    ("area", [u]) => if u > 0.0 { u * u / 2.0 } else { 0.0 }
    ("relu" | "knee", [u]) => if u > 0.0 { u } else { 0.0 }
    ("cap", [u]) => u * u.abs()
    ("size", [u]) => u.abs()
    ("step", [u]) => if u > 0.0 { 1.0 } else { 0.0 }
    ("toll", [u]) => if u > 1.0 { 2.0 * u } else { u }
    ("bill", [u]) => if u > 1.0 { u * u - 0.5 } else { u * u / 2.0 }
    ("parallel", [a, b]) => a * b / (a + b)
    else => none
  }
}

fn random_model(seed: Size) -> Text {
  var generator = Generator.new(u64(seed), is_rational: seed % 2 == 0)
  written_model(generator.model(1 + seed / 2 % 4))
}

fn main() {
  var tables = List<Table>()
  for seed in 0..model_count {
    model = slopes.parse("{templates}; {random_model(seed)}")
    tables.push(slopes.differentiate(model, ["x", "y"], second_slopes: ["f", "h", "k"]))
  }

  points = coordinates.flat_map(x => coordinates.map(y => (x, y)))
  var at_finite_inputs = 0, numbers = 0
  for seed, from_c in program.run(tables, points.map(((x, y)) => "{x}, {y}")) {
    for position, (x, y) in points {
      expected = own_results(tables[seed], x, y, user_function, may_overflow: true)
      if not agrees(from_c[position], expected, number => 1e-9 * (1.0 + number.abs())) {
        panic("{random_model(seed)}: at {x}, {y}, C gives {results_text(from_c[position])}")
      }

      if not x.is_finite() or not y.is_finite() { continue }
      at_finite_inputs += expected.size
      numbers += expected.count(result => result is not none)
    }
  }

  if numbers < at_finite_inputs / 2 {
    panic("only {numbers} of the {at_finite_inputs} results at finite inputs are numbers")
  }
}
