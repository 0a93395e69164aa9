// Compiles a table's C code, and compares what it prints with the package's own evaluation.

import slopes
import ../tests/c_runner { Program, agrees, own_results, results_text }

// This uses every kind of term.
const model = """
  function cube(u) \{ slope u = 3*u^2 }
  a = min(x, y) - max(x*y, 1/3) + abs(x)*sign(y) + floor(x/3) + 1e20*x/100000000000000000000
  b = if x > 0 and not (y < 0 or y > 1) then ln(x)*sqrt(y) else cube(x)/y
  c = exp(x)*sin(y) + cos(x)*tan(y) + atan(x)*tanh(y) + x^y
  """

const coordinates: List<F64> = [-2.0, -0.5, 0.0, 0.5, 1.0, 2.0]

const program = Program {
  source: "tmp/model.c",
  compile: "cc -std=c99 -Wall -Werror -o tmp/model tmp/model.c -lm",
  start: "tmp/model",
  functions: "double @_cube(double u) \{ return u * u * u; }",
}

fn cube(_name: Str, arguments: [F64]) -> F64? { arguments[0].powi(3) }

fn main() {
  found = slopes.differentiate(slopes.parse(model), ["x", "y"])
  points = coordinates.flat_map(x => coordinates.map(y => (x, y)))
  from_c = program.run([found], points.map(((x, y)) => "{x}, {y}"))[0]
  for position, (x, y) in points {
    if not agrees(from_c[position], own_results(found, x, y, cube), _ => 1e-9) {
      panic("at {x}, {y}, C gives {results_text(from_c[position])}")
    }
  }
}
