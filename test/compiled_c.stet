// Compiles a table's C code, and compares what it prints with the package's own evaluation.

import exec
import io
import slopes { Table }

// This uses every kind of term.
const model = """
  function cube(u) \{ slope u = 3*u^2 }
  a = min(x, y) - max(x*y, 1/3) + abs(x)*sign(y) + floor(x/3) + 1e20*x/100000000000000000000
  b = if x > 0 and not (y < 0 or y > 1) then ln(x)*sqrt(y) else cube(x)/y
  c = exp(x)*sin(y) + cos(x)*tan(y) + atan(x)*tanh(y) + x^y
  """

const coordinates = [-2.0, -0.5, 0.0, 0.5, 1.0, 2.0]

const driver = """
  #include <stdio.h>
  double model_cube(double u) \{ return u * u * u; }
  int main(void) \{
    const double at[] = \{-2, -0.5, 0, 0.5, 1, 2};
    for (int i = 0; i < 36; i++) \{
      double inputs[] = \{at[i / 6], at[i % 6]}, results[9];
      model(inputs, results, results + 3);
      for (int r = 0; r < 9; r++) isnan(results[r]) ? puts("none") : printf("%.17g\\n", results[r]);
    }
  }
  """

fn cube(_name: Str, arguments: [F64]) -> F64? { arguments[0].powi(3) }

fn expected_results(found: Table) -> List<F64?> {
  var results = List<F64?>()
  for x in coordinates {
    for y in coordinates {
      var at = found.at(Map.of_pairs([("x", x), ("y", y)]), cube)
      for output in found.outputs { results.push(at.value(output.name)) }
      for entry in found.entries {
        results.push(if at.slope_of(entry) is :value(slope) { slope } else { none })
      }
    }
  }

  results
}

fn agrees(line: Str, expected: F64?) -> Bool {
  number = expected else return line == "none"
  line.to_float() is some(printed) and printed.is_near(number, 1e-9)
}

fn main() -> u8 {
  found = slopes.differentiate(slopes.parse(model), ["x", "y"])
  io.make_folders("tmp")
  io.save("tmp/model.c", "{found.c_code("model")}{driver}\n")
  _ = exec.output("cc -std=c99 -Wall -Werror -o tmp/model tmp/model.c -lm")

  lines = exec.output("tmp/model").lines().map(line => "{line}")
  expected = expected_results(found)
  if lines.size != expected.size {
    Log.line("the C code printed {lines.size} results, not {expected.size}")
    return 1
  }

  for at, line in lines {
    if not agrees(line, expected[at]) {
      Log.line("result {at} is {line} in C")
      return 1
    }
  }

  0
}
