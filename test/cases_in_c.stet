// Compiles the C code for small models, and compares what it gives with known answers.

import exec
import io
import slopes

// The inputs are C's text for them. The values are expected first, and then the slopes.
fn check_case(model: Str, variables: [Text], inputs: Str, expected: Str) {
  found = slopes.differentiate(slopes.parse(model), variables)
  count = found.outputs.size + found.entries.size
  io.save(
    "tmp/case.c",
    """
      {found.c_code("model")}
      #include <stdio.h>
      double inputs[] = \{{inputs}}, results[{count}];
      int main(void) \{
        model(inputs, results, results + {found.outputs.size});
        for (int r = 0; r < {count}; r++) \{
          isnan(results[r]) ? puts("NaN") : printf("%.17g\\n", results[r] + 0.0);
        }
      }
      """,
  )

  // These flags let the compiler fuse a multiplication with an addition, if the processor can.
  _ = exec.output("cc -O2 -march=native -Wall -Werror -o tmp/case tmp/case.c -lm")
  printed = exec.output("tmp/case").lines().join(" ")
  if printed != expected {
    panic("{model}: at {inputs}, C gives {printed}, not {expected}")
  }
}

fn check_steps() {
  check_case("f = x*floor(100*done/total)", ["x", "done"], "1, 29, 100", "29 29 NaN")
  check_case("g = rate*floor(days/49)", ["rate", "days"], "3, 49", "3 1 NaN")
  check_case(
    "f = if pct/100 <= 0.35 then x else 0; g = abs(pct/100 - 0.35); h = sqrt(0.35 - pct/100)",
    ["x", "pct"],
    "2, 35",
    "2 0 0 1 NaN NaN NaN",
  )

  // A fused step would leave a little over.
  check_case("f = sign(x*y - 1)", ["x"], "0.1, 10", "0 NaN")
}

fn check_overflows() {
  check_case(
    "f = max(exp(x)/(1 + exp(x)), 0.1); g = 2*x; h = if x > 30 then x else ln(1 + exp(x))",
    ["x"],
    "800",
    "NaN 1600 800 NaN 2 1",
  )
  check_case("f = exp(x)/(1 + exp(x))", ["x"], "400", "1 NaN")
  check_case("f = max(x, 0); g = 3*y", ["x", "y"], "NAN, 1", "NaN 3 NaN 3")
}

fn check_powers() {
  check_case("f = top*dose^h/(ec^h + dose^h)", ["top", "h", "ec"], "10, 2, 3, 0", "0 0 0 0")
  for (n, expected) in [("1.5", "0 0"), ("0", "1 NaN"), ("-1", "NaN NaN")] {
    check_case("f = max(level - weir, 0)^n", ["n"], "{n}, 1, 2", expected)
  }
}

fn main() {
  io.make_folders("tmp")
  check_steps()
  check_overflows()
  check_powers()
}
