// Compiles the C code for small models, and compares what it gives with known answers.

import slopes
import ../tests/c_runner { Program, agrees, read_results, results_text }
import ../tests/large_shapes { compounded, tiered }

// These flags let the compiler fuse a multiplication with an addition, if the processor can.
const optimized = Program {
  source: "tmp/known.c",
  compile: "cc -O2 -march=native -Wall -Werror -o tmp/known tmp/known.c -lm",
  start: "tmp/known",
  functions: "double @_g(double u) \{ return u > 1 ? 1 + log(u) : u; }",
}

const standard = Program {
  ..optimized,
  compile: "cc -std=c99 -Wall -Werror -o tmp/known tmp/known.c -lm",
}

// The values are expected first, and then the slopes. If any outputs are named, it's just the
// second slopes.
fn check(
  model: Str,
  variables: [Text],
  inputs: Text,
  expected: Str,
  named: [Text] = [],
  program: Program = optimized,
) {
  found = slopes.differentiate(slopes.parse(model), variables, second_slopes: named)
  results = program.run([found], [inputs])[0][0]
  start = if named.is_empty() { 0 } else { found.outputs.size + found.entries.size }
  if not agrees(results[start..], read_results(expected), _ => 0.0) {
    panic("{model}: at {inputs}, C gives {results_text(results[start..])}, not {expected}")
  }
}

fn check_steps() {
  check("f = x*floor(100*done/total)", ["x", "done"], "1, 29, 100", "29 29 NaN")
  check("g = rate*floor(days/49)", ["rate", "days"], "3, 49", "3 1 NaN")
  check(
    "f = if pct/100 <= 0.35 then x else 0; g = abs(pct/100 - 0.35); h = sqrt(0.35 - pct/100)",
    ["x", "pct"],
    "2, 35",
    "2 0 0 1 NaN NaN NaN",
  )

  // A fused step would leave a little over.
  check("f = sign(x*y - 1)", ["x"], "0.1, 10", "0 NaN")
}

fn check_overflows() {
  check(
    "f = max(exp(x)/(1 + exp(x)), 0.1); g = 2*x; h = if x > 30 then x else ln(1 + exp(x))",
    ["x"],
    "800",
    "NaN 1600 800 NaN 2 1",
  )
  check("f = exp(x)/(1 + exp(x))", ["x"], "400", "1 NaN")
  check("f = max(x, 0); g = 3*y", ["x", "y"], "NAN, 1", "NaN 3 NaN 3")
}

fn check_powers() {
  check("f = top*dose^h/(ec^h + dose^h)", ["top", "h", "ec"], "10, 2, 3, 0", "0 0 0 0")
  for (n, expected) in [("1.5", "0 0"), ("0", "1 NaN"), ("-1", "NaN NaN")] {
    check("f = max(level - weir, 0)^n", ["n"], "{n}, 1, 2", expected)
  }
}

// A tank's slopes have to be numbers on both sides of its weir.
fn check_weir() {
  tank = "spill = 1.7*max(level - weir, 0)^1.5; net = inflow - 2*level - spill"
  for (level, expected) in [(1, "0 -1 0 -2"), (2, "0 -3 NaN NaN"), (3, "1.7 -6.7 2.55 -4.55")] {
    check(tank, ["level"], "{level}, 2, 1", expected, program: standard)
  }
}

fn check_second_slopes() {
  xyz: List<Text> = ["x", "y", "z"]
  check("f = 100*(y - x^2)^2 + (1 - x)^2; g = x^3*y/3 + z", xyz, "1, 1, 1", "802 -400 200 2 1", [
    "f", "g",
  ])
  check("f = abs(x) + y^2; g = x*abs(y); h = (x + y)/z", xyz, "1, 0, 0", "2 NaN NaN NaN NaN", [
    "f", "g", "h",
  ])
  check("f = exp(x^2); g = x^2*floor(days/49)", ["x", "days"], "26.55, 49", "NaN 2 NaN", ["f", "g"])

  // The function takes the array even if there's nothing to put in it.
  check("f = abs(x)", ["x"], "1", "", ["f"])
}

fn check_factors_of_zero() {
  curve = "f = top/(1 + (dose/ec)^h); miss = (f - 9)^2"
  fitted: List<Text> = ["top", "ec", "h"]
  for h in ["0.5", "1.5", "2"] {
    check(curve, fitted, "10, 3, {h}, 0", "10 1 1 0 0 2 0 0")

    // f has no entry for (top, top).
    check(curve, fitted, "10, 3, {h}, 0", "0 0 0 0 0 2 0 0 0 0 0", ["f", "miss"])
  }

  check(curve, fitted, "10, 0, 1.5, 0", "NaN{" NaN".repeat(7)}")
  check(curve, fitted, "10, 0, 1.5, 0", "NaN{" NaN".repeat(10)}", ["f", "miss"])
  check("f = top/(1 + (dose/ec)^h)", fitted, "10, 3, 1.5, 3", "5 0.5 1.25 0")

  penalized = "f = x^2 + w*sqrt(abs(x - 1))"
  for (w, first, second) in [("0", "1 2", "2"), ("3", "1 NaN", "NaN")] {
    check(penalized, ["x"], "1, {w}", first)
    check(penalized, ["x"], "1, {w}", second, ["f"])
  }
}

// The inputs are x, and then the other names as they're first written.
fn check_scaled_corners() {
  scaled = "let p = a*sqrt(abs(x - 1))/n; f = x^2 + w*p"
  for (model, inputs, first, second) in [
    (scaled, "1, 2, 3, 0", "1 2", "2"),
    (scaled, "1, 2, 3, 3", "1 NaN", "NaN"),
    (scaled, "2, 2, 3, 3", "6 5", "1.5"),
    ("let p = a*abs(x - 1)^1.5/n; f = x^2 + w*p", "1, 2, 3, 0", "1 2", "2"),
    ("f = x^2 + a*sqrt(abs(x - 1))*b*c*w", "1, 2, 1, 1, 0", "1 2", "2"),
  ] {
    check(model, ["x"], inputs, first)
    check(model, ["x"], inputs, second, ["f"])
  }
}

fn check_still_arguments() {
  for slope in ["if 1/u < 1 then 1/u else 1", "min(1/u, 1)"] {
    g = "function g(u) \{ defined where u >= 0; slope u = {slope} }"
    for (formula, inputs, first, second) in [
      ("x^2 + g(k*max(x, 0))", "-1, 2", "1 -2", "2"),
      ("x^2 + g(k*max(x, 0))", "0, 2", "0 NaN", "NaN"),
      ("x^2 + g(k*max(x, 0))", "2, 2", "6.3862943611198908 4.5", "1.75"),
      ("base + g(dose/x)", "3, 1, 0", "1 0", "0"),
      ("x^2 + g(w*x)", "1, 0", "1 2", "2"),
      ("x^2 + g(w*x)", "0, 1", "0 NaN", "NaN"),
    ] {
      check("{g}; f = {formula}", ["x"], inputs, first)
      check("{g}; f = {formula}", ["x"], inputs, second, ["f"])
    }
  }
}

fn check_tested_sums() {
  check(tiered(2, 2), ["x0", "x1"], "5, 3, 0, 2, 6, 1, 10, 4", "24 0 NaN")
  check(tiered(2, 2), ["x0", "x1"], "5, 4, 0, 2, 6, 1, 10, 4", "32 0 8")

  interest = compounded(3, "S + X*S", "if S > 0 then 1 else 0")
  check(interest, ["x0", "x1", "x2"], "-1, 1, 1", "0 NaN 0 0")
}

// The factor overflows, and no slope needs it.
fn check_unneeded_factor() {
  model = "function g(u) \{ smooth where u != 0; slope u = 0 }; f = exp(k)*g(y) + y^2"
  check(model, ["y"], "2, 800", "NaN 4")
  check(model, ["y"], "2, 800", "2", ["f"])
}

fn main() {
  check_steps()
  check_overflows()
  check_powers()
  check_weir()
  check_second_slopes()
  check_factors_of_zero()
  check_scaled_corners()
  check_still_arguments()
  check_tested_sums()
  check_unneeded_factor()
}
