// Takes large and deep models through each thing that the package does, and prints how long it
// took.

import json
import slopes { Definition, Expr, Model, Table }
import ../tests/large_shapes {
  bessel_fit, compounded, length, negating_ring, norm, numbered, template_chain, tiered,
}

const size = 20_000

// Asks for every slope, where all the variables have this value.
fn evaluation_time(found: Table, value: F64) -> Duration {
  start = Clock.monotonic()
  var at = found.at(Map.of(found.variables, name => (name, value)), length)
  for entry in found.entries { _ = at.slope_of(entry) }
  Clock.monotonic() - start
}

// The slope of f in x0 has to be `expected` where every variable is 1.
fn try_model(title: Str, text: Str, variable_count: Size, expected: F64, max_terms: Size) {
  start = Clock.monotonic()
  variables = numbered(variable_count, i => "x{i}")
  found = slopes.differentiate(slopes.parse(text), variables)
  built = Clock.monotonic()

  term_count = found.terms().size
  if term_count > max_terms { panic("{title}: the table has grown to {term_count} terms") }
  if "{found}".size > 100 * term_count { panic("{title}: the text is out of proportion") }
  if found.c_code("model").lines().size < term_count { panic("{title}: the code is cut short") }

  loaded = json.decode<Table>(json.encode(found))
  var at = loaded.at(Map.of(variables, name => (name, 1.0)), length)
  for entry in loaded.entries {
    if at.slope_of(entry) is not :value(_) { panic("{title}: a slope is ruled out") }
  }

  if not (at.slope("f", "x0") is :value(slope) and slope.is_near(expected, 1e-9)) {
    panic("{title}: the slope is wrong")
  }

  // Each term is worked out once, even where slopes are ruled out or outputs are undefined. That
  // takes a small part of the time that building them did.
  for value in [-1.0, 0.0, 1.0] {
    if evaluation_time(found, value) > built - start + 1s {
      panic("{title}: evaluating at {value} is slower than building")
    }
  }

  Console.print(
    "{title}: {found.entries.size} entries and {term_count} terms in {built - start}, "
      + "and the rest in {Clock.monotonic() - built}"
  )
}

fn nested(depth: Size) -> Model {
  var formula = Expr.name("x")
  for _ in 0..depth {
    formula = :piecewise([(:compare(formula, :greater, :name("y")), :name("x"))], :name("y"))
  }

  Model { definitions: [Definition { name: "f", formula }] }
}

fn build_time(text: Str) -> Duration {
  start = Clock.monotonic()
  _ = slopes.differentiate(slopes.parse(text), ["x"])
  Clock.monotonic() - start
}

fn try_rings() {
  (as_ring, as_continuous) =
    (build_time(bessel_fit(100)), build_time(bessel_fit(100, "continuous;")))
  if as_ring > as_continuous * 5 { panic("a ring takes {as_ring}, and not {as_continuous}") }

  try_model("ring", "{negating_ring(size)}; f = g0(x0)", 1, 2.0, max_terms: 8)

  loops = numbered(size, i => "function g{i + 1}(u) \{ slope u = g{i}(u) + g{i + 1}(u) }")
  lowest = "function g0(u) \{ slope u = sign(u) }"
  try_model("loops", "{lowest}; {loops.join("\n")}; f = g{size}(x0)", 1, 2.0, max_terms: 7)
}

// Returns the number of terms.
fn try_size(title: Str, text: Str, variable_count: Size, max_terms: Size) -> Size {
  start = Clock.monotonic()
  found = slopes.differentiate(slopes.parse(text), numbered(variable_count, i => "x{i}"))
  term_count = found.terms().size
  if term_count >= max_terms { panic("{title}: the table has grown to {term_count} terms") }

  Console.print("{title}: {term_count} terms in {Clock.monotonic() - start}")
  term_count
}

fn try_tested_sums() {
  smaller = try_size("tiers", tiered(1000, 1000), 1000, max_terms: 100_000)
  _ = try_size("more tiers", tiered(2000, 2000), 2000, max_terms: smaller * 21 / 10)
  _ = try_size("wide tiers", tiered(size, 100), size, max_terms: 600_000)

  interest = compounded(1000, "S + X*S", "if S > 0 then 1 else 0")
  _ = try_size("interest", interest, 1000, max_terms: 20_000)
  _ = try_size("growth", compounded(1000, "S + X*S*(1 - S)", "floor(S)"), 1000, max_terms: 40_000)

  // Each of these goes far down the same chain.
  for part in ["floor(S - s#)", "x0*floor(s#)"] {
    parts = numbered(size, i => part.replace("#", "{size - i}")).join(" + ")
    model = compounded(size, "S*a# + 1", parts).replace("let s0 = 1", "let s0 = x0")
    _ = try_size("look back", model, 1, max_terms: 35 * size)
  }
}

fn main() {
  try_model(
    "sum",
    "f = {numbered(size, i => "abs(x{i})*ln(x{i} + 1)").join(" + ")}",
    size,
    2.0.ln() + 0.5,
    max_terms: 15 * size,
  )
  try_model(
    "product",
    "f = {numbered(size, i => "x{i}").join("*")}",
    size,
    1.0,
    max_terms: 16 * size,
  )
  try_model(
    "root",
    "f = sqrt({numbered(size, i => "x{i}").join("*")})",
    size,
    0.5,
    max_terms: 25 * size,
  )

  rows = numbered(size, i => "r{i} = max(x{i}, 0)/x{i + 1} - x{i + 2}^2")
  try_model("band", "{rows.join("\n")}; f = r0", size + 2, 1.0, max_terms: 17 * size)

  steps = numbered(size, i => "s{i + 1} = min(s{i}*x1/x2, {i + 2})")
  try_model(
    "simulation",
    "let s0 = x0; {steps.join("\n")}; f = s{size}",
    3,
    1.0,
    max_terms: 43 * size,
  )

  // At 0, the first step's corner rules out all the later ones.
  folds = numbered(size, i => "s{i + 1} = abs(s{i})*x1")
  try_model("corners", "let s0 = x0; {folds.join("\n")}; f = s{size}", 2, 1.0, max_terms: 21 * size)

  pieces = numbered(size, i => "if x0 > {size - i}.5 then {i}/x0 else")
  try_model("lookup table", "f = {pieces.join(" ")} 3*x0", 1, 3.0, max_terms: 16 * size)

  // The level stays below the weir, so each step's spill is still.
  spills = numbered(size, i => "let s{i + 1} = s{i} - 1.7*max(s{i} - 2*x1, 0)^1.5")
  try_model("tank", "let s0 = x0; {spills.join("\n")}; f = s{size}", 2, 1.0, max_terms: 32 * size)

  squares = numbered(size, i => "max(x{i}, 0)^2").join(" + ")
  try_model("penalty", "f = sqrt({squares})", size, 1.0 / F64(size).sqrt(), max_terms: 11 * size)

  try_model("norm", norm(300), 300, 1.0 / 300.0.sqrt(), max_terms: 5 * 300)

  try_model("helpers", "{template_chain(size)}; f = g{size}(x0)", 1, 1.0, max_terms: 6)

  try_rings()
  try_tested_sums()

  // Each variable passes through all the later steps, so the work here is quadratic.
  feeds = numbered(500, i => "let s{i + 1} = s{i}*x{i + 1}")
  try_model("chain", "let s0 = x0; {feeds.join("\n")}; f = s500", 501, 1.0, max_terms: 130_000)

  clamps = numbered(300, i => "let s{i + 1} = max(s{i}*x{i + 1}, 0)")
  try_model("clamps", "let s0 = x0; {clamps.join("\n")}; f = s300", 301, 1.0, max_terms: 280_000)

  try_model("nesting", "f = {"0 + 1*abs(".repeat(999)}x0{")".repeat(999)}", 1, 1.0, max_terms: 10)
  _ = slopes.differentiate(nested(3999), ["x"])
  _ = slopes.differentiate(nested(4000), ["x"]) catch :too_deep(_) { return }
  panic("a formula that's too deep wasn't refused")
}
