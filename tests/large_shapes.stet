// Models that come in any size, in the variables x0, x1 and so on, for the tests and the scripts.

pub fn numbered(count: Size, item: fn(Int) -> Text) -> List<Text> {
  List.filled_by(count, i => item(i))
}

// A weighted sum, times a rate that depends on which tier the sum is in.
pub fn tiered(variable_count: Size, tier_count: Size) -> Text {
  parts = numbered(variable_count, i => "a{i}*x{i}")
  tiers = numbered(tier_count, i => "if s < t{i} then c{i} else")
  "let s = {parts.join(" + ")}; f = s*({tiers.join(" ")} 0)"
}

// Repeats a step from 1, and then works out f. In these formulas, S is the latest value, X is the
// step's own variable, and # is its number.
pub fn compounded(count: Size, step: Str, last: Str) -> Text {
  steps = numbered(count, i => {
    formula = step.replace("S", "s#").replace("X", "x#").replace("#", "{i}")
    "let s{i + 1} = {formula}"
  })

  "let s0 = 1; {steps.join("; ")}; f = {last.replace("S", "s{count}")}"
}

// Templates g1 to g{count}, each of whose slopes calls the one before. g0's slope jumps at 0.
pub fn template_chain(count: Size) -> Text {
  helpers = numbered(count, i => "function g{i + 1}(u) \{ slope u = g{i}(u) }")
  "function g0(u) \{ slope u = sign(u) }; {helpers.join("; ")}"
}

// Each template calls the next two, on the negative of its argument. g12 starts with these lines.
pub fn negating_ring(count: Size, lines: Str = "") -> Text {
  templates = numbered(count, i => {
    slope = "g{(i + 1) % count}(-u) + g{(i + 2) % count}(-u)"
    "function g{i}(u) \{ {if i == 12 { lines } else { "" }} slope u = {slope} }"
  })

  templates.join("; ")
}

// A fit in x of the Bessel functions J0 to J100, whose templates each start with these lines.
pub fn bessel_fit(row_count: Size, lines: Str = "") -> Text {
  middle = numbered(99, n => "(J{n}(u) - J{n + 2}(u))/2")
  formulas = ["-J1(u)"] + middle + ["J99(u) - 100*J100(u)/u"]
  templates = numbered(101, n => "function J{n}(u) \{ {lines} slope u = {formulas[n]} }")
  row = numbered(101, n => "{n + 1}*J{n}(x*#)").join(" + ")
  rows = numbered(row_count, i => "({row.replace("#", "{i + 1}")} - {i % 7})^2")
  "{templates.join("; ")}; f = {rows.join(" + ")}"
}

// A call of a function whose slopes each call it with all its arguments.
pub fn norm(count: Size) -> Text {
  call = "norm({numbered(count, i => "x{i}").join(", ")})"
  domain = "defined where {numbered(count, i => "x{i}^2").join(" + ")} > 0"
  ratios = numbered(count, i => "slope x{i} = x{i}/{call}")
  "function {call} \{ {domain}; {ratios.join("; ")} }; f = {call}"
}

// The value of that function, which can stand for any other that a model calls.
pub fn length(_name: Str, arguments: [F64]) -> F64? { arguments.sum(x => x * x).sqrt() }
