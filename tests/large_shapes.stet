// Models that come in any size, in the variables x0, x1 and so on, for the tests and the scripts.

// A weighted sum, times a rate that depends on which tier the sum is in.
pub fn tiered(variable_count: Size, tier_count: Size) -> Text {
  parts = List.filled_by(variable_count, i => "a{i}*x{i}")
  tiers = List.filled_by(tier_count, i => "if s < t{i} then c{i} else")
  "let s = {parts.join(" + ")}; f = s*({tiers.join(" ")} 0)"
}

// Repeats a step from 1, and then works out f. In these formulas, S is the latest value, X is the
// step's own variable, and # is its number.
pub fn compounded(count: Size, step: Str, last: Str) -> Text {
  steps = List.filled_by(count, i => {
    formula = step.replace("S", "s#").replace("X", "x#").replace("#", "{i}")
    "let s{i + 1} = {formula}"
  })

  "let s0 = 1; {steps.join("; ")}; f = {last.replace("S", "s{count}")}"
}
