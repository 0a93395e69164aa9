// Takes long and deep formulas through each thing that the package does.

import slopes { Definition, Expr, Model }
import ../tests/large_checks { try_model }
import ../tests/large_shapes { numbered }

const size = 20_000

fn try_long_formulas() {
  try_model(
    "sum",
    "f = {numbered(size, i => "abs(x{i})*ln(x{i} + 1)").join(" + ")}",
    size,
    2.0.ln() + 0.5,
    max_terms: 15 * size,
  )
  try_model(
    "product",
    "f = {numbered(size, i => "x{i}").join("*")}",
    size,
    1.0,
    max_terms: 16 * size,
  )
  try_model(
    "root",
    "f = sqrt({numbered(size, i => "x{i}").join("*")})",
    size,
    0.5,
    max_terms: 25 * size,
  )

  rows = numbered(size, i => "r{i} = max(x{i}, 0)/x{i + 1} - x{i + 2}^2")
  try_model("band", "{rows.join("\n")}; f = r0", size + 2, 1.0, max_terms: 17 * size)

  pieces = numbered(size, i => "if x0 > {size - i}.5 then {i}/x0 else")
  try_model("lookup table", "f = {pieces.join(" ")} 3*x0", 1, 3.0, max_terms: 16 * size)

  squares = numbered(size, i => "max(x{i}, 0)^2").join(" + ")
  try_model("penalty", "f = sqrt({squares})", size, 1.0 / F64(size).sqrt(), max_terms: 11 * size)
}

fn nested(depth: Size) -> Model {
  var formula = Expr.name("x")
  for _ in 0..depth {
    formula = :piecewise([(:compare(formula, :greater, :name("y")), :name("x"))], :name("y"))
  }

  Model { definitions: [Definition { name: "f", formula }] }
}

fn try_deep_formulas() {
  try_model("nesting", "f = {"0 + 1*abs(".repeat(999)}x0{")".repeat(999)}", 1, 1.0, max_terms: 10)
  _ = slopes.differentiate(nested(3999), ["x"])
  _ = slopes.differentiate(nested(4000), ["x"]) catch :too_deep(_) { return }
  panic("a formula that's too deep wasn't refused")
}

fn main() {
  try_long_formulas()
  try_deep_formulas()
}
