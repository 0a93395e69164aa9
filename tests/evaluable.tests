// Wherever a slope's condition holds, its formula can be evaluated.

import random { Rng }
import slopes { Fraction }
import ./answers { exact_point, float_point, fractions, in_both }
import ./drawing { pick }
import ./random_models { Formula, Generator, templates, written }
import ./reference
import ./tables { second_table, table_in_x }

// At x = 1, each of these is continuous. Most have no slope there, and no formula for one.
const corners: List<Text> = [
  "sqrt(abs(x - 1))",
  "abs(x - 1)^1.5",
  "sqrt(max(x - 1, 0))",
  "abs(x - 1)",
  "x^3",
  "cusp(x - 1)",
]

const cusp = "function cusp(u) \{ continuous; slope u = min(1/abs(u), 1) }"

// Joins the factors in order, and brackets or names some runs of them.
fn grouped(edit rng: Rng, take factors: List<Text>, edit definitions: List<Text>) -> Text {
  while factors.size > 2 and rng.chance(0.7) {
    start = rng.below(factors.size - 1)
    end = rng.between(start + 2, min(start + 3, factors.size))
    var group = "({factors[start..end].join("*")}{if rng.chance(0.3) { "/n" } else { "" }})"
    if rng.chance(0.5) {
      definitions.push("let p{definitions.size} = {group}")
      group = "p{definitions.size - 1}"
    }

    factors.remove_range(start + 1, end)
    factors[start] = group
  }

  factors.join("*")
}

test "a switched-off product is a constant, however its factors are ordered, bracketed or named" (
  seed: u64,
) {
  var rng = random.new(seed)
  for _ in 0..20 {
    var factors: List<Text> = ["w", corners[rng.below(corners.size)]]
    for _ in 0..rng.below(5) {
      factors.push(pick(edit rng, ["a", "n", "2", "(a + 1)", "x", "abs(x)"]))
    }

    rng.shuffle(edit factors)
    var definitions: List<Text> = [cusp]
    product = grouped(edit rng, factors, edit definitions)
    outer = ["u", "u^2", "abs(u)", "u*a", "max(u, 0)"][rng.below(5)]
    model = "{definitions.join("; ")}; let u = {product}; f = x^2 + {outer}"
    point = "x=1 a=2 n=3 w=0"

    // A max or another moving factor needs the corner's value, and no fractional power is exact.
    needs_value = outer.starts_with("max") or factors.count(factor => factor.has('x')) > 1
    if needs_value and model.contains("^1.5") {
      found = table_in_x(model)
      var at = found.at(float_point(point))
      expect at.slope("f", "x") == :value(2.0) and at.second_slope("f", "x", "x") == :value(2.0)
    } else {
      expect (model, in_both(table_in_x(model), :all_slopes, point)) == (model, "2, 2")
    }
  }
}

// Gives g a value, which no slope here depends on.
fn with_g(name: Str, arguments: [Fraction]) -> Fraction? {
  if name == "g" { arguments[0] } else { reference.exact_function(name, arguments) }
}

// Everything here is rational, so no limit on fractions excuses a failure.
test "no slope fails, whatever a template's slope formulas and its arguments are" (seed: u64) {
  var generator = Generator.new(seed), rng = random.new(seed)
  (x, y) = (Formula.variable("x"), Formula.variable("y"))
  for round in 0..20 {
    generator.inputs = [x, y, :power(x, -1), :power(y, -1), :two("/", x, y)]
    lines = ["x", "y"].map(name => "slope {name} = {written(generator.formula(2))}").join("; ")
    template = "function g(x, y) \{ {if rng.chance(0.5) { "continuous; " } else { "" }}{lines} }"

    generator.inputs = [x, y, :two("*", x, y), :two("*", y, :extreme("max", [x, :number(0)]))]
    call = "g({written(generator.formula(round % 3))}, {written(generator.formula(round % 2))})"
    found = second_table("{templates}; {template}; f = {call}; weighted = y*{call}")
    for (across, up) in [("-1", "0"), ("-1", "2"), ("0", "0"), ("0", "1"), ("2", "0"), ("1", "2")] {
      var at = found.exactly_at(fractions(across, up), with_g)
      for entry in found.entries { _ = at.slope_of(entry) }
      for entry in found.second_entries { _ = at.second_slope_of(entry) }
    }
  }
}

// At k = 800, none of these has an exact value, and some overflow.
const valueless: List<Text> = ["exp(k)", "sqrt(k)", "(sin(k) + 1)", "k^1.5", "(exp(k) - 2)"]

// These have a first or a second slope of 0, though they aren't still.
const level_parts: List<Text> = ["step(x)", "step(2*x - 1)", "(step(x) + step(x + 3))"]
const straight_parts: List<Text> = ["knee(x)", "relu(x)", "toll(x/2)", "abs(x)", "(x + step(x))"]

const others: List<Text> = ["x^3", "w*x^2", "w*abs(x)*x", "max(x, 0)^2", "(w + 1)*knee(x)*x"]

const wrappers: List<Text> = [
  "u",
  "w*u",
  "u*(a + 1)",
  "u/a*(a - w)",
  "a*(if a > w then u else x)*w^2",
]

test "a slope that doesn't depend on a factor holds where that has no value" (seed: u64) {
  var rng = random.new(seed)
  for _ in 0..10 {
    is_level = rng.chance(0.5)
    var factors: List<Text> = [
      "F",
      pick(edit rng, if is_level { level_parts } else { straight_parts }),
    ]
    for _ in 0..rng.below(4) { factors.push(pick(edit rng, ["a", "w", "2", "(a + 1)"])) }
    rng.shuffle(edit factors)

    var lines = List<Text>()
    product = grouped(edit rng, factors, edit lines)
    lines.push("let u = {product} + {pick(edit rng, others)}; f = x^2 + {pick(edit rng, wrappers)}")
    model = "{templates}; {lines.join("; ")}"
    plain = table_in_x(model.replace("F", "k"))
    found = table_in_x(model.replace("F", pick(edit rng, valueless)))

    point = "x={pick(edit rng, ["-1/2", "1", "3"])} w={rng.below(2)} a=2 n=4 k=800"
    var expected = plain.at(float_point(point), float_function)
    var rounded = found.at(float_point(point), float_function)
    var exact = found.exactly_at(exact_point(point), reference.exact_function)
    expect exact.second_slope("f", "x", "x") is :value(_)
    expect rounded.second_slope("f", "x", "x") == expected.second_slope("f", "x", "x")
    if is_level {
      expect exact.slope("f", "x") is :value(_)
      expect rounded.slope("f", "x") == expected.slope("f", "x")
    }
  }
}

fn float_function(name: Str, arguments: [F64]) -> F64? {
  if name == "knee" { max(arguments[0], 0.0) } else { none }
}

test "a slope in which fractional powers cancel is exact" {
  (formula, slopes_at_two) = each(
    ("x*P*Q", "1, 0"),
    ("P*x*Q", "1, 0"),
    ("(x*(0.5*P))*(3*Q)", "3/2, 0"),
    ("(-P)*max(x, 0)*Q", "-1, 0"),
    ("(x*P + 1)*Q", "1, 0"),
  )

  (first, second) = each(("0.5", "0.5"), ("1.5", "0.5"), ("0.25", "2.75"))
  model = "f = {formula.replace("P", "y^{first}").replace("Q", "y^{second}")}"
  expect in_both(table_in_x(model), :all_slopes, "x=2 y=1") == slopes_at_two
}

test "a slope in which whole powers cancel doesn't overflow" {
  found = table_in_x("f = {each("x*y^2/y", "(x*y^3)*y^-2", "y^2*x/y")}")
  var at = found.at(Map.of_pairs([("x", 1.0), ("y", 1e200)]))
  expect at.slope("f", "x") == :value(1e200)
}
