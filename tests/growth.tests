// A long formula that has many variables mustn't take n^2 work.

import random { Rng }
import slopes
import ./answers { in_floats }
import ./large_shapes { compounded, template_chain, tiered }
import ./tables { second_table }

const count = 1000

fn terms_per_variable(formula: Str) -> Int {
  variables = List.filled_by(count, i => "x{i}")
  slopes.differentiate(slopes.parse("f = {formula}"), variables).terms().size / count
}

test "a lookup table can have a variable for each of its rows" {
  rows = List.filled_by(count, i => "if t < {i} then x{i} else")
  expect terms_per_variable("{rows.join(" ")} 0") < 200
}

test "any long list in a formula takes few terms for each variable, wherever they are in it" {
  // The # is an item's number, and the @ is the item.
  (opening, pattern, closing) = each(
    ("", "@ + ", "1"),
    ("", "@ / ", "2"),
    ("min(", "@, ", "1)"),
    ("max(", "@, ", "1)"),
    ("if ", "@ > # and ", "t > 0 then 1 else 0"),
    ("if ", "@ > # or ", "t > 0 then 1 else 0"),
    ("", "if t < # then @ else ", "0"),
    ("", "if t < @ then # else ", "0"),
    ("", "if @ > # then t*@ else ", "0"),
  )

  item = pattern.replace("@", each("x#", "ln(x#)", "max(x#, 0)"))
  items = List.filled_by(count, i => item.replace("#", "{i}"))
  expect terms_per_variable("{opening}{items.join("")}{closing}") < 200
}

test "variables share their tests for a factor of 0, even where the table has no slope formulas" {
  factors = List.filled_by(count, i => "x{i}").join("*")
  expect terms_per_variable("{each("sign", "floor")}({factors})") < 8

  // Each variable here passes through all the later steps.
  function = each("", "tanh")
  steps = List.filled_by(100, i => "let s{i + 1} = {function}(s{i})*a{i} + x{i}")
  model = slopes.parse("let s0 = 1; {steps.join("; ")}; f = if s100 > 0 then 1 else 0")
  expect slopes.differentiate(model, List.filled_by(100, i => "x{i}")).terms().size < 1000
}

test "a chain of templates tests once that its argument is switched off" {
  call = "g{count}({each("x*y", "x*sqrt(y)")})"
  model = slopes.parse("{template_chain(count)}; f = {call}")
  expect slopes.differentiate(model, ["x", "y"], second_slopes: ["f"]).terms().size < 100
}

// Returns the number of terms, with slopes in x0, x1 and so on.
fn term_count(model: Str, variable_count: Size) -> Size {
  slopes.differentiate(slopes.parse(model), List.filled_by(variable_count, i => "x{i}"))
    .terms().size
}

test "a tiered rate on a weighted sum grows with the variables plus the tiers" {
  expect term_count(tiered(200, 200), 200) < 100 * 200

  found = second_table(tiered(2, 2), ["x0", "x1"])
  point = "a0=0 a1=2 x0=5 t0=6 t1=10 c0=1 c1=4"
  expect in_floats(found, :value_and_slopes, "{point} x1=3") == "24, 0, ruled out"
  expect in_floats(found, :value_and_slopes, "{point} x1=4") == "32, 0, 8"
}

test "compound interest that's only tested or rounded grows with its steps" {
  expect term_count(compounded(200, "S + X*S", "if S > 0 then 1 else 0"), 200) < 20 * 200
  expect term_count(compounded(200, "S + X*S*(1 - S)", "floor(S)"), 200) < 40 * 200

  found = second_table(compounded(3, "S + X*S", "if S > 0 then 1 else 0"), ["x0", "x1", "x2"])
  expect in_floats(found, :value_and_slopes, "x0=-1 x1=1 x2=1") == "0, ruled out, 0, 0"
}

// Draws a formula that has no edges, and uses S along any number of paths.
fn smooth_formula(edit rng: Rng, names: [Text], depth: Int) -> Text {
  if depth == 0 {
    return if rng.chance(0.5) { "S" } else { names[rng.below(names.size)] }
  }

  // allow(may-not-terminate): The depth falls, and starts small.
  (u, v) =
    (smooth_formula(edit rng, names, depth - 1), smooth_formula(edit rng, names, rng.below(depth)))
  shape = ["(U + V)", "(U - V)", "(U*V)", "(U*V)", "tanh(U*V)"][rng.below(5)]
  shape.replace("U", u).replace("V", v)
}

// With no tests for a factor of 0, each of these tables has a few terms for each step and tier.
test "a table that only tests or rounds doubles when its steps and its tiers do" (seed: u64) {
  var rng = random.new(seed)
  step = "S + X*a# + {smooth_formula(edit rng, ["X", "b#", "c#", "k"], rng.between(1, 3))}"
  tier = [
    "if U < t# then d# else",
    "if k > t# and U < t# then d# else",
    "if U > t# or U*U < 4 then d# else",
    "d#*floor(U + t#) +",
    "(if k > t# then sign(U - t#) else 0) +",
  ][rng.below(5)].replace("U", smooth_formula(edit rng, ["k", "e#"], rng.below(3)))

  sizes = [40, 80].map(size => {
    tiers = List.filled_by(size, i => tier.replace("#", "{i}"))
    term_count(compounded(size, step, "{tiers.join(" ")} 0"), size)
  })

  expect (step, tier, 10 * sizes[1] < 23 * sizes[0]) == (step, tier, true)
}

test "a table whose tiers have slopes of their own, or test two sums, doubles when they do" {
  tier = each(
    "if s < t# then s + c# else",
    "if s < t# then c#*total else",
    "if s < t#*r then c# else",
    "if s < t# and r < u# then c# else",
    "if k < u# and s < t#*total then c# else",
  )

  part = each("a#*x#", "exp(a#)*x#*b#")
  sizes = [100, 200].map(size => {
    sums = [part, "d#*x#", "x#"].map(
      item => List.filled_by(size, i => item.replace("#", "{i}")).join(" + ")
    )
    tiers = List.filled_by(size, i => tier.replace("#", "{i}")).join(" ")
    term_count("let s = {sums[0]}; let r = {sums[1]}; let total = {sums[2]}; f = {tiers} s", size)
  })

  expect 10 * sizes[1] < 23 * sizes[0]
}

test "tiers that each test three weighted sums grow with the variables plus the tiers" {
  sums = ["p", "q", "r"].map(
    name => "let {name} = {List.filled_by(200, i => "{name}{i}*x{i}").join(" + ")}"
  )
  tiers = List.filled_by(200, i => "if p < t{i} and q < t{i} and r < t{i} then c{i} else")
  expect term_count("{sums.join("; ")}; f = {tiers.join(" ")} 0", 200) < 20_000
}
