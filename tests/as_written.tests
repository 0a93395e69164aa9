// Floats work out each part as it's written, and that value settles every side.

import slopes { Fraction, Table }
import ./answers { floats, in_floats }
import ./float_parts { Drawer }
import ./tables { stored, table_of, written_out }

// Returns f's value and its slopes, which have to be the same once the table is stored.
fn fresh_and_stored(formula: Str, variables: [Text], point: Str) -> Text {
  found = table_of("f = {formula}", variables)
  fresh = in_floats(found, :value_and_slopes, point)
  loaded = in_floats(stored(found), :value_and_slopes, point)
  if fresh == loaded { fresh } else { "{fresh}, but once it's stored, {loaded}" }
}

test "a division is a division, and a product goes from left to right" {
  expect fresh_and_stored("x*floor(100*done/total)", ["x", "done"], "x=1 done=29 total=100")
    == "29, 29, ruled out"
  expect fresh_and_stored("rate*floor(days/49)", ["rate", "days"], "rate=3 days=49")
    == "3, 1, ruled out"
}

test "the written value settles a test, a corner and a domain" {
  point = "x=2 pct=35"
  expect fresh_and_stored("if pct/100 <= 0.35 then x else 0", ["x", "pct"], point)
    == "2, 1, ruled out"
  expect fresh_and_stored("abs(pct/100 - 0.35)", ["pct"], point) == "0, ruled out"
  expect fresh_and_stored("sqrt(0.35 - pct/100)", ["pct"], point) == "0, ruled out"
}

test "a number with an exponent is rounded once" {
  (text, number) = each(("2.3e-170", 2.3e-170), ("1.7e308", 1.7e308), ("4.9e-324", 4.9e-324))
  expect fresh_and_stored("sign(x - {text})", ["x"], "x={number}") == "0, ruled out"
}

test "a part that can only be one number is still rounded, if it's made from a variable" {
  part = each(
    "(if x > 0 then 0.1 else 0.1)",
    "(if x == x then 0.1 else x)",
    "max(0.1, -x^2)",
    "0*x + 0.1",
  )
  expect fresh_and_stored("{part} + 0.2", [], "x=1") == "0.30000000000000004"
}

test "a long sum or product is regrouped, but its parts aren't gathered or inverted" {
  point = "x=1 y=0 days=49"
  expect fresh_and_stored("0.1*x + 0.2*x{" + y".repeat(40)}", [], point) == "0.30000000000000004"
  expect fresh_and_stored("floor(days/49{"*x".repeat(40)})", ["days"], point) == "1, ruled out"
  expect fresh_and_stored("days{"/2*x/x*4/2".repeat(40)}", ["days"], point) == "49, 1"
}

test "a part that simplifies has no more corners than it would if it were written that way" {
  (formula, expected) = each(
    ("abs(3*x*x)", "0, 0"),
    ("x + abs(0*x)", "0, 1"),
    ("max(x + x, 2*x)", "0, 2"),
    ("max(sqrt(3*x*x), 1)", "1, 0"),
  )

  expect fresh_and_stored(formula, ["x"], "x=0") == expected
}

test "of two sides that differ only in rounding, the slope is that of the one that wins" {
  sides = each("x*floor(d/49), x*floor(d*(1/49))", "x*floor(d*(1/49)), x*floor(d/49)")
  expect fresh_and_stored("max({sides})", ["x"], "x=3 d=49") == "3, 1"
}

// Each has an edge where the part @ ties with t. With it come its value there, at z = 1, and its
// slopes in z and t.
const edges: List<(Text, Text)> = [
  ("if @ <= t and @ >= t then z else 0", "1, 1, ruled out"),
  ("z*sign(@ - t)", "0, 0, ruled out"),
  ("z*floor(t - @)", "0, 0, ruled out"),
  ("z + abs(@ - t)", "1, 1, ruled out"),
  ("z + sqrt(t - @) + (@ - t)^1.5", "1, 1, ruled out"),
  ("max(@, t) - t + z", "1, 1, ruled out"),
  ("z/(@ - t)", "undefined"),
]

test "a part has the value that plain code gives it, and is on the same side of each edge" (
  seed: u64,
) {
  var drawer = Drawer.new(seed)
  for depth in [1, 1, 2, 2, 2, 3, 3, 4] {
    part = drawer.part(depth)
    point = "x={drawer.x} y={drawer.y} z=1 t={part.value}"
    expect (part.text, fresh_and_stored(part.text, [], point)) == (part.text, "{part.value + 0.0}")
    for (pattern, expected) in edges {
      formula = pattern.replace("@", part.text)
      expect (formula, fresh_and_stored(formula, ["z", "t"], point)) == (formula, expected)
    }
  }
}

test "a part is 0 just where its float is, even if that has underflowed" (seed: u64) {
  var drawer = Drawer.new(seed)
  for round in 0..60 {
    part = drawer.part(1 + round % 3)
    found = table_of("let u = {part.text}; f = if u == 0 then 1 else 2; g = ln(u)")
    var at = found.at(floats(drawer.x, drawer.y))
    expect (part.text, at.value("f")) == (part.text, if part.value == 0.0 { 1.0 } else { 2.0 })
    expect (part.text, at.value("g") is none) == (part.text, part.value <= 0.0)
  }
}

fn last_argument(_name: Str, arguments: [F64]) -> F64? { arguments.last() }

test "a template's parts are worked out as they're written too" (seed: u64) {
  var drawer = Drawer.new(seed)
  part = drawer.part(3)
  model = """
    function g(x, y, t, z) \{
      defined where {part.text} <= t
      smooth where {part.text} >= t
      slope z = 1 + sign({part.text} - t)
    }
    f = g(x, y, t, z)
    """

  inputs =
    Map<Text, F64>.of_pairs([("x", drawer.x), ("y", drawer.y), ("z", 1.0), ("t", part.value)])
  var at = slopes.differentiate(slopes.parse(model), ["z"]).at(inputs, last_argument)
  expect (part.text, at.slope("f", "z")) == (part.text, :value(1.0))
}

// An `if` that can only give 0.1 is shown as 0.1*1, which is exact when it's read back.
fn has_settled_choice(found: Table) -> Bool {
  terms = found.terms()
  terms.any(term => term is :binary(:multiply, _, b) and terms[b] == :number(Fraction.whole(1)))
}

test "an output that's shown is read back with the same float" (seed: u64) {
  var drawer = Drawer.new(seed)
  for depth in [1, 2, 2, 3] {
    part = drawer.part(depth)
    found = table_of("f = {part.text}")
    if has_settled_choice(found) { continue }

    shown = written_out(found.show(found.outputs[0].value))
    var at = table_of("f = {shown}").at(floats(drawer.x, drawer.y))
    expect (part.text, shown, at.value("f")) == (part.text, shown, part.value)
  }
}

test "a sum whose brackets keep it from being regrouped is read back with the same float" {
  found = table_of("f = (x{" + y".repeat(20)}){" + y".repeat(20)}")
  var at = table_of("f = {written_out(found.show(found.outputs[0].value))}").at(floats(1e16, 1.0))
  expect at.value("f") == 1e16
}
