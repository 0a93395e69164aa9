// Floats work out each part as it's written, and that value settles every side.

import json
import slopes { Table }
import ./float_parts { Drawer }
import ./helpers { answers_at, floats, table_of, written_out }

// Returns f's value and its slopes, which have to be the same once the table is stored.
fn answers(formula: Str, variables: [Text], inputs: List<(Text, F64)>) -> Text {
  found = slopes.differentiate(slopes.parse("f = {formula}"), variables)
  fresh = answers_at(found, "f", Map.of_pairs(inputs))
  stored = answers_at(json.decode<Table>(json.encode(found)), "f", Map.of_pairs(inputs))
  if fresh == stored { fresh } else { "{fresh}, but once it's stored, {stored}" }
}

test "a division is a division, and a product goes from left to right" {
  expect answers(
    "x*floor(100*done/total)",
    ["x", "done"],
    [("x", 1.0), ("done", 29.0), ("total", 100.0)],
  ) == "29, 29, ruled out"
  expect answers("rate*floor(days/49)", ["rate", "days"], [("rate", 3.0), ("days", 49.0)])
    == "3, 1, ruled out"
}

test "the written value settles a test, a corner and a domain" {
  inputs: List<(Text, F64)> = [("x", 2.0), ("pct", 35.0)]
  expect answers("if pct/100 <= 0.35 then x else 0", ["x", "pct"], inputs) == "2, 1, ruled out"
  expect answers("abs(pct/100 - 0.35)", ["pct"], inputs) == "0, ruled out"
  expect answers("sqrt(0.35 - pct/100)", ["pct"], inputs) == "0, ruled out"
}

// Each has an edge where the part @ ties with t. With it come its value there, at z = 1, and its
// slopes in z and t.
const edges: List<(Text, Text)> = [
  ("if @ <= t and @ >= t then z else 0", "1, 1, ruled out"),
  ("z*sign(@ - t)", "0, 0, ruled out"),
  ("z*floor(t - @)", "0, 0, ruled out"),
  ("z + abs(@ - t)", "1, 1, ruled out"),
  ("z + sqrt(t - @) + (@ - t)^1.5", "1, 1, ruled out"),
  ("max(@, t) - t + z", "1, 1, ruled out"),
  ("z/(@ - t)", "undefined"),
]

test "a part has the value that plain code gives it, and is on the same side of each edge" (
  seed: u64,
) {
  var drawer = Drawer.new(seed)
  for depth in [1, 1, 2, 2, 2, 3, 3, 4] {
    part = drawer.part(depth)
    inputs: List<(Text, F64)> = [("x", drawer.x), ("y", drawer.y), ("z", 1.0), ("t", part.value)]
    expect (part.text, answers(part.text, [], inputs)) == (part.text, "{part.value + 0.0}")
    for (pattern, expected) in edges {
      formula = pattern.replace("@", part.text)
      expect (formula, answers(formula, ["z", "t"], inputs)) == (formula, expected)
    }
  }
}

test "a part is 0 just where its float is, even if that has underflowed" (seed: u64) {
  var drawer = Drawer.new(seed)
  for round in 0..60 {
    part = drawer.part(1 + round % 3)
    found = table_of("let u = {part.text}; f = if u == 0 then 1 else 2; g = ln(u)")
    var at = found.at(floats(drawer.x, drawer.y))
    expect (part.text, at.value("f")) == (part.text, if part.value == 0.0 { 1.0 } else { 2.0 })
    expect (part.text, at.value("g") is none) == (part.text, part.value <= 0.0)
  }
}

fn last_argument(_name: Str, arguments: [F64]) -> F64? { arguments.last() }

test "a template's parts are worked out as they're written too" (seed: u64) {
  var drawer = Drawer.new(seed)
  part = drawer.part(3)
  model = """
    function g(x, y, t, z) \{
      defined where {part.text} <= t
      smooth where {part.text} >= t
      slope z = 1 + sign({part.text} - t)
    }
    f = g(x, y, t, z)
    """

  inputs =
    Map<Text, F64>.of_pairs([("x", drawer.x), ("y", drawer.y), ("z", 1.0), ("t", part.value)])
  var at = slopes.differentiate(slopes.parse(model), ["z"]).at(inputs, last_argument)
  expect (part.text, at.slope("f", "z")) == (part.text, :value(1.0))
}

test "an output that's shown is read back with the same float" (seed: u64) {
  var drawer = Drawer.new(seed)
  for depth in [1, 2, 2, 3] {
    part = drawer.part(depth)
    found = table_of("f = {part.text}")
    shown = written_out(found.show(found.outputs[0].value))
    var at = table_of("f = {shown}").at(floats(drawer.x, drawer.y))
    expect (part.text, shown, at.value("f")) == (part.text, shown, part.value)
  }
}
