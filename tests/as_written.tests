// Floats work out each part as it's written, and that value settles every side.

import json
import slopes { Table }
import ./helpers { answers_at }

// Returns f's value and its slopes, which have to be the same once the table is stored.
fn answers(formula: Str, variables: [Text], inputs: List<(Text, F64)>) -> Text {
  found = slopes.differentiate(slopes.parse("f = {formula}"), variables)
  fresh = answers_at(found, "f", Map.of_pairs(inputs))
  stored = answers_at(json.decode<Table>(json.encode(found)), "f", Map.of_pairs(inputs))
  if fresh == stored { fresh } else { "{fresh}, but once it's stored, {stored}" }
}

test "a division is a division, and a product goes from left to right" {
  expect answers(
    "x*floor(100*done/total)",
    ["x", "done"],
    [("x", 1.0), ("done", 29.0), ("total", 100.0)],
  ) == "29, 29, ruled out"
  expect answers("rate*floor(days/49)", ["rate", "days"], [("rate", 3.0), ("days", 49.0)])
    == "3, 1, ruled out"
}

test "the written value settles a test, a corner and a domain" {
  inputs: List<(Text, F64)> = [("x", 2.0), ("pct", 35.0)]
  expect answers("if pct/100 <= 0.35 then x else 0", ["x", "pct"], inputs) == "2, 1, ruled out"
  expect answers("abs(pct/100 - 0.35)", ["pct"], inputs) == "0, ruled out"
  expect answers("sqrt(0.35 - pct/100)", ["pct"], inputs) == "0, ruled out"
}
