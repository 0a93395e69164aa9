// A long formula that has many variables mustn't take n^2 work.

import slopes

const count = 1000

fn terms_per_variable(formula: Str) -> Int {
  variables = List.filled_by(count, i => "x{i}")
  slopes.differentiate(slopes.parse("f = {formula}"), variables).terms().size / count
}

test "a lookup table can have a variable for each of its rows" {
  rows = List.filled_by(count, i => "if t < {i} then x{i} else")
  expect terms_per_variable("{rows.join(" ")} 0") < 200
}
