// A model with many variables may be worked out by cases, where much depends on one still part.

import slopes { Fraction, Slope, Table }
import ./helpers { float_point, fractions, table_of }
import ./random_models { Formula, Generator, templates, written, written_model }
import ./reference

const many: List<Text> = ["x", "y", "v1", "v2", "v3", "v4", "v5", "v6", "v7"]

// Returns definitions that no output uses, each of which needs to know where the part is still.
fn leaning_on(part: Str) -> Text {
  List.filled_by(20, i => "let {part}{i} = floor({part} + {i}) + x + y").join("; ")
}

fn answers(found: Table, x: Str, y: Str) -> List<Fraction?> {
  var at = found.exactly_at(fractions(x, y), reference.exact_function)
  found.entries.map(entry => {
    slope: Slope<Fraction> = at.slope_of(entry)
    if slope is :value(number) { some(number) } else { none }
  })
}

test "a slope that's worked out by cases is the same, and holds in the same places" (seed: u64) {
  var generator = Generator.new(seed), lines = List<Text>()
  for name in ["a", "b", "c", "d"] {
    part = Formula.two("*", generator.formula(1), generator.formula(2))
    lines.push("let {name} = {written(part)}; {leaning_on(name)}")
    generator.inputs.push(:named(name, part))
  }

  model = "{templates}; {lines.join("; ")}; {written_model(generator.model(3))}"
  (plain, by_cases) = (table_of(model), slopes.differentiate(slopes.parse(model), many))
  for x in ["-1", "0", "1/2", "1"] {
    for y in ["-1", "0", "1"] { expect answers(by_cases, x, y) == answers(plain, x, y) }
  }
}

test "an input in a branch that isn't taken still spoils nothing" {
  model = "let s = w*x; {leaning_on("s")}; f = if y > 0 then abs(s) else x"
  found = slopes.differentiate(slopes.parse(model), many)
  var inputs = float_point("x=1 y=-1")
  inputs["w"] = F64.nan()
  var at = found.at(inputs)
  expect at.slope("f", "x") == :value(1.0)
}
