// A model with many variables may be worked out by cases, where much depends on one still part.

import ./answers { exactly, float_point, in_both }
import ./random_models { Formula, Generator, templates, written, written_model }
import ./reference { exact_function }
import ./tables { second_table, table_of }

const many: List<Text> = ["x", "y", "v1", "v2", "v3", "v4", "v5", "v6", "v7"]

// Returns definitions that no output uses, each of which needs to know where the part is still.
fn leaning_on(part: Str) -> Text {
  List.filled_by(20, i => "let {part}{i} = floor({part} + {i}) + x + y").join("; ")
}

test "a slope that's worked out by cases is the same, and holds in the same places" (seed: u64) {
  var generator = Generator.new(seed), lines = List<Text>()
  for name in ["a", "b", "c", "d"] {
    part = Formula.two("*", generator.formula(1), generator.formula(2))
    lines.push("let {name} = {written(part)}; {leaning_on(name)}")
    generator.inputs.push(:named(name, part))
  }

  model = "{templates}; {lines.join("; ")}; {written_model(generator.model(3))}"
  (plain, by_cases) = (table_of(model), table_of(model, many))
  expect by_cases.entries.size == plain.entries.size
  for point in ["-1", "0", "1/2", "1"].flat_map(x => ["-1", "0", "1"].map(y => "x={x} y={y}")) {
    for output in plain.outputs {
      // The other variables come after x and y.
      in_x_and_y = exactly(plain, :slopes, point, output.name, exact_function)
      expect exactly(by_cases, :slopes, point, output.name, exact_function)
        .starts_with("{in_x_and_y}, ")
    }
  }
}

test "in a slope that's worked out by cases, an input in a branch that isn't taken spoils nothing" {
  model = "let s = w*x; {leaning_on("s")}; f = if y > 0 then abs(s) else x"
  found = table_of(model, many)
  var inputs = float_point("x=1 y=-1")
  inputs["w"] = F64.nan()
  var at = found.at(inputs)
  expect at.slope("f", "x") == :value(1.0)
}

test "tiers on a sum of nine variables have slopes inside a tier, and at its edge under a weight of 0" {
  variables = List.filled_by(9, i => "x{i}")
  sum = List.filled_by(9, i => "a{i}*x{i}").join(" + ")
  tiers = List.filled_by(20, i => "if s < {i + 1} then s^2 + {i + 1} else").join(" ")
  found = second_table("let s = {sum}; f = {tiers} 0", variables)
  rest = "a0=0 x0=1 a1=1 {List.filled_by(7, i => "a{i + 2}=1 x{i + 2}=1").join(" ")}"

  // The nine pairs that have x0 come first, and then (x1, x1) and (x1, x2).
  inside = "x1=3/2 {rest}"
  expect in_both(found, :value_and_slopes, inside) == "325/4, 0{", 17".repeat(8)}"
  expect in_both(found, :second_slopes, inside) == "0{", 0".repeat(8)}{", 2".repeat(36)}"

  at_edge = "x1=1 {rest}"
  expect in_both(found, :value_and_slopes, at_edge) == "73, 0{", ruled out".repeat(8)}"
  expect in_both(found, :second_slopes, at_edge) == "0{", ruled out".repeat(44)}"
}
