// A formula that's shown has to mean what the table's term does.

import slopes { Fraction, Table }
import ../core/point
import ./answers { fraction, fractions }
import ./random_models { Generator, templates, written }
import ./real { Real }
import ./reference
import ./tables { table_of, written_out }

// Returns a table whose one output is f's shown slope in x, where its shown condition holds.
fn read_back(found: Table) -> Table {
  entry = found.entry("f", "x") else panic("f mentions x")
  condition = match found.show(entry.condition) {
    "true" => "0 == 0"
    "false" => "0 != 0"
    shown => written_out(shown)
  }

  slopes.differentiate(
    slopes.parse("slope = if {condition} then {written_out(found.show(entry.formula))} else 1/0"),
    [],
  )
}

test "a formula and its condition are read back with the same values" (seed: u64) {
  var generator = Generator.new(seed)
  found = table_of("{templates}; f = x/3 - {written(generator.formula(3))}")
  reread = read_back(found)
  for x in ["-2", "0", "1/3", "1"] {
    for y in ["-1", "0", "2/7"] {
      var at = found.exactly_at(fractions(x, y), reference.exact_function)
      var again = reread.exactly_at(fractions(x, y), reference.exact_function)
      expected: Fraction? = if at.slope("f", "x") is :value(slope) { slope } else { none }
      expect again.value("slope") == expected
    }
  }
}

test "a formula with roots, powers and transcendental functions is read back with the same values" (
  seed: u64,
) {
  var generator = Generator.new(seed, is_rational: false)
  found = table_of("{templates}; f = x/3 - {written(generator.formula(3))}")
  reread = read_back(found)
  for (x, y) in [("-2", "2/7"), ("0", "-1"), ("1/3", "2/7"), ("1", "0")] {
    inputs = Map<Text, Real>.of_pairs([("x", :exact(fraction(x))), ("y", :exact(fraction(y)))])
    var at = point.new(found, inputs, reference.user_function, max_bits: 0)
    var again = point.new(reread, inputs, reference.user_function, max_bits: 0)

    // This is a number that's out of the reference's range.
    answer = at.slope("f", "x") catch slopes.EvaluationError.too_large(_) { continue }
    if answer is :value(slope) {
      expect again.value("slope")?.compare(slope) == 0
    } else {
      expect again.value("slope") is none
    }
  }
}

test "up to ten structural zeros are listed, and more are counted" {
  variables = ["x"] + List.filled_by(11, i => "y{i + 1}")
  expect "{table_of("f = x", variables[..11])}".ends_with(
    "structural zeros: y1, y2, y3, y4, y5, y6, y7, y8, y9, y10"
  )
  expect "{table_of("f = x", variables)}".ends_with("structural zeros: 11 variables")
}
