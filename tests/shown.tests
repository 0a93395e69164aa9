// A formula that's shown has to mean what the table's term does.

import slopes { Fraction }
import ./helpers { fractions, table_of }
import ./random_models { Generator, templates, written }
import ./reference

// Puts the definitions of $1, $2 and so on in their places.
fn written_out(shown: Str) -> Text {
  (formula, definitions) = shown.cut_text(", with ")
  var text: Text = formula
  for definition in reverse (definitions else "").split_text("; ").list() {
    (name, meaning) = definition.cut_text(" = ")
    text = text.replace(name, "({meaning else continue})")
  }

  text
}

test "a formula and its condition are read back with the same values" (seed: u64) {
  var generator = Generator.new(seed)
  formula = written(generator.formula(3))
  found = table_of("{templates}; f = x/3 - {formula}")
  entry = found.entry("f", "x") else panic("f mentions x")
  condition = match found.show(entry.condition) {
    "true" => "0 == 0"
    "false" => "0 != 0"
    shown => written_out(shown)
  }

  reread = slopes.differentiate(
    slopes.parse("slope = if {condition} then {written_out(found.show(entry.formula))} else 1/0"),
    [],
  )

  for x in ["-2", "0", "1/3", "1"] {
    for y in ["-1", "0", "2/7"] {
      var at = found.exactly_at(fractions(x, y), reference.exact_function)
      var again = reread.exactly_at(fractions(x, y), reference.exact_function)
      expected: Fraction? = if at.slope_of(entry) is :value(slope) { slope } else { none }
      expect again.value("slope") == expected
    }
  }
}
