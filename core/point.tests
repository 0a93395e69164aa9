import ../tests/answers { fractions }
import ../tests/random_models { Generator, templates, written_model }
import ../tests/reference
import ../tests/tables { table_of }

test "a slope that's ruled out names the first of its conditions that fails" (seed: u64) {
  var generator = Generator.new(seed)
  found = table_of("{templates}; {written_model(generator.model(3))}")
  for (x, y) in [("0", "0"), ("0", "1"), ("1", "0"), ("1", "1")] {
    var at = found.exactly_at(fractions(x, y), reference.exact_function)
    for entry in found.entries {
      :may_not_exist(failed) = at.slope_of(entry) else continue
      tests = found.conditions(entry)
      position = tests.find(failed) else panic("it's one of the conditions")
      for earlier in tests[..position] { expect at.holds(earlier) }
      expect not at.holds(failed)
    }
  }
}
