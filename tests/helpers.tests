import slopes { Fraction, Table }

pub fn table_of(model: Str) -> Table { slopes.differentiate(slopes.parse(model), ["x", "y"]) }

// Returns the slope of a formula in x, and its condition if it has one. Any more statements can
// follow the formula.
pub fn by_x(formula: Str) -> Text {
  found = table_of("f = {formula}")
  entry = found.entry("f", "x") else return "no entry"
  slope = found.show(entry.formula)
  if found.conditions(entry).is_empty() { return slope }
  "{slope} where {found.show(entry.condition)}"
}

pub fn fraction(text: Str) -> Fraction { Fraction.read(text) else panic("it's a fraction") }

pub fn floats(x: F64, y: F64) -> Map<Text, F64> { Map.of_pairs([("x", x), ("y", y)]) }

pub fn fractions(x: Str, y: Str) -> Map<Text, Fraction> {
  Map.of_pairs([("x", fraction(x)), ("y", fraction(y))])
}

// Returns an output's value and then its slopes, in floats.
pub fn answers_at(found: Table, output: Str, inputs: Map<Text, F64>) -> Text {
  var at = found.at(inputs)
  var answers: List<Text> = ["{(at.value(output) else return "undefined") + 0.0}"]
  for variable in found.variables {
    answers.push(
      if at.slope(output, variable) is :value(slope) { "{slope + 0.0}" } else { "ruled out" }
    )
  }

  answers.join(", ")
}

// Puts the definitions of $1, $2 and so on in their places.
pub fn written_out(shown: Str) -> Text {
  (formula, definitions) = shown.cut_text(", with ")
  var text: Text = formula
  for definition in reverse (definitions else "").split_text("; ").list() {
    (name, meaning) = definition.cut_text(" = ")
    text = text.replace(name, "({meaning else continue})")
  }

  text
}
