import json
import slopes { Fraction, Slope, Table }

pub fn table_of(model: Str) -> Table { slopes.differentiate(slopes.parse(model), ["x", "y"]) }

// Returns the slope of a formula in x, and its condition if it has one. Any more statements can
// follow the formula.
pub fn by_x(formula: Str) -> Text {
  found = table_of("f = {formula}")
  entry = found.entry("f", "x") else return "no entry"
  slope = found.show(entry.formula)
  if found.conditions(entry).is_empty() { return slope }
  "{slope} where {found.show(entry.condition)}"
}

pub fn fraction(text: Str) -> Fraction { Fraction.read(text) else panic("it's a fraction") }

pub fn floats(x: F64, y: F64) -> Map<Text, F64> { Map.of_pairs([("x", x), ("y", y)]) }

pub fn fractions(x: Str, y: Str) -> Map<Text, Fraction> {
  Map.of_pairs([("x", fraction(x)), ("y", fraction(y))])
}

// Returns an output's value and then its slopes, in floats.
pub fn answers_at(found: Table, output: Str, inputs: Map<Text, F64>) -> Text {
  var at = found.at(inputs)
  var answers: List<Text> = ["{(at.value(output) else return "undefined") + 0.0}"]
  for variable in found.variables {
    answers.push(
      if at.slope(output, variable) is :value(slope) { "{slope + 0.0}" } else { "ruled out" }
    )
  }

  answers.join(", ")
}

// Puts the definitions of $1, $2 and so on in their places.
pub fn written_out(shown: Str) -> Text {
  (formula, definitions) = shown.cut_text(", with ")
  var text: Text = formula
  for definition in reverse (definitions else "").split_text("; ").list() {
    (name, meaning) = definition.cut_text(" = ")
    text = text.replace(name, "({meaning else continue})")
  }

  text
}

// Returns a table with second slopes for every output, which has been stored and read back.
pub fn second_table(model: Str, variables: [Text] = ["x", "y"]) -> Table {
  parsed = slopes.parse(model)
  names = parsed.definitions.filter(each => each.is_output).map(each => each.name)
  built = slopes.differentiate(parsed, variables, second_slopes: names)
  loaded = json.decode<Table>(json.encode(built))
  if loaded.terms() != built.terms() or loaded.second_entries != built.second_entries {
    panic("storing changed the table")
  }

  loaded
}

// Lists the second entries, as in "f:xy".
pub fn second_cells(found: Table) -> Text {
  names = found.variables
  found.second_entries
    .map(entry => "{found.outputs[entry.row].name}:{names[entry.earlier]}{names[entry.later]}")
    .join(" ")
}

// Returns an output's exact second slopes for every pair, in the order that entries have. The
// inputs are in the order of `inputs()`.
pub fn exact_seconds(
  found: Table,
  output: Str,
  inputs: [Text],
  take functions: fn(Str, [Fraction]) -> Fraction? = no_functions,
) -> Text {
  var values = Map<Text, Fraction>(), answers = List<Text>()
  for position, name in found.inputs() { values[name] = fraction(inputs[position]) }

  var at = found.exactly_at(values, functions)
  for column, first in found.variables {
    for second in found.variables[column..] {
      slope = at.second_slope(output, first, second)
      if at.second_slope(output, second, first) != slope { panic("the order matters") }
      answers.push(match slope {
        :value(number) => "{number}"
        :undefined => "undefined"
        :may_not_exist(test) => "needs {found.show(test)}"
      })
    }
  }

  answers.join(", ")
}

// Reads a point such as "x=1 w=2/3".
pub fn exact_point(text: Str) -> Map<Text, Fraction> {
  var inputs = Map<Text, Fraction>()
  for word in text.words() {
    (name, value) = word.cut('=')
    inputs[name] = fraction(value else panic("each name has a value"))
  }

  inputs
}

pub fn float_point(text: Str) -> Map<Text, F64> {
  var inputs = Map<Text, F64>()
  for name, value in exact_point(text) { inputs[name] = value.to_float() else panic("it's small") }
  inputs
}

// Returns f's exact slope in x and its second slope, from a stored table. Floats have to agree.
// Each of the user's functions just gives back its first argument.
pub fn in_x(model: Str, point: Str) -> Text {
  found = second_table(model, ["x"])
  var exact = found.exactly_at(exact_point(point), exact_identity)
  var rounded = found.at(float_point(point), identity)
  first = agreed(exact.slope("f", "x"), rounded.slope("f", "x"))
  "{first}, {agreed(exact.second_slope("f", "x", "x"), rounded.second_slope("f", "x", "x"))}"
}

fn identity(_name: Str, arguments: [F64]) -> F64? { arguments[0] }
fn exact_identity(_name: Str, arguments: [Fraction]) -> Fraction? { arguments[0] }

fn agreed(exact: Slope<Fraction>, rounded: Slope<F64>) -> Text {
  match (exact, rounded) {
    (:value(a), :value(b)) if a.to_float() is some(near) and near.is_near(b, 1e-12) => "{a}"
    (:undefined, :undefined) => "undefined"
    (:may_not_exist(_), :may_not_exist(_)) => "ruled out"
    else => panic("floats and fractions disagree")
  }
}

fn no_functions(_name: Str, _arguments: [Fraction]) -> Fraction? { none }
