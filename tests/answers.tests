// Turns what a table says at a point into text that a test can compare, such as "3/2, ruled out".
//
// A point is written as in "x=1 w=2/3".

import slopes { Fraction, Point, Slope, Table }
import ../core/scalar { Scalar }
import ./tables { second_table }

// What's asked of an output. Slopes come in the order of the table's variables, and second slopes
// in the order that entries have, for every pair.
pub table Asked        | has_value: Bool | has_slopes: Bool | has_second_slopes: Bool {
  slopes               | false           | true             | false
  value_and_slopes     | true            | true             | false
  all_slopes           | false           | true             | true
  second_slopes        | false           | false            | true
  // In place of "ruled out", this names the test that fails, as in "needs x != 0".
  second_slopes_or_why | false           | false            | true
}

pub fn exactly(
  found: Table,
  asked: Asked,
  point: Str,
  output: Str = "f",
  take functions: fn(Str, [Fraction]) -> Fraction? = no_functions,
) -> Text {
  answers = ask(found, found.exactly_at(exact_point(point), functions), asked, output)
  worded(found, asked, answers, number => "{number}")
}

pub fn in_floats(found: Table, asked: Asked, point: Str, output: Str = "f") -> Text {
  answers = ask(found, found.at(float_point(point)), asked, output)

  // Adding 0 drops the sign of a negative zero.
  worded(found, asked, answers, number => "{number + 0.0}")
}

// Returns f's exact answers, which floats have to agree with. Each of the user's functions just
// gives back its first argument.
pub fn in_both(found: Table, asked: Asked, point: Str) -> Text {
  exact = ask(found, found.exactly_at(exact_point(point), first_argument), asked, "f")
  rounded = ask(found, found.at(float_point(point), first_argument), asked, "f")
  if exact.size != rounded.size { panic("only one of floats and fractions has a value") }
  for position, answer in exact {
    if not is_close(answer, rounded[position]) { panic("floats and fractions disagree") }
  }

  worded(found, asked, exact, number => "{number}")
}

// If the value is asked for and is undefined, that's the only answer.
fn ask<N: Scalar + Equal>(
  found: Table,
  take at: Point<N>,
  asked: Asked,
  output: Str,
) -> List<Slope<N>> {
  var answers = List<Slope<N>>()
  if asked.has_value {
    answers.push(:value(at.value(output) else return [:undefined]))
  }

  if asked.has_slopes {
    for variable in found.variables { answers.push(at.slope(output, variable)) }
  }

  if not asked.has_second_slopes { return answers }
  for column, first in found.variables {
    for second in found.variables[column..] {
      slope = at.second_slope(output, first, second)
      if at.second_slope(output, second, first) != slope { panic("the order matters") }
      answers.push(slope)
    }
  }

  answers
}

fn worded<N: Owned>(found: Table, asked: Asked, answers: [Slope<N>], show: fn(N) -> Text) -> Text {
  words = answers.map(answer => match answer {
    :value(number) => show(number)
    :undefined => "undefined"
    :may_not_exist(test) if asked is :second_slopes_or_why => "needs {found.show(test)}"
    :may_not_exist(_) => "ruled out"
  })

  words.join(", ")
}

fn is_close(exact: Slope<Fraction>, rounded: Slope<F64>) -> Bool {
  match (exact, rounded) {
    (:value(a), :value(b)) => a.to_float() is some(near) and near.is_near(b, 1e-12)
    (:undefined, :undefined) | (:may_not_exist(_), :may_not_exist(_)) => true
    else => false
  }
}

pub fn fraction(text: Str) -> Fraction { Fraction.read(text) else panic("it's a fraction") }

pub fn floats(x: F64, y: F64) -> Map<Text, F64> { Map.of_pairs([("x", x), ("y", y)]) }

pub fn fractions(x: Str, y: Str) -> Map<Text, Fraction> {
  Map.of_pairs([("x", fraction(x)), ("y", fraction(y))])
}

pub fn exact_point(text: Str) -> Map<Text, Fraction> { read_point(text, value => fraction(value)) }

pub fn float_point(text: Str) -> Map<Text, F64> {
  read_point(
    text,
    value => value.to_float() else fraction(value).to_float() else panic("it's small"),
  )
}

fn read_point<N: Owned>(text: Str, read_number: fn(Str) -> N) -> Map<Text, N> {
  var inputs = Map<Text, N>()
  for word in text.words() {
    (name, value) = word.cut('=')
    inputs[name] = read_number(value else panic("each name has a value"))
  }

  inputs
}

// These stand for the user's functions, where a test doesn't depend on what they are.
pub fn any_value(_name: Str, _arguments: [F64]) -> F64? { 1.0 }
fn first_argument<N: Owned + Copy>(_name: Str, arguments: [N]) -> N? { arguments[0] }
fn no_functions(_name: Str, _arguments: [Fraction]) -> Fraction? { none }

test "a table's answers are worded in the order of its variables and their pairs" {
  found = second_table("f = x^3*y + abs(y); g = ln(y)")
  expect in_both(found, :value_and_slopes, "x=1/2 y=0") == "0, 0, ruled out"
  expect in_floats(found, :all_slopes, "x=1/2 y=1") == "0.75, 1.125, 3, 0.75, 0"
  expect exactly(found, :second_slopes_or_why, "x=1 y=0") == "0, needs y != 0, needs y != 0"
  expect exactly(found, :slopes, "x=1 y=0", "g") == "undefined, undefined"
  expect exactly(found, :value_and_slopes, "x=1 y=0", "g") == "undefined"
}

test "a float that's written into a point is read back to the last bit" (x: F64) {
  if x.is_finite() { expect float_point("x={x}").get("x") == x }
}
