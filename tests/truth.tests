// Compares the tables of random models with the definition of a derivative.

import slopes { Fraction, Table }
import ./helpers { fraction, fractions, table_of }
import ./random_models { Formula, Generator, templates, written, written_model }
import ./reference { Place }

const coordinates: List<Text> = ["-1", "0", "1/2", "1", "2"]

// With exact numbers, a step can be so small that a quotient is within a hair of the true slope.
const step = fraction("1/1{"0".repeat(60)}")
const tolerance = fraction("1/1{"0".repeat(30)}")

fn is_slope_from_side(formula: Formula, place: Place, by: Fraction, slope: Fraction) -> Bool {
  before = reference.evaluate(place, formula) else return false
  after = reference.evaluate(place.moved(by), formula) else return false
  quotient = after.value.minus(before.value).over(by) else panic("the step isn't 0")
  quotient.minus(slope).abs().compare(tolerance) < 0
}

// Returns what's wrong with an output's value or its slope, at one place.
fn fault_at(found: Table, output: Str, formula: Formula, place: Place) -> Text? {
  inputs = Map<Text, Fraction>.of_pairs([("x", place.x), ("y", place.y)])
  var at = found.exactly_at(inputs, reference.user_function)
  expected = reference.evaluate(place, formula)
  if at.value(output) != expected?.value { return "the value is wrong" }

  match at.slope(output, place.moving) {
    :undefined => if expected is not none { return "it's called undefined" }
    :may_not_exist(_) => match expected?.course {
      some(:corner | :jump) => {}
      some(:still) => return "it's ruled out, though it's still"
      some(:smooth) => return "it's ruled out, away from any edge that it follows"
      none => return "it isn't called undefined"
    }
    :value(slope) => for by in [step, step.negated()] {
      if not is_slope_from_side(formula, place, by, slope) { return "{slope} isn't the slope" }
    }
  }

  none
}

fn fault(found: Table, output: Str, formula: Formula, moving: Str) -> Text? {
  if (found.entry(output, moving) is not none) != reference.mentions(formula, moving) {
    return "the entry should be there exactly if the variable is"
  }

  for x in coordinates {
    for y in coordinates {
      place = Place { x: fraction(x), y: fraction(y), moving }
      if fault_at(found, output, formula, place) is some(why) { return "at {x}, {y}, {why}" }
    }
  }

  none
}

test "a slope is right where its conditions hold, and they fail only at an edge" (seed: u64) {
  var generator = Generator.new(seed)
  for depth in [1, 2, 2, 3, 3, 4] {
    model = generator.model(depth)
    text = written_model(model)
    found = table_of("{templates}; {text}")
    for output in model.filter(statement => statement.is_output) {
      for moving in ["x", "y"] {
        why = fault(found, output.name, output.formula, moving)
        expect (why.map(it => "{text}: d{output.name}/d{moving}: {it}") else "") == ""
      }
    }
  }
}

// Each of these is applied to a part u. Most have no exact value, or no slope, at some small
// number.
const applied: List<Text> = [
  "sqrt(u)",
  "u^1.5",
  "u^0.5",
  "2^u",
  "u^u",
  "u^y",
  "1/u",
  "exp(u)",
  "ln(u)",
  "sin(u)",
  "cos(u)",
  "atan(u)",
  "tanh(u)",
  "abs(sin(u))",
  "floor(u)",
  "sign(u)",
  "u*exp(y)",
  "min(u, y)",
  "max(exp(u), 2)",
  "min(exp(u), cos(u))",
  "(if u == y then 1 else 2)",
  "size(u)",
  "parallel(u, y)",
]

test "whatever is applied to a still part adds nothing, and rules nothing out" (seed: u64) {
  var generator = Generator.new(seed)
  part = generator.formula(3)
  outputs = List.filled_by(applied.size, row => "f{row} = x + {applied[row]}")
  found = table_of("""
    {templates}
    let u = {written(part)}
    {outputs.join("; ")}
    """)

  for x in coordinates {
    for y in coordinates {
      place = Place { x: fraction(x), y: fraction(y), moving: "x" }
      if reference.evaluate(place, part)?.course != :still { continue }

      var at = found.exactly_at(fractions(x, y), reference.user_function)
      for row, outer in applied {
        slope = at.slope("f{row}", "x")
        if slope is :undefined { continue }
        expect (outer, x, y, slope) == (outer, x, y, :value(Fraction.whole(1)))
      }
    }
  }
}

// coefficient * x^x_power * y^y_power
data Monomial { top: i32, bottom: Bottom, x_power: Degree, y_power: Degree }
type Bottom = u32 where it > 0
type Degree = Int where 0 <= it <= 6
type Polynomial = List<Monomial> where it.size <= 6

fn polynomial_text(terms: [Monomial]) -> Text {
  var text = "0"
  for m in terms {
    text.add(" + {m.top}/{m.bottom}*x^{m.x_power}*y^{m.y_power}")
  }

  text
}

test "the slope of a product of polynomials is exact everywhere" (
  p: Polynomial,
  q: Polynomial,
  x_sevenths: i8,
  y_thirds: i8,
) {
  x = fraction("{x_sevenths}/7")
  y = fraction("{y_thirds}/3")

  // The reference multiplies the product out, and lowers each power of x.
  var expected = Fraction.whole(0)
  for a in p {
    for b in q {
      degree = a.x_power + b.x_power
      var term = fraction("{a.top}/{a.bottom}").times(fraction("{b.top}/{b.bottom}"))
      for _ in 1..degree { term = term.times(x) }
      for _ in 0..a.y_power + b.y_power { term = term.times(y) }
      expected = expected.plus(term.times(Fraction.whole(degree)))
    }
  }

  found = table_of("f = ({polynomial_text(p)}) * ({polynomial_text(q)})")
  var at = found.exactly_at(fractions("{x}", "{y}"))
  expect at.slope("f", "x") == :value(expected)
  expect found.entries.all(entry => found.conditions(entry).is_empty())
}
