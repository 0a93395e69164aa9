// Compares the tables of random models with the definition of a derivative.

import slopes { Fraction, Slope, Table }
import ../core/point
import ./answers { exactly, fraction, fractions }
import ./random_models { Formula, Generator, Statement, templates, written, written_model }
import ./real { OutOfRange, Real }
import ./reference { Place }
import ./tables { table_of }

const coordinates: List<Text> = ["-1", "0", "1/2", "1", "2"]

// With so many digits, a step can be so small that a quotient is within a hair of the true slope.
const step = Real.exact(fraction("1/1{"0".repeat(60)}"))
const tolerance = Real.exact(fraction("1/1{"0".repeat(30)}"))

// What a table says at a place.
data Answer { value: Real?, slope: Slope<Real> }

fn exact_answer(found: Table, output: Str, x: Str, y: Str, moving: Str) -> Answer {
  var at = found.exactly_at(fractions(x, y), reference.exact_function)
  slope: Slope<Real> = match at.slope(output, moving) {
    :value(slope) => :value(:exact(slope))
    :undefined => :undefined
    :may_not_exist(test) => :may_not_exist(test)
  }

  Answer { value: at.value(output).map(value => Real.exact(value)), slope }
}

fn precise_answer(found: Table, output: Str, place: Place) -> Answer {
  inputs = Map<Text, Real>.of_pairs([("x", place.x), ("y", place.y)])
  var at = point.new(found, inputs, reference.user_function, max_bits: 0)
  Answer { value: at.value(output), slope: at.slope(output, place.moving) }
}

fn place_at(x: Str, y: Str, moving: Str) -> Place {
  Place { x: :exact(fraction(x)), y: :exact(fraction(y)), moving }
}

fn is_slope_from_side(formula: Formula, place: Place, value: Real, by: Real, slope: Real) -> Bool {
  after = reference.evaluate(place.moved(by), formula) else return false
  quotient = after.value.minus(value).over(by) else panic("the step isn't 0")
  quotient.minus(slope).abs().compare(tolerance) < 0
}

// Returns what's wrong with a table's answer.
fn fault_in(answer: Answer, formula: Formula, place: Place) -> Text? {
  expected = reference.evaluate(place, formula) else {
    return if answer.value is none and answer.slope is :undefined { none } else { "it's undefined" }
  }

  if answer.value?.compare(expected.value) != 0 { return "the value is wrong" }
  match answer.slope {
    :undefined => return "it's called undefined"
    :may_not_exist(_) => match expected.course {
      :corner | :jump => {}
      :still => return "it's ruled out, though it's still"
      :smooth => return "it's ruled out, away from any edge that it follows"
    }
    :value(slope) => for by in [step, step.negated()] {
      if not is_slope_from_side(formula, place, expected.value, by, slope) {
        return "{slope.to_float() else F64.infinity()} isn't the slope"
      }
    }
  }

  none
}

// Returns the first fault in the table of a model, or "" if there's none.
fn fault(model: [Statement], is_rational: Bool) -> Text {
  text = written_model(model)
  found = table_of("{templates}; {text}")
  for output in model.filter(statement => statement.is_output) {
    for moving in ["x", "y"] {
      title = "{text}: d{output.name}/d{moving}"
      if (found.entry(output.name, moving) is not none)
          != reference.mentions(output.formula, moving) {
        return "{title} should have an entry exactly if the variable is mentioned"
      }

      for x in coordinates {
        for y in coordinates {
          place = place_at(x, y, moving)
          why = if is_rational {
            fault_in(exact_answer(found, output.name, x, y, moving), output.formula, place)
          } else {
            precise_fault(found, output, place)
          }

          if why is some(reason) { return "{title} at {x}, {y}: {reason}" }
        }
      }
    }
  }

  ""
}

// Leaves out a place at which a number is too large for the reference.
fn precise_fault(found: Table, output: Statement, place: Place) -> Text? {
  _ = reference.evaluate(place, output.formula) catch OutOfRange {} { return none }
  answer = precise_answer(found, output.name, place) catch e {
    return if e is :too_large(_) { none } else { "{e}" }
  }

  fault_in(answer, output.formula, place)
}

test "a slope is right where its conditions hold, and they fail only at an edge" (seed: u64) {
  var generator = Generator.new(seed)
  for depth in [1, 2, 2, 3, 3, 4] {
    expect fault(generator.model(depth), is_rational: true) == ""
  }
}

test "slopes are right with roots, powers and transcendental functions" (seed: u64) {
  var generator = Generator.new(seed, is_rational: false)
  for depth in [1, 2, 3] {
    expect fault(generator.model(depth), is_rational: false) == ""
  }
}

test "a power's slopes are right, whether its operands are still, smooth, at a corner or at a jump" {
  (x, y) = (Formula.variable("x"), Formula.variable("y"))
  operands: List<Formula> = [
    :number(0),
    x,
    y,
    :two("+", x, y),
    :one("abs", x),
    :one("floor", y),
    :extreme("max", [x, :number(0)]),
  ]
  formula = Formula.two("^", operands[each(0..7)], operands[each(0..7)])
  expect fault([Statement { name: "f", formula, is_output: true }], is_rational: false) == ""
}

// Each of these is applied to a part u. Most have no exact value, or no slope, at some small
// number.
const applied: List<Text> = [
  "sqrt(u)",
  "u^1.5",
  "u^0.5",
  "2^u",
  "u^u",
  "u^y",
  "1/u",
  "exp(u)",
  "ln(u)",
  "sin(u)",
  "cos(u)",
  "atan(u)",
  "tanh(u)",
  "abs(sin(u))",
  "floor(u)",
  "sign(u)",
  "u*exp(y)",
  "min(u, y)",
  "max(exp(u), 2)",
  "min(exp(u), cos(u))",
  "(if u == y then 1 else 2)",
  "size(u)",
  "parallel(u, y)",
]

test "whatever is applied to a still part adds nothing, and rules nothing out" (seed: u64) {
  var generator = Generator.new(seed)
  drawn = generator.formula(3)

  // This is switched off wherever y is 0.
  part = each(drawn, Formula.two("*", drawn, :variable("y")))
  outputs = List.filled_by(applied.size, row => "f{row} = x + {applied[row]}")
  found = table_of("""
    {templates}
    let u = {written(part)}
    {outputs.join("; ")}
    """)

  for x in coordinates {
    for y in coordinates {
      if reference.evaluate(place_at(x, y, "x"), part)?.course != :still { continue }

      var at = found.exactly_at(fractions(x, y), reference.exact_function)
      for row, outer in applied {
        slope = at.slope("f{row}", "x")
        if slope is :undefined { continue }
        expect (outer, x, y, slope) == (outer, x, y, :value(Fraction.whole(1)))
      }
    }
  }
}

// Says whether the formula stays defined and close to its value, whichever way x and y both go.
fn is_continuous(formula: Formula, place: Place) -> Bool {
  here = reference.evaluate(place, formula) else return false
  steps = [step.negated(), Real.whole(0), step]
  for across in steps {
    for up in steps {
      nearby = Place { ..place, x: place.x.plus(across), y: place.y.plus(up) }
      there = reference.evaluate(nearby, formula) else return false
      if there.value.minus(here.value).abs().compare(tolerance) >= 0 { return false }
    }
  }

  true
}

// The chain rule needs a function's slopes to be continuous in every direction, and not only along
// the line that its arguments follow. So these templates have edges that run along that line.
test "a call has no slope where its template's slope jumps, even if its arguments move together" (
  seed: u64,
) {
  var generator = Generator.new(seed)
  for ratio in [1, -1, 2] {
    along = Formula.two("*", :number(ratio), :variable("x"))
    gap = Formula.two("-", along, :variable("y"))
    generator.inputs = [gap, gap, :variable("y")]
    for _ in 0..10 {
      slope = generator.formula(3)
      model = "function g(x, y) \{ slope x = {written(slope)}; slope y = 0 }; f = g(x, {ratio}*x)"
      found = table_of("{templates}; {model}")
      for x in coordinates {
        var at = found.exactly_at(fractions(x, "0"), reference.exact_function)
        if at.slope("f", "x") is not :value(_) { continue }

        y = fraction(x).times(Fraction.whole(ratio))
        if not is_continuous(slope, place_at(x, "{y}", "x")) { panic("{model}: a slope at {x}") }
      }
    }
  }
}

// coefficient * x^x_power * y^y_power
data Monomial { top: i32, bottom: Bottom, x_power: Degree, y_power: Degree }
type Bottom = u32 where it > 0
type Degree = Int where 0 <= it <= 6
type Polynomial = List<Monomial> where it.size <= 6

fn polynomial_text(terms: [Monomial]) -> Text {
  var text = "0"
  for m in terms {
    text.add(" + {m.top}/{m.bottom}*x^{m.x_power}*y^{m.y_power}")
  }

  text
}

test "the slope of a product of polynomials is exact everywhere" (
  p: Polynomial,
  q: Polynomial,
  x_sevenths: i8,
  y_thirds: i8,
) {
  x = fraction("{x_sevenths}/7")
  y = fraction("{y_thirds}/3")

  // The reference multiplies the product out, and lowers each power of x.
  var expected = Fraction.whole(0)
  for a in p {
    for b in q {
      degree = a.x_power + b.x_power
      var term = fraction("{a.top}/{a.bottom}").times(fraction("{b.top}/{b.bottom}"))
      for _ in 1..degree { term = term.times(x) }
      for _ in 0..a.y_power + b.y_power { term = term.times(y) }
      expected = expected.plus(term.times(Fraction.whole(degree)))
    }
  }

  found = table_of("f = ({polynomial_text(p)}) * ({polynomial_text(q)})")
  var at = found.exactly_at(fractions("{x}", "{y}"))
  expect at.slope("f", "x") == :value(expected)
  expect found.entries.all(entry => found.conditions(entry).is_empty())
}
