// Compares the second slopes of random models with the definition of a second derivative.

import json
import random
import slopes { Slope, Table }
import ../core/point
import ./answers { fraction }
import ./random_models { Formula, Generator, Statement, templates, written_model }
import ./real { OutOfRange, Real }
import ./reference { Place }
import ./tables { second_table, table_of }

const coordinates: List<Text> = ["-1", "0", "1/2", "1", "2"]
const pairs: List<(Text, Text)> = [("x", "x"), ("x", "y"), ("y", "y")]

// A first slope is a limit that's taken before the second one is, so its step is far smaller.
const inner_step = tiny(60)
const outer_step = tiny(30)
const tolerance = tiny(15)

fn tiny(places: Size) -> Real { :exact(fraction("1/1{"0".repeat(places)}")) }

// Returns the difference quotients from the right and from the left.
fn quotients(formula: Formula, place: Place) -> List<Real>? {
  here = try reference.evaluate(place, formula)
  var found = List<Real>()
  for by in [inner_step, inner_step.negated()] {
    there = try reference.evaluate(place.moved(by), formula)
    found.push(try there.value.minus(here.value).over(by))
  }

  found
}

// Says whether the slope in one place's variable changes at this rate in the other's.
fn is_second_slope(formula: Formula, inner: Place, outer: Place, rate: Real) -> Bool {
  here = quotients(formula, inner) else return false
  allowed = tolerance.times(rate.abs().plus(Real.whole(1)))
  for by in [outer_step, outer_step.negated()] {
    nearby = quotients(formula, Place { ..outer.moved(by), moving: inner.moving }) else return false
    for slope in nearby {
      change = slope.minus(here[0]).over(by) else panic("the step isn't 0")
      if change.minus(rate).abs().compare(allowed) >= 0 { return false }
    }
  }

  true
}

// Returns what's wrong with a table's second slope in the two places' variables.
fn fault_at(found: Table, output: Statement, a: Place, b: Place) -> Text? {
  (name, formula) = (output.name, output.formula)
  is_defined = reference.evaluate(a, formula) is not none
  inputs = Map<Text, Real>.of_pairs([("x", a.x), ("y", a.y)])
  var at = point.new(found, inputs, reference.user_function, max_bits: 0)
  answer: Slope<Real> = at.second_slope(name, a.moving, b.moving)
  if answer is :undefined {
    return if is_defined { "it's called undefined" } else { none }
  }

  if not is_defined { return "it's undefined" }

  has_first_slopes = at.slope(name, a.moving) is :value(_) and at.slope(name, b.moving) is :value(_)
  :value(rate) = answer else {
    if not has_first_slopes { return none }
    if not reference.joins(formula, a.moving, b.moving) { return "it's ruled out, with no entry" }
    pair = [Place { ..a, partner: b.moving }, Place { ..b, partner: a.moving }]
    return if reference.has_second_edge(pair, formula)
        or pair.any(place => reference.needs_moving_factor(place, formula)) {
      none
    } else {
      "it's ruled out, at no edge"
    }
  }

  if not has_first_slopes { return "it holds where a first slope doesn't" }
  is_right =
    is_second_slope(formula, a, b, rate) and (a == b or is_second_slope(formula, b, a, rate))
  if is_right {
    none
  } else {
    "{rate.to_float() else F64.infinity()} isn't the second slope"
  }
}

// Returns the first fault in the table of a model, or "" if there's none. It leaves out a point at
// which a number is too large for the reference.
fn fault(model: [Statement], points: [(Text, Text)]) -> Text {
  text = written_model(model)
  found = second_table("{templates}; {text}")
  for output in model.filter(statement => statement.is_output) {
    for (first, second) in pairs {
      for (x, y) in points {
        place = Place { x: :exact(fraction(x)), y: :exact(fraction(y)), moving: first }
        why = fault_at(found, output, place, Place { ..place, moving: second }) catch e {
          match e {
            OutOfRange(_) => continue
            else => "{e}"
          }
        }

        if why is some(reason) {
          return "{text}: d2{output.name}/d{first} d{second} at {x}, {y}: {reason}"
        }
      }
    }
  }

  ""
}

fn every_point() -> List<(Text, Text)> { coordinates.flat_map(x => coordinates.map(y => (x, y))) }

fn some_points(seed: u64, count: Size) -> List<(Text, Text)> {
  var rng = random.new(seed), points = every_point()
  rng.shuffle(edit points)
  points[..count]
}

test "a second slope is right in both orders, and is ruled out only at an edge" (seed: u64) {
  var generator = Generator.new(seed)
  for depth in [1, 2, 3, 4] {
    expect fault(generator.model(depth), some_points(seed, 6)) == ""
  }
}

test "second slopes are right with roots, powers and transcendental functions" (seed: u64) {
  var generator = Generator.new(seed, is_rational: false)
  for depth in [1, 2, 3] {
    expect fault(generator.model(depth), some_points(seed, 3)) == ""
  }
}

test "a power's second slopes are right, whichever operands move, and even if it loses a max" {
  (x, y) = (Formula.variable("x"), Formula.variable("y"))
  operands: List<Formula> = [
    :number(0),
    x,
    y,
    :two("*", x, y),
    :power(x, 2),
    :one("floor", y),
    :extreme("max", [x, :number(0)]),
  ]
  power = Formula.two("^", operands[each(0..7)], operands[each(0..7)])
  model = [
    Statement { name: "f", formula: power, is_output: true },
    Statement { name: "g", formula: :extreme("max", [power, :number(2)]), is_output: true },
  ]

  expect fault(model, every_point()) == ""
}

test "second slopes are right for a product that may be switched off, whatever is applied to it" (
  seed: u64,
) {
  var generator = Generator.new(seed), rng = random.new(seed)
  (x, y) = (Formula.variable("x"), Formula.variable("y"))
  factors: List<Formula> = [
    x,
    y,
    :two("*", x, y),
    :one("floor", y),
    :extreme("max", [x, :number(0)]),
  ]
  factor = factors[rng.below(factors.size)]
  product = Formula.two(if rng.chance(0.7) { "*" } else { "/" }, factor, generator.formula(2))
  generator.inputs = [product, product, x, y]
  model = [
    Statement { name: "f", formula: product, is_output: true },
    Statement { name: "g", formula: generator.formula(2), is_output: true },
  ]

  expect fault(model, every_point().filter(point => point.0 == "0" or point.1 == "0")) == ""
}

test "an output has second entries for exactly the pairs that it joins, in order" (seed: u64) {
  var generator = Generator.new(seed, is_rational: false), cells = List<(Size, Size, Size)>()
  generator.inputs = ["w", "x", "y", "z"].map(name => Formula.variable(name))
  model = generator.model(3)
  variables: List<Text> = ["y", "unused", "z", "x"]
  for row, output in model.filter(statement => statement.is_output) {
    for earlier in 0..variables.size {
      for later in earlier..variables.size {
        if reference.joins(output.formula, variables[earlier], variables[later]) {
          cells.push((row, earlier, later))
        }
      }
    }
  }

  found = second_table("{templates}; {written_model(model)}", variables)
  expect found.second_entries.map(entry => (entry.row, entry.earlier, entry.later)) == cells
}

test "asking for second slopes changes no step of a value, a first slope or a condition" (
  seed: u64,
) {
  var generator = Generator.new(seed, is_rational: false)
  model = "{templates}; {written_model(generator.model(4))}"

  // Reading a table drops the terms that it doesn't use.
  (first_part, _) = json.encode(second_table(model)).cut_text(`,"second":`)
  expect json.encode(json.decode<Table>("{first_part}}")) == json.encode(table_of(model))
}
