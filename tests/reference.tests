// A plain evaluator for random formulas, which knows no rule of differentiation. Of the package it
// uses only Fraction, whose arithmetic is proved.

import slopes { Fraction }
import ./random_models { Formula, Question, one_argument_functions }
import ./real { Real }

pub fn user_function(name: Str, arguments: [Real]) -> Real? {
  match (name, arguments) {
    ("relu", [u]) => if u.sign() > 0 { u } else { Real.whole(0) }
    ("cap", [u]) => if u.compare(Real.whole(1)) <= 0 { u.times(u.abs()) } else { none }
    ("size", [u]) => u.abs()
    ("step", [u]) => Real.whole(if u.sign() > 0 { 1 } else { 0 })
    ("toll", [u]) => if u.compare(Real.whole(1)) > 0 { u.plus(u) } else { u }
    ("bill", [u]) => {
      square = u.times(u)
      excess = square.minus(Real.whole(1))
      (if u.compare(Real.whole(1)) > 0 { square.plus(excess) } else { square }).over(Real.whole(2))
    }
    ("knee" | "area", [u]) if u.compare(Real.whole(-1)) < 0 => none
    ("knee" | "area", [u]) if u.sign() <= 0 => Real.whole(0)
    ("knee", [u]) => u
    ("area", [u]) => u.times(u).over(Real.whole(2))
    ("parallel", [a, b]) => a.times(b).over(a.plus(b))
    else => none
  }
}

// The same functions, for a table that's evaluated in fractions.
pub fn exact_function(name: Str, arguments: [Fraction]) -> Fraction? {
  if user_function(name, arguments.map(u => Real.exact(u))) is some(:exact(v)) { v } else { none }
}

pub fn mentions(formula: Formula, variable: Str) -> Bool {
  match formula {
    :number(_) => false
    :variable(name) => name == variable
    :named(_, a) | :power(a, _) | :one(_, a) => mentions(a, variable)
    :two(_, a, b) => mentions(a, variable) or mentions(b, variable)
    :extreme(_, sides) => sides.any(side => mentions(side, variable))
    :conditional(when, a, b) => {
      asks_about(when, variable) or mentions(a, variable) or mentions(b, variable)
    }
  }
}

fn asks_about(question: Question, variable: Str) -> Bool {
  match question {
    :compare(_, a, b) => mentions(a, variable) or mentions(b, variable)
    :joined(_, a, b) => asks_about(a, variable) or asks_about(b, variable)
    :negated(inner) => asks_about(inner, variable)
  }
}

// Returns what the formula is directly made from, counting the sides of its tests.
pub fn parts_of(formula: Formula) -> List<Formula> {
  match formula {
    :number(_) | :variable(_) => []
    :named(_, a) | :power(a, _) | :one(_, a) => [a]
    :two(_, a, b) => [a, b]
    :extreme(_, sides) => sides
    :conditional(when, a, b) => sides_of(when) + [a, b]
  }
}

fn sides_of(question: Question) -> List<Formula> {
  match question {
    :compare(_, a, b) => [a, b]
    :joined(_, a, b) => sides_of(a) + sides_of(b)
    :negated(inner) => sides_of(inner)
  }
}

// Says whether any part of the formula joins the two variables, as README.md defines that.
pub fn joins(formula: Formula, p: Str, q: Str) -> Bool {
  is_joined_here = match formula {
    :number(_) | :variable(_) | :named(_, _) | :extreme(_, _) | :conditional(_, _, _) => false
    :one("abs" | "sign" | "floor", _) | :two("+" | "-", _, _) => false
    :two("*", a, b) => are_across(a, b, p, q)
    :two("/", a, b) => are_across(a, b, p, q) or are_across(b, b, p, q)
    :power(_, _) | :one(_, _) | :two(_, _, _) => mentions(formula, p) and mentions(formula, q)
  }

  is_joined_here or parts_of(formula).any(part => joins(part, p, q))
}

fn are_across(a: Formula, b: Formula, p: Str, q: Str) -> Bool {
  (mentions(a, p) and mentions(b, q)) or (mentions(a, q) and mentions(b, p))
}

// A point, and the variable that moves from it. For a second slope, `partner` is the other one.
pub data Place { x: Real, y: Real, moving: Text, partner: Text? = none }

pub fn Place.moved(self, by: Real) -> Place {
  if @moving == "x" { Place { ..self, x: @x.plus(by) } } else { Place { ..self, y: @y.plus(by) } }
}

// What README.md and NOTES.md say of a part near a place. A part that's made from several has the
// last of their courses, in this order.
pub type Course =
  // It counts as a constant.
  | still
  | smooth
  // It's continuous, and may have no slope.
  | corner
  // It may jump, or stop being defined.
  | jump

fn worse(a: Course, b: Course) -> Course {
  if Int(a) < Int(b) { b } else { a }
}

// An operation's own edge only counts if its operand moves.
fn through(operand: Course, edge: Course) -> Course {
  if operand is :still { :still } else { worse(operand, edge) }
}

// A test, a losing side, the operand of a sign or a floor, or a factor that's switched off only
// matters if it may jump.
fn hidden(course: Course) -> Course {
  if course is :jump { :jump } else { :still }
}

pub data Part { value: Real, course: Course }

// Returns none where the formula is undefined.
pub fn evaluate(at: Place, formula: Formula) -> Part? {
  match formula {
    :number(n) => Part { value: Real.whole(n), course: :still }
    :variable(name) => Part {
      value: if name == "x" { at.x } else { at.y },
      course: if name == at.moving { :smooth } else { :still },
    }
    :named(_, meaning) => evaluate(at, meaning)
    :power(base, n) => {
      u = try evaluate(at, base)
      Part { ..u, value: try u.value.power(Real.whole(n)) }
    }
    :one(name, a) => {
      u = try evaluate(at, a)
      value = try if one_argument_functions.has(name) {
        user_function(name, [u.value])
      } else {
        u.value.apply(name)
      }

      edge = edge_of(name, a, u.value)
      is_level = name is "sign" | "floor" and edge is :smooth
      Part { value, course: if is_level { hidden(u.course) } else { through(u.course, edge) } }
    }
    :two("^", a, b) => power(a, try evaluate(at, a), try evaluate(at, b))
    :two(operator, a, b) => {
      (u, v) = (try evaluate(at, a), try evaluate(at, b))
      is_off = (operator is "*" | "/" and switches_off(at, a, u))
        or (operator == "*" and switches_off(at, b, v))
      course = worse(u.course, v.course)
      Part {
        value: try combine(operator, u.value, v.value),
        course: if is_off { hidden(course) } else { course },
      }
    }
    :extreme(name, sides) => {
      var parts = List<Part>()
      for side in sides { parts.push(try evaluate(at, side)) }
      extreme(if name == "min" { -1 } else { 1 }, parts)
    }
    :conditional(when, a, b) => {
      (holds, course) = try answer(at, when)
      chosen = try evaluate(at, if holds { a } else { b })
      Part { ..chosen, course: worse(course, chosen.course) }
    }
  }
}

// For a second slope, the factor has to be still for both variables.
fn switches_off(at: Place, factor: Formula, here: Part) -> Bool {
  if here.course is not :still or here.value.sign() != 0 { return false }
  partner = at.partner else return true
  evaluate(Place { ..at, moving: partner, partner: at.moving }, factor)?.course == :still
}

// Each of a template's edges may be a jump, unless it says that its function is continuous.
fn edge_of(function: Str, operand: Formula, u: Real) -> Course {
  match function {
    "abs" | "knee" if u.sign() == 0 => :corner
    "knee" | "area" if u.compare(Real.whole(-1)) == 0 => :jump
    "sqrt" if u.sign() == 0 => root_edge(operand)
    "sign" | "relu" | "size" | "step" if u.sign() == 0 => :jump
    "floor" if u.is_whole() => :jump
    "cap" | "toll" | "bill" if u.compare(Real.whole(1)) == 0 => :jump
    else => :smooth
  }
}

// A root of 0 stops being defined if its operand goes any lower, and some plainly can't.
fn root_edge(operand: Formula) -> Course {
  match operand {
    :named(_, meaning) => root_edge(meaning)
    :power(_, 2) | :one("abs" | "sqrt", _) => :corner
    :extreme("max", sides) if sides.has(:number(0)) => :corner
    else => :jump
  }
}

fn power(base: Formula, u: Part, n: Part) -> Part? {
  by_base: Course = if u.value.sign() != 0 or (n.value.is_whole() and n.value.sign() > 0) {
    :smooth
  } else if n.value.sign() > 0 {
    root_edge(base)
  } else {
    :jump
  }

  by_exponent: Course = if u.value.sign() > 0 { :smooth } else { :jump }

  // Nearby, the power is then always 1, or always 0.
  is_fixed = (n.course is :still and n.value.sign() == 0)
    or (u.course is :still and u.value.sign() == 0 and n.value.sign() > 0)
  course = if is_fixed {
    worse(u.course, n.course)
  } else {
    worse(through(u.course, by_base), through(n.course, by_exponent))
  }

  Part { value: try u.value.power(n.value), course }
}

fn combine(operator: Str, a: Real, b: Real) -> Real? {
  match operator {
    "+" => a.plus(b)
    "-" => a.minus(b)
    "*" => a.times(b)
    "/" => a.over(b)
    else => user_function(operator, [a, b])
  }
}

// The direction is -1 for a min, and 1 for a max.
fn extreme(direction: Int, sides: [Part]) -> Part {
  var value = sides[0].value
  for side in sides {
    if side.value.compare(value) == direction { value = side.value }
  }

  is_tied = sides.count(side => side.value.compare(value) == 0) > 1
  var course = Course.still
  for side in sides {
    course = worse(
      course,
      if side.value.compare(value) != 0 {
        hidden(side.course)
      } else {
        through(side.course, if is_tied { :corner } else { :smooth })
      },
    )
  }

  Part { value, course }
}

// Returns the answer, which is either still or may jump.
fn answer(at: Place, question: Question) -> (Bool, Course)? {
  match question {
    :compare(relation, a, b) => {
      (u, v) = (try evaluate(at, a), try evaluate(at, b))
      order = u.value.compare(v.value)
      holds = match relation {
        "<" => order < 0
        "<=" => order <= 0
        "==" => order == 0
        "!=" => order != 0
        ">=" => order >= 0
        else => order > 0
      }

      sides = worse(u.course, v.course)
      (holds, if order == 0 { through(sides, :jump) } else { hidden(sides) })
    }
    :joined(word, a, b) => {
      first = try answer(at, a)
      if first.0 == (word == "or") { return first }
      (holds, course) = try answer(at, b)
      (holds, worse(first.1, course))
    }
    :negated(inner) => {
      (holds, course) = try answer(at, inner)
      (not holds, course)
    }
  }
}

// Says whether a second slope may be ruled out though both first slopes hold. The two places differ
// only in the variable that moves. A part that's hidden, as a test is, only has to stay continuous.
pub fn has_second_edge(at: [Place], formula: Formula, is_hidden: Bool = false) -> Bool {
  match formula {
    // These two have a corner in their slope formulas.
    :one("cap" | "area", a) if not is_hidden and is_moving_zero(at, a) => true
    :two("^", a, b)
      if is_moving_zero(at, a) and moves(at, b) and (not is_hidden or root_edge(a) is :jump) => true
    :two("*" | "/", a, b) if not moves(at, formula) => {
      [a, b].any(factor => has_second_edge(at, factor, is_hidden: true))
    }
    :one("sign" | "floor", a) => has_second_edge(at, a, is_hidden: true)
    :extreme(_, sides) => {
      value = value_of(at, formula)
      sides.any(
        side => has_second_edge(at, side, is_hidden or value_of(at, side).compare(value) != 0)
      )
    }
    :conditional(when, a, b) => {
      asks_at_second_edge(at, when)
        or has_second_edge(at, if answer(at[0], when)?.0 == true { a } else { b }, is_hidden)
    }
    else => parts_of(formula).any(part => has_second_edge(at, part, is_hidden))
  }
}

// Says whether the formula is at an edge for the pair, and has a product that's only switched off
// for the one variable.
pub fn needs_moving_factor(at: Place, formula: Formula) -> Bool {
  evaluate(at, formula)?.course is some(:corner | :jump) and is_stiller_alone(at, formula)
}

fn is_stiller_alone(at: Place, formula: Formula) -> Bool {
  evaluate(at, formula)?.course != evaluate(Place { ..at, partner: none }, formula)?.course
    or parts_of(formula).any(part => is_stiller_alone(at, part))
}

fn asks_at_second_edge(at: [Place], question: Question) -> Bool {
  match question {
    :compare(_, a, b) => [a, b].any(side => has_second_edge(at, side, is_hidden: true))
    :joined(word, a, b) => {
      asks_at_second_edge(at, a)
        or (answer(at[0], a)?.0 != (word == "or") and asks_at_second_edge(at, b))
    }
    :negated(inner) => asks_at_second_edge(at, inner)
  }
}

fn value_of(at: [Place], formula: Formula) -> Real {
  evaluate(at[0], formula)?.value else panic("a part that's used is defined")
}

fn moves(at: [Place], formula: Formula) -> Bool {
  at.any(place => evaluate(place, formula)?.course != :still)
}

fn is_moving_zero(at: [Place], formula: Formula) -> Bool {
  value_of(at, formula).sign() == 0 and moves(at, formula)
}
