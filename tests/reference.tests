// Random formulas, and a plain evaluator for them that knows no rule of differentiation. Of the
// package it uses only Fraction, whose arithmetic is proved.

import random { Rng }
import slopes { Fraction }

pub type Formula =
  | number(Int)
  | x
  | y
  | power(Formula, Int)
  | one(Text, Formula)
  | two(Text, Formula, Formula)
  | conditional(Question, Formula, Formula)

pub type Question =
  | compare(Text, Formula, Formula)
  | joined(Text, Question, Question)
  | negated(Question)

// The user's functions that random formulas call.
pub const templates = """
  function relu(u) \{ slope u = if u > 0 then 1 else 0 }
  function cap(u) \{ defined where u <= 1; slope u = 2*abs(u) }
  function parallel(a, b) \{
    defined where a + b != 0
    slope a = (b/(a + b))^2
    slope b = (a - parallel(a, b))/(a + b)
  }
  """

pub fn user_function(name: Str, arguments: [Fraction]) -> Fraction? {
  match (name, arguments) {
    ("relu", [u]) => if u.sign() > 0 { u } else { Fraction.whole(0) }
    ("cap", [u]) => if u.compare(Fraction.whole(1)) <= 0 { u.times(u.abs()) } else { none }
    ("parallel", [a, b]) => a.times(b).over(a.plus(b))
    else => none
  }
}

// The numbers are few and small, so that ties and divisions by 0 are common.
pub fn random_formula(edit rng: Rng, depth: Int) -> Formula {
  if depth == 0 or rng.chance(0.15) {
    return match rng.below(5) {
      0 | 1 => :x
      2 => :y
      else => :number(rng.between(-1, 2))
    }
  }

  first = random_formula(edit rng, depth - 1)
  match rng.below(10) {
    0 => :power(first, rng.between(-2, 3))
    1 | 2 => :one(pick(edit rng, ["abs", "sign", "floor", "relu", "cap"]), first)
    3 | 4 => {
      question = random_question(edit rng, depth - 1)
      :conditional(question, first, random_formula(edit rng, depth - 1))
    }
    else => {
      operator = pick(edit rng, ["+", "-", "*", "*", "/", "min", "max", "parallel"])
      :two(operator, first, random_formula(edit rng, depth - 1))
    }
  }
}

fn random_question(edit rng: Rng, depth: Int) -> Question {
  if depth > 0 and rng.chance(0.4) {
    first = random_question(edit rng, depth - 1)
    if rng.chance(0.3) { return :negated(first) }
    return :joined(pick(edit rng, ["and", "or"]), first, random_question(edit rng, depth - 1))
  }

  relation = pick(edit rng, ["<", "<=", "==", "!=", ">=", ">"])
  :compare(relation, random_formula(edit rng, depth), random_formula(edit rng, depth))
}

fn pick(edit rng: Rng, words: [Text]) -> Text { words[rng.below(words.size)] }

pub fn written(formula: Formula) -> Text {
  match formula {
    :number(n) => "({n})"
    :x => "x"
    :y => "y"
    :power(base, n) => "({written(base)}^{n})"
    :one(name, a) => "{name}({written(a)})"
    :two(name, a, b) if name.size > 1 => "{name}({written(a)}, {written(b)})"
    :two(operator, a, b) => "({written(a)} {operator} {written(b)})"
    :conditional(when, a, b) => "(if {asked(when)} then {written(a)} else {written(b)})"
  }
}

fn asked(question: Question) -> Text {
  match question {
    :compare(relation, a, b) => "{written(a)} {relation} {written(b)}"
    :joined(word, a, b) => "({asked(a)} {word} {asked(b)})"
    :negated(inner) => "(not {asked(inner)})"
  }
}

pub fn mentions_x(formula: Formula) -> Bool { written(formula).replace("max", "").has('x') }

pub data Walk {
  x: Fraction,
  y: Fraction,
  // Whether the evaluation has stood on the edge between two cases, in a part that mentions x.
  met_edge: Bool = false,
}

// Returns none where the formula is undefined.
pub fn value_of(edit walk: Walk, formula: Formula) -> Fraction? {
  match formula {
    :number(n) => Fraction.whole(n)
    :x => walk.x
    :y => walk.y
    :power(base, n) => {
      factor = try value_of(edit walk, base)
      var product = Fraction.whole(1)
      for _ in 0..n.abs() { product = product.times(factor) }
      if n >= 0 { product } else { Fraction.whole(1).over(product) }
    }
    :one(name, a) => {
      u = try value_of(edit walk, a)
      is_edge = match name {
        "floor" => u.is_whole()
        "cap" => u == Fraction.whole(1)
        else => u.sign() == 0
      }

      if is_edge and mentions_x(a) { walk.met_edge = true }
      match name {
        "abs" => if u.sign() < 0 { u.negated() } else { u }
        "sign" => Fraction.whole(u.sign())
        "floor" => u.floor()
        else => user_function(name, [u])
      }
    }
    :two(operator, a, b) => {
      left = try value_of(edit walk, a)
      right = try value_of(edit walk, b)
      if operator is "min" | "max" and left == right and mentions_x(formula) {
        walk.met_edge = true
      }

      combine(operator, left, right)
    }
    :conditional(when, a, b) => value_of(edit walk, if try answer(edit walk, when) { a } else { b })
  }
}

fn combine(operator: Str, a: Fraction, b: Fraction) -> Fraction? {
  match operator {
    "+" => a.plus(b)
    "-" => a.minus(b)
    "*" => a.times(b)
    "/" => a.over(b)
    "min" => if a.compare(b) <= 0 { a } else { b }
    "max" => if a.compare(b) >= 0 { a } else { b }
    else => user_function(operator, [a, b])
  }
}

fn answer(edit walk: Walk, question: Question) -> Bool? {
  match question {
    :compare(relation, a, b) => {
      order = (try value_of(edit walk, a)).compare(try value_of(edit walk, b))
      if order == 0 and (mentions_x(a) or mentions_x(b)) { walk.met_edge = true }
      match relation {
        "<" => order < 0
        "<=" => order <= 0
        "==" => order == 0
        "!=" => order != 0
        ">=" => order >= 0
        else => order > 0
      }
    }
    :joined(word, a, b) => {
      first = try answer(edit walk, a)
      if first == (word == "or") { first } else { answer(edit walk, b) }
    }
    :negated(inner) => not (try answer(edit walk, inner))
  }
}
