// Random formulas, and a plain evaluator for them that knows no rule of differentiation. Of the
// package it uses only Fraction, whose arithmetic is proved.

import random { Rng }
import slopes { Fraction }

pub type Formula =
  | number(Int)
  | x
  | y
  | power(Formula, Int)
  | one(Text, Formula)
  | two(Text, Formula, Formula)
  | conditional(Question, Formula, Formula)

pub type Question =
  | compare(Text, Formula, Formula)
  | joined(Text, Question, Question)
  | negated(Question)

// The user's functions that random formulas call.
pub const templates = """
  function relu(u) \{ slope u = if u > 0 then 1 else 0 }
  function cap(u) \{ defined where u <= 1; slope u = 2*abs(u) }
  function size(u) \{ slope u = u/size(u) }
  function parallel(a, b) \{
    defined where a + b != 0
    slope a = (b/(a + b))^2
    slope b = (a - parallel(a, b))/(a + b)
  }
  """

pub fn user_function(name: Str, arguments: [Fraction]) -> Fraction? {
  match (name, arguments) {
    ("relu", [u]) => if u.sign() > 0 { u } else { Fraction.whole(0) }
    ("cap", [u]) => if u.compare(Fraction.whole(1)) <= 0 { u.times(u.abs()) } else { none }
    ("size", [u]) => u.abs()
    ("parallel", [a, b]) => a.times(b).over(a.plus(b))
    else => none
  }
}

// The numbers are few and small, so that ties and divisions by 0 are common.
pub fn random_formula(edit rng: Rng, depth: Int) -> Formula {
  if depth == 0 or rng.chance(0.15) {
    return match rng.below(5) {
      0 | 1 => :x
      2 => :y
      else => :number(rng.between(-1, 2))
    }
  }

  first = random_formula(edit rng, depth - 1)
  match rng.below(12) {
    0 => :power(first, rng.between(-2, 3))
    1 | 2 => :one(pick(edit rng, ["abs", "sign", "floor", "relu", "cap", "size"]), first)
    // These give a root and a variable power whose values are fractions.
    3 => if rng.chance(0.5) {
      :one("sqrt", :power(first, 2))
    } else {
      :two("^", first, :one("sign", random_formula(edit rng, depth - 1)))
    }
    4 => :two(pick(edit rng, ["min", "max"]), first, :number(rng.between(0, 1)))
    5 | 6 => {
      question = random_question(edit rng, depth - 1)
      :conditional(question, first, random_formula(edit rng, depth - 1))
    }
    else => {
      operator = pick(edit rng, ["+", "-", "*", "*", "/", "min", "max", "parallel"])
      :two(operator, first, random_formula(edit rng, depth - 1))
    }
  }
}

fn random_question(edit rng: Rng, depth: Int) -> Question {
  if depth > 0 and rng.chance(0.4) {
    first = random_question(edit rng, depth - 1)
    if rng.chance(0.3) { return :negated(first) }
    return :joined(pick(edit rng, ["and", "or"]), first, random_question(edit rng, depth - 1))
  }

  relation = pick(edit rng, ["<", "<=", "==", "!=", ">=", ">"])
  :compare(relation, random_formula(edit rng, depth), random_formula(edit rng, depth))
}

fn pick(edit rng: Rng, words: [Text]) -> Text { words[rng.below(words.size)] }

pub fn written(formula: Formula) -> Text {
  match formula {
    :number(n) => "({n})"
    :x => "x"
    :y => "y"
    :power(base, n) => "({written(base)}^{n})"
    :one(name, a) => "{name}({written(a)})"
    :two(name, a, b) if name.size > 1 => "{name}({written(a)}, {written(b)})"
    :two(operator, a, b) => "({written(a)} {operator} {written(b)})"
    :conditional(when, a, b) => "(if {asked(when)} then {written(a)} else {written(b)})"
  }
}

fn asked(question: Question) -> Text {
  match question {
    :compare(relation, a, b) => "{written(a)} {relation} {written(b)}"
    :joined(word, a, b) => "({asked(a)} {word} {asked(b)})"
    :negated(inner) => "(not {asked(inner)})"
  }
}

pub fn mentions_x(formula: Formula) -> Bool { written(formula).replace("max", "").has('x') }

pub data Walk {
  x: Fraction,
  y: Fraction,
  // Whether the evaluation has stood on the edge between two cases, in a part that isn't still for
  // x. Some edges are only corners, and at the rest the part may jump or stop being defined.
  met_corner: Bool = false,
  met_jump: Bool = false,
}

// Returns none where the formula is undefined.
pub fn value_of(edit walk: Walk, formula: Formula) -> Fraction? {
  match formula {
    :number(n) => Fraction.whole(n)
    :x => walk.x
    :y => walk.y
    :power(base, n) => {
      factor = try value_of(edit walk, base)
      var product = Fraction.whole(1)
      for _ in 0..n.abs() { product = product.times(factor) }
      if n >= 0 { product } else { Fraction.whole(1).over(product) }
    }
    :one(name, a) => {
      u = try value_of(edit walk, a)
      if is_edge(name, u) and not is_still(walk, a) {
        if name is "abs" | "sqrt" { walk.met_corner = true } else { walk.met_jump = true }
      }

      match name {
        "sqrt" => if a is :power(base, 2) { value_at(walk, base).abs() } else { panic("no square") }
        "abs" => if u.sign() < 0 { u.negated() } else { u }
        "sign" => Fraction.whole(u.sign())
        "floor" => u.floor()
        else => user_function(name, [u])
      }
    }
    :two(operator, a, b) => {
      left = try value_of(edit walk, a)
      right = try value_of(edit walk, b)
      if operator is "min" | "max" and left == right and not is_still(walk, formula) {
        walk.met_corner = true
      }

      is_zero_to_zero = operator == "^" and left.sign() == 0 and right.sign() == 0
      if is_zero_to_zero and not is_still(walk, a) { walk.met_jump = true }
      combine(operator, left, right)
    }
    :conditional(when, a, b) => value_of(edit walk, if try answer(edit walk, when) { a } else { b })
  }
}

fn is_edge(name: Str, u: Fraction) -> Bool {
  match name {
    "floor" => u.is_whole()
    "cap" => u == Fraction.whole(1)
    else => u.sign() == 0
  }
}

fn combine(operator: Str, a: Fraction, b: Fraction) -> Fraction? {
  match operator {
    "+" => a.plus(b)
    "-" => a.minus(b)
    "*" => a.times(b)
    "/" => a.over(b)
    "^" => if b.sign() > 0 {
      a
    } else if b.sign() == 0 {
      Fraction.whole(1)
    } else {
      Fraction.whole(1).over(a)
    }
    "min" => if a.compare(b) <= 0 { a } else { b }
    "max" => if a.compare(b) >= 0 { a } else { b }
    else => user_function(operator, [a, b])
  }
}

fn answer(edit walk: Walk, question: Question) -> Bool? {
  match question {
    :compare(relation, a, b) => {
      order = (try value_of(edit walk, a)).compare(try value_of(edit walk, b))
      if not is_steady(walk, question) { walk.met_jump = true }
      match relation {
        "<" => order < 0
        "<=" => order <= 0
        "==" => order == 0
        "!=" => order != 0
        ">=" => order >= 0
        else => order > 0
      }
    }
    :joined(word, a, b) => {
      first = try answer(edit walk, a)
      if first == (word == "or") { first } else { answer(edit walk, b) }
    }
    :negated(inner) => not (try answer(edit walk, inner))
  }
}

// Says whether a formula that's defined here is still for x, by README.md's definition. It doesn't
// ask whether a test or a losing side jumps, which is what `met_jump` is for.
pub fn is_still(at: Walk, formula: Formula) -> Bool {
  match formula {
    :number(_) | :y => true
    :x => false
    :power(base, _) => is_still(at, base)
    :one(name, a) => {
      is_still(at, a) or (name is "sign" | "floor" and not is_edge(name, value_at(at, a)))
    }
    :two(operator, a, b) if operator is "min" | "max" and value_at(at, a) != value_at(at, b) => {
      is_still(at, if value_at(at, formula) == value_at(at, a) { a } else { b })
    }
    :two(_, a, b) => is_still(at, a) and is_still(at, b)
    :conditional(when, a, b) => {
      is_steady(at, when) and is_still(at, if answer_at(at, when) { a } else { b })
    }
  }
}

// Says whether a question is away from its edge, or only has a tie between still parts.
fn is_steady(at: Walk, question: Question) -> Bool {
  match question {
    :compare(_, a, b) => value_at(at, a) != value_at(at, b) or (is_still(at, a) and is_still(at, b))
    :joined(word, a, b) => {
      is_steady(at, a) and (answer_at(at, a) == (word == "or") or is_steady(at, b))
    }
    :negated(inner) => is_steady(at, inner)
  }
}

fn value_at(at: Walk, formula: Formula) -> Fraction {
  var walk = copy at
  value_of(edit walk, formula) else panic("the formula is defined")
}

fn answer_at(at: Walk, question: Question) -> Bool {
  var walk = copy at
  answer(edit walk, question) else panic("the question is defined")
}
