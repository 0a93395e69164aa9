// Builds terms, and simplifies them as it goes.
//
// A simplified term has the same value as the plain one wherever that is defined, but it may be
// defined in more places, as when x/x becomes 1. So where an output is defined has to be worked out
// from the user's formula, and never from a term.

part logic

import ./exact
import ./fraction { Fraction }
import ./graph { Builtin, Graph, Operator, Term, TermId }
import ./relation { Relation, Verdict }
import ./signs { Signs, any_sign }

pub const zero: TermId = 0
pub const one: TermId = 1
pub const everywhere: TermId = 2
pub const nowhere: TermId = 3

// Arithmetic whose result would be longer than this is left in the formula, which is just as exact.
// Otherwise a few squarings could fill the memory, and coefficients could outgrow a float.
const max_folded_bits = 256

// `signs` has an item for each of the graph's terms.
pub type Builder { pub readonly graph: Graph, signs: List<Signs> }

pub fn Builder.new() -> Builder {
  var b = Builder { graph: Graph.new(), signs: [] }
  for n in [0, 1] { _ = b.whole(n) }
  for holds in [true, false] { _ = b.intern(:truth(holds)) }
  b
}

fn Builder.intern(edit self, take term: Term) -> TermId {
  // allow(slow-guard): The check only looks at this term's operands.
  id = @graph.intern(term)
  if id == @signs.size { @signs.push(@signs_of(@graph.terms[id])) }
  id
}

fn Builder.signs_of(self, term: Term) -> Signs {
  match term {
    :number(value) => Signs.of(value.sign())
    :unary(function, a) => @signs[a].through(function)
    :binary(:add, a, b) => @signs[a].plus(@signs[b])
    :binary(:multiply, a, b) => @signs[a].times(@signs[b])
    :binary(:divide, a, b) => @signs[a].over(@signs[b])
    :binary(:power, a, b) => @signs[a].power(@constant(b) is some(n) and n.is_even())
    :binary(:min, a, b) => @signs[a].smaller(@signs[b])
    :binary(:max, a, b) => @signs[a].larger(@signs[b])
    :choice(_, a, b) => @signs[a].union(@signs[b])
    else => any_sign
  }
}

pub fn Builder.is_never_negative(self, id: TermId) -> Bool { not @signs[id].negative }

pub fn Builder.is_leaf(self, id: TermId) -> Bool { @graph.terms[id] is :number(_) | :variable(_) }

pub fn Builder.number(edit self, value: Fraction) -> TermId { @intern(:number(value)) }
pub fn Builder.whole(edit self, n: Int) -> TermId { @number(Fraction.whole(n)) }
pub fn Builder.variable(edit self, name: Str) -> TermId { @intern(:variable(name)) }

pub fn Builder.call(edit self, name: Str, arguments: [TermId]) -> TermId {
  @intern(:call(name, arguments))
}

fn Builder.constant(self, id: TermId) -> Fraction? {
  if @graph.terms[id] is :number(value) { value } else { none }
}

pub fn Builder.add(edit self, a: TermId, b: TermId) -> TermId {
  if a == zero { return b }
  if b == zero { return a }

  (a_coefficient, a_rest) = @split_coefficient(a)
  (b_coefficient, b_rest) = @split_coefficient(b)
  if a_rest == b_rest and @scaled(a_coefficient.plus(b_coefficient), a_rest) is some(sum) {
    return sum
  }

  @commuting(:add, a, b)
}

pub fn Builder.negate(edit self, a: TermId) -> TermId { @multiply(@whole(-1), a) }
pub fn Builder.subtract(edit self, a: TermId, b: TermId) -> TermId { @add(a, @negate(b)) }

pub fn Builder.multiply(edit self, a: TermId, b: TermId) -> TermId {
  if a == zero or b == one { return a }
  if b == zero or a == one { return b }

  (a_coefficient, a_rest) = @split_coefficient(a)
  (b_coefficient, b_rest) = @split_coefficient(b)
  @scaled(a_coefficient.times(b_coefficient), @multiply_rests(a_rest, b_rest))
    else @commuting(:multiply, a, b)
}

fn Builder.multiply_rests(edit self, a: TermId, b: TermId) -> TermId {
  if a == one { return b }
  if b == one { return a }
  if @reciprocal_of(b) is some(divisor) { return @divide_rests(a, divisor) }
  if @reciprocal_of(a) is some(divisor) { return @divide_rests(b, divisor) }

  (a_base, a_exponent) = @split_exponent(a)
  (b_base, b_exponent) = @split_exponent(b)
  if a_base == b_base and @folded(a_exponent.plus(b_exponent)) is some(exponent) {
    return @power(a_base, exponent)
  }

  @commuting(:multiply, a, b)
}

pub fn Builder.divide(edit self, a: TermId, b: TermId) -> TermId {
  (a_coefficient, a_rest) = @split_coefficient(a)
  (b_coefficient, b_rest) = @split_coefficient(b)
  coefficient = a_coefficient.over(b_coefficient) else return @intern(:binary(:divide, a, b))
  @scaled(coefficient, @divide_rests(a_rest, b_rest)) else @intern(:binary(:divide, a, b))
}

fn Builder.divide_rests(edit self, a: TermId, b: TermId) -> TermId {
  if b == one { return a }

  (a_base, a_exponent) = @split_exponent(a)
  (b_base, b_exponent) = @split_exponent(b)
  if a_base == b_base and @folded(a_exponent.minus(b_exponent).abs()) is some(exponent) {
    power = @power(a_base, exponent)
    return if a_exponent.compare(b_exponent) >= 0 {
      power
    } else {
      @intern(:binary(:divide, one, power))
    }
  }

  @intern(:binary(:divide, a, b))
}

pub fn Builder.power(edit self, base: TermId, exponent: TermId) -> TermId {
  if exponent == zero or base == one { return one }
  if exponent == one { return base }

  if @constant(exponent) is some(outer) and outer.is_whole() {
    if @constant(base) is some(value) and value.power(outer, max_folded_bits) is some(power) {
      return @number(power)
    }

    // This wouldn't be right for other exponents, since (x^2)^0.5 isn't x.
    (root, inner) = @split_exponent(base)
    if inner.is_whole() and @folded(inner.times(outer)) is some(product) {
      return if product == one { root } else { @intern(:binary(:power, root, product)) }
    }
  }

  @intern(:binary(:power, base, exponent))
}

pub fn Builder.apply(edit self, function: Builtin, a: TermId) -> TermId {
  if @constant(a) is some(x) and exact.apply(function, x) is some(value) { return @number(value) }
  if function is :abs and @is_never_negative(a) { return a }
  @intern(:unary(function, a))
}

// Reuses the term with its operands the other way around, if there is one.
fn Builder.commuting(edit self, operator: Operator, a: TermId, b: TermId) -> TermId {
  @graph.find(:binary(operator, b, a)) else @intern(:binary(operator, a, b))
}

fn Builder.folded(edit self, value: Fraction) -> TermId? {
  if value.bits() <= max_folded_bits { @number(value) } else { none }
}

// Returns coefficient * rest, or none if the coefficient is too long.
fn Builder.scaled(edit self, coefficient: Fraction, rest: TermId) -> TermId? {
  number = try @folded(coefficient)
  if number == zero or rest == one { return number }
  if number == one { rest } else { @intern(:binary(:multiply, number, rest)) }
}

// Splits 3*x into 3 and x, and a number into itself and 1.
fn Builder.split_coefficient(self, id: TermId) -> (Fraction, TermId) {
  match @graph.terms[id] {
    :number(value) => (value, one)
    :binary(:multiply, a, rest) if @constant(a) is some(value) => (value, rest)
    else => (Fraction.whole(1), id)
  }
}

// Splits x^3 into x and 3.
fn Builder.split_exponent(self, id: TermId) -> (TermId, Fraction) {
  match @graph.terms[id] {
    :binary(:power, base, exponent) if @constant(exponent) is some(value) => (base, value)
    else => (id, Fraction.whole(1))
  }
}

fn Builder.reciprocal_of(self, id: TermId) -> TermId? {
  if @graph.terms[id] is :binary(:divide, top, divisor) and top == one { divisor } else { none }
}
