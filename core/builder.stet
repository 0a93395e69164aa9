// Builds terms, and simplifies them as it goes.
//
// A simplified term has the same value as the plain one wherever that is defined, but it may be
// defined in more places, as when x/x becomes 1. So where an output is defined has to be worked out
// from the user's formula, and never from a term. Simplified arithmetic may round differently too,
// so it's only for slopes. written.stet builds the user's own.

part logic, written, underflow, builder_laws

import ./exact
import ./fraction { Fraction }
import ./graph { Builtin, Graph, Operator, Term, TermId }
import ./meaning { Values, combined, extends, stands_for }
import ./ratio { Ratio }
import ./relation { Relation, Verdict }
import ./signs { Signs, any_sign }

pub const zero: TermId = 0
pub const one: TermId = 1
pub const everywhere: TermId = 2
pub const nowhere: TermId = 3

// Arithmetic whose result would be longer than this is left in the formula, which is just as exact.
// Otherwise a few squarings could fill the memory, and coefficients could outgrow a float.
const max_folded_bits = 256

pub type Builder {
  pub readonly graph: Graph,
  signs: List<Signs>,
  least_sizes: List<F64>,
  // What the written terms simplify to. That can show that there's no corner, but never picks a
  // side.
  simplified: Map<TermId, TermId> = Map(),
}
  claim @signs.size == @graph.terms.size
  // Wherever a term is defined, it has one of the signs that are noted for it.
  claim every at: Values {
    if at.fit(@graph) { has_constants(at) and has_signs(at, @signs) }
  }
  claim every at: Values {
    if at.fit(@graph) { keep_values(at, @simplified) }
  }
  claim every method { extends(@graph, (old self).graph) }

spec fn has_constants(at: Values) -> Bool {
  at.number(zero) == Ratio.whole(0)
    and at.number(one) == Ratio.whole(1)
    and at.truth(everywhere) == true
    and at.truth(nowhere) == false
}

spec fn has_signs(at: Values, signs: [Signs]) -> Bool {
  every id, allowed in signs {
    if at.number(id) is some(x) { allowed.allows(x) }
  }
}

spec fn keep_values(at: Values, simplified: Map<TermId, TermId>) -> Bool {
  every id, simplest in simplified {
    at.number(id) is none or at.number(simplest) == at.number(id)
  }
}

pub fn Builder.new() -> Builder {
  var graph = Graph.new()
  _ = graph.intern(:number(Fraction.whole(0)))
  _ = graph.intern(:number(Fraction.whole(1)))
  _ = graph.intern(:truth(true))
  _ = graph.intern(:truth(false))
  Builder {
    graph,
    signs: [Signs.of(0), Signs.of(1), any_sign, any_sign],
    least_sizes: [0.0, 1.0, 0.0, 0.0],
  }
}

fn Builder.intern(edit self, take term: Term) -> TermId {
  claim stands_for(@graph, result, term)

  // allow(slow-guard): The check only looks at this term's operands.
  id = @graph.intern(term)
  if id < @signs.size { return id }

  added = @graph.terms[id]
  size = least_size(added, @graph, @signs, @least_sizes)
  var allowed = signs_of(added, @graph, @signs)
  if can_underflow(added) and size < safe_size { allowed.zero = true }
  @signs.push(allowed)
  @least_sizes.push(size)
  id
}

// Works out a term's signs from those of its operands.
fn signs_of(term: Term, graph: Graph, signs: [Signs]) -> Signs {
  claim every at: Values {
    if at.fit(graph) and has_signs(at, signs) and at.number_of(term) is some(x) { result.allows(x) }
  }

  claim if term is :variable(_) | :call(_, _) { result == any_sign }

  match term {
    :number(value) => Signs.of(value.sign())
    :unary(function, a) => signs[a].through(function)
    :binary(:add, a, b) => signs[a].plus(signs[b])
    :binary(:multiply, a, b) if a == b => signs[a].power(is_even: true)
    :binary(:multiply, a, b) => signs[a].times(signs[b])
    :binary(:divide, a, b) => signs[a].over(signs[b])
    :binary(:power, a, b) => signs[a].power(graph.terms[b] is :number(n) and n.is_even())
    :binary(:min, a, b) => signs[a].smaller(signs[b])
    :binary(:max, a, b) => signs[a].larger(signs[b])
    :choice(_, a, b) => signs[a].union(signs[b])
    else => any_sign
  }
}

// This is about real numbers. A sum that cancels may still round to less than 0.
pub fn Builder.is_never_negative(self, id: TermId) -> Bool {
  claim every at: Values {
    if result and at.fit(@graph) and at.number(id) is some(x) { x.top >= 0 }
  }

  not @signs[id].negative or not @signs[@simplest(id)].negative
}

pub fn Builder.is_leaf(self, id: TermId) -> Bool {
  claim every at: Values {
    if result and at.fit(@graph) { at.number(id) is not none }
  }

  @graph.terms[id] is :number(_) | :variable(_)
}

pub fn Builder.number(edit self, value: Fraction) -> TermId {
  claim stands_for(@graph, result, :number(value))

  @intern(:number(value))
}

pub fn Builder.whole(edit self, n: Int) -> TermId {
  claim every at: Values {
    if at.fit(@graph) { at.number(result) == Ratio.whole(n) }
  }

  @number(Fraction.whole(n))
}

pub fn Builder.variable(edit self, name: Str) -> TermId { @intern(:variable(name)) }

pub fn Builder.call(edit self, name: Str, arguments: [TermId]) -> TermId {
  @intern(:call(name, arguments))
}

fn Builder.constant(self, id: TermId) -> Fraction? {
  if @graph.terms[id] is :number(value) { value } else { none }
}

pub fn Builder.add(edit self, a: TermId, b: TermId) -> TermId {
  claim stands_for(@graph, result, :binary(:add, a, b))

  if a == zero { return b }
  if b == zero { return a }

  (a_coefficient, a_rest) = @split_coefficient(a)
  (b_coefficient, b_rest) = @split_coefficient(b)
  proof coefficients_add(a_coefficient.value(), b_coefficient.value())
  if a_rest == b_rest and @scaled(a_coefficient.plus(b_coefficient), a_rest) is some(sum) {
    return sum
  }

  @commuting(:add, a, b)
}

pub fn Builder.negate(edit self, a: TermId) -> TermId {
  claim every at: Values {
    if at.fit(@graph) and at.number(a) is some(x) { at.number(result) == x.negated() }
  }

  @multiply(@whole(-1), a)
}

pub fn Builder.subtract(edit self, a: TermId, b: TermId) -> TermId {
  claim every at: Values {
    if at.fit(@graph) and at.number(a) is some(x) and at.number(b) is some(y) {
      at.number(result) == x.minus(y)
    }
  }

  @add(a, @negate(b))
}

pub fn Builder.multiply(edit self, a: TermId, b: TermId) -> TermId {
  claim stands_for(@graph, result, :binary(:multiply, a, b))
  claim if a == zero { result == zero }

  if a == zero or b == one { return a }
  if b == zero or a == one { return b }

  (a_coefficient, a_rest) = @split_coefficient(a)
  (b_coefficient, b_rest) = @split_coefficient(b)
  proof coefficients_gather(a_coefficient.value(), b_coefficient.value())
  @scaled(a_coefficient.times(b_coefficient), @multiply_rests(a_rest, b_rest))
    else @commuting(:multiply, a, b)
}

fn Builder.multiply_rests(edit self, a: TermId, b: TermId) -> TermId {
  claim stands_for(@graph, result, :binary(:multiply, a, b))

  if a == one { return b }
  if b == one { return a }
  if @reciprocal_of(b) is some(divisor) { return @divide_rests(a, divisor) }
  if @reciprocal_of(a) is some(divisor) { return @divide_rests(b, divisor) }

  (a_base, a_exponent) = @split_exponent(a)
  (b_base, b_exponent) = @split_exponent(b)
  proof powers_multiply(a_exponent.value(), b_exponent.value())
  if a_base == b_base and @folded(a_exponent.plus(b_exponent)) is some(exponent) {
    return @power(a_base, exponent)
  }

  @commuting(:multiply, a, b)
}

pub fn Builder.divide(edit self, a: TermId, b: TermId) -> TermId {
  claim stands_for(@graph, result, :binary(:divide, a, b))

  (a_coefficient, a_rest) = @split_coefficient(a)
  (b_coefficient, b_rest) = @split_coefficient(b)
  coefficient = a_coefficient.over(b_coefficient) else return @intern(:binary(:divide, a, b))
  proof coefficients_gather(a_coefficient.value(), b_coefficient.value())
  @scaled(coefficient, @divide_rests(a_rest, b_rest)) else @intern(:binary(:divide, a, b))
}

fn Builder.divide_rests(edit self, a: TermId, b: TermId) -> TermId {
  claim stands_for(@graph, result, :binary(:divide, a, b))

  if b == one { return a }

  (a_base, a_exponent) = @split_exponent(a)
  (b_base, b_exponent) = @split_exponent(b)
  proof powers_divide(a_exponent.value(), b_exponent.value())
  if a_base == b_base and @folded(a_exponent.minus(b_exponent).abs()) is some(exponent) {
    power = @power(a_base, exponent)
    return if a_exponent.compare(b_exponent) >= 0 {
      power
    } else {
      @intern(:binary(:divide, one, power))
    }
  }

  @intern(:binary(:divide, a, b))
}

pub fn Builder.power(edit self, base: TermId, exponent: TermId) -> TermId {
  claim stands_for(@graph, result, :binary(:power, base, exponent))

  if exponent == zero or base == one { return one }
  if exponent == one { return base }

  if @constant(exponent) is some(outer) and outer.is_whole() {
    if @constant(base) is some(value) and value.power(outer, max_folded_bits) is some(power) {
      return @number(power)
    }

    // This wouldn't be right for other exponents, since (x^2)^0.5 isn't x.
    (root, inner) = @split_exponent(base)
    proof powers_nest(inner.value(), outer.value())
    if inner.is_whole() and @folded(inner.times(outer)) is some(product) {
      return if product == one { root } else { @intern(:binary(:power, root, product)) }
    }
  }

  @intern(:binary(:power, base, exponent))
}

pub fn Builder.apply(edit self, function: Builtin, a: TermId) -> TermId {
  claim stands_for(@graph, result, :unary(function, a))

  if @constant(a) is some(x) and exact.apply(function, x) is some(value) { return @number(value) }
  if function is :abs and not @signs[a].negative { return a }
  @intern(:unary(function, a))
}

// Reuses the term with its operands the other way around, if there is one.
fn Builder.commuting(edit self, operator: Operator, a: TermId, b: TermId) -> TermId {
  claim if operator is not :divide | :power { stands_for(@graph, result, :binary(operator, a, b)) }

  @graph.find(:binary(operator, b, a)) else @intern(:binary(operator, a, b))
}

fn Builder.folded(edit self, value: Fraction) -> TermId? {
  claim if result is some(id) { stands_for(@graph, id, :number(value)) }

  if value.bits() <= max_folded_bits { @number(value) } else { none }
}

// Returns coefficient * rest, or none if the coefficient is too long.
fn Builder.scaled(edit self, coefficient: Fraction, rest: TermId) -> TermId? {
  claim every at: Values {
    if at.fit(@graph) and result is some(id) and at.number(rest) is some(x) {
      at.number(id) == coefficient.value().times(x)
    }
  }

  number = try @folded(coefficient)
  if number == zero or rest == one { return number }
  if number == one { rest } else { @intern(:binary(:multiply, number, rest)) }
}

// Splits 3*x into 3 and x, and a number into itself and 1.
fn Builder.split_coefficient(self, id: TermId) -> (Fraction, TermId) {
  claim every at: Values {
    if at.fit(@graph) and at.number(id) is some(x) {
      at.number(result.1) is some(rest) and x == result.0.value().times(rest)
    }
  }

  match @graph.terms[id] {
    :number(value) => (value, one)
    :binary(:multiply, a, rest) if @constant(a) is some(value) => (value, rest)
    else => (Fraction.whole(1), id)
  }
}

// Splits x^3 into x and 3.
fn Builder.split_exponent(self, id: TermId) -> (TermId, Fraction) {
  claim every at: Values {
    if at.fit(@graph) and at.number(id) is some(x) {
      at.number(result.0) is some(base) and combined(:power, base, result.1.value()) == x
    }
  }

  match @graph.terms[id] {
    :binary(:power, base, exponent) if @constant(exponent) is some(value) => (base, value)
    else => (id, Fraction.whole(1))
  }
}

fn Builder.reciprocal_of(self, id: TermId) -> TermId? {
  claim every at: Values {
    if at.fit(@graph) and result is some(divisor) and at.number(id) is some(x) {
      at.number(divisor) is some(y) and y.top != 0 and x == y.inverse()
    }
  }

  if @graph.terms[id] is :binary(:divide, top, divisor) and top == one { divisor } else { none }
}
