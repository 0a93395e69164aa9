// The second partial derivatives of the built-in operations.

import ./builder { Builder, one, zero }
import ./graph { Builtin, TermId }
import ./meaning { Values }
import ./ratio { Ratio }
import ./rules { Curve }

// The textbook's second partial derivative. This is none where the proofs can't say what that is.
spec fn textbook_partial(at: Values, curve: Curve, value: Int, first: Int, second: Int) -> Ratio? {
  match curve {
    :straight => Ratio.whole(0)
    :product => Ratio.whole(if first == second { 0 } else { 1 })
    :reciprocal(u) => {
      x = try at.number(u)
      if x.top != 0 { Ratio.whole(2).over(x.times(x).times(x)) } else { none }
    }
    :power(u, n) if first == 0 and second == 0 => textbook_power(try at.number(u), try at.number(n))
    :builtin(function, u) => textbook_curve(function, try at.number(u), try at.number(value))
    :power(_, _) => none
  }
}

// The second slope of a whole power in its base.
spec fn textbook_power(x: Ratio, n: Ratio) -> Ratio? {
  if n.bottom != 1 or (x.top == 0 and n.top < 0) { return none }
  if n.top is 0 | 1 { return Ratio.whole(0) }
  n.times(Ratio.whole(n.top - 1)).times(x.power(n.top - 2))
}

// The second slope of a function at x, where its value is y.
spec fn textbook_curve(function: Builtin, x: Ratio, y: Ratio) -> Ratio? {
  unit = Ratio.whole(1)
  match function {
    :abs | :sign | :floor => Ratio.whole(0)
    :sqrt => if y.top != 0 {
      Ratio.whole(-1).over(Ratio.whole(4).times(y.times(y).times(y)))
    } else {
      none
    }
    :exp => y
    :ln => if x.top != 0 { Ratio.whole(-1).over(x.times(x)) } else { none }
    :sin | :cos => y.negated()
    :tan => Ratio.whole(2).times(y).times(unit.plus(y.times(y)))
    :atan => Ratio.whole(-2).times(x).over(unit.plus(x.times(x)).times(unit.plus(x.times(x))))
    :tanh => Ratio.whole(-2).times(y).times(unit.minus(y.times(y)))
  }
}

// Returns an operation's second partial derivative in the operands at these positions, given its
// value. It means something only where both of those can move without meeting one of its edges.
pub fn second_partial(
  edit b: Builder,
  curve: Curve,
  value: TermId,
  first: Size,
  second: Size,
) -> TermId {
  claim every at: Values {
    if at.fit(b.graph) and textbook_partial(at, curve, value, first, second) is some(partial) {
      at.number(result) == partial
    }
  }

  match curve {
    :straight => zero
    :product => if first == second { zero } else { one }
    :reciprocal(u) => b.divide(b.whole(2), cube(edit b, u))
    :power(u, n) => match (first, second) {
      (0, 0) => twice_by_base(edit b, u, n)
      (1, 1) => twice_by_exponent(edit b, u, value)
      else => by_base_and_exponent(edit b, u, n)
    }
    :builtin(function, u) => builtin_curve(edit b, function, u, value)
  }
}

// The exponents 0 and 1 give a straight line, even at a base of 0, where u^(n - 2) is undefined.
fn twice_by_base(edit b: Builder, u: TermId, n: TermId) -> TermId {
  claim every at: Values {
    if at.fit(b.graph)
        and at.number(u) is some(x)
        and at.number(n) is some(y)
        and textbook_power(x, y) is some(slope) {
      at.number(result) == slope
    }
  }

  is_straight = b.either(b.compare(n, :equal, zero), b.compare(n, :equal, one))
  factor = b.multiply(n, b.subtract(n, one))
  b.choose(is_straight, zero, b.multiply(factor, b.power(u, b.subtract(n, b.whole(2)))))
}

// A base of 0 has no logarithm, and gives 0 for every exponent nearby.
fn twice_by_exponent(edit b: Builder, u: TermId, value: TermId) -> TermId {
  logarithm = b.apply(:ln, u)
  b.choose(b.compare(u, :equal, zero), zero, b.multiply(value, b.multiply(logarithm, logarithm)))
}

fn by_base_and_exponent(edit b: Builder, u: TermId, n: TermId) -> TermId {
  b.multiply(b.power(u, b.subtract(n, one)), b.add(one, b.multiply(n, b.apply(:ln, u))))
}

// Returns the second slope of a function at u, where it has this value.
fn builtin_curve(edit b: Builder, function: Builtin, u: TermId, value: TermId) -> TermId {
  claim every at: Values {
    if at.fit(b.graph)
        and at.number(u) is some(x)
        and at.number(value) is some(y)
        and textbook_curve(function, x, y) is some(slope) {
      at.number(result) == slope
    }
  }

  match function {
    :abs | :sign | :floor => zero
    :sqrt => b.divide(b.whole(-1), b.multiply(b.whole(4), cube(edit b, value)))
    :exp => value
    :ln => b.divide(b.whole(-1), b.multiply(u, u))
    :sin | :cos => b.negate(value)
    :tan => b.multiply(b.multiply(b.whole(2), value), b.add(one, b.multiply(value, value)))
    :atan => {
      spread = b.add(one, b.multiply(u, u))
      b.divide(b.multiply(b.whole(-2), u), b.multiply(spread, spread))
    }
    :tanh => b.multiply(b.multiply(b.whole(-2), value), b.subtract(one, b.multiply(value, value)))
  }
}

fn cube(edit b: Builder, u: TermId) -> TermId { b.multiply(b.multiply(u, u), u) }
