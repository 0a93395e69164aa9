// The second partial derivatives of the built-in operations.

import ./builder { Builder, one, zero }
import ./graph { Builtin, TermId }
import ./rules { Node }

// Returns the node's second partial derivative in the operands at these positions. It means
// something only where both of those can move without meeting one of the operation's edges.
pub fn second_partial(edit b: Builder, node: Node, first: Size, second: Size) -> TermId {
  match node.curve {
    :straight => zero
    :product => if first == second { zero } else { one }
    :reciprocal(u) => b.divide(b.whole(2), cube(edit b, u))
    :power(u, n) => match (first, second) {
      (0, 0) => twice_by_base(edit b, u, n)
      (1, 1) => twice_by_exponent(edit b, u, node.value)
      else => by_base_and_exponent(edit b, u, n)
    }
    :builtin(function, u) => builtin_curve(edit b, function, u, node.value)
    :call(_) => panic("a call's second slopes come from its template")
  }
}

// The exponents 0 and 1 give a straight line, even at a base of 0, where u^(n - 2) is undefined.
fn twice_by_base(edit b: Builder, u: TermId, n: TermId) -> TermId {
  is_straight = b.either(b.compare(n, :equal, zero), b.compare(n, :equal, one))
  factor = b.multiply(n, b.subtract(n, one))
  b.choose(is_straight, zero, b.multiply(factor, b.power(u, b.subtract(n, b.whole(2)))))
}

// A base of 0 has no logarithm, and gives 0 for every exponent nearby.
fn twice_by_exponent(edit b: Builder, u: TermId, value: TermId) -> TermId {
  logarithm = b.apply(:ln, u)
  b.choose(b.compare(u, :equal, zero), zero, b.multiply(value, b.multiply(logarithm, logarithm)))
}

fn by_base_and_exponent(edit b: Builder, u: TermId, n: TermId) -> TermId {
  b.multiply(b.power(u, b.subtract(n, one)), b.add(one, b.multiply(n, b.apply(:ln, u))))
}

// Returns the second slope of a function at u, where it has this value.
fn builtin_curve(edit b: Builder, function: Builtin, u: TermId, value: TermId) -> TermId {
  match function {
    :abs | :sign | :floor => zero
    :sqrt => b.divide(b.whole(-1), b.multiply(b.whole(4), cube(edit b, value)))
    :exp => value
    :ln => b.divide(b.whole(-1), b.multiply(u, u))
    :sin | :cos => b.negate(value)
    :tan => b.multiply(b.multiply(b.whole(2), value), b.add(one, b.multiply(value, value)))
    :atan => {
      spread = b.add(one, b.multiply(u, u))
      b.divide(b.multiply(b.whole(-2), u), b.multiply(spread, spread))
    }
    :tanh => b.multiply(b.multiply(b.whole(-2), value), b.subtract(one, b.multiply(value, value)))
  }
}

fn cube(edit b: Builder, u: TermId) -> TermId { b.multiply(b.multiply(u, u), u) }
