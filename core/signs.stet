// The signs that a term can have wherever it's defined. Knowing them spares the user conditions
// that always hold, such as 1 + exp(x) != 0.

import ./graph { Builtin, Operator }
import ./meaning { can_give, combined }
import ./ratio { Ratio }
import ./relation { Relation }

pub data Signs { negative: Bool, zero: Bool, positive: Bool }

pub const any_sign = Signs { negative: true, zero: true, positive: true }

pub spec fn Signs.allows(self, x: Ratio) -> Bool {
  if x.top < 0 { @negative } else if x.top == 0 { @zero } else { @positive }
}

// Says whether these signs allow every result of the operation, on operands with those signs.
pub spec fn Signs.cover(self, operator: Operator, left: Signs, right: Signs) -> Bool {
  every x: Ratio {
    every y: Ratio {
      if left.allows(x) and right.allows(y) and combined(operator, x, y) is some(z) { @allows(z) }
    }
  }
}

pub fn Signs.of(n: Int) -> Signs {
  claim every x: Ratio { result.allows(x) == (x.sign() == n.sign()) }

  Signs { negative: n < 0, zero: n == 0, positive: n > 0 }
}

pub fn Signs.union(self, other: Signs) -> Signs {
  claim every x: Ratio { result.allows(x) == (@allows(x) or other.allows(x)) }

  Signs {
    negative: @negative or other.negative,
    zero: @zero or other.zero,
    positive: @positive or other.positive,
  }
}

pub fn Signs.negated(self) -> Signs { Signs { ..self, negative: @positive, positive: @negative } }

pub fn Signs.plus(self, other: Signs) -> Signs {
  claim result.cover(:add, self, other)

  can_cancel = (@negative and other.positive) or (@positive and other.negative)
  Signs { ..@union(other), zero: can_cancel or (@zero and other.zero) }
}

pub fn Signs.times(self, other: Signs) -> Signs {
  claim result.cover(:multiply, self, other)

  Signs {
    negative: (@negative and other.positive) or (@positive and other.negative),
    zero: @zero or other.zero,
    positive: (@positive and other.positive) or (@negative and other.negative),
  }
}

pub fn Signs.over(self, divisor: Signs) -> Signs {
  claim result.cover(:divide, self, divisor)

  @times(Signs { ..divisor, zero: false })
}

pub fn Signs.larger(self, other: Signs) -> Signs {
  claim result.cover(:max, self, other)

  Signs { ..@union(other), negative: @negative and other.negative }
}

pub fn Signs.smaller(self, other: Signs) -> Signs {
  claim result.cover(:min, self, other)

  @negated().larger(other.negated()).negated()
}

// 0^0 is 1, so a power can always be positive.
pub fn Signs.power(self, is_even: Bool) -> Signs {
  claim every x: Ratio {
    every n: Ratio {
      if @allows(x) and (n.top % 2 == 0 or not is_even) and combined(:power, x, n) is some(z) {
        result.allows(z)
      }
    }
  }

  // A fractional power has its base's sign, which is 0 or positive.
  claim every x: Ratio {
    if @allows(x) and x.top >= 0 { result.allows(x) }
  }

  Signs { negative: @negative and not is_even, zero: @zero, positive: true }
}

pub fn Signs.through(self, function: Builtin) -> Signs {
  claim every x: Ratio {
    every y: Ratio {
      if @allows(x) and can_give(function, x, y) { result.allows(y) }
    }
  }

  match function {
    :abs => Signs { negative: false, zero: @zero, positive: @negative or @positive }
    :sqrt => Signs { ..self, negative: false }
    :exp => Signs.of(1)
    :sign | :atan | :tanh => self
    :floor | :ln | :sin | :cos | :tan => any_sign
  }
}

// Returns the answer to a comparison, if the signs of its two sides settle it.
pub fn Signs.settle(self, relation: Relation, other: Signs) -> Bool? {
  claim if result is some(holds) {
    every x: Ratio {
      every y: Ratio {
        if @allows(x) and other.allows(y) { relation.is_between(x.order(y), 0) == holds }
      }
    }
  }

  gap = @plus(other.negated())
  can_hold = (gap.negative and relation.if_less)
    or (gap.zero and relation.if_equal)
    or (gap.positive and relation.if_greater)
  can_fail = (gap.negative and not relation.if_less)
    or (gap.zero and not relation.if_equal)
    or (gap.positive and not relation.if_greater)
  if can_hold and can_fail { none } else { can_hold }
}
