// The signs that a term can have wherever it's defined. Knowing them spares the user conditions
// that always hold, such as 1 + exp(x) != 0.

import ./graph { Builtin }
import ./relation { Relation }

pub data Signs { negative: Bool, zero: Bool, positive: Bool }

pub const any_sign = Signs { negative: true, zero: true, positive: true }

pub spec fn Signs.allows(self, n: Int) -> Bool {
  if n < 0 { @negative } else if n == 0 { @zero } else { @positive }
}

pub fn Signs.of(n: Int) -> Signs {
  claim result.allows(n)

  Signs { negative: n < 0, zero: n == 0, positive: n > 0 }
}

pub fn Signs.union(self, other: Signs) -> Signs {
  claim every n: Int { result.allows(n) == (@allows(n) or other.allows(n)) }

  Signs {
    negative: @negative or other.negative,
    zero: @zero or other.zero,
    positive: @positive or other.positive,
  }
}

pub fn Signs.negated(self) -> Signs { Signs { ..self, negative: @positive, positive: @negative } }

pub fn Signs.plus(self, other: Signs) -> Signs {
  claim every a: Int {
    every b: Int {
      if @allows(a) and other.allows(b) { result.allows(a + b) }
    }
  }

  can_cancel = (@negative and other.positive) or (@positive and other.negative)
  Signs { ..@union(other), zero: can_cancel or (@zero and other.zero) }
}

pub fn Signs.times(self, other: Signs) -> Signs {
  claim every a: Int {
    every b: Int {
      if @allows(a) and other.allows(b) { result.allows(a * b) }
    }
  }

  Signs {
    negative: (@negative and other.positive) or (@positive and other.negative),
    zero: @zero or other.zero,
    positive: (@positive and other.positive) or (@negative and other.negative),
  }
}

pub fn Signs.over(self, divisor: Signs) -> Signs { @times(Signs { ..divisor, zero: false }) }

pub fn Signs.larger(self, other: Signs) -> Signs {
  claim every a: Int {
    every b: Int {
      if @allows(a) and other.allows(b) { result.allows(max(a, b)) }
    }
  }

  Signs { ..@union(other), negative: @negative and other.negative }
}

pub fn Signs.smaller(self, other: Signs) -> Signs { @negated().larger(other.negated()).negated() }

// 0^0 is 1, so a power can always be positive.
pub fn Signs.power(self, is_even: Bool) -> Signs {
  Signs { negative: @negative and not is_even, zero: @zero, positive: true }
}

pub fn Signs.through(self, function: Builtin) -> Signs {
  match function {
    :abs => Signs { negative: false, zero: @zero, positive: @negative or @positive }
    :sqrt => Signs { ..self, negative: false }
    :exp => Signs.of(1)
    :sign | :atan | :tanh => self
    :floor | :ln | :sin | :cos | :tan => any_sign
  }
}

// Returns the answer to a comparison, if the signs of its two sides settle it.
pub fn Signs.settle(self, relation: Relation, other: Signs) -> Bool? {
  claim if result is some(holds) {
    every a: Int {
      every b: Int {
        if @allows(a) and other.allows(b) { relation.is_between(a, b) == holds }
      }
    }
  }

  gap = @plus(other.negated())
  can_hold = (gap.negative and relation.if_less)
    or (gap.zero and relation.if_equal)
    or (gap.positive and relation.if_greater)
  can_fail = (gap.negative and not relation.if_less)
    or (gap.zero and not relation.if_equal)
    or (gap.positive and not relation.if_greater)
  if can_hold and can_fail { none } else { can_hold }
}
