// What a term means, for claims. None of this is ever run.
//
// The prover has no real numbers, so a term's value is a ratio. A built-in function whose value is
// irrational may be given any ratio that `can_give` allows, and a fractional power has no value.

import ./graph { Builtin, Operator }
import ./ratio { Ratio }

// Says whether a built-in function could have the value y at x, going by what's known of it.
pub spec fn can_give(function: Builtin, x: Ratio, y: Ratio) -> Bool {
  zero = Ratio.whole(0)
  one = Ratio.whole(1)
  match function {
    :abs => y == x.abs()
    :sign => y == Ratio.whole(x.sign())
    :floor => y == x.floor()
    :sqrt => x.top >= 0 and y.sign() == x.sign() and every root: Ratio {
      if root.top >= 0 and root.times(root) == x { y == root }
    }
    :exp => y.top > 0 and (x != zero or y == one)
    :ln => x.top > 0 and y.sign() == x.order(one)
    :sin | :tan => x != zero or y == zero
    :cos => x != zero or y == one
    :atan | :tanh => y.sign() == x.sign()
  }
}

// Returns none where the operation is undefined, and for a fractional power.
pub spec fn combined(operator: Operator, x: Ratio, y: Ratio) -> Ratio? {
  match operator {
    :add => x.plus(y)
    :multiply => x.times(y)
    :divide => if y.top != 0 { x.over(y) } else { none }
    :power => if y.bottom == 1 and (x.top != 0 or y.top >= 0) { x.power(y.top) } else { none }
    :min => if x.order(y) <= 0 { x } else { y }
    :max => if x.order(y) >= 0 { x } else { y }
  }
}
