// The values of the built-in functions, where those are fractions.

import ./fraction { Fraction }
import ./graph { Builtin }
import ./meaning { can_give }
import ./ratio { Ratio }

// Returns none if the value is irrational or undefined.
pub fn apply(function: Builtin, x: Fraction) -> Fraction? {
  claim if result is some(y) { can_give(function, x.value(), y.value()) }
  claim if function is :abs | :sign | :floor { result is not none }

  zero = Fraction.whole(0)
  one = Fraction.whole(1)
  match function {
    :abs => x.abs()
    :sign => Fraction.whole(x.sign())
    :floor => x.floor()
    :sqrt => square_root(x)
    :exp | :cos => if x == zero { one } else { none }
    :ln => if x == one { zero } else { none }
    :sin | :tan | :atan | :tanh => if x == zero { zero } else { none }
  }
}

fn square_root(x: Fraction) -> Fraction? {
  claim if result is some(root) { can_give(:sqrt, x.value(), root.value()) }

  top = x.numerator.magnitude.sqrt().to_integer()
  bottom = x.denominator.magnitude.sqrt().to_integer()
  root = try Fraction.ratio(top, bottom)
  if root.times(root) != x { return none }

  prove every other: Ratio {
    if other.top >= 0 and other.times(other) == x.value() { other == root.value() }
  } by {
    if other.top >= 0 and other.times(other) == x.value() {
      ratio.root_is_unique(other, root.value())
    }
  }

  root
}
