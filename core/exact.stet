// The values of the built-in functions, where those are fractions.

import ./fraction { Fraction }
import ./graph { Builtin }

// Returns none if the value is irrational or undefined.
pub fn apply(function: Builtin, x: Fraction) -> Fraction? {
  zero = Fraction.whole(0)
  one = Fraction.whole(1)
  match function {
    :abs => x.abs()
    :sign => Fraction.whole(x.sign())
    :floor => x.floor()
    :sqrt => square_root(x)
    :exp | :cos => if x == zero { one } else { none }
    :ln => if x == one { zero } else { none }
    :sin | :tan | :atan | :tanh => if x == zero { zero } else { none }
  }
}

fn square_root(x: Fraction) -> Fraction? {
  top = x.numerator.magnitude.sqrt().to_integer()
  bottom = x.denominator.magnitude.sqrt().to_integer()
  root = try Fraction.ratio(top, bottom)
  if root.times(root) == x { root } else { none }
}
