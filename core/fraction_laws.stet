// Takes what's known of a fraction's numerator and denominator over to its value.

part of fraction

proof fn has_value(fraction: Fraction, x: Ratio, top: Int, bottom: Int) {
  require fraction.is_ratio(top, bottom), x.is_ratio(top, bottom)
  claim fraction.value() == x

  ratio.same_ratio(fraction.value(), fraction.top(), fraction.bottom(), x, top, bottom)
}

proof fn has_sum(sum: Fraction, x: Fraction, y: Fraction) {
  require sum.is_ratio(x.top() * y.bottom() + y.top() * x.bottom(), x.bottom() * y.bottom())
  claim sum.value() == x.value().plus(y.value())

  ratio.sum_of_ratios(x.value(), x.top(), x.bottom(), y.value(), y.top(), y.bottom())
  top = x.top() * y.bottom() + y.top() * x.bottom()
  has_value(sum, x.value().plus(y.value()), top, x.bottom() * y.bottom())
}

proof fn has_product(product: Fraction, x: Fraction, y: Fraction) {
  require product.is_ratio(x.top() * y.top(), x.bottom() * y.bottom())
  claim product.value() == x.value().times(y.value())

  ratio.product_of_ratios(x.value(), x.top(), x.bottom(), y.value(), y.top(), y.bottom())
  has_value(product, x.value().times(y.value()), x.top() * y.top(), x.bottom() * y.bottom())
}

proof fn has_quotient(quotient: Fraction, x: Fraction, y: Fraction) {
  require y.top() != 0, quotient.is_ratio(x.top() * y.bottom(), x.bottom() * y.top())
  claim quotient.value() == x.value().over(y.value())

  ratio.inverse_of_ratio(y.value(), y.top(), y.bottom())
  ratio.product_of_ratios(x.value(), x.top(), x.bottom(), y.value().inverse(), y.bottom(), y.top())
  has_value(quotient, x.value().over(y.value()), x.top() * y.bottom(), x.bottom() * y.top())
}

proof fn has_order(a: Fraction, b: Fraction) {
  claim a.value().order(b.value()) == (a.top() * b.bottom() - b.top() * a.bottom()).sign()

  (x, y) = (a.value(), b.value())
  unfold x.order(y)
  prove (x.top * y.bottom - y.top * x.bottom) * (a.bottom() * b.bottom())
    == (a.top() * b.bottom() - b.top() * a.bottom()) * (x.bottom * y.bottom)
}

proof fn has_floor(floor: Fraction, x: Fraction) {
  require floor.bottom() == 1, floor.top() * x.bottom() <= x.top() < (floor.top() + 1) * x.bottom()
  claim floor.value() == x.value().floor()

  value = x.value()
  prove floor.top() * value.bottom * x.bottom() <= value.top * x.bottom()
  prove floor.top() * value.bottom <= value.top < (floor.top() + 1) * value.bottom
}

proof fn big_power_is_power(base: Int, n: Int) { claim big.power(base, n) == base.power(n) }

proof fn small_power(base: Int, n: Int) {
  require -1 <= base <= 1, n > 0
  decreases n
  claim base.power(n) == if n % 2 == 0 { base * base } else { base }

  if n > 1 { small_power(base, n - 1) }
}

// `count` is the size of the exponent, or for a base of 0, 1 or -1, just as odd as it.
proof fn has_power(x: Fraction, n: Int, count: Int, top: Int, bottom: Int) {
  require n != 0,
    count > 0,
    top == big.power(x.top(), count),
    bottom == big.power(x.bottom(), count)
  require count == n.abs() or (x.top().abs() <= 1 and x.bottom() == 1 and count % 2 == n.abs() % 2)
  claim (top == 0) == (x.top() == 0)
  claim every power: Fraction {
    if if n > 0 { power.is_ratio(top, bottom) } else { top != 0 and power.is_ratio(bottom, top) } {
      power.value() == x.value().power(n)
    }
  }

  big_power_is_power(x.top(), count)
  big_power_is_power(x.bottom(), count)
  if count != n.abs() {
    small_power(x.top(), count)
    small_power(x.top(), n.abs())
    small_power(1, count)
  }

  ratio.power_of_ratio(x.value(), x.top(), x.bottom(), n.abs())
  ratio.sign_of_power(x.value(), n.abs())
  prove x.value().power(n.abs()).is_ratio(top, bottom)
  prove (top == 0) == (x.top() == 0)
  if n > 0 {
    prove every power: Fraction {
      if power.is_ratio(top, bottom) { power.value() == x.value().power(n) }
    } by {
      has_value(power, x.value().power(n), top, bottom)
    }
  } else if top != 0 {
    ratio.exponents_subtract(x.value(), n, 0)
    ratio.inverse_of_ratio(x.value().power(-n), top, bottom)
    prove every power: Fraction {
      if power.is_ratio(bottom, top) { power.value() == x.value().power(n) }
    } by {
      has_value(power, x.value().power(n), bottom, top)
    }
  }
}
