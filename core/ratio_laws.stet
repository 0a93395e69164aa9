// The laws of arithmetic, for ratios.

part of ratio

proof fn scaling_keeps_lowest_terms(top: Int, bottom: Int, by: Int) {
  require bottom > 0, by > 0
  decreases bottom
  claim lowest_terms(top * by, bottom * by) == lowest_terms(top, bottom)

  whole = top.floor_div(bottom)
  rest = top.floor_mod(bottom)
  prove (top * by).floor_div(bottom * by) == whole
  if rest != 0 { scaling_keeps_lowest_terms(bottom, rest, by) }
}

proof fn same_lowest_terms(a: Int, b: Int, c: Int, d: Int) {
  require b > 0, d > 0, a * d == c * b
  claim lowest_terms(a, b) == lowest_terms(c, d)

  scaling_keeps_lowest_terms(a, b, d)
  scaling_keeps_lowest_terms(c, d, b)
}

// Most of the laws follow from this one and the next two, as identities of whole numbers.
pub proof fn same_ratio(x: Ratio, a: Int, b: Int, y: Ratio, c: Int, d: Int) {
  require x.is_ratio(a, b), y.is_ratio(c, d), a * d == c * b
  claim x == y

  same_lowest_terms(x.top, x.bottom, y.top, y.bottom)
}

pub proof fn sum_of_ratios(x: Ratio, a: Int, b: Int, y: Ratio, c: Int, d: Int) {
  require x.is_ratio(a, b), y.is_ratio(c, d)
  claim x.plus(y).is_ratio(a * d + c * b, b * d)

  s = x.plus(y)
  prove s.is_ratio(x.top * y.bottom + y.top * x.bottom, x.bottom * y.bottom)
  prove (s.top * (b * d)) * (x.bottom * y.bottom)
    == ((a * d + c * b) * s.bottom) * (x.bottom * y.bottom)
}

pub proof fn product_of_ratios(x: Ratio, a: Int, b: Int, y: Ratio, c: Int, d: Int) {
  require x.is_ratio(a, b), y.is_ratio(c, d)
  claim x.times(y).is_ratio(a * c, b * d)

  s = x.times(y)
  prove s.is_ratio(x.top * y.top, x.bottom * y.bottom)
  prove (s.top * (b * d)) * (x.bottom * y.bottom) == ((a * c) * s.bottom) * (x.bottom * y.bottom)
}

pub proof fn inverse_of_ratio(x: Ratio, a: Int, b: Int) {
  require x.is_ratio(a, b), a != 0
  claim x.inverse().is_ratio(b, a)
}

pub proof fn sum_commutes(x: Ratio, y: Ratio) {
  about x.plus(y)
  claim x.plus(y) == y.plus(x)
}

pub proof fn product_commutes(x: Ratio, y: Ratio) {
  about x.times(y)
  claim x.times(y) == y.times(x)
}

pub proof fn product_associates(x: Ratio, y: Ratio, z: Ratio) {
  claim x.times(y).times(z) == x.times(y.times(z))

  top = x.top * y.top * z.top
  bottom = x.bottom * y.bottom * z.bottom
  product_of_ratios(x.times(y), x.top * y.top, x.bottom * y.bottom, z, z.top, z.bottom)
  product_of_ratios(x, x.top, x.bottom, y.times(z), y.top * z.top, y.bottom * z.bottom)
  same_ratio(x.times(y).times(z), top, bottom, x.times(y.times(z)), top, bottom)
}

pub proof fn product_distributes(x: Ratio, y: Ratio, z: Ratio) {
  claim x.plus(y).times(z) == x.times(z).plus(y.times(z))

  sum = x.top * y.bottom + y.top * x.bottom
  (a, b) = (x.top * z.top, x.bottom * z.bottom)
  (c, d) = (y.top * z.top, y.bottom * z.bottom)
  product_of_ratios(x.plus(y), sum, x.bottom * y.bottom, z, z.top, z.bottom)
  sum_of_ratios(x.times(z), a, b, y.times(z), c, d)
  same_ratio(
    x.plus(y).times(z),
    sum * z.top,
    x.bottom * y.bottom * z.bottom,
    x.times(z).plus(y.times(z)),
    a * d + c * b,
    b * d,
  )
}

// (a*x) * (b*y) is (a*b) * (x*y).
pub proof fn products_regroup(a: Ratio, x: Ratio, b: Ratio, y: Ratio) {
  claim a.times(x).times(b.times(y)) == a.times(b).times(x.times(y))

  product_associates(a, x, b.times(y))
}

pub proof fn inverse_cancels(x: Ratio) {
  require x.top != 0
  claim x.times(x.inverse()) == Ratio.whole(1) and x.inverse().times(x) == Ratio.whole(1)

  product_of_ratios(x, x.top, x.bottom, x.inverse(), x.bottom, x.top)
  same_ratio(x.times(x.inverse()), x.top * x.bottom, x.bottom * x.top, Ratio.whole(1), 1, 1)
}

pub proof fn quotient_is_unique(quotient: Ratio, divisor: Ratio) {
  require divisor.top != 0
  claim quotient.times(divisor).over(divisor) == quotient

  product_associates(quotient, divisor, divisor.inverse())
  inverse_cancels(divisor)
}

pub proof fn inverse_is_unique(x: Ratio, y: Ratio) {
  require x.times(y) == Ratio.whole(1)
  claim x == y.inverse()

  quotient_is_unique(x, y)
}

pub proof fn inverse_of_product(x: Ratio, y: Ratio) {
  require x.top != 0, y.top != 0
  claim x.times(y).inverse() == x.inverse().times(y.inverse())

  inverse_cancels(x)
  inverse_is_unique(x.inverse().times(y.inverse()), x.times(y))
}

pub proof fn order_is_sign_of_difference(x: Ratio, y: Ratio) {
  claim x.order(y) == x.minus(y).sign() and y.order(x) == -x.order(y)
  claim (x.order(y) == 0) == (x == y)

  product_of_ratios(Ratio.whole(-1), -1, 1, y, y.top, y.bottom)
  if x.order(y) == 0 { same_ratio(x, x.top, x.bottom, y, y.top, y.bottom) }
}

pub proof fn root_is_unique(x: Ratio, y: Ratio) {
  require x.top >= 0, y.top >= 0, x.times(x) == y.times(y)
  claim x == y

  square = x.times(x)
  product_of_ratios(x, x.top, x.bottom, x, x.top, x.bottom)
  product_of_ratios(y, y.top, y.bottom, y, y.top, y.bottom)
  (p, q) = (x.top * y.bottom, y.top * x.bottom)
  prove (p * p) * square.bottom == (q * q) * square.bottom
  same_root(p, q)
  same_ratio(x, x.top, x.bottom, y, y.top, y.bottom)
}

proof fn same_root(p: Int, q: Int) {
  require p >= 0, q >= 0, p * p == q * q
  claim p == q
}

pub proof fn next_power(x: Ratio, n: Int) {
  require x.top != 0 or n >= 0
  claim x.power(n + 1) == x.times(x.power(n))

  if n < 0 {
    product_associates(x, x.inverse(), x.power(n + 1))
    inverse_cancels(x)
  }
}

pub proof fn sign_of_power(x: Ratio, n: Int) {
  about x.power(n)

  decreases n.abs()

  claim x.power(n).sign() == if n == 0 { 1 } else if n % 2 == 0 { x.sign().abs() } else { x.sign() }

  if n > 0 { sign_of_power(x, n - 1) }
  if n < 0 { sign_of_power(x, n + 1) }
}

pub proof fn exponents_add(x: Ratio, m: Int, n: Int) {
  require x.top != 0 or (m >= 0 and n >= 0)
  decreases m.abs()
  claim x.power(m).times(x.power(n)) == x.power(m + n)

  if m > 0 {
    exponents_add(x, m - 1, n)
    product_associates(x, x.power(m - 1), x.power(n))
    next_power(x, m + n - 1)
  }

  if m < 0 {
    exponents_add(x, m + 1, n)
    product_associates(x.inverse(), x.power(m + 1), x.power(n))
    product_associates(x.inverse(), x, x.power(m + n))
    inverse_cancels(x)
  }
}

pub proof fn exponents_subtract(x: Ratio, m: Int, n: Int) {
  require x.top != 0 or (m >= 0 and n == 0)
  claim x.power(m).over(x.power(n)) == x.power(m - n)
  claim if x.top != 0 { x.power(m - n) == x.power(n - m).inverse() }

  quotient_is_unique(x.power(m - n), x.power(n))
  if x.top != 0 { exponents_add(x, m - n, n - m) }
}

pub proof fn exponents_multiply(x: Ratio, m: Int, n: Int) {
  require x.top != 0 or m == 0 or (m > 0 and n >= 0)
  decreases n.abs()
  claim x.power(m).power(n) == x.power(m * n)

  if n > 0 {
    exponents_multiply(x, m, n - 1)
    exponents_add(x, m, m * (n - 1))
  }

  if n < 0 {
    exponents_multiply(x, m, n + 1)
    exponents_subtract(x, m * (n + 1), m)
  }
}

pub proof fn power_of_ratio(x: Ratio, a: Int, b: Int, n: Int) {
  require x.is_ratio(a, b), n >= 0
  decreases n
  claim x.power(n).is_ratio(a.power(n), b.power(n))

  if n > 0 {
    power_of_ratio(x, a, b, n - 1)
    product_of_ratios(x, a, b, x.power(n - 1), a.power(n - 1), b.power(n - 1))
  }
}

// The prover tries the rest of these by itself, wherever it meets such a sum, product or power.

pub proof fn adding_zero(x: Ratio, y: Ratio) {
  about x.plus(y)
  claim if y.top == 0 { x.plus(y) == x }
  claim if x.bottom == 1 and y.bottom == 1 { x.plus(y) == Ratio.whole(x.top + y.top) }
}

pub proof fn multiplying_by_one(x: Ratio, y: Ratio) {
  about x.times(y)
  claim if y == Ratio.whole(1) { x.times(y) == x }
  claim if y.top == 0 { x.times(y) == Ratio.whole(0) }
  claim if x.bottom == 1 and y.bottom == 1 { x.times(y) == Ratio.whole(x.top * y.top) }
}

pub proof fn inverse_of_one(x: Ratio) {
  about x.inverse()
  claim if x == Ratio.whole(1) { x.inverse() == x }
}

pub proof fn simple_powers(x: Ratio, n: Int) {
  about x.power(n)

  decreases n.abs()

  claim if n == 1 or x == Ratio.whole(1) { x.power(n) == x }

  if n > 0 { simple_powers(x, n - 1) }
  if n < 0 { simple_powers(x, n + 1) }
}

pub proof fn order_turns_round(x: Ratio, y: Ratio) {
  about x.order(y)
  claim y.order(x) == -x.order(y) and (x.order(y) == 0) == (x == y)

  order_is_sign_of_difference(x, y)
}
