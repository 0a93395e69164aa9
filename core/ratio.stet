// Rational numbers for claims, with the laws that proofs need. None of this is ever run.

part ratio_laws

// A ratio is in its lowest terms, so `==` compares values.
pub spec type Ratio { pub readonly top: Int, pub readonly bottom: Int }
  claim @bottom > 0 and lowest_terms(@top, @bottom) == (@top, @bottom)

// This follows Euclid's algorithm down, and builds the fraction again on the way up.
spec fn lowest_terms(top: Int, bottom: Int) -> (Int, Int) {
  require bottom > 0
  decreases bottom
  claim result.1 > 0 and result.0 * bottom == top * result.1

  rest = top.floor_mod(bottom)
  if rest == 0 { return (top.floor_div(bottom), 1) }
  (p, q) = lowest_terms(bottom, rest)
  (top.floor_div(bottom) * p + q, p)
}

// Says whether the ratio is top / bottom.
pub spec fn Ratio.is_ratio(self, top: Int, bottom: Int) -> Bool {
  bottom != 0 and @top * bottom == top * @bottom
}

pub spec fn Ratio.of(top: Int, bottom: Int) -> Ratio {
  opaque

  require bottom > 0
  claim result.is_ratio(top, bottom) and result.top.sign() == top.sign()
  claim if bottom == 1 { result == Ratio.whole(top) }

  (p, q) = lowest_terms(top, bottom)
  proof same_lowest_terms(p, q, top, bottom)
  Ratio { top: p, bottom: q }
}

pub spec fn Ratio.whole(n: Int) -> Ratio {
  claim result.top == n and result.bottom == 1

  Ratio { top: n, bottom: 1 }
}

pub spec fn Ratio.sign(self) -> Int { @top.sign() }

pub spec fn Ratio.plus(self, other: Ratio) -> Ratio {
  opaque

  claim if @top >= 0 and other.top >= 0 { result.sign() == max(@sign(), other.sign()) }
  claim if @top <= 0 and other.top <= 0 { result.sign() == min(@sign(), other.sign()) }

  Ratio.of(@top * other.bottom + other.top * @bottom, @bottom * other.bottom)
}

pub spec fn Ratio.times(self, other: Ratio) -> Ratio {
  opaque

  claim result.sign() == @sign() * other.sign()

  Ratio.of(@top * other.top, @bottom * other.bottom)
}

// This is 0 for 0, so a claim has to say for itself that a divisor isn't 0.
pub spec fn Ratio.inverse(self) -> Ratio {
  opaque

  claim result.sign() == @sign()

  if @top == 0 { self } else { Ratio.of(@bottom * @sign(), @top.abs()) }
}

pub spec fn Ratio.negated(self) -> Ratio { Ratio.whole(-1).times(self) }
pub spec fn Ratio.minus(self, other: Ratio) -> Ratio { @plus(other.negated()) }
pub spec fn Ratio.over(self, divisor: Ratio) -> Ratio { @times(divisor.inverse()) }

pub spec fn Ratio.abs(self) -> Ratio {
  if @top < 0 { @negated() } else { self }
}

pub spec fn Ratio.floor(self) -> Ratio { Ratio.whole(@top.floor_div(@bottom)) }

// Returns -1, 0 or 1, as this is less than, equal to or greater than the other.
pub spec fn Ratio.order(self, other: Ratio) -> Int {
  opaque

  claim -1 <= result <= 1
  claim if @sign() != other.sign() or @top == 0 { result == (@sign() - other.sign()).sign() }
  claim if self == other { result == 0 }

  (@top * other.bottom - other.top * @bottom).sign()
}

// A negative power of 0 is 0 here, as its inverse is.
pub spec fn Ratio.power(self, n: Int) -> Ratio {
  decreases n.abs()

  if n == 0 { return Ratio.whole(1) }
  if n > 0 { @times(@power(n - 1)) } else { @inverse().times(@power(n + 1)) }
}
