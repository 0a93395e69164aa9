// Exact fractions of any size.

part fraction_laws

import big { Integer }
import ./ratio { Ratio }

// A fraction is kept in its lowest terms, so `==` compares values.
pub type Fraction { pub readonly numerator: Integer, pub readonly denominator: Integer }
  claim @denominator.value() > 0

Fraction is Equal

pub Fraction is Shown, FromText {
  fn text(self) -> Text {
    if @is_whole() { "{@numerator}" } else { "{@numerator}/{@denominator}" }
  }

  // Reads what `text` writes, such as "-3/4".
  fn read(text: Str) -> Fraction? {
    (top, bottom) = text.cut('/')
    numerator = try Integer.parse_decimal(top, max_digits: text.size)
    denominator = try Integer.parse_decimal(bottom else "1", max_digits: text.size)
    Fraction.ratio(numerator, denominator)
  }
}

// Says whether the fraction is top / bottom, given that bottom isn't 0.
pub spec fn Fraction.is_ratio(self, top: Int, bottom: Int) -> Bool {
  @top() * bottom == top * @bottom()
}

pub spec fn Fraction.top(self) -> Int { @numerator.value() }
pub spec fn Fraction.bottom(self) -> Int { @denominator.value() }
internal spec fn Fraction.value(self) -> Ratio { Ratio.of(@top(), @bottom()) }

pub fn Fraction.whole(n: Int) -> Fraction {
  claim result.top() == n and result.bottom() == 1
  claim result.value() == Ratio.whole(n)

  Fraction { numerator: Integer.from_int(n), denominator: Integer.from_int(1) }
}

// Returns none if the denominator is 0.
pub fn Fraction.ratio(numerator: Integer, denominator: Integer) -> Fraction? {
  claim (result is none) == (denominator.value() == 0)
  claim if result is some(ratio) { ratio.is_ratio(numerator.value(), denominator.value()) }

  match denominator.sign() {
    0 => none
    1 => reduced(numerator, denominator)
    else => reduced(numerator.neg(), denominator.neg())
  }
}

fn reduced(numerator: Integer, denominator: Integer) -> Fraction {
  proved require denominator.value() > 0
  claim result.is_ratio(numerator.value(), denominator.value())

  common = numerator.magnitude.gcd(denominator.magnitude).to_integer()
  Fraction {
    numerator: exact_quotient(numerator, common),
    denominator: exact_quotient(denominator, common),
  }
}

// The library's gcd isn't proved, so this checks that it divides the number.
fn exact_quotient(number: Integer, divisor: Integer) -> Integer {
  claim divisor.value() != 0 and result.value() * divisor.value() == number.value()

  division = number.div_rem_truncated(divisor) else panic("a denominator isn't 0")
  if not division.remainder.is_zero() { panic("a common divisor leaves no remainder") }
  division.quotient
}

pub fn Fraction.plus(self, other: Fraction) -> Fraction {
  claim result.is_ratio(
    @top() * other.bottom() + other.top() * @bottom(),
    @bottom() * other.bottom(),
  )
  claim result.value() == @value().plus(other.value()) by { has_sum(result, self, other) }

  top = @numerator.mul(other.denominator).add(other.numerator.mul(@denominator))
  reduced(top, @denominator.mul(other.denominator))
}

pub fn Fraction.negated(self) -> Fraction {
  claim result.top() == -@top() and result.bottom() == @bottom()
  claim result.value() == @value().negated() by { has_product(result, Fraction.whole(-1), self) }

  Fraction { numerator: @numerator.neg(), denominator: @denominator }
}

pub fn Fraction.minus(self, other: Fraction) -> Fraction {
  claim result.is_ratio(
    @top() * other.bottom() - other.top() * @bottom(),
    @bottom() * other.bottom(),
  )
  claim result.value() == @value().minus(other.value())

  @plus(other.negated())
}

pub fn Fraction.times(self, other: Fraction) -> Fraction {
  claim result.is_ratio(@top() * other.top(), @bottom() * other.bottom())
  claim result.value() == @value().times(other.value()) by { has_product(result, self, other) }

  reduced(@numerator.mul(other.numerator), @denominator.mul(other.denominator))
}

// Returns none if the divisor is 0.
pub fn Fraction.over(self, divisor: Fraction) -> Fraction? {
  claim (result is none) == (divisor.top() == 0)
  claim if result is some(quotient) {
    quotient.is_ratio(@top() * divisor.bottom(), @bottom() * divisor.top())
  }

  claim if result is some(quotient) { quotient.value() == @value().over(divisor.value()) } by {
    if result is some(quotient) { has_quotient(quotient, self, divisor) }
  }

  Fraction.ratio(@numerator.mul(divisor.denominator), @denominator.mul(divisor.numerator))
}

// Returns none for a negative power of 0, if the exponent isn't whole, or if the result could take
// more than max_bits. Anything to the power 0 is 1.
pub fn Fraction.power(self, exponent: Fraction, max_bits: Size) -> Fraction? {
  claim if result is some(power) {
    exponent.bottom() == 1
      and (@top() != 0 or exponent.top() >= 0)
      and power.value() == @value().power(exponent.top())
  }

  if not exponent.is_whole() { return none }
  if exponent.sign() == 0 { return Fraction.whole(1) }

  // The powers of 0, 1 and -1 depend only on whether the exponent is odd.
  count = if @bits() == 1 {
    if exponent.is_even() { 2 } else { 1 }
  } else {
    size = try Size.of(try exponent.numerator.abs().to_int())
    if size > max_bits / @bits() { return none }
    size
  }

  top = @numerator.pow(count)
  bottom = @denominator.pow(count)
  proof has_power(self, exponent.top(), count, top.value(), bottom.value())
  if exponent.sign() > 0 { Fraction.ratio(top, bottom) } else { Fraction.ratio(bottom, top) }
}

// Returns the largest whole number that isn't above this one.
pub fn Fraction.floor(self) -> Fraction {
  claim result.bottom() == 1
  claim result.top() * @bottom() <= @top() < (result.top() + 1) * @bottom()
  claim result.value() == @value().floor() by { has_floor(result, self) }

  division = @numerator.div_rem_floor(@denominator) else panic("a denominator isn't 0")
  Fraction { numerator: division.quotient, denominator: Integer.from_int(1) }
}

pub fn Fraction.abs(self) -> Fraction {
  claim result.value() == @value().abs()

  if @sign() < 0 { @negated() } else { self }
}

// Returns -1, 0 or 1, as this is less than, equal to or greater than the other.
pub fn Fraction.compare(self, other: Fraction) -> Int {
  claim result == (@top() * other.bottom() - other.top() * @bottom()).sign()
  claim result == @value().order(other.value()) by { has_order(self, other) }

  @numerator.mul(other.denominator).compare(other.numerator.mul(@denominator))
}

pub fn Fraction.sign(self) -> Int { @numerator.sign() }
pub fn Fraction.is_whole(self) -> Bool { @denominator.to_int() == 1 }

pub fn Fraction.is_even(self) -> Bool { @is_whole() and not @numerator.magnitude.is_odd() }

// Returns the nearest float, or none if that would be infinite.
pub fn Fraction.to_float(self) -> F64? { @numerator.divide_to_float(@denominator) }

// Returns the size of the numerator or the denominator, whichever is longer.
pub fn Fraction.bits(self) -> Int {
  max(@numerator.magnitude.bit_length(), @denominator.magnitude.bit_length())
}
