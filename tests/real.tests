// Real numbers for the reference. They're exact fractions until a step is irrational, and from then
// on have about 150 digits, which is enough for a difference quotient with a tiny step.

import big { Integer }
import slopes { Builtin, EvaluationError, Fraction, Operator }
import ../core/scalar { Scalar }

// A rough number has this many bits. A result that cancels in all but the spare ones is taken to be
// 0, so that exp(ln(2)) ties with 2.
const precision = 512
const spare_bits = 96

// Beyond this, exp or tanh would lose the digits that a quotient needs, or a power would be slow.
const max_argument = 32

pub data OutOfRange {}

// mantissa * 2^exponent
pub data Rough { mantissa: Integer, exponent: Int }

fn rounded(mantissa: Integer, exponent: Int) -> Rough {
  extra = max(mantissa.magnitude.bit_length() - precision, 0)
  Rough { mantissa: mantissa.shr(extra), exponent: exponent + extra }
}

fn rough(n: Int) -> Rough { Rough { mantissa: Integer.from_int(n), exponent: 0 } }

// Returns about the number's logarithm in base 2.
fn Rough.scale(self) -> Int { @mantissa.magnitude.bit_length() + @exponent }

fn Rough.shifted(self, bits: Int) -> Rough { Rough { ..self, exponent: @exponent + bits } }
fn Rough.negated(self) -> Rough { Rough { ..self, mantissa: @mantissa.neg() } }

fn Rough.plus(self, other: Rough) -> Rough {
  if other.mantissa.is_zero() { return self }
  if @mantissa.is_zero() { return other }
  exponent = min(@exponent, other.exponent)
  total = @mantissa.shl(@exponent - exponent).add(other.mantissa.shl(other.exponent - exponent))
  sum = rounded(total, exponent)
  if sum.scale() < @scale() - precision + spare_bits { rough(0) } else { sum }
}

fn Rough.times(self, other: Rough) -> Rough {
  rounded(@mantissa.mul(other.mantissa), @exponent + other.exponent)
}

fn Rough.over(self, divisor: Rough) -> Rough {
  shift = precision + divisor.mantissa.magnitude.bit_length()
  division = @mantissa.shl(shift).div_rem_floor(divisor.mantissa) else panic("the divisor isn't 0")
  rounded(division.quotient, @exponent - shift - divisor.exponent)
}

fn Rough.sqrt(self) -> Rough {
  shift = 2 * precision + @exponent.floor_mod(2)
  rounded(@mantissa.magnitude.shl(shift).sqrt().to_integer(), (@exponent - shift) / 2)
}

// Adds up terms, each of which is the one before it times factor * top / bottom, until they're too
// small to count.
fn series(first: Rough, factor: Rough, ratio: fn(Int) -> (Int, Int)) -> Rough {
  var sum = first, term = first, count = 0
  while not term.mantissa.is_zero() and term.scale() > first.scale() - precision {
    count += 1
    (top, bottom) = ratio(count)
    term = term.times(factor).times(rough(top)).over(rough(bottom))
    sum = sum.plus(term)
  }

  sum
}

// A series is quickest for a small argument, so that's halved this many times first.
const halvings = 12

fn Rough.exp(self) -> Rough {
  var power = series(rough(1), @shifted(-halvings), n => (1, n))
  for _ in 0..halvings { power = power.times(power) }
  power
}

fn Rough.sin_cos(self) -> (Rough, Rough) {
  angle = @shifted(-halvings)
  square = angle.times(angle)
  var sin = series(angle, square, n => (-1, 2 * n * (2 * n + 1)))
  var cos = series(rough(1), square, n => (-1, 2 * n * (2 * n - 1)))
  for _ in 0..halvings {
    (sin, cos) = (sin.times(cos).shifted(1), cos.times(cos).plus(sin.times(sin).negated()))
  }

  (sin, cos)
}

// Each root halves the logarithm.
fn Rough.ln(self) -> Rough {
  var root = copy self
  for _ in 0..halvings { root = root.sqrt() }
  z = root.plus(rough(-1)).over(root.plus(rough(1)))
  series(z, z.times(z), n => (2 * n - 1, 2 * n + 1)).shifted(halvings + 1)
}

fn Rough.atan(self) -> Rough {
  var z = copy self
  for _ in 0..halvings { z = z.over(rough(1).plus(rough(1).plus(z.times(z)).sqrt())) }
  series(z, z.times(z), n => (1 - 2 * n, 2 * n + 1)).shifted(halvings)
}

pub type Real = exact(Fraction) | rough(Rough)

pub fn Real.whole(n: Int) -> Real { :exact(Fraction.whole(n)) }

fn Real.roughly(self) -> Rough {
  match self {
    :rough(number) => number
    :exact(value) => rounded(value.numerator, 0).over(rounded(value.denominator, 0))
  }
}

pub fn Real.sign(self) -> Int {
  match self {
    :exact(value) => value.sign()
    :rough(number) => number.mantissa.sign()
  }
}

pub fn Real.plus(self, other: Real) -> Real {
  if self is :exact(a) and other is :exact(b) { return :exact(a.plus(b)) }
  :rough(@roughly().plus(other.roughly()))
}

pub fn Real.times(self, other: Real) -> Real {
  if self is :exact(a) and other is :exact(b) { return :exact(a.times(b)) }
  :rough(@roughly().times(other.roughly()))
}

pub fn Real.over(self, divisor: Real) -> Real? {
  if divisor.sign() == 0 { return none }
  if self is :exact(a) and divisor is :exact(b) { return :exact(try a.over(b)) }
  :rough(@roughly().over(divisor.roughly()))
}

pub fn Real.negated(self) -> Real { @times(Real.whole(-1)) }
pub fn Real.minus(self, other: Real) -> Real { @plus(other.negated()) }
pub fn Real.abs(self) -> Real { @times(Real.whole(@sign())) }
pub fn Real.compare(self, other: Real) -> Int { @minus(other).sign() }
pub fn Real.is_whole(self) -> Bool { @compare(@floor()) == 0 }

pub fn Real.floor(self) -> Real {
  number = match self {
    :exact(value) => return :exact(value.floor())
    :rough(number) => number
  }

  whole = number.mantissa.shl(max(number.exponent, 0)).shr(max(-number.exponent, 0))
  below = Real.exact(Fraction.ratio(whole, Integer.from_int(1)) else panic("1 isn't 0"))
  above = below.plus(Real.whole(1))
  if @compare(above) == 0 { above } else { below }
}

fn Real.limited(self) -> Real fails OutOfRange {
  if @abs().compare(Real.whole(max_argument)) >= 0 { fail OutOfRange {} }
  self
}

// Returns none where the power is undefined, by the rule in NOTES.md.
pub fn Real.power(self, exponent: Real) -> Real? fails OutOfRange {
  // This comes first, so that a power of 0 isn't in range where one of a nearby base isn't.
  n = exponent.limited()
  if not n.is_whole() {
    if @sign() == 0 and n.sign() > 0 { return Real.whole(0) }
    if @sign() <= 0 { return none }
    return :rough(n.roughly().times(@roughly().ln()).exp())
  }

  var product = Real.whole(1), left = n.floor().abs()
  while left.sign() > 0 {
    product = product.times(self)
    left = left.minus(Real.whole(1))
  }

  if n.sign() >= 0 { product } else { Real.whole(1).over(product) }
}

// Returns none where the built-in function is undefined.
pub fn Real.apply(self, function: Str) -> Real? fails OutOfRange {
  one = Real.whole(1)
  match function {
    "abs" => @abs()
    "sign" => Real.whole(@sign())
    "floor" => @floor()
    "sqrt" => if @sign() < 0 { none } else { @exact_root() else Real.rough(@roughly().sqrt()) }
    "exp" => :rough(@limited().roughly().exp())
    "ln" => if @sign() <= 0 { none } else { :rough(@roughly().ln()) }
    "sin" => :rough(@limited().roughly().sin_cos().0)
    "cos" => :rough(@limited().roughly().sin_cos().1)
    "tan" => {
      (sin, cos) = @limited().roughly().sin_cos()
      Real.rough(sin).over(:rough(cos))
    }
    "atan" => :rough(@roughly().atan())
    "tanh" => {
      power = Real.rough(@limited().roughly().shifted(1).exp())
      power.minus(one).over(power.plus(one))
    }
    else => panic("{function} isn't built in")
  }
}

fn Real.exact_root(self) -> Real? {
  :exact(square) = self else return none
  top = square.numerator.magnitude.sqrt().to_integer()
  root = try Fraction.ratio(top, square.denominator.magnitude.sqrt().to_integer())
  if root.times(root) == square { :exact(root) } else { none }
}

pub fn Real.to_float(self) -> F64? {
  match self {
    :exact(value) => value.to_float()
    :rough(number) => (try number.mantissa.to_float()) * 2.0.pow(F64(number.exponent))
  }
}

// This lets a table be evaluated as precisely as the reference is. A step that's undefined fails as
// not_finite, and one that's out of the reference's range as too_large.
pub Real is Scalar {
  fn of(value: Fraction) -> Real { :exact(value) }

  fn unary(function: Builtin, x: Real) -> Real {
    value = x.apply(function.name) catch OutOfRange {} { fail EvaluationError.too_large(0) }
    value else fail EvaluationError.not_finite
  }

  fn binary(operator: Operator, a: Real, b: Real, _max_bits: Size) -> Real {
    value: Real? = match operator {
      :add => a.plus(b)
      :multiply => a.times(b)
      :divide => a.over(b)
      :power => a.power(b) catch OutOfRange {} { fail EvaluationError.too_large(0) }
      :min => if a.compare(b) < 0 { a } else { b }
      :max => if a.compare(b) > 0 { a } else { b }
    }

    value else fail EvaluationError.not_finite
  }

  fn order(a: Real, b: Real) -> Int { a.compare(b) }
  fn validate(_x: Real, _max_bits: Size) {}
}

fn of(function: Str, x: Real) -> Real { x.apply(function) else panic("it's in the domain") }

test "a function agrees with the float of the same name" {
  quarters = each(1, 3, 4, 9, 22)
  x = F64(quarters) / 4.0
  (name, expected) = each(
    ("sqrt", x.sqrt()),
    ("exp", x.exp()),
    ("ln", x.ln()),
    ("sin", x.sin()),
    ("cos", x.cos()),
    ("tan", x.tan()),
    ("atan", x.atan()),
    ("tanh", x.tanh()),
  )

  value = of(name, Real.whole(quarters).over(Real.whole(4)) else panic("4 isn't 0"))
  expect value.to_float() is some(float) and float.is_near(expected, 1e-12)
}

test "an identity is a tie, to all but the spare bits" {
  x = Real.whole(each(2, 3, 7))
  expect of("exp", of("ln", x)).compare(x) == 0 and of("exp", of("ln", x)).floor() == x
  expect of("tan", of("atan", x)).compare(x) == 0
  expect of("sqrt", x).power(Real.whole(2))?.compare(x) == 0
  expect of("atan", Real.whole(1)).times(Real.whole(2)).apply("tan") is none
}

test "a large exponent is out of range, whatever the base" {
  expect Real.whole(each(0, 1)).power(of("exp", Real.whole(4))) fails OutOfRange {}
}
