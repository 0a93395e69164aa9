// The two kinds of number that a table can be evaluated in: floats, and exact fractions.

import ./exact
import ./fraction { Fraction }
import ./graph { Builtin, Operator }
import ./meaning { combined }
import ./showing { show_name }

pub type EvaluationError =
  | missing_variable(Text)
  // The caller's function gave no value for this name and these arguments.
  | missing_function(Text)
  // An input or a step was infinite or NaN, as a float.
  | not_finite
  // The value of this operation can't be worked out as a fraction.
  | not_exact(Text)
  | too_large(max_bits: Size)

pub EvaluationError is Shown {
  fn text(self) -> Text {
    match self {
      :missing_variable(name) => "the point has no value for {show_name(name)}"
      :missing_function(name) => "no value was given for the function {show_name(name)}"
      :not_finite => "a number isn't finite as a float"
      :not_exact(name) => "{name} has no exact value here, so use floats"
      :too_large(max_bits) => "a fraction may take more than {max_bits} bits, so raise max_bits"
    }
  }
}

pub trait Scalar: Owned + Copy {
  of(value: Fraction) -> Self fails EvaluationError
  unary(function: Builtin, x: Self) -> Self fails EvaluationError
  binary(operator: Operator, a: Self, b: Self, max_bits: Size) -> Self fails EvaluationError

  // Returns -1, 0 or 1.
  order(a: Self, b: Self) -> Int

  // Fails unless a calculation can go on from this number.
  validate(x: Self, max_bits: Size) fails EvaluationError
}

pub F64 is Scalar {
  fn of(value: Fraction) -> F64 { value.to_float() else fail EvaluationError.not_finite }

  fn unary(function: Builtin, x: F64) -> F64 {
    match function {
      :abs => x.abs()
      :sign => F64(order_of(x, 0.0))
      :floor => x.floor()
      :sqrt => x.sqrt()
      :exp => x.exp()
      :ln => x.ln()
      :sin => x.sin_full_range()
      :cos => x.cos_full_range()
      :tan => x.tan()
      :atan => x.atan()
      :tanh => x.tanh()
    }
  }

  fn binary(operator: Operator, a: F64, b: F64, _max_bits: Size) -> F64 {
    match operator {
      :add => a + b
      :multiply => a * b
      :divide => a / b
      :power => a.pow(b)
      :min => if a < b { a } else { b }
      :max => if a > b { a } else { b }
    }
  }

  fn order(a: F64, b: F64) -> Int { order_of(a, b) }

  fn validate(x: F64, _max_bits: Size) {
    if not x.is_finite() { fail EvaluationError.not_finite }
  }
}

fn order_of(a: F64, b: F64) -> Int {
  if a < b { -1 } else if a > b { 1 } else { 0 }
}

pub Fraction is Scalar {
  fn of(value: Fraction) -> Fraction { value }

  fn unary(function: Builtin, x: Fraction) -> Fraction {
    exact.apply(function, x) else fail EvaluationError.not_exact(function.name)
  }

  fn binary(operator: Operator, a: Fraction, b: Fraction, max_bits: Size) -> Fraction {
    claim if succeeds { combined(operator, a.value(), b.value()) == result.value() }
    claim if operator is not :power and combined(operator, a.value(), b.value()) is not none {
      succeeds
    }

    match operator {
      :add => a.plus(b)
      :multiply => a.times(b)
      :divide => a.over(b) else fail EvaluationError.not_exact("a division by 0")
      :power => exact_power(a, b, max_bits)
      :min => if a.compare(b) < 0 { a } else { b }
      :max => if a.compare(b) > 0 { a } else { b }
    }
  }

  fn order(a: Fraction, b: Fraction) -> Int { a.compare(b) }

  fn validate(x: Fraction, max_bits: Size) {
    if x.bits() > max_bits { fail EvaluationError.too_large(max_bits) }
  }
}

fn exact_power(base: Fraction, exponent: Fraction, max_bits: Size) -> Fraction {
  if base.sign() == 0 and exponent.sign() < 0 { fail EvaluationError.not_exact("a division by 0") }
  if not exponent.is_whole() { fail EvaluationError.not_exact("a fractional power") }
  base.power(exponent, max_bits) else fail EvaluationError.too_large(max_bits)
}
