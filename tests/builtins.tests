import ./answers { floats, fraction, fractions }
import ./tables { by_x, table_of }

test by_x {
  "abs(x - y)"  => "sign(x - y) where x != y"
  "x*abs(y)"    => "abs(y)"
  "sign(x)"     => "0 where x != 0"
  "floor(x)"    => "0 where floor(x) != x"
  "sqrt(x)"     => "0.5/sqrt(x) where x > 0"
  "x + sqrt(y)" => "1 where y >= 0"
  "x*ln(x)"     => "ln(x) + 1 where x > 0"
  "tan(x)"      => "1 + tan(x)^2 where cos(x) != 0"
}

// Each formula, as plain code. It's NaN or infinite where it's undefined.
fn plain(formula: Str, x: F64, y: F64) -> F64 {
  match formula {
    "sqrt(x*y)" => (x * y).sqrt()
    "exp(x*y)" => (x * y).exp()
    "ln(x*y)" => (x * y).ln()
    "sin(x*y)" => (x * y).sin()
    "cos(x*y)" => (x * y).cos()
    "tan(x*y)" => (x * y).tan()
    "atan(x*y)" => (x * y).atan()
    "tanh(x*y)" => (x * y).tanh()
    "x^y" => x.pow(y)
    "y^x" => y.pow(x)
    "x^x" => x.pow(x)
    "(x^2)^0.5" => x.abs()
    else => panic("each formula has a line")
  }
}

test "a smooth function's slope agrees with its values" {
  formula = each(
    "sqrt(x*y)",
    "exp(x*y)",
    "ln(x*y)",
    "sin(x*y)",
    "cos(x*y)",
    "tan(x*y)",
    "atan(x*y)",
    "tanh(x*y)",
    "x^y",
    "y^x",
    "x^x",
    "(x^2)^0.5",
  )

  found = table_of("f = {formula}")
  for x in [-2.0, -0.5, 0.0, 0.5, 1.0, 2.0] {
    for y in [-2.0, -0.5, 0.0, 0.5, 1.0, 2.0] {
      var at = found.at(floats(x, y))
      value = plain(formula, x, y)
      expect (at.value("f") is not none) == value.is_finite()
      expect (at.value("f") else continue).is_near(value, 1e-12)

      from_above = (plain(formula, x + 1e-7, y) - value) / 1e-7
      from_below = (value - plain(formula, x - 1e-7, y)) / 1e-7
      if at.slope("f", "x") is :value(slope) {
        expect slope.is_near(from_above, 1e-4) and slope.is_near(from_below, 1e-4)
      } else {
        expect x == 0.0 or y == 0.0 or not from_above.is_finite()
      }
    }
  }
}

test "a root is exact where it's a fraction" {
  found = table_of("f = sqrt(x^2 + y^2)")
  var at = found.exactly_at(fractions("3", "4")), elsewhere = found.exactly_at(fractions("1", "1"))
  expect at.slope("f", "x") == :value(fraction("3/5"))
  expect elsewhere.slope("f", "x") fails :not_exact("sqrt")
}

test "a built-in function takes one argument" {
  expect table_of("f = sin(x, y)") fails :wrong_argument_count("sin", 2)
}

test "a condition that the signs settle is left out" {
  expect by_x("1/(1 + exp(-x))") == "exp(-x)/(1 + exp(-x))^2"
  expect by_x("ln(1 + x^2)") == "2*x/(1 + x^2)"
  expect by_x("abs(x^2)") == "2*x"
  expect by_x("sqrt(x^2 + y^2)") == "x/sqrt(x^2 + y^2) where x^2 + y^2 != 0"
}

test "a divisor that can't be 0 only has a condition if it can underflow" {
  expect by_x("x/exp(y)") == "1/exp(y) where exp(y) != 0"
  divisor = each("(0.1 + y^2)^2", "2*sqrt(2)", "(1 + y*y)/3", "3^200", "1e999")
  expect not by_x("x/({divisor})").contains("where")
}

test "a distance is continuous at 0, though it has no slope there" {
  var at = table_of("let r = sqrt(x^2 + y^2); f = r; g = max(r, 1 + x)").at(floats(0.0, 0.0))
  expect at.slope("f", "x") is :may_not_exist(_) and at.slope("g", "x") == :value(1.0)
}
