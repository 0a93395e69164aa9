import ./answers { floats, fraction, fractions }
import ./tables { table_of }

test "a polynomial is evaluated exactly, or in floats" {
  found = table_of("f = x^3/7 - 0.1*x*y")
  var exact = found.exactly_at(fractions("1/3", "2"))
  expect exact.value("f") == fraction("-58/945")
  expect exact.slope("f", "x") == :value(fraction("-16/105"))

  var rounded = found.at(floats(7.0, 10.0))
  expect rounded.slope("f", "x") is :value(slope) and slope.is_near(20.0, 1e-12)
}

test "an undefined output has no slope, not even a structural zero" {
  found = table_of("f = 1/x; g = x")
  var at = found.at(floats(0.0, 1.0))
  expect at.value("f") is none
  expect at.slope("f", "x") == :undefined and at.slope("f", "y") == :undefined
  expect at.slope("g", "x") == :value(1.0) and at.slope("g", "y") == :value(0.0)
}

test "a slope that's ruled out comes with the condition that failed" {
  found = table_of("f = 1/y + x^0.5")
  var at = found.at(floats(0.0, 1.0))
  expect at.value("f") == 1.0 and at.slope("f", "y") == :value(-1.0)
  expect at.slope("f", "x") is :may_not_exist(failed) and found.show(failed) == "x > 0"
}

test "a number that can't be worked out is an error" {
  found = table_of("f = k*x; g = x^2000; h = x^y")
  var at = found.at(floats(2.0, F64.nan()))
  expect at.slope("f", "x") fails :missing_variable("k")
  expect at.slope("g", "x") fails :not_finite
  expect at.slope("h", "x") fails :not_finite

  var exact = found.exactly_at(fractions("2", "1/2"), max_bits: 1000)
  expect exact.slope("g", "x") fails :too_large(1000)
  expect exact.slope("h", "x") fails :not_exact("a fractional power")
}
