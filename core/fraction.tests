fn of(text: Str) -> Fraction {
  Fraction.read(text) else panic("a test's fraction is well formed")
}

fn ratio(top: Int, bottom: Int) -> Fraction? {
  Fraction.ratio(Integer.from_int(top), Integer.from_int(bottom))
}

test "a fraction is read, and written in its lowest terms" {
  expect "{of("6/-8")} {of("0/5")} {of("10/5")}" == "-3/4 0 2"
  expect Fraction.read(each("", "1/0", "1/", "/2", "0.5", "1/2/3")) is none
}

test "arithmetic is exact beyond the range of an Int" {
  tiny = of("1/100000000000000000000000")
  expect of("1/3").plus(tiny).minus(of("1/3")) == tiny
  expect of("1/10").plus(of("2/10")) == of("3/10")
  expect tiny.over(tiny.times(tiny)) == of("100000000000000000000000")
  expect tiny.over(of("0")) is none
}

test "equal values are equal fractions" (top: i16, bottom: i16, factor: i16) {
  if factor == 0 { return }
  expect ratio(Int(top) * factor, Int(bottom) * factor) == ratio(top, bottom)
}

test "a power is repeated multiplication" {
  base = of(each("-2/3", "-1", "1", "5"))
  var product = of("1")
  for n in 0..6 {
    expect base.power(Fraction.whole(n), 100) == product
    expect base.power(Fraction.whole(-n), 100) == of("1").over(product)
    product = product.times(base)
  }
}

test "powers of 0 and -1 can be huge, and any that's undefined, long or fractional is refused" {
  huge = of("1000000000000000000000001")
  expect of("0").power(of("0"), 100) == of("1") and of("0").power(huge, 100) == of("0")
  expect of("-1").power(huge, 100) == of("-1")
  expect of("0").power(of("-1"), 100) is none
  expect of("2").power(huge, 100) is none and of("2").power(of("101"), 100) is none
  expect of("4").power(of("1/2"), 100) is none
}

test "a fraction is floored, and is rounded to a float if there is one" {
  expect of("-1/2").floor() == of("-1") and of("7/2").floor() == of("3")
  expect of("1/3").to_float() == 1.0 / 3.0
  expect of("1{"0".repeat(400)}").to_float() is none
}
