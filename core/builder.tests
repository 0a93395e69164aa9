import ./showing

fn Builder.text(self, id: TermId) -> Text { showing.show(@graph, id) }

test "coefficients are gathered" {
  var b = Builder.new()
  x = b.variable("x")
  y = b.variable("y")
  product = b.multiply(b.multiply(x, b.whole(3)), b.divide(y, b.whole(-9)))
  expect b.text(product) == "-1/3*x*y"
  expect b.text(b.add(product, b.multiply(y, x))) == "2/3*x*y"
  expect b.subtract(product, product) == zero and b.divide(product, product) == one
}

test "powers are gathered, but only where that keeps the value" {
  var b = Builder.new()
  x = b.variable("x")
  half = b.divide(one, b.whole(2))
  square = b.multiply(x, x)
  expect b.text(b.power(b.multiply(square, x), b.whole(-2))) == "x^(-6)"
  expect b.text(b.power(square, half)) == "(x^2)^0.5"
  expect b.text(b.multiply(b.divide(one, x), b.variable("y"))) == "y/x"
}

test "constants are worked out if they're fractions" {
  var b = Builder.new()
  expect b.text(b.apply(:sqrt, b.divide(b.whole(4), b.whole(9)))) == "2/3"
  expect b.text(b.apply(:sqrt, b.whole(2))) == "sqrt(2)"
  expect b.text(b.apply(:sqrt, b.whole(-4))) == "sqrt(-4)"
  expect b.text(b.divide(one, zero)) == "1/0"
}

test "a huge constant is left as a formula" {
  var b = Builder.new()
  expect b.text(b.power(b.whole(2), b.whole(1_000_000_000_000))) == "2^1000000000000"

  var square = b.whole(3)
  for _ in 0..1000 { square = b.multiply(square, square) }
  expect b.graph.terms.size < 5000
}

test "conditions on the same terms are merged, and the rest keep their order" {
  var b = Builder.new()
  x = b.variable("x")
  in_domain = b.compare(zero, :at_most, x)
  is_apart = b.compare(x, :unequal, zero)
  other = b.compare(b.variable("y"), :less, x)
  expect b.text(b.all([in_domain, other, is_apart, other])) == "x > 0 and y < x"
  expect b.either(in_domain, is_apart) == everywhere
  expect b.all([other, in_domain, b.opposite(in_domain)]) == nowhere
}

test "a choice of tests asks each only where it's chosen" {
  var b = Builder.new()
  is_positive = b.compare(b.variable("x"), :greater, zero)
  other = b.compare(b.variable("y"), :unequal, zero)
  expect b.text(b.choose_test(is_positive, other, everywhere)) == "x <= 0 or y != 0"
  expect b.choose_test(is_positive, is_positive, everywhere) == everywhere
}

test "a choice between constants is made at once" {
  var b = Builder.new()
  expect b.extreme(:min, one, zero) == zero and b.extreme(:max, one, zero) == one
  expect b.choose(b.compare(one, :less, zero), b.variable("x"), one) == one
}
