import ./parser
import ./showing
import ./source { Source }

// Shows the tests that each side of the product f is 0. Any more statements can follow the formula.
fn zero_tests(formula: Str) -> Text {
  var source = Source.new(parser.parse_model("f = {formula}"))
  switches = Switches.new(edit source.terms, source.nodes, source.has_variable)
  switches.of(source.outputs[0].1.node)
    .map(switch => showing.show(source.terms.graph, switch.is_zero))
    .join("; ")
}

fn is_polynomial(formula: Str) -> Bool {
  var source = Source.new(parser.parse_model("f = {formula}"))
  switches = Switches.new(edit source.terms, source.nodes, source.has_variable)
  switches.is_polynomial(source.outputs[0].1.node)
}

test "each factor is compared with 0 as it's written" {
  expect zero_tests("a*b*c*sin(x)") == "a == 0 or b == 0; c == 0 or sin(x) == 0"
  expect zero_tests("(a*b)*sin(x)") == "a*b == 0; sin(x) == 0"
  expect zero_tests("(pct/100 - 0.35)*sin(x)") == "pct/100 == 0.35; sin(x) == 0"
}

test "a fractional power is only worked out where it could underflow" {
  expect zero_tests("y^0.5/x") == "y == 0" and zero_tests("y^-0.5/x") == ""
  expect zero_tests("y^1.5/x") == "y == 0 or abs(y) < 1 and y^2 == 0 and y^1.5 == 0"
  expect zero_tests("y^-2.5/x") == "abs(y) > 1 and y^(-3) == 0 and y^(-2.5) == 0"
}

test "a whole power that could cancel is only worked out where it could underflow" {
  expect zero_tests("y^2/x") == "y^2 == 0" and zero_tests("y^2/y") == "abs(y) < 1 and y^2 == 0"
}

test "a divisor switches nothing off, and nor does a factor that can't be 0" {
  expect zero_tests("a/b/c") == "a == 0"
  expect zero_tests("2*(1 + x^2)/y") == ""
  expect zero_tests("0/x") == "true"
}

test "a polynomial has switches only if something else is made from it" {
  expect zero_tests("x*y; g = f^2 + 1; h = sqrt(x)") == ""
  expect zero_tests("x*y; g = sqrt(f + 1)") == "x == 0; y == 0"
}

test "a polynomial can have any constants, and only whole powers" {
  expect is_polynomial(each("-x*y/3 + 0.1", "(x - y)^(1 + 1)", "x^0", "sqrt(2)*x", "x/2^300"))
  expect not is_polynomial(each("x/y", "x^y", "x^-1", "x^1.5", "abs(x)", "2*max(x, 0)", "g(x)^2"))
}
