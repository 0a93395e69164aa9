import ./parser
import ./showing
import ./source { Source }

// Shows a second partial derivative of the formula's last operation.
fn shown(formula: Str, first: Size = 0, second: Size = 0) -> Text {
  var source = Source.new(parser.parse_model("f = {formula}"))
  node = source.nodes[Int(source.outputs[0].1.node)]
  :chain(_, curve) = node.shape else panic("the chain rule applies")
  partial = second_partial(edit source.terms, curve, node.value, first, second)
  showing.show(source.terms.graph, partial)
}

test "each operation on one operand has the textbook's second slope" {
  (formula, expected) = each(
    ("-u", "0"),
    ("abs(u)", "0"),
    ("sqrt(u)", "-0.25/sqrt(u)^3"),
    ("exp(u)", "exp(u)"),
    ("ln(u)", "-1/u^2"),
    ("sin(u)", "-sin(u)"),
    ("cos(u)", "-cos(u)"),
    ("tan(u)", "2*tan(u)*(1 + tan(u)^2)"),
    ("atan(u)", "-2*u/(1 + u^2)^2"),
    ("tanh(u)", "-2*tanh(u)*(1 - tanh(u)^2)"),
    ("u^1", "0"),
    ("u^2", "2"),
    ("u^2.5", "3.75*u^0.5"),
  )

  expect shown(formula) == expected
}

test "a product curves only across its factors" {
  expect shown("u*v", 0, 1) == "1" and shown("u*v", 1, 0) == "1"
  expect shown("u*v", 0, 0) == "0" and shown("u*v", 1, 1) == "0"
  expect shown("u + v", 0, 1) == "0"
}

test "a power curves in its base, in its exponent and across them" {
  expect shown("u^n", 0, 0) == "if n == 0 or n == 1 then 0 else n*(n - 1)*u^(n - 2)"
  expect shown("u^n", 1, 1) == "if u == 0 then 0 else u^n*ln(u)^2"
  expect shown("u^n", 0, 1) == "u^(n - 1)*(1 + n*ln(u))"
  expect shown("u^n", 1, 0) == shown("u^n", 0, 1)
}
