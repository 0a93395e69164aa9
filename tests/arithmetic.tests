import slopes { Definition, Model, Term }
import ./answers { fraction, fractions }
import ./tables { by_x, table_of }

test "a polynomial has exact slopes, and no conditions" {
  expect by_x("x^3/7 - 0.1*x*y + y") == "3/7*x^2 - 0.1*y"
  expect by_x("(x + y/3)^4") == "4*(x + y/3)^3"
  expect by_x("x*x*x") == "3*x^2"
  expect by_x("x^0 + x^1") == "1"
  expect by_x("2.5e-3*x") == "0.0025"
}

test "an undefined point is ruled out, even if it cancels or doesn't involve the variable" {
  expect by_x("y/x") == "if y == 0 then 0 else -y/x^2 where x != 0"
  expect by_x("x/x") == "0 where x != 0"
  expect by_x("x + 0*(1/y)") == "1 where y != 0"
  expect by_x("x/0") == "1/0 where false"
}

test "a power's conditions depend on its exponent" {
  expect by_x("x^-2") == "-2*x^(-3) where x != 0"
  expect by_x("x^1.5") == "1.5*x^0.5 where x > 0"
  expect by_x("x*y^0.5") == "y^0.5 where y >= 0"
  expect by_x("2^x") == "2^x*ln(2)"
}

test "there's an entry exactly when the output mentions the variable" {
  expect by_x("y^2 + k") == "no entry"
  expect by_x("x - x") == "0"

  found = table_of("let a = x^2; let unused = y; f = a + 1; g = f*y; h = 3")
  expect found.entries.map(entry => (entry.row, entry.column)) == [(0, 0), (1, 0), (1, 1)]
  expect found.structural_zeros("f") == ["y"] and found.structural_zeros("h") == ["x", "y"]
}

test "outputs share their terms, even where they're written out twice" {
  expect "{table_of("f = (x*y + x + 1)^3; g = 1/(y*x + x + 1)")}" == """
    $1 = x*y + x + 1
    f = $1^3
      df/dx = 3*$1^2*(y + 1)
      df/dy = 3*$1^2*x
    g = 1/$1  where $1 != 0
      dg/dx = -(y + 1)/$1^2  where $1 != 0
      dg/dy = if x == 0 then 0 else -x/$1^2  where $1 != 0
    """
}

test "a model that's built as data can have any names, and empty sums and products" {
  formula = slopes.Expr.sum([:product([:name("flow[1]"), :product([])]), :sum([])])
  model = Model { definitions: [Definition { name: "net flow", formula }] }
  expect "{slopes.differentiate(model, ["flow[1]"])}" == """
    "net flow" = "flow[1]"
      d"net flow"/d"flow[1]" = 1
    """
}

test "a name has just one meaning" {
  expect table_of("f = x; f = y") fails :defined_twice("f")
  expect table_of("f = a; let a = x") fails :used_before_definition("a")
  expect table_of("f = f + 1") fails :used_before_definition("f")
  expect table_of("let y = 2*x; f = y") fails :not_a_variable("y")
  expect slopes.differentiate(slopes.parse("f = x"), ["x", "x"]) fails :repeated_variable("x")
}

test "coefficients that are too long to gather are still exact" {
  long = "7".repeat(100)
  found = table_of("f = ({long}*x^2/3 + {long}*x^2)/{long} + 1e100*x/1e99")
  var at = found.exactly_at(fractions("1/2", "0"))
  expect at.slope("f", "x") == :value(fraction("34/3"))
  expect found.entries.all(entry => found.conditions(entry).is_empty())
}

fn continued_fraction(depth: Size) -> Model {
  slopes.parse("f = {"1 - x/(".repeat(depth)}1{")^2".repeat(depth)}")
}

test "text that parses is refused if its operations nest too deeply" {
  expect slopes.differentiate(continued_fraction(799), ["x"]).entries.size == 1

  deeper = continued_fraction(800)
  _ = slopes.differentiate(deeper, ["x"]) catch e {
    expect "{e}" == "f nests too deeply, so give some of its parts names"
    return
  }

  expect false
}
