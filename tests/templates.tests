import slopes { Fraction, MissingSlope }
import ./answers { exactly, floats, in_both }
import ./tables { by_x, table_of }

test "a template gives a slope for each argument, and may call any function" {
  expect by_x("s(x^2); function s(u) \{ slope u = s(u)*(1 - s(u)) }") == "2*s(x^2)*(1 - s(x^2))*x"
  expect by_x("g(3*x, x); function g(y, x) \{ slope y = p(x); slope x = y }; function p(u) \{}")
    == "3*p(x) + 3*x"
  expect by_x("j(k, x); function j(n, u) \{ slope u = j(n - 1, u) - j(n + 1, u) }")
    == "j(k - 1, x) - j(k + 1, x)"
}

test "a template's corners, poles and edges become conditions" {
  expect by_x("g(x); function g(u) \{ slope u = if u > 0 then 1 else 0 }")
    == "if x > 0 then 1 else 0 where x != 0"
  expect by_x("g(x); function g(u) \{ slope u = 1/u }") == "1/x where x != 0"
  expect by_x("g(x); function g(u) \{ defined where u >= 1; slope u = u }") == "x where x > 1"
  expect by_x("g(x); function g(u) \{ smooth where u != g(u); slope u = 0 }") == "0 where x != g(x)"

  // A corner in the slope isn't a corner in the function.
  expect by_x("g(x); function g(u) \{ slope u = abs(u) }") == "abs(x)"
}

test "a call whose arguments are equal keeps the corner that its template has there" {
  // This is the larger of a and b, so higher(x, x) is x, though both of its slopes give 0 at a tie.
  higher = "function higher(a, b) \{ slope a = sign(max(a - b, 0)); slope b = sign(max(b - a, 0)) }"
  call = each("higher(x, x)", "higher(2*x + y, y + 2*x)")
  var at = table_of("{higher}; f = {call}").at(floats(1.0, 1.0))
  expect at.slope("f", "x") is :may_not_exist(_)
}

test "only the domain applies to a call that doesn't mention the variable" {
  expect by_x("x*g(y); function g(u) \{ defined where u >= 1; smooth where u != 2; slope u = 1/u }")
    == "g(y) where y >= 1"
}

test "a slope inherits the conditions of the functions that it calls" {
  expect by_x("""
    ramp(x)
    function ramp(u) \{ slope u = step(u) }
    function step(u) \{
      defined where u < 9
      smooth where u != 0
    }
    """)
    == "step(x) where x < 9 and x != 0"
}

test "a slope may jump at an edge that only its callee's slope shows" {
  // The toll doubles at 10, so the bill has a corner there.
  expect by_x("""
    bill(x)
    function bill(u) \{ slope u = toll(u) }
    function toll(u) \{ slope u = if u > 10 then 2 else 1 }
    """)
    == "toll(x) where x != 10"

  expect by_x("ramp(x); function ramp(u) \{ slope u = s(u) }; function s(u) \{ slope u = 0/u }")
    == "s(x) where x != 0"
}

test "templates that call each other are filled in, and a smooth pair has no conditions" {
  expect by_x("sh(x); function sh(u) \{ slope u = ch(u) }; function ch(u) \{ slope u = sh(u) }")
    == "ch(x)"
}

test "every function that needs a template is named" {
  model = "f = g(x) + h(k, y) + g(2*x); function h(a, b) \{ slope a = b }"
  expect table_of(model) fails :missing_templates([
    MissingSlope { function: "g", argument: 1 },
    MissingSlope { function: "h", argument: 2 },
  ])

  _ = table_of("f = if g(x) > 0 then 1 else 0") catch e {
    expect "{e}" == "there's no derivative template for g (argument 1)"
    return
  }

  expect false
}

test "a function needs no template where its arguments stay still, or where it's unused" {
  expect by_x("x*g(k)") == "g(k)"
  expect by_x("x; let unused = g(x)") == "1"
}

test "a faulty template is refused, even if it's unused" {
  expect table_of("function g(u) \{ slope u = x }") fails :not_a_parameter("g", "x")
  expect table_of("function g(u) \{ slope v = u }") fails :not_a_parameter("g", "v")
  expect table_of("function g(u, u) \{}") fails :repeated_parameter("g", "u")
  expect table_of("function g() \{}; function g() \{}") fails :defined_twice("g")
  expect table_of("function abs(u) \{}") fails :built_in("abs")
  expect table_of("function g(u) \{ defined where g(u) > 0 }") fails :call_in_domain("g", "g")
  expect table_of("function g(u) \{ slope u = g(u, u) }") fails :wrong_argument_count("g", 2)
  expect table_of("f = g(k) + g(k, k)") fails :wrong_argument_count("g", 2)
  expect slopes.parse("function g(u) \{ slope u = 1; slope u = 2 }") fails slopes.ParseError { .. }
}

fn arcsine(name: Str, arguments: [F64]) -> F64? {
  if name != "asin" { return none }
  if arguments[0].abs() > 1.0 { panic("asin was called outside its domain") }
  arguments[0].asin()
}

test "a function is only called inside its domain" {
  found = table_of("""
    function asin(u) \{ defined where abs(u) <= 1; slope u = 1/sqrt(1 - u^2) }
    f = y*asin(x)
    g = if abs(x) < 1 then f else y*other(3)
    """)

  var inside = found.at(floats(0.0, 2.0), arcsine)
  expect inside.slope("f", "x") == :value(2.0) and inside.slope("g", "y") == :value(0.0)

  var edge = found.at(floats(1.0, 2.0), arcsine)
  expect edge.slope("f", "x") is :may_not_exist(_) and edge.slope("f", "y") == :value(1.0.asin())

  var outside = found.at(floats(2.0, 2.0), arcsine)
  expect outside.slope("f", "y") == :undefined
  expect outside.slope("g", "y") fails :missing_function("other")
}

test "a template can be built as data" {
  template = slopes.Template {
    name: "g",
    parameters: ["_u"],
    slopes: Map.of_pairs([("_u", slopes.parse_formula("+1/_u"))]),
    domain: slopes.parse_test("not not _u > 0"),
  }

  definition = slopes.Definition { name: "f", formula: :call("g", [:name("x")]) }
  model = slopes.Model { definitions: [definition], templates: [template] }
  expect "{slopes.differentiate(model, ["x"])}" == """
    f = g(x)  where x > 0
      df/dx = 1/x  where x > 0
    """
}

test "a function that the caller doesn't supply has no value" {
  var at = table_of("f = x*g(1)").at(floats(1.0, 1.0))
  expect at.slope("f", "x") fails :missing_function("g")
}

fn cube(_name: Str, arguments: [Fraction]) -> Fraction? {
  arguments[0].times(arguments[0]).times(arguments[0])
}

test "of a function that's called in a `smooth where`, only the domain counts" {
  h = "function h(u) \{ defined where u > 0; smooth where u != 1 }"
  found = table_of("{h}; function g(u) \{ smooth where h(u) > 0; slope u = 1 }; f = g(x)", ["x"])
  expect ["1", "0", "-1"].map(x => exactly(found, :slopes, "x={x}", functions: cube))
    == ["1", "ruled out", "ruled out"]
}

test "a `smooth where` applies when any argument moves, even if it only names a still one" {
  found = table_of("function g(a, b) \{ smooth where b != 0; slope a = 1 }; f = g(x, k)", ["x"])
  expect in_both(found, :slopes, "x=2 k=1") == "1"
  expect in_both(found, :slopes, "x=2 k=0") == "ruled out"
}
