// Second slopes of the user's functions, which come from their slope formulas.

import slopes { Fraction, MissingSlope, NameError }
import ./answers { exactly, fractions, in_both }
import ./random_models { Generator, templates, written }
import ./reference { exact_function }
import ./tables { second_table, stored, table_in_x }

test "a template's slope formulas are differentiated in each argument" {
  found = second_table("""
    function parallel(a, b) \{
      defined where a + b != 0
      slope a = (b/(a + b))^2
      slope b = (a/(a + b))^2
    }
    f = parallel(x, y); g = parallel(x, x)
    """)

  expect exactly(found, :second_slopes_or_why, "x=1 y=2") == "-8/27, 4/27, -2/27"
  expect exactly(found, :second_slopes_or_why, "x=1 y=2", "g") == "0, 0, 0"
}

fn inverse(_name: Str, arguments: [Fraction]) -> Fraction? { Fraction.whole(1).over(arguments[0]) }

test "a slope formula can call its own function" {
  found = second_table(
    "function inv(u) \{ defined where u != 0; slope u = -inv(u)^2 }; f = inv(x)",
    ["x"],
  )
  expect exactly(found, :second_slopes_or_why, "x=2", functions: inverse) == "1/4"
}

test "a corner in a slope formula, or in its helper, rules out just the second slope" {
  found = second_table(
    """
      function relu(u) \{ continuous; slope u = if u > 0 then 1 else 0 }
      function area(u) \{ slope u = {each("relu(u)", "max(u, 0)")} }
      f = area(x); g = x^2 + area(max(x, 0))
      """,
    ["x"],
  )

  expect ["-1", "2", "0"].map(x => exactly(found, :second_slopes_or_why, "x={x}"))
    == ["0", "1", "needs x != 0"]
  expect exactly(found, :second_slopes_or_why, "x=-1", "g") == "2"

  var at = found.exactly_at(Map.of_pairs([("x", Fraction.whole(0))]), exact_function)
  expect at.slope("f", "x") == :value(Fraction.whole(0))
}

test "a slope formula's tests aren't asked where the argument is still" {
  slope = each("if 1/u < 1 then 1/u else 1", "min(1/u, 1)")
  g = "function g(u) \{ defined where u >= 0; slope u = {slope} }"
  clamped = table_in_x("{g}; f = x^2 + g(k*max(x, 0))")
  expect ["-1", "0", "2"].map(x => in_both(clamped, :all_slopes, "x={x} k=2"))
    == ["-2, 2", "ruled out, ruled out", "9/2, 7/4"]
  expect in_both(table_in_x("{g}; f = base + g(dose/x)"), :all_slopes, "base=1 dose=0 x=3")
    == "0, 0"
  expect in_both(table_in_x("{g}; f = x^2 + g(w*x)"), :all_slopes, "x=1 w=0") == "2, 2"
  expect in_both(table_in_x("{g}; f = x^2 + g(w*x)"), :all_slopes, "x=0 w=1")
    == "ruled out, ruled out"
}

// Returns a stored table in x, where digamma's template ends with these lines.
fn gammas(lines: Str, named: Text, more: Str = "") -> slopes.Table {
  model = slopes.parse("""
    function lgamma(u) \{ defined where u > 0; slope u = digamma(u) }
    function digamma(u) \{ continuous; defined where u > 0; {lines} }
    f = lgamma(x); g = x^2; {more}
    """)
  stored(slopes.differentiate(model, ["x"], second_slopes: [named]))
}

test "a helper needs a slope, even if it's continuous, but only for an output that's named" {
  expect gammas("", "f") fails :missing_templates([
    MissingSlope { function: "digamma", argument: 1 },
  ])

  found = gammas("", "g")
  expect exactly(found, :second_slopes_or_why, "x=3", "g") == "2"
  expect found.second_entry("f", "x", "x") fails NameError.no_second_slopes("f")
}

test "a helper's own helper needs a template, though not a slope" {
  slope = "slope u = trigamma(u)"
  expect gammas(slope, "f") fails :missing_templates([
    MissingSlope { function: "trigamma", argument: 1 },
  ])

  found = gammas(slope, "f", "function trigamma(u) \{ continuous; defined where u > 0 }")
  expect "{found}".lines().has("  d2f/dx dx = trigamma(x)  where x > 0")
}

test "one error names what first and second slopes lack" {
  expect gammas("", "f", "h = other(x)") fails :missing_templates([
    MissingSlope { function: "other", argument: 1 },
    MissingSlope { function: "digamma", argument: 1 },
  ])
}

test "an argument that mentions no variable needs nothing new" {
  model = "function p(u) \{}; function g(a, b) \{ slope a = a*p(b); slope b = p(a) }; f = g(x, y)"
  expect "{table_in_x(model)}".ends_with("d2f/dx dx = if p(y) == 0 then 0 else p(y)")
  expect second_table(model) fails :missing_templates([MissingSlope { function: "p", argument: 1 }])
}

// Peano's a*b*(a^2 - b^2)/(a^2 + b^2) has such slopes. Its two orders give -1 and 1 at the origin.
test "a mixed slope is ruled out where its two orders could differ" {
  found = second_table("""
    function g(a, b) \{ slope a = p(a, b); slope b = -p(b, a) }
    function p(a, b) \{
      continuous
      slope a = if b == 0 then 0 else 4*a*b^3*(3*b^2 - a^2)/(a^2 + b^2)^3
      slope b = if a == 0 then -1 else (a^2 - b^2)*(a^4 + 10*a^2*b^2 + b^4)/(a^2 + b^2)^3
    }
    f = g(x, y)
    """)

  expect exactly(found, :second_slopes_or_why, "x=0 y=0") == "0, needs y != 0, 0"
}

// This describes u*abs(u), which has a slope at 0 and no second one.
test "a second slope needs its template to be smooth nearby" {
  region =
    each("u >= 0", "not u < 0", "u < 9 and u >= 0", "u > 0 or u == 0", "not (u > 9 or u < 0)")
  found = second_table(
    "function g(u) \{ smooth where {region}; slope u = 2*u }; f = g(x); h = x^2 + g(max(x, 0))",
    ["x"],
  )
  expect exactly(found, :second_slopes_or_why, "x=1") == "2"
    and exactly(found, :second_slopes_or_why, "x=-1", "h") == "2"

  var at = found.at(Map.of_pairs([("x", 0.0)]))
  expect at.slope("f", "x") == :value(0.0) and at.second_slope("f", "x", "x") is :may_not_exist(_)
}

// Below b = 0, g could be b^2*abs(a), which has no slope in a just below the origin.
test "a second slope needs its template's helpers to be smooth nearby" {
  found = second_table("""
    function g(a, b) \{ slope a = p(a, b); slope b = q(a, b) }
    function p(a, b) \{ smooth where b >= 0; slope a = 0; slope b = 0 }
    function q(a, b) \{ smooth where b >= 0; slope a = 0; slope b = 0 }
    f = g(x, y)
    """)

  expect exactly(found, :second_slopes_or_why, "x=0 y=0") == "0, needs y > 0, needs y > 0"
}

test "either side of an `or` can keep a template smooth" {
  region = each("a != 0 or b != 0", "not (a == 0 and b == 0)")
  found = second_table(
    "function g(a, b) \{ smooth where {region}; slope a = b; slope b = a }; f = g(x, y)"
  )
  expect exactly(found, :second_slopes_or_why, "x=0 y=1") == "0, 1, 0"
  expect exactly(found, :second_slopes_or_why, "x=1 y=0") == "0, 1, 0"
}

test "a call's second slope is the first slope of its slope formula, and holds just where that does" (
  seed: u64,
) {
  var generator = Generator.new(seed)
  formula = written(generator.formula(3))
  model = "{templates}; function g(x, y) \{ slope x = {formula} }; f = g(x, y); slope = {formula}"
  found = slopes.differentiate(slopes.parse(model), ["x"], second_slopes: ["f"])
  for x in ["-1", "0", "1/2", "1", "2"] {
    for y in ["-1", "0", "1"] {
      var at = found.exactly_at(fractions(x, y), exact_function)
      second = at.second_slope("f", "x", "x")
      match at.slope("slope", "x") {
        :value(expected) => expect second == :value(expected)
        else => expect second is :may_not_exist(_)
      }
    }
  }
}

test "a corner in a slope formula leaves the second slopes that only use its value" {
  found = second_table("function g(u) \{ slope u = max(u, 0) + 2 }; f = y*g(x)")
  expect in_both(found, :slopes, "x=0 y=3").starts_with("6, ")
  expect in_both(found, :second_slopes, "x=0 y=3") == "ruled out, 2, 0"
}
