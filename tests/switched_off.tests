// A still factor of 0 switches its product off, and the product then counts as a constant.

import slopes { Fraction, MissingSlope }
import ./answers { exact_point, exactly, float_point, in_both, in_floats }
import ./random_models { Generator, templates, written }
import ./reference { exact_function }
import ./tables { by_x, second_table, table_in_x, table_of }

test "a dose curve has slopes at its control" {
  found = second_table("f = top/(1 + (dose/ec)^h); miss = (f - 9)^2", ["top", "ec", "h"])
  h = each(0.5, 1.5, 2.0)
  expect in_floats(found, :value_and_slopes, "top=10 dose=0 ec=3 h={h}") == "10, 1, 0, 0"
  expect in_floats(found, :value_and_slopes, "top=10 dose=0 ec=3 h={h}", "miss") == "1, 2, 0, 0"
  expect in_floats(found, :value_and_slopes, "top=10 dose=0 ec=0 h={h}", each("f", "miss"))
    == "undefined"
  expect in_floats(found, :value_and_slopes, "top=10 dose=3 ec=3 h=1.5") == "5, 0.5, 1.25, 0"
}

test "a factor of 0 can come anywhere in its product" {
  found = second_table("f = sqrt({each("2*d*t", "t*d*2", "d*(2*t)")})", ["d", "t"])
  (d, t, expected) =
    each((2.0, 0.0, "0, 0, ruled out"), (2.0, 1.0, "2, 0.5, 1"), (0.0, 1.0, "0, ruled out, 0"))
  expect in_floats(found, :value_and_slopes, "d={d} t={t}") == expected
}

test "a weight of 0 takes away a corner, in another factor or in the divisor" {
  penalized = "f = x^2 + w*{each("abs(x - 1)", "sqrt(abs(x - 1))")}"
  expect exactly(table_in_x(penalized), :slopes, "x=1 w=0") == "2"
    and exactly(table_in_x(penalized), :slopes, "x=1 w=3") == "ruled out"
  expect exactly(table_in_x("f = w/(1 + abs(x))"), :slopes, "x=0 w=0") == "0"
}

test "a factor of 0 can be any still part" {
  clamped = table_in_x("f = x + sqrt(max(x, 0)*(x + 3))")
  expect ["-1", "-3", "0", "1"].map(x => exactly(clamped, :slopes, "x={x}"))
    == ["1", "1", "ruled out", "9/4"]

  floored = table_in_x("f = x + sqrt(floor(x)*x)")
  expect ["1/2", "0"].map(x => exactly(floored, :slopes, "x={x}")) == ["1", "ruled out"]
}

test "a test or a function of a switched-off product is still, but needs its template" {
  ramp = "function ramp(u) \{ slope u = if u > 0 then 1 else 0 }; f = ramp(w*x)"
  (model, slope) = each(("f = if w*x > 0 then 1 else x", "1"), (ramp, "0"))
  expect exactly(table_in_x(model), :slopes, "x=2 w=0") == slope
    and exactly(table_in_x(model), :slopes, "x=0 w=1") == "ruled out"
  expect table_of(each("f = ramp(w*x)", "f = ramp(0*x)", "f = 0*ramp(x)")) fails :missing_templates(
    [MissingSlope { function: "ramp", argument: 1 }]
  )
}

test "a factor that moves switches nothing off, even if it cancels or a 0 fixes it" {
  expect by_x("sqrt(0*x)") == "0" and exactly(table_in_x("f = sqrt(0*x)"), :slopes, "x=1") == "0"
  expect exactly(table_in_x("f = sqrt(x*x)"), :slopes, "x=0") == "ruled out"
  expect exactly(table_in_x("f = sqrt((x - x)*x)"), :slopes, "x=1") == "ruled out"
  expect exactly(table_in_x("f = w^x*abs(x - 1)"), :slopes, "x=1 w=0") == "ruled out"
}

test "a factor of 0 hides neither a jump in another factor nor an undefined point" {
  jumping = each("floor(x)", "sqrt(x - 1)", "(if x > 1 then x else 1)", "g(x)")
  template = "function g(u) \{ slope u = if u > 1 then 1 else 0 }"
  expect exactly(table_in_x("f = w*{jumping}; {template}"), :slopes, "x=1 w=0") == "ruled out"
  expect exactly(table_in_x("f = w*ln(x)"), :slopes, "x=-1 w=0") == "undefined"
  expect exactly(table_in_x("f = w/x"), :slopes, "x=0 w=0") == "undefined"
}

test "a factor of 0 hides the edge of a continuous function, which is only a corner" {
  model = "function g(u) \{ continuous; slope u = if u > 1 then 1 else 0 }; f = w*g(x)"
  expect exactly(table_in_x(model), :slopes, "x=1 w=0") == "0"
}

test "a slope that's switched off isn't worked out, so it can't overflow or be irrational" {
  part = each("w*sin(x)", "exp(x)*w", "exp(w*x + 1)")
  expect exactly(table_in_x("f = x + {part}"), :slopes, "x=1 w=0") == "1"
  expect in_floats(table_of("f = x + y/x"), :value_and_slopes, "x=1e-200 y=0").cut_text(", ").1
      is some(rest)
    and rest.starts_with("1, ")
}

// Returns f's float slope in x at 0, where a, b and c have these values.
fn float_slope(formula: Str, a: F64, b: F64, c: F64) -> slopes.Slope<F64> {
  found = table_in_x("f = {formula}")
  var at = found.at(Map.of_pairs([("x", 0.0), ("a", a), ("b", b), ("c", c)]))
  at.slope("f", "x")
}

test "in floats, a factor is 0 if it works out to 0 as it's written" {
  expect float_slope("(a/100 - b)*abs(x)", 35.0, 0.35, 0.0) == :value(0.0)
  expect float_slope("(a*(1/100) - b)*abs(x)", 35.0, 0.35, 0.0) is :may_not_exist(_)
  expect float_slope("exp(a)*abs(x)", -800.0, 0.0, 0.0) == :value(0.0)

  // The product of b and c underflows, but only the first formula has it as a factor.
  expect float_slope("abs(x)*a*(b*c)", 1e300, 1e-200, 1e-200) == :value(0.0)
  expect float_slope("abs(x)*a*b*c", 1e300, 1e-200, 1e-200) is :may_not_exist(_)
}

type Exponent = Int where -4000 <= it <= 4000
type Magnitude = Int where -323 <= it <= 308

test "in floats, a power is a factor of 0 just where it works out to 0, whatever its base is" (
  hundredths: Exponent,
  magnitude: Magnitude,
) {
  (exponent, base) =
    (F64(each(hundredths, hundredths / 100 * 100)) / 100.0, 10.0.pow(F64(magnitude)))
  (text, scale) = each(("1", 1.0), ("-4", -4.0), ("1e-20", 1e-20), ("1e-290", 1e-290))
  value = scale * base.pow(exponent)
  if not value.is_finite() { return }

  slope = float_slope("({text}*a^({exponent}))*abs(x) + 0/a", base, 0.0, 0.0)
  expect (slope is :value(_)) == (value == 0.0)
}

test "a polynomial is shown with no test for a factor of 0, even inside another formula" {
  expect by_x("(y*x + 1)^3*y") == "3*y*(y*x + 1)^2*y"
  expect by_x("(y*x)^2 + abs(x)") == "2*y*x*y + sign(x) where x != 0"
  expect by_x("x^2*sin(y)") == "2*sin(y)*x"
  expect by_x("y*abs(x)") == "if y == 0 then 0 else y*sign(x) where x != 0 or y == 0"
}

test "a dose curve has second slopes at its control" {
  variables: List<Text> = ["top", "ec", "h"]
  found = second_table("f = top/(1 + (dose/ec)^h); miss = (f - 9)^2", variables)
  (h, a, b) = (each(0.5, 1.5, 2.0), variables[each(0..3)], variables[each(0..3)])
  var at = found.at(float_point("top=10 dose=0 ec=3 h={h}"))
  expect at.second_slope("f", a, b) == :value(0.0)
  expect at.second_slope("miss", a, b) == :value(if a == "top" and b == "top" { 2.0 } else { 0.0 })

  var outside = found.at(float_point("top=10 dose=0 ec=0 h={h}"))
  expect outside.second_slope(each("f", "miss"), a, b) is :undefined
}

test "a factor that's still for both variables switches their second slope off" {
  root = "f = sqrt({each("2*d*t", "t*d*2", "d*(2*t)")})"
  expect exactly(second_table(root, ["d", "t"]), :second_slopes, "d=2 t=0")
    == "0, ruled out, ruled out"
  expect exactly(second_table(root, ["d", "t"]), :second_slopes, "d=2 t=1") == "-1/8, 1/4, -1/2"

  penalized = "f = x^2 + w*{each("abs(x - 1)", "sqrt(abs(x - 1))")}"
  expect exactly(table_in_x(penalized), :second_slopes, "x=1 w=0") == "2"
  expect exactly(table_in_x(penalized), :second_slopes, "x=1 w=3") == "ruled out"

  off = each(
    "sqrt(x*w*y)",
    "w*abs(x*y)",
    "sign(x*y*w)",
    "floor(x + 0.5)*abs(y)",
    "w*abs(x)^(y + 1)",
  )
  expect exactly(second_table("f = x*y + {off} + w"), :second_slopes, "x=0 y=0 w=0") == "0, 1, 0"
}

test "a corner stays switched off, however its product is scaled" {
  scaled = "let p = a*sqrt(abs(x - 1))/n; f = x^2 + w*p"
  expect in_both(table_in_x(scaled), :all_slopes, "x=1 a=2 n=3 w=3") == "ruled out, ruled out"
  expect in_both(table_in_x(scaled), :all_slopes, "x=2 a=2 n=3 w=3") == "5, 3/2"

  model =
    each(scaled, "let p = a*abs(x - 1)^1.5/n; f = x^2 + w*p", "f = x^2 + a*sqrt(abs(x - 1))*b*c*w")
  expect in_both(table_in_x(model), :all_slopes, "x=1 a=2 n=3 b=1 c=1 w=0") == "2, 2"
}

test "a product that's switched off for each variable needn't be for the pair" {
  (formula, mixed) = each(
    ("exp(x*y)", "1"),
    ("sin((x*y)*3)", "3"),
    ("sin(x)*sin(y)", "1"),
    ("abs(x)*y", "ruled out"),
    ("abs(x*y)", "ruled out"),
    ("sqrt(x*y)", "ruled out"),
    ("max(x*y, 0)", "ruled out"),
    ("max(sign(x*y), 5)*x*y", "ruled out"),
    ("if x*y > 0 then 1 else 0", "ruled out"),
  )

  expect exactly(second_table("f = {formula}"), :second_slopes, "x=0 y=0") == "0, {mixed}, 0"
}

test "a factor that's switched off has to stay defined as both variables move" {
  expect exactly(second_table("f = w*x^y"), :second_slopes, "x=0 y=2 w=0") == "0, ruled out, 0"
}

// At w = 1, sin(w) has no exact value.
test "a second slope that doesn't use an irrational factor is exact" {
  (formula, expected) = each(
    ("sin(w)*x*max(x, 0)", "0"),
    ("(sin(w) + max(x, 0)^2)*max(x, 0)^2", "0"),
    ("(w + 1)*(x*sin(w) + min(x, 0)^2 + max(x, 0)^2)", "4"),
    ("(w + 1)*(x*sin(w) + max(x, 0)^2)", "0"),
    ("x^2 + sin(w)*abs(x)", "2"),
    ("((w - 1)*x^2)*sin(w)", "0"),
  )

  expect exactly(table_in_x("f = {formula}"), :second_slopes, "x=-1 w=1") == expected
}

test "a slope away from a corner, or one in which roots cancel, needs no unused factor's value" {
  ramp = "function ramp(u) \{ continuous; slope u = if u > 0 then 1 else 0 }"
  expect exactly(table_in_x("{ramp}; f = x^2 + sqrt(y)*ramp(x)"), :second_slopes, "x=1 y=2") == "2"
  expect in_both(table_in_x("f = x*y^0.5*y^0.5"), :all_slopes, "x=1 y=4") == "4, 0"

  // In floats, exp(800) overflows.
  stepped = "function step(u) \{ smooth where u != 0; slope u = 0 }; f = exp(k)*step(x) + x^2"
  expect in_both(table_in_x(stepped), :all_slopes, "x=2 k={each(1, 800)}") == "4, 2"
}

test "an edge in another argument, or a pair whose other slope is still, needs no factor's value" {
  g = "function g(a, b) \{ smooth where {each("b", "b + 1")} != 0; slope a = 1 }"
  expect exactly(table_in_x("{g}; f = g(sin(k)*x, b)"), :second_slopes, "x=1 k=1 b=1") == "0"

  found = second_table("f = (w*max(x, 0))*(if sin(k) > 0 then y else 1)")
  var at = found.exactly_at(exact_point("x=-1 y=1 w=1 k=1"))
  expect at.second_slope("f", "x", "y") == :value(Fraction.whole(0))
}

test "a weight of 0 is all that a second slope looks at" {
  expect exactly(table_in_x("f = w*(if sin(k) > 0 then x^3 else 1)"), :second_slopes, "x=1 w=0 k=1")
    == "0"
}

type FactorCount = Int where 2 <= it <= 7

// The random models have only products of two, and these are the ones that have groups.
test "a long product has the slopes of the same factors in brackets" (
  seed: u64,
  count: FactorCount,
) {
  var generator = Generator.new(seed), steps = List<Text>()
  for i in 0..count {
    operator = if (seed >> i) % 4 == 0 { "/" } else { "*" }
    steps.push("{operator}{written(generator.formula(i % 3))}")
  }

  first = written(generator.formula(1))
  found = second_table("""
    {templates}
    f = abs({first}{steps.join("")})
    g = abs({"(".repeat(count)}{first}{steps.join(")")}))
    """)

  for x in ["-1", "0", "1/2", "1"] {
    for y in ["-1", "0", "1"] {
      point = "x={x} y={y}"
      expect exactly(found, :all_slopes, point, "f", exact_function)
        == exactly(found, :all_slopes, point, "g", exact_function)
    }
  }
}
