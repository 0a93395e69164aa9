// A part that's still for a variable counts as a constant, whatever is applied to it.

import slopes { Fraction }
import ./answers { exactly, floats, in_floats }
import ./tables { by_x, stored, stored_table, table_of }

const root_template = "function root(u) \{ defined where u >= 0; slope u = 1/(2*root(u)) }"

// This is the square root, of the numbers that the cases give it.
fn root(_name: Str, arguments: [Fraction]) -> Fraction? {
  [0, 1, 2].map(n => Fraction.whole(n)).first_where(n => n.times(n) == arguments[0])
}

test "a tank has a slope below its weir" {
  model = slopes.parse("spill = 1.7*max(level - weir, 0)^1.5; net = inflow - 2*level - spill")
  found = slopes.differentiate(model, ["level"])
  (level, spill, net) = each((1.0, 0.0, -2.0), (3.0, 2.55, -4.55))
  var at = found.at(Map.of_pairs([("level", level), ("weir", 2.0), ("inflow", 1.0)]))
  expect at.slope("spill", "level") is :value(slope) and slope.is_near(spill, 1e-12)
  expect at.slope("net", "level") is :value(slope) and slope.is_near(net, 1e-12)
}

test "a piece that ignores the variable is still where it's chosen" {
  expect exactly(stored_table("f = x + sqrt(if y > 0 then x else 0)"), :slopes, "x=1 y=-1")
    == "1, 0"
  expect exactly(stored_table("f = x + sqrt(if y > 0 then x else 0)"), :slopes, "x=0 y=1")
    == "ruled out, 0"
  expect exactly(stored_table("f = x + abs(if y > 0 then x else 0)"), :slopes, "x=1 y=-1") == "1, 0"
  expect exactly(stored_table("f = x + floor(if y > 0 then x else 3)"), :slopes, "x=1 y=-1")
    == "1, 0"
}

test "a still part has to be in the domain of what's applied to it" {
  expect exactly(stored_table("f = sqrt(max(0, x))"), :slopes, "x=-1 y=0") == "0, 0"
  expect exactly(stored_table("f = sqrt(max(0, x))"), :slopes, "x=4 y=0") == "1/4, 0"
  expect exactly(stored_table("f = sqrt(max(0, x))"), :slopes, "x=0 y=0") == "ruled out, 0"
  expect exactly(stored_table("f = ln(max(0, x))"), :slopes, "x=-1 y=0") == "undefined, undefined"
}

test "a tie between still parts isn't a corner" {
  expect exactly(stored_table("f = min(max(x, 0), max(y, 0))"), :slopes, "x=-1 y=-1") == "0, 0"
  expect exactly(stored_table("f = min(max(x, 0), max(y, 0))"), :slopes, "x=1 y=1")
    == "ruled out, ruled out"
}

test "a comparison of still parts keeps its answer" {
  switched = "let on = if x > 0 then 1 else 0; f = if on == 1 then x^2 else -x"
  expect exactly(stored_table(switched), :slopes, "x=2 y=0") == "4, 0"
  expect exactly(stored_table(switched), :slopes, "x=-1 y=0") == "-1, 0"
  expect exactly(stored_table(switched), :slopes, "x=0 y=0") == "ruled out, 0"

  stepped = "f = if floor(x) == 2 then x else 0"
  expect exactly(stored_table(stepped), :slopes, "x=5/2 y=0") == "1, 0"
  expect exactly(stored_table(stepped), :slopes, "x=2 y=0") == "ruled out, 0"
  expect exactly(stored_table(stepped), :slopes, "x=3 y=0") == "ruled out, 0"
}

test "a function of a still part is still, but needs its template" {
  found = stored_table("{root_template}; f = x + root(max(x, 0))")
  expect exactly(found, :slopes, "x=-1 y=0", functions: root) == "1, 0"
  expect exactly(found, :slopes, "x=4 y=0", functions: root) == "5/4, 0"
  expect exactly(found, :slopes, "x=0 y=0", functions: root) == "ruled out, 0"
  expect table_of("f = x + root(max(x, 0))") fails :missing_templates([
    slopes.MissingSlope { function: "root", argument: 1 },
  ])
}

test "a part that's made only from still parts is still" {
  distance = "f = sqrt(max(x, 0)^2 + max(y, 0)^2)"
  expect exactly(stored_table(distance), :slopes, "x=-1 y=-1") == "0, 0"
  expect exactly(stored_table(distance), :slopes, "x=3 y=4") == "3/5, 4/5"
  expect exactly(stored_table(distance), :slopes, "x=0 y=-1") == "ruled out, 0"
}

test "a shown slope tests for stillness once, and only where it has to" {
  expect by_x("ln(1 + max(x, 0)^2)")
    == "if x < 0 then 0 else 2*$1/(1 + $1^2), with $1 = max(x, 0) where x != 0"
  expect by_x("max(x - y, 0)^1.5")
    == "if x < y then 0 else 1.5*max(x - y, 0)^0.5 where x != y and (x < y or max(x - y, 0) != 0)"
  expect by_x("y*max(x, 0)") == "if x < 0 or y == 0 then 0 else y where x != 0 or y == 0"
  expect by_x("3*max(x, 0)") == "3*(if x > 0 then 1 else 0) where x != 0"
  expect by_x("x + sqrt(floor(x))") == "1 where floor(x) >= 0 and floor(x) != x"
}

test "one argument can be still while another moves" {
  expect exactly(stored_table("f = x^(if x > 0 then x else 2)"), :slopes, "x=-3 y=0") == "-6, 0"
  expect exactly(stored_table("f = x*sqrt(max(x, 0)) + x"), :slopes, "x=-1 y=0") == "1, 0"

  scaled = """
    f = g(max(x, 0), x)
    function g(a, b) \{ defined where a >= 0; slope a = b/(2*sqrt(a)); slope b = 1 + sqrt(a) }
    """
  expect exactly(stored_table(scaled), :slopes, "x=-1 y=0") == "1, 0"
  expect exactly(stored_table(scaled), :slopes, "x=0 y=0") == "ruled out, 0"
  expect exactly(stored_table(scaled), :slopes, "x=4 y=0") == "4, 0"
}

test "a still side can win over a corner, but not over a jump or a moving tie" {
  expect exactly(stored_table("f = x + sqrt(max(abs(x), 1) - 1)"), :slopes, "x=0 y=0") == "1, 0"
  expect exactly(stored_table("f = sqrt(max(0, if x <= 0 then -1 else 1))"), :slopes, "x=0 y=0")
    == "ruled out, 0"
  expect exactly(stored_table("f = max(max(x, 0), min(x, 0))"), :slopes, "x=0 y=0")
    == "ruled out, 0"
  expect exactly(stored_table("f = max(max(x, 0), x + 1)"), :slopes, "x=-1 y=0") == "ruled out, 0"
}

test "a part that only cancels isn't still, and a moving operand keeps its edge" {
  expect exactly(stored_table("f = sqrt(x - x)"), :slopes, "x=1 y=0") == "ruled out, 0"
  expect exactly(stored_table("f = sqrt(max(x - x, 0))"), :slopes, "x=1 y=0") == "ruled out, 0"
  expect exactly(stored_table("f = sqrt(max(x, 0)^y)"), :slopes, "x=-1 y=2") == "0, ruled out"
  expect exactly(stored_table("f = x^(x + 2)"), :slopes, "x=0 y=0") == "ruled out, 0"
  expect exactly(stored_table("f = max(sign(x), 5)"), :slopes, "x=0 y=0") == "ruled out, 0"
}

test "a fractional power of a part that can't be negative has only a corner at 0" {
  spill = each("max(x, 0)^1.5", "abs(x)^0.5", "abs(x)^y")
  var at = table_of("f = x + max({spill}, 1); g = {spill}").at(floats(0.0, 1.5))
  expect at.slope("f", "x") == :value(1.0) and at.slope("g", "x") is :may_not_exist(_)
}

test "a power may jump at 0 if its base can go lower, or its exponent moves through 0" {
  expect exactly(stored_table("f = max(abs(x)^y, 2)"), :slopes, "x=0 y=0") == "0, ruled out"

  var at = table_of("f = max(x^1.5, 1)").at(floats(0.0, 0.0))
  expect at.slope("f", "x") is :may_not_exist(_)
}

test "a still base of 0 under a positive exponent has the slope 0" {
  built = slopes.differentiate(slopes.parse("f = top*dose^h/(ec^h + dose^h)"), ["top", "h", "ec"])
  point = "top=10 dose=0 h=2 ec=3"
  expect in_floats(built, :value_and_slopes, point) == "0, 0, 0, 0"
  expect in_floats(stored(built), :value_and_slopes, point) == "0, 0, 0, 0"

  spill = stored_table("f = max(x - 2, 0)^y")
  expect in_floats(spill, :value_and_slopes, "x=1 y=1.5") == "0, 0, 0"
  expect in_floats(spill, :value_and_slopes, "x=1 y=0") == "1, 0, ruled out"
  expect in_floats(spill, :value_and_slopes, "x=1 y=-1") == "undefined"
}

test "any base under a still exponent of 0 has the slope 0, if its own conditions hold" {
  expect exactly(stored_table("f = x^floor(y)"), :slopes, "x=0 y=1/2") == "0, 0"
  expect in_floats(table_of("f = x^floor(y)"), :value_and_slopes, "x=0 y=0.5") == "1, 0, 0"
  expect exactly(stored_table("f = sqrt(x)^y"), :slopes, "x=0 y=0") == "ruled out, ruled out"
}
