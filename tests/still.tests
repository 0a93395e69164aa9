// A part that's still for a variable counts as a constant, whatever is applied to it.

import json
import slopes { Fraction, Table }
import ./helpers { answers_at, by_x, floats, fractions, table_of }

const root_template = "function root(u) \{ defined where u >= 0; slope u = 1/(2*root(u)) }"

// This is the square root, of the numbers that the cases give it.
fn root(_name: Str, arguments: [Fraction]) -> Fraction? {
  [0, 1, 2].map(n => Fraction.whole(n)).first_where(n => n.times(n) == arguments[0])
}

// Returns the exact slopes of f in x and in y, from a table that has been stored and read back.
fn slopes_at(model: Str, x: Str, y: Str) -> Text {
  found = json.decode<Table>(json.encode(table_of("{root_template}; {model}")))
  var at = found.exactly_at(fractions(x, y), root), answers = List<Text>()
  for variable in ["x", "y"] {
    answers.push(match at.slope("f", variable) {
      :value(slope) => "{slope}"
      :undefined => "undefined"
      :may_not_exist(_) => "ruled out"
    })
  }

  answers.join(", ")
}

test "a tank has a slope below its weir" {
  model = slopes.parse("spill = 1.7*max(level - weir, 0)^1.5; net = inflow - 2*level - spill")
  found = slopes.differentiate(model, ["level"])
  (level, spill, net) = each((1.0, 0.0, -2.0), (3.0, 2.55, -4.55))
  var at = found.at(Map.of_pairs([("level", level), ("weir", 2.0), ("inflow", 1.0)]))
  expect at.slope("spill", "level") is :value(slope) and slope.is_near(spill, 1e-12)
  expect at.slope("net", "level") is :value(slope) and slope.is_near(net, 1e-12)
}

test "a piece that ignores the variable is still where it's chosen" {
  expect slopes_at("f = x + sqrt(if y > 0 then x else 0)", "1", "-1") == "1, 0"
  expect slopes_at("f = x + sqrt(if y > 0 then x else 0)", "0", "1") == "ruled out, 0"
  expect slopes_at("f = x + abs(if y > 0 then x else 0)", "1", "-1") == "1, 0"
  expect slopes_at("f = x + floor(if y > 0 then x else 3)", "1", "-1") == "1, 0"
}

test "a still part has to be in the domain of what's applied to it" {
  expect slopes_at("f = sqrt(max(0, x))", "-1", "0") == "0, 0"
  expect slopes_at("f = sqrt(max(0, x))", "4", "0") == "1/4, 0"
  expect slopes_at("f = sqrt(max(0, x))", "0", "0") == "ruled out, 0"
  expect slopes_at("f = ln(max(0, x))", "-1", "0") == "undefined, undefined"
}

test "a tie between still parts isn't a corner" {
  expect slopes_at("f = min(max(x, 0), max(y, 0))", "-1", "-1") == "0, 0"
  expect slopes_at("f = min(max(x, 0), max(y, 0))", "1", "1") == "ruled out, ruled out"
}

test "a comparison of still parts keeps its answer" {
  switched = "let on = if x > 0 then 1 else 0; f = if on == 1 then x^2 else -x"
  expect slopes_at(switched, "2", "0") == "4, 0"
  expect slopes_at(switched, "-1", "0") == "-1, 0"
  expect slopes_at(switched, "0", "0") == "ruled out, 0"

  stepped = "f = if floor(x) == 2 then x else 0"
  expect slopes_at(stepped, "5/2", "0") == "1, 0"
  expect slopes_at(stepped, "2", "0") == "ruled out, 0"
  expect slopes_at(stepped, "3", "0") == "ruled out, 0"
}

test "a function of a still part is still, but needs its template" {
  expect slopes_at("f = x + root(max(x, 0))", "-1", "0") == "1, 0"
  expect slopes_at("f = x + root(max(x, 0))", "4", "0") == "5/4, 0"
  expect slopes_at("f = x + root(max(x, 0))", "0", "0") == "ruled out, 0"
  expect table_of("f = x + root(max(x, 0))") fails :missing_templates([
    slopes.MissingSlope { function: "root", argument: 1 },
  ])
}

test "a part that's made only from still parts is still" {
  distance = "f = sqrt(max(x, 0)^2 + max(y, 0)^2)"
  expect slopes_at(distance, "-1", "-1") == "0, 0"
  expect slopes_at(distance, "3", "4") == "3/5, 4/5"
  expect slopes_at(distance, "0", "-1") == "ruled out, 0"
}

test "a shown slope tests for stillness once, and only where it has to" {
  expect by_x("ln(1 + max(x, 0)^2)")
    == "if x < 0 then 0 else 2*$1/(1 + $1^2), with $1 = max(x, 0) where x != 0"
  expect by_x("max(x - y, 0)^1.5")
    == "if x < y then 0 else 1.5*max(x - y, 0)^0.5 where x != y and (x < y or max(x - y, 0) != 0)"
  expect by_x("y*max(x, 0)") == "if x < 0 or y == 0 then 0 else y where x != 0 or y == 0"
  expect by_x("3*max(x, 0)") == "3*(if x > 0 then 1 else 0) where x != 0"
  expect by_x("x + sqrt(floor(x))") == "1 where floor(x) >= 0 and floor(x) != x"
}

test "one argument can be still while another moves" {
  expect slopes_at("f = x^(if x > 0 then x else 2)", "-3", "0") == "-6, 0"
  expect slopes_at("f = x*sqrt(max(x, 0)) + x", "-1", "0") == "1, 0"

  scaled = """
    f = g(max(x, 0), x)
    function g(a, b) \{ defined where a >= 0; slope a = b/(2*sqrt(a)); slope b = 1 + sqrt(a) }
    """
  expect slopes_at(scaled, "-1", "0") == "1, 0"
  expect slopes_at(scaled, "0", "0") == "ruled out, 0"
  expect slopes_at(scaled, "4", "0") == "4, 0"
}

test "a still side can win over a corner, but not over a jump or a moving tie" {
  expect slopes_at("f = x + sqrt(max(abs(x), 1) - 1)", "0", "0") == "1, 0"
  expect slopes_at("f = sqrt(max(0, if x <= 0 then -1 else 1))", "0", "0") == "ruled out, 0"
  expect slopes_at("f = max(max(x, 0), min(x, 0))", "0", "0") == "ruled out, 0"
  expect slopes_at("f = max(max(x, 0), x + 1)", "-1", "0") == "ruled out, 0"
}

test "a part that only cancels isn't still, and a moving operand keeps its edge" {
  expect slopes_at("f = sqrt(x - x)", "1", "0") == "ruled out, 0"
  expect slopes_at("f = sqrt(max(x - x, 0))", "1", "0") == "ruled out, 0"
  expect slopes_at("f = sqrt(max(x, 0)^y)", "-1", "2") == "0, ruled out"
  expect slopes_at("f = x^(x + 2)", "0", "0") == "ruled out, 0"
  expect slopes_at("f = max(sign(x), 5)", "0", "0") == "ruled out, 0"
}

test "a fractional power of a part that can't be negative has only a corner at 0" {
  spill = each("max(x, 0)^1.5", "abs(x)^0.5", "abs(x)^y")
  var at = table_of("f = x + max({spill}, 1); g = {spill}").at(floats(0.0, 1.5))
  expect at.slope("f", "x") == :value(1.0) and at.slope("g", "x") is :may_not_exist(_)
}

test "a power may jump at 0 if its base can go lower, or its exponent moves through 0" {
  expect slopes_at("f = max(abs(x)^y, 2)", "0", "0") == "0, ruled out"

  var at = table_of("f = max(x^1.5, 1)").at(floats(0.0, 0.0))
  expect at.slope("f", "x") is :may_not_exist(_)
}

test "a still base of 0 under a positive exponent has the slope 0" {
  built = slopes.differentiate(slopes.parse("f = top*dose^h/(ec^h + dose^h)"), ["top", "h", "ec"])
  inputs = Map<Text, F64>.of_pairs([("top", 10.0), ("dose", 0.0), ("h", 2.0), ("ec", 3.0)])
  expect answers_at(built, "f", inputs) == "0, 0, 0, 0"
  expect answers_at(json.decode<Table>(json.encode(built)), "f", inputs) == "0, 0, 0, 0"

  spill = json.decode<Table>(json.encode(table_of("f = max(x - 2, 0)^y")))
  expect answers_at(spill, "f", floats(1.0, 1.5)) == "0, 0, 0"
  expect answers_at(spill, "f", floats(1.0, 0.0)) == "1, 0, ruled out"
  expect answers_at(spill, "f", floats(1.0, -1.0)) == "undefined"
}

test "so has any base under a still exponent of 0, if its own conditions hold" {
  expect slopes_at("f = x^floor(y)", "0", "1/2") == "0, 0"
  expect answers_at(table_of("f = x^floor(y)"), "f", floats(0.0, 0.5)) == "1, 0, 0"
  expect slopes_at("f = sqrt(x)^y", "0", "0") == "ruled out, ruled out"
}
