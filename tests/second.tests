// Second slopes of formulas that call none of the user's functions.

import slopes { EvaluationError, NameError }
import ./answers { exactly }
import ./tables { second_cells, second_table, table_in_x }

test "a polynomial's second slopes are sparse and exact, and hold everywhere" {
  found = second_table("f = 100*(y - x^2)^2 + (1 - x)^2; g = x^3*y/3 + z", ["x", "y", "z"])
  expect second_cells(found) == "f:xx f:xy f:yy g:xx g:xy"
  expect found.second_entries.all(entry => found.second_conditions(entry).is_empty())
  expect exactly(found, :second_slopes_or_why, "x=1/2 y=1/3 z=0") == "506/3, -200, 0, 200, 0, 0"
  expect exactly(found, :second_slopes_or_why, "x=1/2 y=1/3 z=0", "g") == "1/3, 1/4, 0, 0, 0, 0"
}

test "only outputs can be named, and only those that are get second slopes" {
  model = slopes.parse("let p = x*y; f = p; g = p; h = p")
  found = slopes.differentiate(model, ["y", "z", "x"], second_slopes: ["h", "f", "h"])
  expect second_cells(found) == "f:yx h:yx"
  expect found.second_entry("g", "x", "y") fails NameError.no_second_slopes("g")

  name = each("x", "p", "k")
  _ = slopes.differentiate(model, ["x"], second_slopes: ["f", name]) catch e {
    expect "{e}" == "{name} isn't an output, so it can't have second slopes"
    return
  }

  expect false
}

test "an entry stays even if its formula is 0" {
  expect "{second_table("f = 0*x*y + x^1")}".ends_with("  d2f/dx dx = 0\n  d2f/dx dy = 0")
}

test "a pair is ruled out with either first slope, even if it has no entry" {
  found = second_table("f = abs(x) + y^2; g = x*abs(y); h = (x + y)/z", ["x", "y", "z"])
  expect second_cells(found) == "f:yy g:xy h:xz h:yz h:zz"
  expect exactly(found, :second_slopes_or_why, "x=0 y=-3 z=2")
    == "needs x != 0, needs x != 0, needs x != 0, 2, 0, 0"
  expect exactly(found, :second_slopes_or_why, "x=0 y=-3 z=2", "g") == "0, -1, 0, 0, 0, 0"
  expect exactly(found, :second_slopes_or_why, "x=0 y=-3 z=2", "h") == "0, 0, -1/4, 0, -1/4, -3/4"
  expect exactly(found, :second_slopes_or_why, "x=1 y=0 z=0", "g")
    == "0, needs y != 0, 0, needs y != 0 or x == 0, needs y != 0 or x == 0, 0"
  expect exactly(found, :second_slopes_or_why, "x=1 y=0 z=0", "h")
    == "{"undefined, ".repeat(5)}undefined"
  expect exactly(table_in_x("f = ln(x)"), :second_slopes_or_why, "x=-1") == "undefined"
}

test "a still part adds nothing to a second slope, and rules nothing out" {
  found = second_table("f = c*max(level - weir, 0)^1.5", ["c", "level"])
  var above = found.at(Map.of_pairs([("c", 2.0), ("level", 5.0), ("weir", 1.0)]))
  expect above.second_slope("f", "c", "level") == :value(3.0)
  expect above.second_slope("f", "level", "level") == :value(0.75)
  expect exactly(found, :second_slopes_or_why, "c=2 level=0 weir=1") == "0, 0, 0"
  expect exactly(found, :second_slopes_or_why, "c=2 level=1 weir=1")
    == "0, needs level != weir, needs level != weir and (level < weir or max(level - weir, 0) != 0) or c == 0"
}

test "a branch that isn't taken, or a corner in a test, rules out no second slope" {
  found = table_in_x("f = if x > 0 then x*ln(x) else x^2; g = if abs(x) < 1 then x^2 else 1")
  expect ["-1", "2", "0"].map(x => exactly(found, :second_slopes_or_why, "x={x}"))
    == ["2", "1/2", "needs x != 0"]
  expect exactly(found, :second_slopes_or_why, "x=0", "g") == "2"
}

test "a second slope can overflow alone, and its steps are where they were written" {
  found = second_table("f = exp(x^2); g = x^2*floor(days/49)", ["x", "days"])
  var at = found.at(Map.of_pairs([("x", 26.55), ("days", 49.0)]))
  expect at.value("f") is not none and at.slope("f", "x") is :value(_)
  expect at.second_slope("f", "x", "x") fails EvaluationError.not_finite
  expect at.second_slope("g", "x", "x") == :value(2.0)
  expect at.second_slope("g", "x", "days") is :may_not_exist(_)
}

test "a pair with no entry needs the conditions of its first slopes, but not their formulas" {
  var at = second_table("f = exp(x) + y").at(Map.of_pairs([("x", 800.0), ("y", 0.0)]))
  expect at.second_slope("f", "x", "y") == :value(0.0)
}

test "a base of 0 has a second slope under a whole exponent that's still" {
  found = table_in_x("f = x^k")
  expect ["0", "1", "2", "3"].map(k => exactly(found, :second_slopes_or_why, "x=0 k={k}"))
    == ["0", "0", "2", "0"]
  expect exactly(found, :second_slopes_or_why, "x=0 k=5/2").starts_with("needs")
  expect exactly(second_table("f = x^k", ["x", "k"]), :second_slopes_or_why, "x=0 k=2")
    == "2, needs x != 0, 0"
}

test "a dose of 0 has second slopes of 0" {
  found = second_table("f = top*dose^h/(ec^h + dose^h)", ["top", "h", "ec"])
  var at = found.at(Map.of_pairs([("top", 10.0), ("dose", 0.0), ("h", 2.0), ("ec", 3.0)]))
  expect at.second_slope("f", each("top", "h", "ec"), each("top", "h", "ec")) == :value(0.0)
}

test "a power that a still 0 fixes isn't itself still" {
  expect exactly(second_table("f = sqrt(dose^h)", ["h"]), :second_slopes_or_why, "h=2 dose=0")
    == "needs dose^h > 0"
}

test "a test or a losing side has to stay defined as both variables move" {
  hiding = each("max(@, 5)", "(if @ < 5 then 1 else 0)", "floor(@ + 0.5)")
  for (power, expected) in [("x^y", "0, needs x != 0, 0"), ("abs(x)^y", "0, 1, 0")] {
    found = second_table("f = x*y + {hiding.replace("@", power)}")
    expect exactly(found, :second_slopes_or_why, "x=0 y=2") == expected
  }
}
