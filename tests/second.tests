// Second slopes of formulas that call none of the user's functions.

import slopes { EvaluationError, NameError }
import ./helpers { exact_seconds, second_cells, second_table }

test "a polynomial's second slopes are sparse and exact, and hold everywhere" {
  found = second_table("f = 100*(y - x^2)^2 + (1 - x)^2; g = x^3*y/3 + z", ["x", "y", "z"])
  expect second_cells(found) == "f:xx f:xy f:yy g:xx g:xy"
  expect found.second_entries.all(entry => found.second_conditions(entry).is_empty())
  expect exact_seconds(found, "f", ["1/2", "1/3", "0"]) == "506/3, -200, 0, 200, 0, 0"
  expect exact_seconds(found, "g", ["1/2", "1/3", "0"]) == "1/3, 1/4, 0, 0, 0, 0"
}

test "only outputs can be named, and only those that are get second slopes" {
  model = slopes.parse("let p = x*y; f = p; g = p; h = p")
  found = slopes.differentiate(model, ["y", "z", "x"], second_slopes: ["h", "f", "h"])
  expect second_cells(found) == "f:yx h:yx"
  expect found.second_entry("g", "x", "y") fails NameError.no_second_slopes("g")

  name = each("x", "p", "k")
  _ = slopes.differentiate(model, ["x"], second_slopes: ["f", name]) catch e {
    expect "{e}" == "{name} isn't an output, so it can't have second slopes"
    return
  }

  expect false
}

test "an entry stays even if its formula is 0" {
  expect "{second_table("f = 0*x*y + x^1")}".ends_with("  d2f/dx dx = 0\n  d2f/dx dy = 0")
}

test "a pair is ruled out with either first slope, even if it has no entry" {
  found = second_table("f = abs(x) + y^2; g = x*abs(y); h = (x + y)/z", ["x", "y", "z"])
  expect second_cells(found) == "f:yy g:xy h:xz h:yz h:zz"
  expect exact_seconds(found, "f", ["0", "-3", "2"])
    == "needs x != 0, needs x != 0, needs x != 0, 2, 0, 0"
  expect exact_seconds(found, "g", ["0", "-3", "2"]) == "0, -1, 0, 0, 0, 0"
  expect exact_seconds(found, "h", ["0", "-3", "2"]) == "0, 0, -1/4, 0, -1/4, -3/4"
  expect exact_seconds(found, "g", ["1", "0", "0"])
    == "0, needs y != 0, 0, needs y != 0 or x == 0, needs y != 0 or x == 0, 0"
  expect exact_seconds(found, "h", ["1", "0", "0"]) == "{"undefined, ".repeat(5)}undefined"
  expect exact_seconds(second_table("f = ln(x)", ["x"]), "f", ["-1"]) == "undefined"
}

test "a still part adds nothing, and rules nothing out" {
  found = second_table("f = c*max(level - weir, 0)^1.5", ["c", "level"])
  var above = found.at(Map.of_pairs([("c", 2.0), ("level", 5.0), ("weir", 1.0)]))
  expect above.second_slope("f", "c", "level") == :value(3.0)
  expect above.second_slope("f", "level", "level") == :value(0.75)
  expect exact_seconds(found, "f", ["2", "0", "1"]) == "0, 0, 0"
  expect exact_seconds(found, "f", ["2", "1", "1"])
    == "0, needs level != weir, needs level != weir and (level < weir or max(level - weir, 0) != 0) or c == 0"
}

test "nor does a branch that isn't taken, or a corner in a test" {
  found =
    second_table("f = if x > 0 then x*ln(x) else x^2; g = if abs(x) < 1 then x^2 else 1", ["x"])
  expect ["-1", "2", "0"].map(x => exact_seconds(found, "f", [x])) == ["2", "1/2", "needs x != 0"]
  expect exact_seconds(found, "g", ["0"]) == "2"
}

test "a second slope can overflow alone, and its steps are where they were written" {
  found = second_table("f = exp(x^2); g = x^2*floor(days/49)", ["x", "days"])
  var at = found.at(Map.of_pairs([("x", 26.55), ("days", 49.0)]))
  expect at.value("f") is not none and at.slope("f", "x") is :value(_)
  expect at.second_slope("f", "x", "x") fails EvaluationError.not_finite
  expect at.second_slope("g", "x", "x") == :value(2.0)
  expect at.second_slope("g", "x", "days") is :may_not_exist(_)
}

test "a pair with no entry needs the conditions of its first slopes, but not their formulas" {
  var at = second_table("f = exp(x) + y").at(Map.of_pairs([("x", 800.0), ("y", 0.0)]))
  expect at.second_slope("f", "x", "y") == :value(0.0)
}

test "a base of 0 has a second slope under a whole exponent that's still" {
  found = second_table("f = x^k", ["x"])
  expect ["0", "1", "2", "3"].map(k => exact_seconds(found, "f", ["0", k])) == ["0", "0", "2", "0"]
  expect exact_seconds(found, "f", ["0", "5/2"]).starts_with("needs")
  expect exact_seconds(second_table("f = x^k", ["x", "k"]), "f", ["0", "2"]) == "2, needs x != 0, 0"
}

test "a dose of 0 has second slopes of 0" {
  found = second_table("f = top*dose^h/(ec^h + dose^h)", ["top", "h", "ec"])
  var at = found.at(Map.of_pairs([("top", 10.0), ("dose", 0.0), ("h", 2.0), ("ec", 3.0)]))
  expect at.second_slope("f", each("top", "h", "ec"), each("top", "h", "ec")) == :value(0.0)
}

test "a power that a still 0 fixes isn't itself still" {
  expect exact_seconds(second_table("f = sqrt(dose^h)", ["h"]), "f", ["2", "0"])
    == "needs dose^h > 0"
}

test "a test or a losing side has to stay defined as both variables move" {
  hiding = each("max(@, 5)", "(if @ < 5 then 1 else 0)", "floor(@ + 0.5)")
  for (power, expected) in [("x^y", "0, needs x != 0, 0"), ("abs(x)^y", "0, 1, 0")] {
    found = second_table("f = x*y + {hiding.replace("@", power)}")
    expect exact_seconds(found, "f", ["0", "2"]) == expected
  }
}
