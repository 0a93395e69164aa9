import ./answers { exactly, floats }
import ./random_models { Generator, templates, written }
import ./reference { exact_function }
import ./tables { by_x, table_of }

test "a tie in a min or a max is ruled out" {
  expect by_x("min(x^2, y)") == "if x^2 < y then 2*x else 0 where x^2 != y"
  expect by_x("max(0, x)") == "if x < 0 then 0 else 1 where x != 0"
  expect by_x("max(x, x)") == "1" and by_x("min(x)") == "1"
  expect table_of("f = min()") fails :wrong_argument_count("min", 0)
}

test "the edge of a piece is ruled out, even if both sides are flat" {
  expect by_x("if x > 1 then 5 else 7") == "0 where x != 1"
  expect by_x("if x == 0 then 0 else x") == "if x == 0 then 0 else 1 where x != 0"
}

test "a branch that ignores the variable contributes nothing" {
  expect by_x("if y > 0 then x^2 else max(y, -1)") == "if y > 0 then 2*x else 0"
  expect by_x("x + (if y > 0 then y else 1)") == "1"
  expect by_x("if y > 0 then y else 1") == "no entry"
}

test "a branch's conditions only apply where it's taken" {
  expect by_x("if y > 0 then 1/x else x") == "if y > 0 then -1/x^2 else 1 where y <= 0 or x != 0"

  var at = table_of("f = if x < 1 then 3*x else 1/x + max(x, y)").at(floats(0.0, 0.0))
  expect at.slope("f", "x") == :value(3.0)
}

test "the second half of a test is only asked if the first leaves it open" {
  found =
    table_of("f = if y != 0 and x/y > 1 then x else 2*x; g = if y == 0 or x/y > 1 then x else 0")
  var at = found.at(floats(0.0, 0.0))
  expect at.slope("f", "x") == :value(2.0) and at.slope("g", "x") == :value(1.0)
  expect at.slope("f", "y") is :may_not_exist(_)
}

test "a corner in a test, or on the losing side, isn't a corner of the output" {
  found = table_of("f = if max(x, -x) < 1 then 3*x else 0; g = min(x, x, y - 1)")
  var at = found.at(floats(0.0, 0.0))
  expect at.slope("f", "x") == :value(3.0) and at.slope("g", "x") == :value(0.0)
}

test "a jump on the losing side is ruled out, since it may win nearby" {
  var at = table_of("f = min(0, if x <= 0 then 1 else -1)").at(floats(0.0, 0.0))
  expect at.slope("f", "x") is :may_not_exist(_)
}

test "a condition that the branch's own test implies is left out" {
  expect by_x("if y < x then sqrt(3*(x - y)) else 0")
    == "if y < x then 1.5/sqrt(3*(x - y)) else 0 where y != x"
  expect by_x("if x < 1 then ln(1 - x) else 0") == "if x < 1 then -1/(1 - x) else 0 where x != 1"
}

type PieceCount = Int where 30 <= it <= 140

test "a long chain has the answers of the same pieces in brackets" (seed: u64, count: PieceCount) {
  var generator = Generator.new(seed), pieces = List<Text>()
  for i in 0..count {
    // At each t, up to three pieces get to ask a question about x and y.
    question = "{written(generator.formula(1))} > {written(generator.formula(1))}"
    when = "t <= {i} and t > {i - 3} and {question}"
    pieces.push("if {when} then {written(generator.formula(2))} else ")
  }

  chained = table_of("{templates}; f = {pieces.join("")}x*y")
  nested = table_of("{templates}; f = {pieces.join("(")}x*y{")".repeat(count - 1)}")
  for t in 0..=count {
    point = "x={t % 3 - 1} y={t / 3 % 3} t={t}"
    expect exactly(chained, :value_and_slopes, point, functions: exact_function)
      == exactly(nested, :value_and_slopes, point, functions: exact_function)
  }
}

test "a tie in the first half of a test is ruled out, even if the second would settle it" {
  found =
    table_of("f = if x > 0 or y > 0 then x else 0; g = if y > 0 or x > 0 then x else 0", ["x"])
  expect exactly(found, :slopes, "x=0 y=1") == "ruled out"
  expect exactly(found, :slopes, "x=0 y=1", "g") == "1"
}
