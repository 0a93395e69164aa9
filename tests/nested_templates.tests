// Templates whose slopes call others of the user's functions.

import random
import slopes { Fraction, MissingSlope }
import ./answers { any_value, exactly, floats, fraction }
import ./tables { by_x, table_of }

// The coefficients of each function above 0, from the constant up. They're all 0 elsewhere.
fn ramp(name: Str, arguments: [Fraction]) -> Fraction? {
  coefficients: List<Text> = match name {
    "c" => ["1", "1"]
    "b" => ["1", "1", "1/2"]
    "relu" => ["0", "1"]
    "root" => []
    else => return none
  }

  var value = Fraction.whole(0)
  if arguments[0].sign() <= 0 { return value }
  for coefficient in reverse coefficients {
    value = value.times(arguments[0]).plus(fraction(coefficient))
  }

  value
}

const jumping = "function c(u) \{ slope u = if u > 0 then 1 else 0 }"

test "a jump is followed through any number of calls" {
  lower = "{jumping}; function b(u) \{ slope u = c(u) }"
  found = table_of("{lower}; function a(u) \{ slope u = b(u) }; f = a(x)", ["x"])
  expect ["-1", "0", "1"].map(x => exactly(found, :slopes, "x={x}", functions: ramp))
    == ["0", "ruled out", "5/2"]

  between = List.filled_by(10, i => "function a{i + 1}(u) \{ slope u = a{i}(u) }").join("; ")
  expect by_x("a10(x); {between}; function a0(u) \{ slope u = b(u) }; {lower}")
    == "a9(x) where x != 0"
}

// Returns the slopes at 0 of some formulas, where relu's template starts with these lines.
fn relu_slopes(lines: Str) -> List<Text> {
  relu = "function relu(u) \{ {lines} slope u = if u > 0 then 1 else 0 }"
  ["area(x)", "max(relu(x), 5)", "relu(x)", "max(relu(9*sign(x)), 5)"].map(formula => {
    found = table_of("{relu}; function area(u) \{ slope u = relu(u) }; f = {formula}", ["x"])
    exactly(found, :slopes, "x=0", functions: ramp)
  })
}

test "the edges of a continuous function are mere corners" {
  lines = each("continuous;", "smooth where u != 0; continuous\n")
  expect relu_slopes(lines) == ["0", "0", "ruled out", "ruled out"]
  expect relu_slopes("") == ["ruled out", "ruled out", "ruled out", "ruled out"]
}

test "the edge of a continuous function's domain still counts" {
  root = "function root(u) \{ continuous; defined where u >= 0; slope u = 1/(2*root(u)) }"
  found = table_of("{root}; f = max(root(x), 5)", ["x"])
  expect exactly(found, :slopes, "x=0", functions: ramp) == "ruled out"
  expect by_x("g(x); function g(u) \{ slope u = root(u) }; {root}") == "root(x) where x > 0"
}

test "continuous is a field of a template, and is still a name elsewhere" {
  expect slopes.parse("function g(u) \{ continuous }").templates
    == [slopes.Template { name: "g", parameters: ["u"], slopes: Map(), continuous: true }]
  expect by_x("continuous*x") == "continuous"
}

fn sign(_name: Str, arguments: [F64]) -> F64? { arguments[0] / arguments[0].abs() }

test "a function that only a slope calls needs a template, though not a slope" {
  model = "function mag(u) \{ slope u = mysign(u) }; f = y*mag(x)"
  expect table_of(model) fails :missing_templates([
    MissingSlope { function: "mysign", argument: 1 },
  ])
  expect slopes.differentiate(slopes.parse(model), ["y"]).entries.size == 1

  found = table_of("{model}; function mysign(u) \{ smooth where u != 0 }")
  var left = found.at(floats(-2.0, 3.0), sign), corner = found.at(floats(0.0, 3.0), sign)
  expect left.slope("f", "x") == :value(-3.0) and corner.slope("f", "x") is :may_not_exist(_)
}

test "the slopes of a continuous helper aren't looked at" {
  gammas = """
    function lgamma(u) \{ defined where u > 0; slope u = digamma(u) }
    function digamma(u) \{ continuous; defined where u > 0; slope u = trigamma(u) }
    """

  expect by_x("lgamma(x); {gammas}") == "digamma(x) where x > 0"
  expect by_x("digamma(x); {gammas}") fails :missing_templates([
    MissingSlope { function: "trigamma", argument: 1 },
  ])
}

// A call in a slope formula, of the function with this number, at u - shift.
data Call { callee: Int, shift: Int }

// Returns the calls in the slopes of a few functions, which may form rings if they can go backward.
fn random_calls(seed: u64, has_rings: Bool) -> List<List<Call>> {
  var rng = random.new(seed), all = List<List<Call>>()
  count = rng.between(1, 7)
  for caller in 0..count {
    var calls = List<Call>()
    first = if has_rings { 0 } else { caller + 1 }
    for _ in 0..if first < count { rng.between(1, 2) } else { 0 } {
      calls.push(Call { callee: rng.between(first, count - 1), shift: max(rng.between(-1, 2), 0) })
    }

    all.push(calls)
  }

  all
}

// Function number n has a jump of its own at 10*n.
fn template_of(number: Int, calls: [Call]) -> Text {
  terms =
    calls.map(call => " + g{call.callee}(u{if call.shift == 0 { "" } else { " - {call.shift}" }})")
  "function g{number}(u) \{ slope u = sign(u - {10 * number}){terms.join("")} }"
}

// Returns the jumps along every path of calls that repeats no function.
fn jumps_from(all: [List<Call>], path: List<Int>, shift: Int) -> Set<Int> {
  last = path[path.size - 1]
  var jumps = Set.of([10 * last + shift])
  for call in all[last] {
    if path.has(call.callee) { continue }

    // allow(may-not-terminate): The path grows, and repeats no function.
    jumps.add_all(jumps_from(all, path + [call.callee], shift + call.shift))
  }

  jumps
}

test "each jump that a template's calls lead to is ruled out, and with no rings, nothing else is" (
  seed: u64,
  has_rings: Bool,
) {
  all = random_calls(seed, has_rings)
  templates = List.filled_by(all.size, number => template_of(number, all[number])).join("; ")
  found = table_of("{templates}; {List.filled_by(all.size, i => "f{i} = g{i}(x)").join("; ")}")
  for start in 0..all.size {
    jumps = jumps_from(all, [start], 0)
    for x in 0..80 {
      if has_rings and not jumps.has(x) { continue }
      var at = found.at(floats(F64(x), 0.0), any_value)
      expect (start, x, at.slope("f{start}", "x") is :may_not_exist(_)) == (start, x, jumps.has(x))
    }
  }
}
