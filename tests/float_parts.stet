// Random formulas in x and y, each with the float that plain code gives for it.

import random { Rng }
import ./drawing { pick }

pub data Part { text: Text, value: F64 }

// Few of these are exact as floats, and the last ones make room for underflow.
const numbers: List<(Text, F64)> = [
  ("0", 0.0),
  ("1", 1.0),
  ("2", 2.0),
  ("3", 3.0),
  ("49", 49.0),
  ("0.1", 0.1),
  ("(-0.1)", -0.1),
  ("0.2", 0.2),
  ("0.35", 0.35),
  ("(-800)", -800.0),
  ("1e17", 1e17),
  ("2.3e-170", 2.3e-170),
  ("1e-400", 0.0),
]

pub type Drawer { rng: Rng, pub readonly x: F64, pub readonly y: F64 }

pub fn Drawer.new(seed: u64) -> Drawer {
  var rng = random.new(seed)
  x = numbers[rng.below(numbers.size)].1
  y = numbers[rng.below(numbers.size)].1
  Drawer { rng, x, y }
}

// Each step is finite. Each mentions a variable too, since numbers alone are worked out exactly.
pub fn Drawer.part(edit self, depth: Int) -> Part {
  if depth == 0 {
    return if @rng.chance(0.6) {
      Part { text: "x", value: @x }
    } else {
      Part { text: "y", value: @y }
    }
  }

  // allow(may-not-terminate): Each way round the recursion lowers the depth, which starts small.
  first = @part(depth - 1)
  drawn = match @rng.below(9) {
    0 | 1 => @chain(first, ["+", "-"], depth)
    2 | 3 | 4 => @chain(first, ["*", "/"], depth)
    5 | 6 => joined(first, pick(edit @rng, ["^", "^", "min", "max"]), @other(first, depth))
    7 => applied(pick(edit @rng, ["-", "abs", "sign", "floor", "sqrt", "exp"]), first)
    else => @conditional(first, depth)
  }

  if drawn.value.is_finite() { Part { ..drawn, text: "({drawn.text})" } } else { first }
}

// A part that's repeated invites gathering and canceling.
fn Drawer.other(edit self, first: Part, depth: Int) -> Part {
  if @rng.chance(0.2) { return first }
  if @rng.chance(0.4) { return @part(@rng.below(depth)) }
  (text, value) = numbers[@rng.below(numbers.size)]
  Part { text, value }
}

fn Drawer.chain(edit self, first: Part, operators: [Text], depth: Int) -> Part {
  var parts: List<Part> = [first, @other(first, depth)]
  @rng.shuffle(edit parts)
  for _ in 0..if depth == 1 and @rng.chance(0.1) { 30 } else { @rng.below(4) } {
    parts.push(@other(first, depth))
  }

  var total = parts[0]
  for next in parts[1..] { total = joined(total, pick(edit @rng, operators), next) }
  total
}

fn Drawer.conditional(edit self, first: Part, depth: Int) -> Part {
  (limit, a, b) = (@other(first, depth), @other(first, depth), @other(first, depth))
  Part {
    text: "if {first.text} <= {limit.text} then {a.text} else {b.text}",
    value: if first.value <= limit.value { a.value } else { b.value },
  }
}

fn joined(a: Part, operator: Str, b: Part) -> Part {
  value = match operator {
    "+" => a.value + b.value
    "-" => a.value - b.value
    "*" => a.value * b.value
    "/" => a.value / b.value
    // This exponent isn't whole, though its float is.
    "^" if a.value < 0.0 and b.text == "1e-400" => F64.nan()
    "^" => a.value.pow(b.value)
    "min" => if a.value < b.value { a.value } else { b.value }
    else => if a.value > b.value { a.value } else { b.value }
  }

  if operator.size > 1 {
    return Part { text: "{operator}({a.text}, {b.text})", value }
  }

  Part { text: "{a.text} {operator} {b.text}", value }
}

fn applied(function: Str, a: Part) -> Part {
  value = match function {
    "-" => -a.value
    "abs" => a.value.abs()
    "sign" => if a.value == 0.0 { 0.0 } else { a.value / a.value.abs() }
    "floor" => a.value.floor()
    "sqrt" => a.value.sqrt()
    else => a.value.exp()
  }

  Part { text: "{function}({a.text})", value }
}
