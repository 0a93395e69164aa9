import random
import ../tests/large_shapes { bessel_fit, negating_ring, norm }
import ./parser

fn node_count(model: Str) -> Size { Source.new(parser.parse_model(model)).nodes.size }

test "a function whose slopes all call it is filled in with work in proportion to its arguments" {
  expect node_count(norm(30)) < 30 * 30
}

test "the paths through a tangle of templates share their work" {
  // The # is a function's number, the @ is the next one's, and the ? stands for each in turn.
  (first, rest) = each(
    ("g?(u)", "g?(u)"),
    ("g1(u)", "g@(u) - g@(u - 1)"),
    ("g?(u + ?)", "g0(u)"),
    ("g?(u)", "g0(u + #)"),
  )

  var model = "f = g0(x); function g20(u) \{ slope u = sign(u) }"
  for i in 0..20 {
    pattern = (if i == 0 { first } else { rest }).replace("#", "{i}").replace("@", "{i + 1}")
    calls = List.filled_by(if pattern.has('?') { 20 } else { 1 }, j => pattern.replace("?", "{j}"))
    model.add("; function g{i}(u) \{ slope u = {i} + {calls.join(" + ")} }")
  }

  expect node_count(model) < 2 * 20 * 20 * 20
}

// Counts the nodes, and the times that a template was filled in.
fn work(model: Str) -> Size {
  source = Source.new(parser.parse_model(model))
  source.nodes.size + source.instances.size + source.ring_members.size
}

test "a ring of Bessel functions takes about the work that it does if they're continuous" {
  expect work(bessel_fit(3)) < 2 * work(bessel_fit(3, "continuous;"))
}

test "a ring whose calls negate their arguments takes work in proportion to its templates" {
  expect work("{negating_ring(24)}; f = g0(x)") < 20 * 24
}

type RingSize = Int where 10 <= it <= 40

// There are at most eight lists of arguments, which are x and y in either order and of either sign.
test "any ring takes work in proportion to its templates and their lists of arguments" (
  seed: u64,
  size: RingSize,
) {
  var rng = random.new(seed), templates = List<Text>()
  var lists: List<Text> = ["a, b", "-a, b", "b, a"]
  lists.truncate(rng.between(1, 3))
  guard = if lists.size > 1 or rng.chance(0.5) { "" } else { "if a*b == 0 then 0 else " }
  for i in 0..size {
    calls = [i + 1, i + size - 1, rng.below(size)].map(
      callee => "g{callee % size}({lists[rng.below(lists.size)]})"
    )
    templates.push(
      "function g{i}(a, b) \{ slope a = {guard}{calls.join(" + ")}; slope b = {calls[0]} }"
    )
  }

  outputs = List.filled_by(size, i => "f{i} = g{i}(x, y)")
  expect work("{templates.join("; ")}; {outputs.join("; ")}")
    < 70 * size * [1, 2, 8][lists.size - 1]
}

test "templates that call their neighbors, each under a test of its own, take linear work" {
  templates = List.filled_by(100, i => {
    calls = "g{max(i - 1, 0)}(u) - g{min(i + 1, 99)}(u)"
    "function g{i}(u) \{ slope u = if u > {i} then {calls} else 0 }; f{i} = g{i}(x)"
  })

  expect work(templates.join("; ")) < 30 * 100
}
