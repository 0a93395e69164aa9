import ./parser

fn node_count(model: Str) -> Size { Source.new(parser.parse_model(model)).nodes.size }

test "a function whose slopes all call it is filled in with work in proportion to its arguments" {
  parameters = List.filled_by(30, i => "a{i}")
  call = "norm({parameters.join(", ")})"
  domain = "defined where {parameters.map(a => "{a}^2").join(" + ")} > 0"
  lines = parameters.map(a => "slope {a} = {a}/{call}")
  expect node_count("function {call} \{ {domain}; {lines.join("; ")} }; f = {call}") < 30 * 30
}

test "the paths through a tangle of templates share their work" {
  // The # is a function's number, the @ is the next one's, and the ? stands for each in turn.
  (first, rest) = each(
    ("g?(u)", "g?(u)"),
    ("g1(u)", "g@(u) - g@(u - 1)"),
    ("g?(u + ?)", "g0(u)"),
    ("g?(u)", "g0(u + #)"),
  )

  var model = "f = g0(x); function g20(u) \{ slope u = sign(u) }"
  for i in 0..20 {
    pattern = (if i == 0 { first } else { rest }).replace("#", "{i}").replace("@", "{i + 1}")
    calls = List.filled_by(if pattern.has('?') { 20 } else { 1 }, j => pattern.replace("?", "{j}"))
    model.add("; function g{i}(u) \{ slope u = {i} + {calls.join(" + ")} }")
  }

  expect node_count(model) < 2 * 20 * 20 * 20
}
