import ./parser

fn node_count(model: Str) -> Size { Source.new(parser.parse_model(model)).nodes.size }

test "a function whose slopes all call it is filled in with work in proportion to its arguments" {
  parameters = List.filled_by(30, i => "a{i}")
  call = "norm({parameters.join(", ")})"
  domain = "defined where {parameters.map(a => "{a}^2").join(" + ")} > 0"
  lines = parameters.map(a => "slope {a} = {a}/{call}")
  expect node_count("function {call} \{ {domain}; {lines.join("; ")} }; f = {call}") < 30 * 30
}
