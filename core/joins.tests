import ./parser
import ./source { Source }

// Lists the pairs of x, y and z that each output joins, as in "f:xy".
fn joined(model: Str) -> Text {
  source = Source.new(parser.parse_model(model))
  outputs = Map.of(source.outputs, ((name, output)) => (output.node, name))
  var names = Map<NodeId, Text>(), found = List<Text>()
  for name, variable in source.variables {
    if name is "x" | "y" | "z" { names[variable.node] = name }
  }

  joins = Joins.new(source.nodes, outputs.keys(), names.keys())
  for variable, name in names {
    for (other, joiners) in joins.partners(
      source.nodes,
      variable,
      id => name_of(names, id) >= name,
    ) {
      for id in joiners {
        found.push("{name_of(outputs, id)}:{name}{name_of(names, other)}")
      }
    }
  }

  found.sorted().join(" ")
}

fn name_of(names: Map<NodeId, Text>, id: NodeId) -> Text { names.get(id) else panic("it's named") }

test "a product joins the variables of different factors" {
  expect joined("f = (x + y)*z*k") == "f:xz f:yz"
  expect joined("f = x*y*z*0*x") == "f:xx f:xy f:xz f:yz"
}

test "a division also joins those of its divisor" {
  expect joined("f = x/(y + z)") == "f:xy f:xz f:yy f:yz f:zz"
  expect joined("f = (x + y)/k") == ""
}

test "sums, choices and steps join nothing themselves" {
  expect joined("f = if x > y and not z == 0 then -abs(x + y) else min(sign(x), floor(y), z)") == ""
}

test "a power or a function joins all that its arguments mention" {
  formula = each("x^y", "(x + y)^1", "exp(x - y)", "g(x, k, y)")
  expect joined("f = {formula} + z") == "f:xx f:xy f:yy"
}

test "an output's tests and definitions count, and other outputs don't" {
  expect joined("let p = x*y; let q = z^2; f = if p > 0 then z else 0; g = x + y; h = f + y*z")
    == "f:xy h:xy h:yz"
}
