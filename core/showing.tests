fn number_text(fraction: Str) -> Text {
  number_phrase(Fraction.read(fraction) else panic("it's a fraction")).text
}

test number_text {
  "100"        => "100"
  "-981/100"   => "-9.81"
  "1/1000000"  => "0.000001"
  "1/10000000" => "1/10000000"
  "1/3"        => "1/3"
}

test "brackets are written only where they're needed" {
  var graph = Graph.new()
  x = graph.intern(:variable("x"))
  minus_one = graph.intern(:number(Fraction.whole(-1)))
  minus_x = graph.intern(:binary(:multiply, minus_one, x))
  difference = graph.intern(:binary(:add, x, minus_x))
  power = graph.intern(:binary(:power, minus_x, minus_one))
  quotient = graph.intern(:binary(:divide, power, difference))
  expect show(graph, quotient) == "(-x)^(-1)/(x - x)"
}

test "a long term that's used twice is named" {
  var graph = Graph.new()
  flow = graph.intern(:variable("flow[1]"))
  sine = graph.intern(:unary(:sin, flow))
  square = graph.intern(:binary(:multiply, sine, sine))
  expect show(graph, square) == `$1*$1, with $1 = sin("flow[1]")`
}

test "a term that doubles at each step has a short text" {
  var graph = Graph.new()
  var top = graph.intern(:variable("x"))
  for _ in 0..100 { top = graph.intern(:binary(:min, top, top)) }
  expect show(graph, top).size < 3000
}
