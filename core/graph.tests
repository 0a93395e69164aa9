test "a term that's added again is shared" {
  var graph = Graph.new()
  x = graph.intern(:variable("x"))
  sine = graph.intern(:unary(:sin, x))
  expect graph.intern(:unary(:sin, graph.intern(:variable("x")))) == sine
  expect graph.terms.size == 2
}

test "pruning keeps just what the roots use" {
  var graph = Graph.new()
  _ = graph.intern(:variable("unused"))
  x = graph.intern(:variable("x"))
  _ = graph.intern(:unary(:cos, x))
  y = graph.intern(:variable("y"))
  root = graph.intern(:call("f", [y, x, y]))

  (kept, moved) = graph.pruned([root, y, root])
  expect kept.terms == [:variable("x"), :variable("y"), :call("f", [1, 0, 1])]
  expect moved.get(root) == 2 and moved.get(y) == 1
}
