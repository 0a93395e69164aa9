import ./builder { zero }
import ./showing

// Returns the tests that x is 0, which can't fail, and that ln(k) and sin(k) are, which can.
fn three_tests(edit b: Builder) -> (TermId, TermId, TermId) {
  k = b.variable("k")
  (
    b.compare(b.variable("x"), :equal, zero),
    b.compare(b.apply(:ln, k), :equal, zero),
    b.compare(b.apply(:sin, k), :equal, zero),
  )
}

test "safe reasons are asked before risky ones, which keep their order" {
  var b = Builder.new(), reasons = Reasons {}
  (by_x, by_ln, by_sin) = three_tests(edit b)
  reasons.add(edit b, by_sin)
  reasons.add(edit b, by_x, is_safe: everywhere)
  reasons.add(edit b, by_ln)
  test = reasons.any(edit b)
  expect showing.show(b.graph, test) == "x == 0 or sin(k) == 0 or ln(k) == 0"
}

test "an excuse is asked first, unless only it can fail" {
  var b = Builder.new()
  (by_x, by_ln, by_sin) = three_tests(edit b)
  expect excused(edit b, by_ln, by_sin) == b.either(by_ln, by_sin)
  expect excused(edit b, by_x, by_sin) == b.either(by_x, by_sin)
  expect excused(edit b, by_sin, by_x) == b.either(by_x, by_sin)
}

test "an excuse that a test already has isn't repeated" {
  var b = Builder.new()
  (by_x, by_ln, _) = three_tests(edit b)
  once = excused(edit b, by_x, by_ln)
  expect excused(edit b, by_x, once) == once
}
