import ./tables { second_table }

test "a table's answers are worded in the order of its variables and their pairs" {
  found = second_table("f = x^3*y + abs(y); g = ln(y)")
  expect in_both(found, :value_and_slopes, "x=1/2 y=0") == "0, 0, ruled out"
  expect in_floats(found, :all_slopes, "x=1/2 y=1") == "0.75, 1.125, 3, 0.75, 0"
  expect exactly(found, :second_slopes_or_why, "x=1 y=0") == "0, needs y != 0, needs y != 0"
  expect exactly(found, :slopes, "x=1 y=0", "g") == "undefined, undefined"
  expect exactly(found, :value_and_slopes, "x=1 y=0", "g") == "undefined"
}

test "a float that's written into a point is read back to the last bit" (x: F64) {
  if x.is_finite() { expect float_point("x={x}").get("x") == x }
}
