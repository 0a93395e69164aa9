import ./builder { Builder, everywhere, one, zero }

// The table for f = x/z and g = 1, in x, y and z.
fn sample() -> Table {
  var b = Builder.new()
  _ = b.variable("unused")
  x = b.variable("x")
  z = b.variable("z")
  defined = b.compare(z, :unequal, zero)
  outputs = [
    Output { name: "f", value: b.divide(x, z), defined },
    Output { name: "g", value: one, defined: everywhere },
  ]

  by_z = b.negate(b.divide(x, b.multiply(z, z)))
  entries = [
    Entry { row: 0, column: 2, formula: by_z, condition: defined },
    Entry { row: 0, column: 0, formula: b.divide(one, z), condition: defined },
  ]

  assemble(b.graph, ["x", "y", "z"], outputs, entries)
}

test "a table is shown with its conditions and its structural zeros" {
  expect "{sample()}" == """
    f = x/z  where z != 0
      df/dx = 1/z  where z != 0
      df/dz = -x/z^2  where z != 0
      structural zeros: y
    g = 1
      structural zeros: x, y, z
    """
}

test "an entry is found by its names" {
  slopes = sample()
  entry = slopes.entry("f", "z") else panic("f mentions z")
  expect slopes.show(entry.formula) == "-x/z^2"
  expect slopes.conditions(entry).map(id => slopes.show(id)) == ["z != 0"]
  expect slopes.entry("f", "y") is none and slopes.entry("g", "z") is none
  expect slopes.structural_zeros("f") == ["y"]
  expect not slopes.terms().has(:variable("unused"))
}

test "a misspelled name isn't taken for a structural zero" {
  expect sample().entry("h", "x") fails :no_such_output("h")
  expect sample().entry("f", "w") fails :no_such_variable("w")
}
