import json
import ./builder { Builder, everywhere, one, zero }

// The table for f = x/z and g = 1, in x, y and z. Only f can have second slopes.
fn sample(has_second: Bool = false) -> Table {
  var b = Builder.new()
  _ = b.variable("unused")
  x = b.variable("x")
  z = b.variable("z")
  defined = b.compare(z, :unequal, zero)
  outputs = [
    Output { name: "f", value: b.divide(x, z), defined },
    Output { name: "g", value: one, defined: everywhere },
  ]

  by_z = b.negate(b.divide(x, b.multiply(z, z)))
  entries = [
    Entry { row: 0, column: 2, formula: by_z, condition: defined },
    Entry { row: 0, column: 0, formula: b.divide(one, z), condition: defined },
  ]

  if not has_second { return assemble(b.graph, ["x", "y", "z"], outputs, entries) }

  twice_by_z = b.divide(b.add(x, x), b.power(z, b.whole(3)))
  mixed = b.divide(b.whole(-1), b.multiply(z, z))
  second = SecondSlopes {
    rows: [0],
    entries: [
      SecondEntry { row: 0, earlier: 2, later: 2, formula: twice_by_z, condition: defined },
      SecondEntry { row: 0, earlier: 0, later: 2, formula: mixed, condition: defined },
    ],
  }

  assemble(b.graph, ["x", "y", "z"], outputs, entries, second)
}

test "a table is shown with its conditions and its structural zeros" {
  expect "{sample()}" == """
    f = x/z  where z != 0
      df/dx = 1/z  where z != 0
      df/dz = -x/z^2  where z != 0
      structural zeros: y
    g = 1
      structural zeros: x, y, z
    """
}

test "an entry is found by its names" {
  slopes = sample()
  entry = slopes.entry("f", "z") else panic("f mentions z")
  expect slopes.show(entry.formula) == "-x/z^2"
  expect slopes.conditions(entry).map(id => slopes.show(id)) == ["z != 0"]
  expect slopes.entry("f", "y") is none and slopes.entry("g", "z") is none
  expect slopes.structural_zeros("f") == ["y"]
  expect not slopes.terms().has(:variable("unused"))
}

test "a misspelled name isn't taken for a structural zero" {
  expect sample().entry("h", "x") fails :no_such_output("h")
  expect sample().entry("f", "w") fails :no_such_variable("w")
}

test "second entries are shown in order, after their output's first slopes" {
  expect "{sample(has_second: true)}" == """
    f = x/z  where z != 0
      df/dx = 1/z  where z != 0
      df/dz = -x/z^2  where z != 0
      d2f/dx dz = -1/z^2  where z != 0
      d2f/dz dz = 2*x/z^3  where z != 0
      structural zeros: y
    g = 1
      structural zeros: x, y, z
    """
}

test "a second entry is found in either order" {
  slopes = sample(has_second: true)
  entry = slopes.second_entry("f", "z", "x") else panic("f joins x and z")
  expect slopes.second_entry("f", "x", "z") == entry and slopes.show(entry.formula) == "-1/z^2"
  expect slopes.second_conditions(entry).map(id => slopes.show(id)) == ["z != 0"]
  expect slopes.second_entry("f", "x", "x") is none and slopes.second_entry("f", "z", "y") is none
}

test "an output that wasn't named isn't taken to have second slopes of 0" {
  expect sample().second_entry("f", "x", "x") fails :no_second_slopes("f")
  expect sample(has_second: true).second_entry("g", "x", "x") fails :no_second_slopes("g")
  expect sample(has_second: true).second_entry("h", "x", "x") fails :no_such_output("h")
  expect sample(has_second: true).second_entry("f", "x", "w") fails :no_such_variable("w")
}

test "a second slope is evaluated, with or without an entry" {
  slopes = sample(has_second: true)
  var at = slopes.at(Map.of_pairs([("x", 3.0), ("z", 2.0)]))
  expect at.second_slope("f", "z", "x") == :value(-0.25)
  expect at.second_slope("f", "x", "x") == :value(0.0)
  expect at.second_slope("g", "x", "x") fails NameError.no_second_slopes("g")

  var pole = slopes.at(Map.of_pairs([("x", 3.0), ("z", 0.0)]))
  expect pole.second_slope("f", "x", each("x", "y", "z")) == :undefined
}

test "second entries survive storing" {
  before = sample(has_second: each(false, true))
  after = json.decode<Table>(json.encode(before))
  expect after.terms() == before.terms()
  expect after.second_rows == before.second_rows and after.second_entries == before.second_entries
}

test "damaged second entries are refused" {
  var stored = sample(has_second: true).stand_in()
  edit second = stored.second else panic("f has second slopes")
  match each(0..8) {
    0 => second.rows.push(0)
    1 => second.rows.push(2)
    2 => second.entries[0].row = 1
    3 => second.entries[0].later = 3
    4 => second.entries[0].earlier = 2
    5 => second.entries[1].later = 0
    6 => second.entries[0].formula = 99
    else => second.entries[0].condition = second.entries[0].formula
  }

  expect Table.from_stand_in(stored) is none
}
