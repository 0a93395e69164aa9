import json
import slopes { Table }
import ./answers { floats }
import ./random_models { Generator, templates, written }
import ./tables { table_of }

// A table as it's stored today. Later versions have to go on reading this.
const stored = """
  \{"variables":["x","y"],"terms":[\{"number":"0"},\{"number":"1"},\{"variable":"x"},
  \{"number":"-1"},\{"number":"1/3"},\{"compare":[2,"unequal",4]},\{"compare":[2,"greater",4]},
  \{"binary":["max",2,4]},\{"variable":"y"},\{"number":"2"},\{"binary":["power",8,9]},
  \{"compare":[8,"unequal",0]},\{"binary":["divide",7,8]},\{"choice":[6,1,0]},
  \{"binary":["divide",13,8]},\{"both":[11,5]},\{"binary":["divide",7,10]},
  \{"binary":["multiply",3,16]}],"outputs":[\{"name":"f","value":12,"defined":11}],
  "entries":[\{"row":0,"column":0,"formula":14,"condition":15},
  \{"row":0,"column":1,"formula":17,"condition":11}]}
  """

test "a stored table can be evaluated, with no model" {
  found = json.decode<Table>(stored)
  expect json.encode(found) == stored.replace("\n", "")
  expect found.second_entries.is_empty()
  expect found.second_entry("f", "x", "y") fails :no_second_slopes("f")

  var at = found.at(floats(3.0, 2.0))
  expect at.slope("f", "x") == :value(0.5) and at.slope("f", "y") == :value(-0.75)
}

test "a damaged table is refused" {
  (good, bad) = each(
    (`"max",2,4`, `"max",2,7`),
    (`"max",2,4`, `"max",2,-1`),
    (`"max",2,4`, `"max",2,5`),
    (`[6,1,0]`, `[1,1,0]`),
    (`[11,5]`, `[11,4]`),
    (`"1/3"`, `"1/0"`),
    (`"1/3"`, `"3/3"`),
    (`["x","y"]`, `["x","x"]`),
    (`"value":12`, `"value":99`),
    (`"condition":11`, `"condition":12`),
    (`"column":1`, `"column":0`),
    (`"column":1`, `"column":2`),
    (`"row":0`, `"row":1`),
  )

  expect json.decode<Table>(stored.replace(good, bad)) fails json.Error { .. }
}

test "a table reads back as it was" (seed: u64) {
  var generator = Generator.new(seed)
  formula = written(generator.formula(4))
  before = table_of("{templates}; f = {formula}; g = sin(f)*{"9".repeat(6000)}")
  after = json.decode<Table>(json.encode(before))
  expect after.terms() == before.terms() and after.variables == before.variables
  expect after.outputs == before.outputs and after.entries == before.entries
}
