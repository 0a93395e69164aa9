// Which templates a random model needs, and which of its cells are structural zeros.

import slopes { MissingSlope }
import ./random_models {
  Formula, Generator, Question, one_argument_functions, templates, written_model,
}
import ./reference { mentions }

// Notes each argument of one of the user's functions that mentions the variable.
fn note_needs(edit needs: Set<MissingSlope>, formula: Formula, variable: Str) {
  parts: List<Formula> = match formula {
    :number(_) | :variable(_) => []
    :named(_, a) | :power(a, _) | :one(_, a) => [a]
    :two(_, a, b) => [a, b]
    :extreme(_, sides) => sides
    :conditional(when, a, b) => sides_of(when) + [a, b]
  }

  for index, part in parts {
    note_needs(edit needs, part, variable)
    if called_function(formula) is some(function) and mentions(part, variable) {
      _ = needs.add(MissingSlope { function, argument: index + 1 })
    }
  }
}

fn called_function(formula: Formula) -> Text? {
  match formula {
    :one(name, _) if one_argument_functions.has(name) => name
    :two("parallel", _, _) => "parallel"
    else => none
  }
}

fn sides_of(question: Question) -> List<Formula> {
  match question {
    :compare(_, a, b) => [a, b]
    :joined(_, a, b) => sides_of(a) + sides_of(b)
    :negated(inner) => sides_of(inner)
  }
}

test "with no templates, the error names just the slopes that are needed" (seed: u64) {
  var generator = Generator.new(seed), needs = Set<MissingSlope>()
  model = generator.model(2)
  for output in model.filter(statement => statement.is_output) {
    note_needs(edit needs, output.formula, "x")
  }

  _ = slopes.differentiate(slopes.parse(written_model(model)), [
    "x",
  ]) catch :missing_templates(named) {
    expect Set.of(named) == needs and named.size == needs.size and not needs.is_empty()
    return
  }

  expect needs.is_empty()
}

test "the structural zeros are the variables that an output never mentions" (seed: u64) {
  var generator = Generator.new(seed, is_rational: false)
  model = generator.model(2)
  variables: List<Text> = ["y", "z", "x"]
  found = slopes.differentiate(slopes.parse("{templates}; {written_model(model)}"), variables)

  var cells = 0
  for output in model.filter(statement => statement.is_output) {
    zeros = variables.filter(variable => not mentions(output.formula, variable))
    expect found.structural_zeros(output.name) == zeros
    cells += variables.size - zeros.size
  }

  expect found.entries.size == cells
}
