// Which templates a random model needs, and which of its cells are structural zeros.

import random
import slopes { MissingSlope }
import ./random_models { Formula, Generator, one_argument_functions, templates, written_model }
import ./reference { mentions, parts_of }

// Notes each argument of one of the user's functions that mentions the variable.
fn note_needs(edit needs: Set<MissingSlope>, formula: Formula, variable: Str) {
  for index, part in parts_of(formula) {
    note_needs(edit needs, part, variable)
    if called_function(formula) is some(function) and mentions(part, variable) {
      _ = needs.add(MissingSlope { function, argument: index + 1 })
    }
  }
}

fn called_function(formula: Formula) -> Text? {
  match formula {
    :one(name, _) if one_argument_functions.has(name) => name
    :two("parallel", _, _) => "parallel"
    else => none
  }
}

test "with no templates, the error names just the slopes that are needed" (seed: u64) {
  var generator = Generator.new(seed), needs = Set<MissingSlope>()
  model = generator.model(2)
  for output in model.filter(statement => statement.is_output) {
    note_needs(edit needs, output.formula, "x")
  }

  _ = slopes.differentiate(slopes.parse(written_model(model)), [
    "x",
  ]) catch :missing_templates(named) {
    expect Set.of(named) == needs and named.size == needs.size and not needs.is_empty()
    return
  }

  expect needs.is_empty()
}

test "the structural zeros are the variables that an output never mentions" (seed: u64) {
  var generator = Generator.new(seed, is_rational: false)
  model = generator.model(2)
  variables: List<Text> = ["y", "z", "x"]
  found = slopes.differentiate(slopes.parse("{templates}; {written_model(model)}"), variables)

  var cells = 0
  for output in model.filter(statement => statement.is_output) {
    zeros = variables.filter(variable => not mentions(output.formula, variable))
    expect found.structural_zeros(output.name) == zeros
    cells += variables.size - zeros.size
  }

  expect found.entries.size == cells
}

// A call of the function with this number. Each argument is "a", "b" or "1".
data Call { callee: Int, arguments: List<Text> }

fn Call.moving_arguments(self, moves: [Bool]) -> List<Bool> {
  @arguments.map(name => (name == "a" and moves[0]) or (name == "b" and moves[1]))
}

// A function of a and b. For each of those, it has the calls that its slope makes.
data Helper { has_template: Bool, continuous: Bool, calls: List<List<Call>> }

const helper_count = 6

// Each helper calls only later ones, and the first has a template.
fn random_helper(edit rng: random.Rng, number: Int) -> Helper {
  var calls: List<List<Call>> = [[], []]
  for _ in 0..if number + 1 < helper_count { 3 } else { 0 } {
    arguments = List.filled_by(2, _ => "{["a", "b", "1"][rng.below(3)]}")
    call = Call { callee: rng.between(number + 1, helper_count - 1), arguments }
    calls[rng.below(2)].push(call)
  }

  Helper { has_template: number == 0 or rng.chance(0.6), continuous: rng.chance(0.3), calls }
}

fn Helper.template(self, number: Int) -> Text {
  sums = @calls.map(
    calls => calls.map(call => " + h{call.callee}({call.arguments.join(", ")})").join("")
  )
  first = if @continuous { "continuous; " } else { "" }
  "function h{number}(a, b) \{ {first}slope a = 0{sums[0]}; slope b = 0{sums[1]} }"
}

// Notes what a helper's slopes need, given which of its parameters mention a variable.
fn note_helpers(edit needs: Set<MissingSlope>, helpers: [Helper], number: Int, moves: [Bool]) {
  for position, calls in helpers[number].calls {
    if not moves[position] { continue }
    for call in calls {
      inner = call.moving_arguments(moves)
      if not helpers[call.callee].has_template {
        for index, is_moving in inner {
          if is_moving {
            _ = needs.add(MissingSlope { function: "h{call.callee}", argument: index + 1 })
          }
        }
      } else if not helpers[call.callee].continuous {
        // allow(may-not-terminate): Each helper calls only later ones.
        note_helpers(edit needs, helpers, call.callee, inner)
      }
    }
  }
}

// Notes what the first helper's slope formulas would need as outputs.
fn note_second_needs(edit needs: Set<MissingSlope>, helpers: [Helper], moves: [Bool]) {
  for position, calls in helpers[0].calls {
    if not moves[position] { continue }
    for call in calls.filter(each => helpers[each.callee].has_template) {
      note_helpers(edit needs, helpers, call.callee, call.moving_arguments(moves))
    }
  }
}

test "the error names just the helpers that the slopes which are looked at need" (
  seed: u64,
  asks_y: Bool,
  asks_second: Bool,
) {
  var rng = random.new(seed), text = "f = h0(x, y)", needs = Set<MissingSlope>()
  helpers = List.filled_by(helper_count, number => random_helper(edit rng, number))
  for number, helper in helpers {
    if helper.has_template { text.add("; {helper.template(number)}") }
  }

  note_helpers(edit needs, helpers, 0, [true, asks_y])
  if asks_second { note_second_needs(edit needs, helpers, [true, asks_y]) }

  variables: List<Text> = if asks_y { ["x", "y"] } else { ["x"] }
  second_slopes: List<Text> = if asks_second { ["f"] } else { [] }
  _ = slopes.differentiate(
    slopes.parse(text),
    variables,
    second_slopes,
  ) catch :missing_templates(named) {
    expect Set.of(named) == needs and named.size == needs.size and not needs.is_empty()
    return
  }

  expect needs.is_empty()
}
