// Writes a table as a C function, with one line for each term.
//
// A term is infinite or NaN just where evaluating it in floats would fail. So a test is 1, 0 or
// NaN, and a step that could make a finite number from one that isn't checks its operands first.

import ./fraction { Fraction }
import ./graph { Builtin, Operator, Term, TermId }
import ./showing { show_name }
import ./slope_table { Table }

// GCC would otherwise fuse a product with a later sum, which rounds differently. Clang only fuses
// within a statement.
const no_fusing = """
  #if defined(__GNUC__) && !defined(__clang__)
  __attribute__((optimize("fp-contract=off")))
  #endif
  """

pub type CodeError = not_a_c_name(Text) | too_large_for_double(Fraction)

pub CodeError is Shown {
  fn text(self) -> Text {
    match self {
      :not_a_c_name(name) => "{show_name(name)} can't be the name of a C function"
      :too_large_for_double(number) => "{number} is too large for a double"
    }
  }
}

pub fn write(slopes: Table, name: Str) -> Text fails CodeError {
  check_name(name)
  var inputs = Map<Text, Size>()
  for position, input in slopes.inputs() { inputs[input] = position }

  var prototypes = Set<Text>(), body = List<Text>()
  for id, term in slopes.terms() {
    if term is :call(function, arguments) {
      check_name(function)
      types = if arguments.is_empty() { "void" } else { arguments.map(_ => "double").join(", ") }
      _ = prototypes.add("double {name}_{function}({types});")
    }

    body.push("  const double t{id} = {expression(term, name, inputs)};")
  }

  for row, output in slopes.outputs {
    body.push("  values[{row}] = {answer([output.defined], output.value)};")
  }

  for position, entry in slopes.entries {
    tests = [slopes.outputs[entry.row].defined, entry.condition]
    body.push("  slopes[{position}] = {answer(tests, entry.formula)};")
  }

  for position, entry in slopes.second_entries {
    tests = [slopes.outputs[entry.row].defined, entry.condition]
    body.push("  seconds[{position}] = {answer(tests, entry.formula)};")
  }

  // No name here has an underscore, so none can hide one of the user's functions.
  var parameters = "const double *inputs, double *values, double *slopes"
  if not slopes.second_rows.is_empty() { parameters.add(", double *seconds") }

  var lines: List<Text> = ["#include <math.h>"]
  lines.append(prototypes.keys())
  lines.push(no_fusing)
  lines.push("void {name}({parameters}) \{")
  lines.append(body)
  lines.push("}\n")
  lines.join("\n")
}

// A name is the only text of the user's that goes into the code, so it mustn't be anything more.
fn check_name(name: Str) fails CodeError {
  first = name.get(0) else fail :not_a_c_name(name)
  if first.is_digit() or not name.bytes.all(c => c.is_letter() or c.is_digit() or c == '_') {
    fail :not_a_c_name(name)
  }
}

fn answer(tests: [TermId], number: TermId) -> Text {
  holds = Set.of(tests).map(test => "t{test} == 1").join(" && ")
  "{holds} && {checked([number], "t{number}")}"
}

fn checked(operands: [TermId], value: Str) -> Text {
  if operands.is_empty() { return value }
  "{operands.map(id => "isfinite(t{id})").join(" && ")} ? {value} : NAN"
}

fn expression(term: Term, prefix: Str, inputs: Map<Text, Size>) -> Text fails CodeError {
  match term {
    :number(value) => literal(value)
    :variable(name) => "inputs[{inputs.get(name) else panic("each variable is an input")}]"
    :unary(function, a) => unary(function, a)
    :binary(operator, a, b) => binary(operator, a, b)
    :call(function, arguments) => {
      checked(arguments, "{prefix}_{function}({arguments.map(id => "t{id}").join(", ")})")
    }
    :choice(when, a, b) => "t{when} == 1 ? t{a} : t{when} == 0 ? t{b} : NAN"
    :truth(holds) => if holds { "1" } else { "0" }
    :compare(a, relation, b) => checked([a, b], "t{a} {relation.symbol} t{b}")
    :opposite(test) => "1 - t{test}"
    :both(a, b) => "t{a} == 1 ? t{b} : t{a}"
    :either(a, b) => "t{a} == 0 ? t{b} : t{a}"
  }
}

// Without a point or an exponent, C would read a long number as an integer that overflows.
fn literal(value: Fraction) -> Text fails CodeError {
  text = "{value.to_float() else fail :too_large_for_double(value)}"
  if text.has('.') or text.has('e') { text } else { "{text}.0" }
}

fn unary(function: Builtin, a: TermId) -> Text {
  match function {
    :abs => "fabs(t{a})"
    :sign => checked([a], "(t{a} > 0) - (t{a} < 0)")
    :ln => "log(t{a})"
    :floor | :sqrt | :sin | :cos | :tan => "{function.name}(t{a})"
    :exp | :atan | :tanh => checked([a], "{function.name}(t{a})")
  }
}

fn binary(operator: Operator, a: TermId, b: TermId) -> Text {
  match operator {
    :add => "t{a} + t{b}"
    :multiply => "t{a} * t{b}"
    :divide => checked([b], "t{a} / t{b}")
    :power => checked([a, b], "pow(t{a}, t{b})")
    :min => checked([a, b], "fmin(t{a}, t{b})")
    :max => checked([a, b], "fmax(t{a}, t{b})")
  }
}
