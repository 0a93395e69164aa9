// Writes a table as a C function, with one line for each term.

import ./fraction { Fraction }
import ./graph { Builtin, Operator, Term, TermId }
import ./showing { show_name }
import ./slope_table { Table }

// GCC would otherwise fuse a product with a later sum, which rounds differently. Clang only fuses
// within a statement.
const no_fusing = """
  #if defined(__GNUC__) && !defined(__clang__)
  __attribute__((optimize("fp-contract=off")))
  #endif
  """

pub type CodeError = not_a_c_name(Text) | too_large_for_double(Fraction)

pub CodeError is Shown {
  fn text(self) -> Text {
    match self {
      :not_a_c_name(name) => "{show_name(name)} can't be the name of a C function"
      :too_large_for_double(number) => "{number} is too large for a double"
    }
  }
}

pub fn write(slopes: Table, name: Str) -> Text fails CodeError {
  check_name(name)
  var inputs = Map<Text, Size>()
  for position, input in slopes.inputs() { inputs[input] = position }

  var prototypes = Set<Text>(), body = List<Text>()
  for id, term in slopes.terms() {
    if term is :call(function, arguments) {
      check_name(function)
      types = if arguments.is_empty() { "void" } else { arguments.map(_ => "double").join(", ") }
      _ = prototypes.add("double {name}_{function}({types});")
    }

    kind = if term.is_test() { "int" } else { "double" }
    body.push("  const {kind} t{id} = {expression(term, name, inputs)};")
  }

  for row, output in slopes.outputs {
    body.push("  values[{row}] = t{output.defined} ? t{output.value} : NAN;")
  }

  for position, entry in slopes.entries {
    body.push("  slopes[{position}] = t{entry.condition} ? t{entry.formula} : NAN;")
  }

  var lines: List<Text> = ["#include <math.h>"]
  lines.append(prototypes.keys())
  lines.push(no_fusing)
  lines.push("void {name}(const double *inputs, double *values, double *slopes) \{")
  lines.append(body)
  lines.push("}\n")
  lines.join("\n")
}

// A name is the only text of the user's that goes into the code, so it mustn't be anything more.
fn check_name(name: Str) fails CodeError {
  first = name.get(0) else fail :not_a_c_name(name)
  if first.is_digit() or not name.bytes.all(c => c.is_letter() or c.is_digit() or c == '_') {
    fail :not_a_c_name(name)
  }
}

fn expression(term: Term, prefix: Str, inputs: Map<Text, Size>) -> Text fails CodeError {
  match term {
    :number(value) => literal(value)
    :variable(name) => "inputs[{inputs.get(name) else panic("each variable is an input")}]"
    :unary(function, a) => unary(function, a)
    :binary(operator, a, b) => binary(operator, a, b)
    :call(function, arguments) => "{prefix}_{function}({arguments.map(id => "t{id}").join(", ")})"
    :choice(when, a, b) => "t{when} ? t{a} : t{b}"
    :truth(holds) => if holds { "1" } else { "0" }
    :compare(a, relation, b) => "t{a} {relation.symbol} t{b}"
    :opposite(test) => "!t{test}"
    :both(a, b) => "t{a} && t{b}"
    :either(a, b) => "t{a} || t{b}"
  }
}

// Without a point or an exponent, C would read a long number as an integer that overflows.
fn literal(value: Fraction) -> Text fails CodeError {
  text = "{value.to_float() else fail :too_large_for_double(value)}"
  if text.has('.') or text.has('e') { text } else { "{text}.0" }
}

fn unary(function: Builtin, a: TermId) -> Text {
  match function {
    :abs => "fabs(t{a})"
    :sign => "(t{a} > 0) - (t{a} < 0)"
    :ln => "log(t{a})"
    :floor | :sqrt | :exp | :sin | :cos | :tan | :atan | :tanh => "{function.name}(t{a})"
  }
}

fn binary(operator: Operator, a: TermId, b: TermId) -> Text {
  match operator {
    :add => "t{a} + t{b}"
    :multiply => "t{a} * t{b}"
    :divide => "t{a} / t{b}"
    :power => "pow(t{a}, t{b})"
    :min => "fmin(t{a}, t{b})"
    :max => "fmax(t{a}, t{b})"
  }
}
