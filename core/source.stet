// Turns a model into a list of operations, each of which comes after its operands.
//
// The list mirrors what the user wrote, and isn't simplified. So it still knows that x/x mentions
// x, and is undefined at 0.

part calls

import ./builder { Builder, everywhere, nowhere, one, zero }
import ./graph { Builtin, TermId }
import ./model { Definition, Expr, Model, Template, Test }
import ./problem { ModelError }
import ./rules { Instance, Node, NodeId, Operand }

// The stack limits how deep one formula can be. A chain of definitions has no limit.
const max_formula_depth = 4000

pub type Source {
  pub terms: Builder,
  pub readonly nodes: List<Node> = [],
  pub readonly variables: Map<Text, Operand> = Map(),
  pub readonly definitions: Map<Text, Operand> = Map(),
  pub readonly outputs: List<(Text, Operand)> = [],
  templates: Map<Text, Frozen<Template>> = Map(),
  // How many arguments each of the user's functions takes.
  arities: Map<Text, Size> = Map(),
  // This is set while one of a template's formulas is being read.
  scope: Scope? = none,
}

pub fn Source.new(model: Model) -> Source fails ModelError {
  var source = Source { terms: Builder.new() }
  for template in model.templates { source.declare(template) }
  for template in model.templates { source.try_out(template) }
  for definition in model.definitions { source.define(definition) }
  source
}

fn Source.define(edit self, definition: Definition) fails ModelError {
  name = definition.name
  if @definitions.has(name) { fail :defined_twice(name) }
  defined = @formula(definition.formula) catch TooDeep {} { fail :too_deep(name) }
  if @variables.has(name) { fail :used_before_definition(name) }
  @definitions[name] = defined
  if definition.is_output { @outputs.push((name, defined)) }
}

fn Source.push(edit self, take node: Node) -> Operand {
  operand = Operand { node: NodeId(@nodes.size), value: node.value, defined: node.defined }
  @nodes.push(node)
  operand
}

fn Source.constant(edit self, value: TermId) -> Operand {
  @push(Node { value, defined: everywhere, shape: :constant })
}

fn Source.formula(edit self, expr: Expr) -> Operand fails ModelError | TooDeep {
  max_depth max_formula_depth

  match expr {
    :number(value) => @constant(@terms.number(value))
    :name(name) => @named(name)
    :sum(terms) => @combined(@formulas(terms), rules.sum) else @constant(zero)
    :product(factors) => @combined(@formulas(factors), rules.product) else @constant(one)
    :negative(inner) => {
      operand = @formula(inner)
      @push(rules.negative(edit @terms, operand))
    }
    :reciprocal(inner) => {
      operand = @formula(inner)
      @push(rules.reciprocal(edit @terms, operand))
    }
    :power(base, exponent) => {
      operands = (@formula(base), @formula(exponent))
      @push(rules.power(edit @terms, operands.0, operands.1))
    }
    :call(name, arguments) => @call(name, @formulas(arguments))
    :piecewise(pieces, last) => @piecewise(pieces, last)
  }
}

fn Source.piecewise(edit self, pieces: [(Test, Expr)], last: Expr) -> Operand {
  var sides = List<(Operand, Operand)>()
  for (when, value) in pieces { sides.push((@test(when), @formula(value))) }
  var rest = @formula(last)
  for (when, value) in reverse sides { rest = @push(rules.choice(edit @terms, when, value, rest)) }
  rest
}

fn Source.test(edit self, test: Test) -> Operand fails ModelError | TooDeep {
  max_depth max_formula_depth

  match test {
    :compare(left, relation, right) => {
      sides = (@formula(left), @formula(right))
      @push(rules.comparison(edit @terms, sides.0, relation, sides.1))
    }
    :all(tests) => @combined(@tests(tests), rules.both) else @constant(everywhere)
    :any(tests) => @combined(@tests(tests), rules.either) else @constant(nowhere)
    :opposite(inner) => {
      operand = @test(inner)
      @push(rules.opposite(edit @terms, operand))
    }
  }
}

fn Source.tests(edit self, tests: [Test]) -> List<Operand> {
  var operands = List<Operand>()
  for test in tests { operands.push(@test(test)) }
  operands
}

fn Source.formulas(edit self, exprs: [Expr]) -> List<Operand> {
  var operands = List<Operand>()
  for expr in exprs { operands.push(@formula(expr)) }
  operands
}

fn Source.named(edit self, name: Str) -> Operand fails ModelError {
  if @scope is some(scope) {
    return scope.arguments.get(name) else fail :not_a_parameter(scope.function, name)
  }

  if (@definitions.get(name) else @variables.get(name)) is some(known) { return known }
  variable = @push(Node { value: @terms.variable(name), defined: everywhere, shape: :variable })
  @variables[name] = variable
  variable
}

// Combines the operands in a balanced tree, or returns none if there aren't any. Each is then only
// a few steps from the top, so the slopes of a sum or product of n variables take n log n work.
fn Source.combined(
  edit self,
  take operands: List<Operand>,
  rule: fn(edit Builder, Operand, Operand) -> Node,
) -> Operand? {
  var level = take operands
  while level.size > 1 {
    var above = List<Operand>()
    for pair in level.chunks(2) {
      above.push(if pair is [u, v] { @push(rule(edit @terms, u, v)) } else { pair[0] })
    }

    level = above
  }

  level.first()
}
