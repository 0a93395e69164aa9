// Turns a model into a list of operations, each of which comes after its operands.
//
// The list mirrors what the user wrote, and isn't simplified. So it still knows that x/x mentions
// x, and is undefined at 0. But an operation that's repeated on the same operands is listed once.

part calls, ring_calls

import ./builder { Builder, Step, everywhere, nowhere, one, zero }
import ./fraction { Fraction }
import ./graph { Builtin, TermId }
import ./mentions { Marks, appears_in, appears_in_test, is_closed, output_names }
import ./model { Definition, Expr, Model, Template, Test }
import ./problem { ModelError }
import ./rings { Call, Gate, Ring, Survey, Turn, Veil }
import ./rules { Instance, Link, Node, NodeId, Operand, Shape }
import ./tours { Stop }

// The stack limits how deep one formula can be. A chain of definitions has no limit.
const max_formula_depth = 4000

// An `else if` chain of up to this many pieces stays as it's written, which is easiest to read.
const max_chained_pieces = 32

pub type Source {
  pub terms: Builder,
  pub readonly nodes: List<Node> = [],
  ids: Map<Node, NodeId> = Map(),
  // Says of each node whether it's made from any variable.
  pub readonly has_variable: List<Bool> = [],
  pub readonly variables: Map<Text, Operand> = Map(),
  pub readonly definitions: Map<Text, Operand> = Map(),
  pub readonly outputs: List<(Text, Operand)> = [],
  templates: Map<Text, Frozen<Template>> = Map(),
  // How many arguments each of the user's functions takes.
  arities: Map<Text, Size> = Map(),
  // Each template, paired with each one that its slopes are followed into.
  slope_calls: Set<(Text, Text)> = Set(),
  rings: Map<Text, Ring> = Map(),
  // The templates that have been filled in.
  instances: Map<Filling, Instance> = Map(),
  ring_members: Map<Call, Member> = Map(),
  // This is set while one of a template's formulas is being read.
  scope: Scope? = none,
}
  // No operation is listed twice, however often it's written or a template brings it in.
  claim every later in 0..@nodes.size {
    every earlier in 0..later { @nodes[earlier] != @nodes[later] }
  }
  claim every id, node in @nodes { @ids.get(node) == NodeId(id) }
  claim every node, id in @ids { @nodes.get(Int(id)) == node }
  // Each variable has a node of its own, and no name is both a variable and a definition.
  claim every name, variable in @variables {
    @nodes.get(Int(variable.node)) is some(node)
      and node.shape == :variable(name)
      and not @definitions.has(name)
  }
  claim every method {
    every marks: Marks {
      if marks.fit(@nodes, @variables, @definitions) {
        marks.fit(old @nodes, old @variables, old @definitions)
      }
    }
  }
  claim every method {
    if succeeds { (@scope is none) == (old @scope is none) }
  }
  claim every method except [define] {
    identical(@definitions, old @definitions) and @outputs == old @outputs
  }

pub spec fn Source.fits(self, marks: Marks) -> Bool { marks.fit(@nodes, @variables, @definitions) }

// Says whether the nodes mention just what these definitions do.
pub spec fn Source.mirrors(self, definitions: [Definition]) -> Bool {
  (every marks: Marks {
    if @fits(marks) { is_closed(marks.names, definitions) }
  })
    and (every name, _ in @definitions {
      any definition in definitions { definition.name == name }
    })
    and @outputs.map(output => output.0) == output_names(definitions)
    and (every output in @outputs { @definitions.get(output.0) == output.1 })
}

pub fn Source.new(model: Model) -> Source fails ModelError {
  claim if succeeds { result.mirrors(model.definitions) }

  var source = Source { terms: Builder.new() }
  for template in model.templates { source.declare(template) }
  for template in model.templates { source.try_out(template) }
  source.rings = rings.find(source.templates.keys(), source.slope_calls)
  for done, definition in model.definitions {
    invariant source.scope is none and source.mirrors(model.definitions[..done])

    source.define(definition)
  }

  source
}

fn Source.define(edit self, definition: Definition) fails ModelError {
  claim if succeeds {
    @outputs.map(output => output.0)
      == (old @outputs).map(output => output.0) + output_names([definition])
  }

  claim every marks: Marks {
    if succeeds and old @scope is none and @fits(marks) {
      marks.names.has(definition.name) == appears_in(marks.names, definition.formula)
    }
  }

  claim if succeeds {
    every name, _ in @definitions { name == definition.name or (old @definitions).has(name) }
  }

  claim if succeeds
      and every output in old @outputs { (old @definitions).get(output.0) == output.1 } {
    every output in @outputs { @definitions.get(output.0) == output.1 }
  }

  name = definition.name
  if @definitions.has(name) { fail :defined_twice(name) }
  defined = @formula(definition.formula) catch TooDeep {} { fail :too_deep(name) }
  if @variables.has(name) { fail :used_before_definition(name) }
  @definitions[name] = defined
  if definition.is_output { @outputs.push((name, defined)) }
}

// Adds the node, unless it's already there.
fn Source.push(edit self, take node: Node) -> Operand {
  claim every marks: Marks {
    if @fits(marks) { marks.obey(result.node, node.shape) }
  }

  // Only a part that's made of numbers alone is exact, which `if x > 0 then 0.1 else 0.1` isn't.
  has_variable =
    node.shape is :variable(_) or node.shape.operands().any(each => @has_variable[Int(each)])
  if has_variable { node.value = @terms.inexact(node.value) }

  id = @ids.get_or_insert(node, NodeId(@nodes.size))
  operand = Operand { node: id, value: node.value, defined: node.defined }
  if Int(id) == @nodes.size {
    @nodes.push(node)
    @has_variable.push(has_variable)
  }

  operand
}

fn Source.constant(edit self, value: TermId) -> Operand {
  claim every marks: Marks {
    if @fits(marks) { not marks.has(result) }
  }

  @push(Node { value, defined: everywhere, shape: :constant })
}

fn Source.formula(edit self, expr: Expr) -> Operand fails ModelError | TooDeep {
  max_depth max_formula_depth
  claim every marks: Marks {
    if succeeds and old @scope is none and @fits(marks) {
      marks.has(result) == appears_in(marks.names, expr)
    }
  }

  match expr {
    :number(value) => @constant(@terms.number(value))
    :name(name) => @named(name)
    :sum(terms) => @sum(@formulas(terms))
    :product(factors) => @product(factors, @formulas(factors))
    :negative(inner) => {
      operand = @formula(inner)
      @push(rules.negative(edit @terms, operand))
    }
    :reciprocal(inner) => {
      operand = @formula(inner)
      @push(rules.reciprocal(edit @terms, operand))
    }
    :power(base, exponent) => {
      operands = (@formula(base), @formula(exponent))
      @push(rules.power(edit @terms, operands.0, operands.1))
    }
    :call(name, arguments) => @call(name, @formulas(arguments))
    :piecewise(pieces, last) => @piecewise(pieces, last)
  }
}

fn Source.sum(edit self, operands: [Operand]) -> Operand {
  claim every marks: Marks {
    if @fits(marks) { marks.has(result) == marks.has_any(operands) }
  }

  steps = operands.map(operand => Step { operator: :add, operand: operand.value })
  @combined(operands, rules.sum, @terms.in_order(zero, steps)) else @constant(zero)
}

fn Source.product(edit self, factors: [Expr], operands: [Operand]) -> Operand {
  claim every marks: Marks {
    if @fits(marks) { marks.has(result) == marks.has_any(operands) }
  }

  steps = List.filled_by(operands.size, at => @factor_step(factors[at], operands[at]))
  @combined(operands, rules.product, @terms.in_order(one, steps)) else @constant(one)
}

// A factor that's written as a reciprocal is a division.
fn Source.factor_step(self, factor: Expr, operand: Operand) -> Step {
  if factor is not :reciprocal(_) { return Step { operator: :multiply, operand: operand.value } }
  divisor = @nodes[Int(operand.node)].shape.operands()[0]
  Step { operator: :divide, operand: @nodes[Int(divisor)].value }
}

fn Source.piecewise(edit self, pieces: [(Test, Expr)], last: Expr) -> Operand {
  claim every marks: Marks {
    if succeeds and old @scope is none and @fits(marks) {
      marks.has(result)
        == (appears_in(marks.names, last) or any piece in pieces {
          appears_in_test(marks.names, piece.0) or appears_in(marks.names, piece.1)
        })
    }
  }

  var sides = List<(Operand, Operand)>()
  for done, (when, value) in pieces {
    invariant every marks: Marks {
      if old @scope is none and @fits(marks) {
        marks.has_any_side(sides) == any piece in pieces[..done] {
          appears_in_test(marks.names, piece.0) or appears_in(marks.names, piece.1)
        }
      }
    }

    sides.push((@test(when), @formula(value)))
  }

  @chained(sides, @formula(last))
}

// Chooses the value of the first piece whose test holds, or else the last.
fn Source.chained(edit self, take sides: List<(Operand, Operand)>, last: Operand) -> Operand {
  claim every marks: Marks {
    if @fits(marks) {
      marks.has(result) == (marks.has_any_side(sides) or marks.has(last))
    }
  }

  // A piece's slope passes through each test before it, so a long chain is made into a tree.
  var level = take sides
  while level.size > max_chained_pieces {
    invariant every marks: Marks {
      if @fits(marks) { marks.has_any_side(level) == marks.has_any_side(old sides) }
    }

    level = @paired(level)
  }

  var rest = last
  for at, (when, value) in reverse level {
    invariant every marks: Marks {
      if @fits(marks) {
        marks.has(rest) == (marks.has_any_side(level[at..]) or marks.has(last))
      }
    }

    rest = @push(rules.choice(edit @terms, when, value, rest))
  }

  rest
}

// Makes one piece of each two. It's taken if either of them is, and then chooses between them.
fn Source.paired(edit self, sides: [(Operand, Operand)]) -> List<(Operand, Operand)> {
  claim every marks: Marks {
    if @fits(marks) { marks.has_any_side(result) == marks.has_any_side(sides) }
  }

  var pairs = List<(Operand, Operand)>()
  for pair in 0..sides.size / 2 {
    invariant every marks: Marks {
      if @fits(marks) {
        marks.has_any_side(pairs) == marks.has_any_side(sides[..2 * pair])
      }
    }

    (first_test, first) = sides[2 * pair]
    (second_test, second) = sides[2 * pair + 1]
    when = @push(rules.either(edit @terms, first_test, second_test))
    pairs.push((when, @push(rules.choice(edit @terms, first_test, first, second))))
  }

  if sides.size % 2 == 1 { pairs.push(sides[sides.size - 1]) }
  pairs
}

fn Source.test(edit self, test: Test) -> Operand fails ModelError | TooDeep {
  max_depth max_formula_depth
  claim every marks: Marks {
    if succeeds and old @scope is none and @fits(marks) {
      marks.has(result) == appears_in_test(marks.names, test)
    }
  }

  match test {
    :compare(left, relation, right) => {
      sides = (@formula(left), @formula(right))
      @push(rules.comparison(edit @terms, sides.0, relation, sides.1))
    }
    :all(tests) => @combined(@tests(tests), rules.both) else @constant(everywhere)
    :any(tests) => @combined(@tests(tests), rules.either) else @constant(nowhere)
    :opposite(inner) => {
      operand = @test(inner)
      @push(rules.opposite(edit @terms, operand))
    }
  }
}

fn Source.tests(edit self, tests: [Test]) -> List<Operand> {
  claim every marks: Marks {
    if succeeds and old @scope is none and @fits(marks) {
      marks.has_any(result) == any test in tests { appears_in_test(marks.names, test) }
    }
  }

  var operands = List<Operand>()
  for test in tests { operands.push(@test(test)) }

  operands
}

fn Source.formulas(edit self, exprs: [Expr]) -> List<Operand> {
  claim every marks: Marks {
    if succeeds and old @scope is none and @fits(marks) {
      marks.has_any(result) == any expr in exprs { appears_in(marks.names, expr) }
    }
  }

  var operands = List<Operand>()
  for expr in exprs { operands.push(@formula(expr)) }

  operands
}

fn Source.named(edit self, name: Str) -> Operand fails ModelError {
  claim every marks: Marks {
    if succeeds and old @scope is none and @fits(marks) {
      marks.has(result) == marks.names.has(name)
    }
  }

  if @scope is some(scope) {
    return scope.arguments.get(name) else fail :not_a_parameter(scope.filling.function, name)
  }

  if (@definitions.get(name) else @variables.get(name)) is some(known) { return known }
  variable =
    @push(Node { value: @terms.variable(name), defined: everywhere, shape: :variable(name) })
  @variables[name] = variable
  variable
}

// Combines the operands in a balanced tree, or returns none if there aren't any. Each is then only
// a few steps from the top, so the slopes of a sum or product of n variables take n log n work.
// Where that grouping could round differently, `written` is the value for the top.
fn Source.combined(
  edit self,
  take operands: List<Operand>,
  rule: fn(edit Builder, Operand, Operand) -> Node,
  written: TermId? = none,
) -> Operand? {
  claim (result is none) == operands.is_empty()
  claim every marks: Marks {
    if result is some(top) and @fits(marks) { marks.has(top) == marks.has_any(operands) }
  }

  var level = take operands
  while level.size > 1 {
    invariant every marks: Marks {
      if @fits(marks) { marks.has_any(level) == marks.has_any(old operands) }
    }

    var above = List<Operand>()
    for pair in 0..level.size / 2 {
      invariant every marks: Marks {
        if @fits(marks) { marks.has_any(above) == marks.has_any(level[..2 * pair]) }
      }

      var node = rule(edit @terms, level[2 * pair], level[2 * pair + 1])
      if level.size == 2 and written is some(value) { node.value = value }
      above.push(Operand { ..@push(node), is_group: level.size > 2 })
    }

    if level.size % 2 == 1 { above.push(level[level.size - 1]) }
    level = above
  }

  level.first()
}
