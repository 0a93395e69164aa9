// The rule for each operation: its value, where it's defined, and how it follows its operands.
// Nothing here depends on which variable is moving.

import ./builder { Builder, everywhere, one, zero }
import ./graph { Builtin, Operator, TermId }
import ./relation { Relation }

// A node's position in the list of all the operations in a model.
pub type NodeId = distinct Int

// What's known of one of the user's formulas. `value` means something only where `defined` holds.
pub data Operand { node: NodeId, value: TermId, defined: TermId }

pub data Node { value: TermId, defined: TermId, shape: Shape }

// The terms in a shape are only used where the node is defined.
pub type Shape =
  | constant
  | variable
  // The chain rule applies.
  | chain(List<Link>)
  // It applies to a call of one of the user's functions too, which has a link for each argument.
  | call(function: Text, links: List<Link>)
  // The value stays the same nearby, wherever the operands are continuous and `is_level` holds.
  | plateau(operands: List<NodeId>, is_level: TermId)
  // A min or a max, which is continuous even where it changes sides.
  | extreme(first: NodeId, second: NodeId, contest: Contest)
  // A choice by a test whose value is `holds`. A side that's none is a constant.
  | branch(test: NodeId, holds: TermId, taken: NodeId?, otherwise: NodeId?)

// The tests that one side of a min or a max is chosen outright, and that either of them is.
pub data Contest { picks_first: TermId, picks_second: TermId, is_apart: TermId }

// How a node follows one of its operands.
pub data Link {
  operand: NodeId,
  // This is none if no template gives it.
  partial: TermId?,
  // Where the node stays defined and continuous as this operand moves.
  continuous: TermId = everywhere,
  // Parts of a template that have to be continuous for that as well.
  watched: List<NodeId> = [],
  // Where it has no corner, given that it's continuous.
  smooth: TermId = everywhere,
}

pub fn Shape.operands(self) -> List<NodeId> {
  match self {
    :constant | :variable => []
    :chain(links) | :call(_, links) => links.map(link => link.operand)
    :plateau(operands, _) => operands
    :extreme(first, second, _) => [first, second]
    :branch(test, _, taken, otherwise) => [some(test), taken, otherwise].filter_map(node => node)
  }
}

pub fn sum(edit b: Builder, u: Operand, v: Operand) -> Node {
  Node {
    value: b.add(u.value, v.value),
    defined: b.both(u.defined, v.defined),
    shape: :chain([Link { operand: u.node, partial: one }, Link { operand: v.node, partial: one }]),
  }
}

pub fn product(edit b: Builder, u: Operand, v: Operand) -> Node {
  Node {
    value: b.multiply(u.value, v.value),
    defined: b.both(u.defined, v.defined),
    shape: :chain([
      Link { operand: u.node, partial: v.value },
      Link { operand: v.node, partial: u.value },
    ]),
  }
}

pub fn negative(edit b: Builder, u: Operand) -> Node {
  Node {
    value: b.negate(u.value),
    defined: u.defined,
    shape: :chain([Link { operand: u.node, partial: b.whole(-1) }]),
  }
}

pub fn reciprocal(edit b: Builder, u: Operand) -> Node {
  partial = b.divide(b.whole(-1), b.multiply(u.value, u.value))
  Node {
    value: b.divide(one, u.value),
    defined: b.both(u.defined, b.compare(u.value, :unequal, zero)),
    shape: :chain([Link { operand: u.node, partial }]),
  }
}

// A negative base needs a whole exponent, and 0 needs one that isn't negative. 0^0 is 1.
pub fn power(edit b: Builder, base: Operand, exponent: Operand) -> Node {
  u = base.value
  n = exponent.value
  value = b.power(u, n)
  is_whole = b.compare(b.apply(:floor, n), :equal, n)
  is_nonzero = b.compare(u, :unequal, zero)
  domain = b.both(
    b.either(b.compare(u, :at_least, zero), is_whole),
    b.either(is_nonzero, b.compare(n, :at_least, zero)),
  )

  is_raised = b.compare(n, :greater, zero)
  var by_base = Link { operand: base.node, partial: b.multiply(n, b.power(u, b.subtract(n, one))) }
  if n != zero and b.is_never_negative(u) {
    // The base can't leave the domain, so a fractional power has no more than a corner at 0.
    by_base.continuous = b.either(is_nonzero, is_raised)
    by_base.smooth = b.either(is_nonzero, is_whole)
  } else if n != zero {
    by_base.continuous = b.either(is_nonzero, b.both(is_whole, is_raised))
  }

  by_exponent = Link {
    operand: exponent.node,
    partial: b.multiply(value, b.apply(:ln, u)),
    continuous: b.compare(u, :greater, zero),
  }

  Node {
    value,
    defined: b.all([base.defined, exponent.defined, domain]),
    shape: :chain([by_base, by_exponent]),
  }
}

pub fn builtin(edit b: Builder, function: Builtin, operand: Operand) -> Node {
  u = operand.value
  value = b.apply(function, u)
  domain = match function {
    :sqrt => b.compare(u, :at_least, zero)
    :ln => b.compare(u, :greater, zero)
    :tan => b.compare(b.apply(:cos, u), :unequal, zero)
    :abs | :sign | :floor | :exp | :sin | :cos | :atan | :tanh => everywhere
  }

  is_nonzero = b.compare(u, :unequal, zero)
  link = Link { operand: operand.node, partial: builtin_slope(edit b, function, u, value) }
  shape: Shape = match function {
    :abs if b.is_never_negative(u) => :chain([Link { ..link, partial: one }])
    :abs => :chain([Link { ..link, smooth: is_nonzero }])
    :sqrt if b.is_never_negative(u) => :chain([Link { ..link, smooth: is_nonzero }])
    :sqrt => :chain([Link { ..link, continuous: is_nonzero }])
    :sign => :plateau([operand.node], is_nonzero)
    :floor => :plateau([operand.node], b.compare(value, :unequal, u))
    :exp | :ln | :sin | :cos | :tan | :atan | :tanh => :chain([link])
  }

  Node { value, defined: b.both(operand.defined, domain), shape }
}

// Returns the slope of a function at u, where it has this value.
fn builtin_slope(edit b: Builder, function: Builtin, u: TermId, value: TermId) -> TermId {
  match function {
    :abs => b.apply(:sign, u)
    :sign | :floor => zero
    :sqrt => b.divide(one, b.add(value, value))
    :exp => value
    :ln => b.divide(one, u)
    :sin => b.apply(:cos, u)
    :cos => b.negate(b.apply(:sin, u))
    :tan => b.add(one, b.multiply(value, value))
    :atan => b.divide(one, b.add(one, b.multiply(u, u)))
    :tanh => b.subtract(one, b.multiply(value, value))
  }
}

// A template's formulas, with a call's arguments in place of its parameters.
pub data Instance { domain: Operand, smooth: Operand, partials: List<Operand?> }

// A function is differentiable where its partial derivatives are continuous. So a template such as
// `if u > 0 then 1 else 0` rules out its own corner, and the edge of the domain is ruled out too.
pub fn call(edit b: Builder, function: Str, arguments: [Operand], instance: Instance) -> Node {
  domain = instance.domain
  is_smooth = b.both(instance.smooth.defined, instance.smooth.value)
  var links = List<Link>()
  for position, argument in arguments {
    var link = Link { operand: argument.node, partial: none, continuous: is_smooth }
    link.watched.push(domain.node)
    if instance.partials[position] is some(partial) {
      link.partial = partial.value
      link.continuous = b.both(is_smooth, partial.defined)
      link.watched.push(partial.node)
    }

    links.push(link)
  }

  Node {
    value: b.call(function, arguments.map(argument => argument.value)),
    defined: b.all(arguments.map(argument => argument.defined) + [domain.defined, domain.value]),
    shape: :call(function, links),
  }
}

pub fn smaller(edit b: Builder, u: Operand, v: Operand) -> Node { extreme(edit b, :min, u, v) }
pub fn larger(edit b: Builder, u: Operand, v: Operand) -> Node { extreme(edit b, :max, u, v) }

fn extreme(edit b: Builder, operator: Operator, u: Operand, v: Operand) -> Node {
  is_apart = if u.value == v.value { everywhere } else { b.compare(u.value, :unequal, v.value) }
  picks_first = b.picks_first(operator, u.value, v.value)
  picks_second = b.both(is_apart, b.opposite(picks_first))
  Node {
    value: b.extreme(operator, u.value, v.value),
    defined: b.both(u.defined, v.defined),
    shape: :extreme(u.node, v.node, Contest { picks_first, picks_second, is_apart }),
  }
}

pub fn choice(edit b: Builder, test: Operand, u: Operand, v: Operand) -> Node {
  Node {
    value: b.choose(test.value, u.value, v.value),
    defined: b.both(test.defined, b.choose_test(test.value, u.defined, v.defined)),
    shape: :branch(test.node, test.value, u.node, v.node),
  }
}

pub fn comparison(edit b: Builder, u: Operand, relation: Relation, v: Operand) -> Node {
  Node {
    value: b.compare(u.value, relation, v.value),
    defined: b.both(u.defined, v.defined),
    shape: :plateau([u.node, v.node], b.compare(u.value, :unequal, v.value)),
  }
}

pub fn opposite(edit b: Builder, test: Operand) -> Node {
  Node {
    value: b.opposite(test.value),
    defined: test.defined,
    shape: :plateau([test.node], everywhere),
  }
}

pub fn both(edit b: Builder, first: Operand, second: Operand) -> Node {
  Node {
    value: b.both(first.value, second.value),
    defined: b.both(first.defined, b.choose_test(first.value, second.defined, everywhere)),
    shape: :branch(first.node, first.value, second.node, none),
  }
}

pub fn either(edit b: Builder, first: Operand, second: Operand) -> Node {
  Node {
    value: b.either(first.value, second.value),
    defined: b.both(first.defined, b.choose_test(first.value, everywhere, second.defined)),
    shape: :branch(first.node, first.value, none, second.node),
  }
}
