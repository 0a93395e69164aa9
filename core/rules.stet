// The rule for each operation: its value, where it's defined, and how it follows its operands.
// Nothing here depends on which variable is moving.
//
// A value rounds as it's written, apart from those of `sum` and `product`, which join a formula's
// parts in pairs for the sake of its slopes.

part rule_specs

import ./builder { Builder, everywhere, one, zero }
import ./graph { Builtin, Graph, Operator, TermId }
import ./meaning { Values, extends }
import ./ratio { Ratio }
import ./relation { Relation }

// A node's position in the list of all the operations in a model.
pub type NodeId = distinct Int

// What's known of one of the user's formulas. `value` means something only where `defined` holds.
pub data Operand {
  node: NodeId,
  value: TermId,
  defined: TermId,
  // Says that it's some parts of a longer list, which the user didn't write as one.
  is_group: Bool = false,
}

pub data Node { value: TermId, defined: TermId, shape: Shape }

// The terms in a shape are only used where the node is defined.
pub type Shape =
  | constant
  | variable(Text)
  // The chain rule applies.
  | chain(List<Link>, Curve)
  // It applies to a call of one of the user's functions too, which has a link for each argument.
  // `smooth` is its template's test of that name.
  | call(function: Text, links: List<Link>, smooth: NodeId)
  // A node that's only there to be continuous where some calls in a ring are. See rings.stet.
  | watcher(List<Link>)
  // The value stays the same nearby, wherever the operands are continuous and `is_level` holds.
  | plateau(operands: List<NodeId>, is_level: TermId)
  // A min or a max, which is continuous even where it changes sides.
  | extreme(first: NodeId, second: NodeId, contest: Contest)
  // A choice by a test whose value is `holds`. A side that's none is a constant.
  | branch(test: NodeId, holds: TermId, taken: NodeId?, otherwise: NodeId?)

// How an operation's partial derivatives vary. The terms for that are only built if second slopes
// are asked for.
pub type Curve =
  // Away from its edges, they're constant.
  | straight
  | product
  | reciprocal(TermId)
  | power(base: TermId, exponent: TermId)
  | builtin(Builtin, TermId)

// The tests that one side of a min or a max is chosen outright, and that either of them is.
pub data Contest { picks_first: TermId, picks_second: TermId, is_apart: TermId }

// How a node follows one of its operands.
pub data Link {
  operand: NodeId,
  // This is none if no template gives it.
  partial: TermId?,
  // Where the node stays defined and continuous as this operand moves.
  continuous: TermId = everywhere,
  // Parts of a template that have to be continuous for that as well.
  watched: List<NodeId> = [],
  // Where it has no corner, given that it's continuous.
  smooth: TermId = everywhere,
  // A part of a template that has to be continuous for there to be no corner.
  watched_for_corners: NodeId? = none,
  mute: Mute? = none,
  // Says that the operand is several of a product's factors.
  is_group: Bool = false,
}

// Returns the parts of a template that are looked at as the link's operand moves.
pub fn Link.watched_parts(self) -> List<NodeId> {
  if @watched_for_corners is some(part) { @watched + [part] } else { @watched }
}

// Where `when` holds and the operand `other` is still, the node doesn't depend on a link's operand.
pub data Mute { other: NodeId, when: TermId }

pub fn Shape.operands(self) -> List<NodeId> {
  claim result == @operand_list()

  match self {
    :constant | :variable(_) => []
    :chain(links, _) | :call(_, links, _) | :watcher(links) => links.map(link => link.operand)
    :plateau(operands, _) => operands
    :extreme(first, second, _) => [first, second]
    :branch(test, _, taken, otherwise) => [some(test), taken, otherwise].filter_map(node => node)
  }
}

// Returns the operands, and the parts of templates that are looked at for those that move.
pub fn Shape.parts(self, moves: fn(NodeId) -> Bool) -> List<NodeId> {
  var parts = @operands()
  if self is :call(_, links, _) | :watcher(links) {
    for link in links {
      if moves(link.operand) { parts.append(link.watched_parts()) }
    }
  }

  parts
}

// Returns the operands whose slopes go into the node's. The rest are only tested or rounded.
pub fn Shape.followed(self) -> List<NodeId> {
  match self {
    :plateau(_, _) => []
    :branch(_, _, taken, otherwise) => [taken, otherwise].filter_map(node => node)
    else => @operands()
  }
}

// This is `followed().any(…)` without making the list, for what runs for each node and variable.
pub fn Shape.follows_any(self, is_wanted: fn(NodeId) -> Bool) -> Bool {
  match self {
    :chain(links, _) | :call(_, links, _) | :watcher(links) =>
      links.any(link => is_wanted(link.operand))
    :branch(_, _, taken, otherwise) =>
      [taken, otherwise].any(side => is_wanted(side else return false))
    else => @followed().any(is_wanted)
  }
}

pub fn sum(edit b: Builder, u: Operand, v: Operand) -> Node {
  claim result.shape.operand_list() == [u.node, v.node]
  claim every at: Values {
    if at.fit(b.graph) { is_sum(at, result, u, v) }
  }

  Node {
    value: b.add(u.value, v.value),
    defined: b.both(u.defined, v.defined),
    shape: :chain(
      [Link { operand: u.node, partial: one }, Link { operand: v.node, partial: one }],
      :straight,
    ),
  }
}

pub fn product(edit b: Builder, u: Operand, v: Operand) -> Node {
  claim result.shape.operand_list() == [u.node, v.node]
  claim every at: Values {
    if at.fit(b.graph) { is_product(at, result, u, v) }
  }

  Node {
    value: b.multiply(u.value, v.value),
    defined: b.both(u.defined, v.defined),
    shape: :chain(
      [
        Link { operand: u.node, partial: v.value, is_group: u.is_group },
        Link { operand: v.node, partial: u.value, is_group: v.is_group },
      ],
      :product,
    ),
  }
}

pub fn negative(edit b: Builder, u: Operand) -> Node {
  claim result.shape.operand_list() == [u.node]
  claim every at: Values {
    if at.fit(b.graph) { is_negative(at, result, u) }
  }

  Node {
    value: b.written(:multiply, b.whole(-1), u.value),
    defined: u.defined,
    shape: :chain([Link { operand: u.node, partial: b.whole(-1) }], :straight),
  }
}

pub fn reciprocal(edit b: Builder, u: Operand) -> Node {
  claim result.shape.operand_list() == [u.node]
  claim every at: Values {
    if at.fit(b.graph) { is_reciprocal(at, result, u) }
  }

  partial = b.divide(b.whole(-1), b.multiply(u.value, u.value))
  Node {
    value: b.written(:divide, one, u.value),
    defined: b.both(u.defined, b.compare(u.value, :unequal, zero)),
    shape: :chain([Link { operand: u.node, partial }], :reciprocal(u.value)),
  }
}

// A negative base needs a whole exponent, and 0 needs one that isn't negative. 0^0 is 1.
pub fn power(edit b: Builder, base: Operand, exponent: Operand) -> Node {
  claim result.shape.operand_list() == [base.node, exponent.node]
  claim every at: Values {
    if at.fit(b.graph) { is_power(at, result, base, exponent) }
  }

  claim every at: Values {
    if at.fit(b.graph) { has_power_slopes(at, b.graph, result, base, exponent) }
  }

  u = base.value
  n = exponent.value
  value = b.written(:power, u, n)
  edges = power_edges(edit b, u, n)
  domain = power_domain(edit b, u, n, edges)
  var by_base = base_link(edit b, base, n, edges)
  var by_exponent = exponent_link(edit b, exponent.node, u, value)

  // u^0 is 1 for every u, and 0^n is 0 for every positive n.
  by_base.mute = Mute { other: exponent.node, when: b.compare(n, :equal, zero) }
  by_exponent.mute = Mute {
    other: base.node,
    when: b.both(b.compare(u, :equal, zero), b.compare(n, :greater, zero)),
  }

  Node {
    value,
    defined: b.both(b.both(base.defined, exponent.defined), domain),
    shape: :chain([by_base, by_exponent], :power(u, n)),
  }
}

// The tests that a power's exponent is whole, and that its base isn't 0.
data PowerEdges { is_whole: TermId, is_nonzero: TermId }

fn power_edges(edit b: Builder, u: TermId, n: TermId) -> PowerEdges {
  claim extends(b.graph, (old b).graph)
  claim every at: Values {
    if at.fit(b.graph) and at.number(u) is some(x) and at.number(n) is some(y) {
      result.describe(at, x, y)
    }
  }

  PowerEdges {
    is_whole: b.compare(b.apply(:floor, n), :equal, n),
    is_nonzero: b.compare(u, :unequal, zero),
  }
}

fn power_domain(edit b: Builder, u: TermId, n: TermId, edges: PowerEdges) -> TermId {
  claim extends(b.graph, (old b).graph)
  claim every at: Values {
    if at.fit(b.graph)
        and at.number(u) is some(x)
        and at.number(n) is some(y)
        and edges.describe(at, x, y) {
      at.truth(result) == not is_outside_power(x, y)
    }
  }

  b.both(
    b.either(b.compare(u, :at_least, zero), edges.is_whole),
    b.either(edges.is_nonzero, b.compare(n, :at_least, zero)),
  )
}

fn base_link(edit b: Builder, base: Operand, n: TermId, edges: PowerEdges) -> Link {
  claim extends(b.graph, (old b).graph) and result.operand == base.node
  claim every at: Values {
    if at.fit(b.graph)
        and at.number(base.value) is some(x)
        and at.number(n) is some(y)
        and edges.describe(at, x, y) {
      result.follows_base(at, b.graph, base, x, y, is_constant: n == zero)
    }
  }

  link = Link { operand: base.node, partial: power_slope(edit b, base.value, n) }
  if n == zero { return link }

  is_raised = b.compare(n, :greater, zero)
  if not b.is_never_negative(base.value) {
    return Link {
      ..link,
      continuous: b.either(edges.is_nonzero, b.both(edges.is_whole, is_raised)),
    }
  }

  // The base can't leave the domain, so a fractional power has no more than a corner at 0.
  Link {
    ..link,
    continuous: b.either(edges.is_nonzero, is_raised),
    smooth: b.either(edges.is_nonzero, edges.is_whole),
  }
}

fn power_slope(edit b: Builder, u: TermId, n: TermId) -> TermId {
  claim extends(b.graph, (old b).graph)
  claim every at: Values {
    if at.fit(b.graph) and at.number(u) is some(x) and at.number(n) is some(y) and y.bottom == 1 {
      if x.top != 0 or y.top > 0 or n == zero { at.number(result) == y.times(x.power(y.top - 1)) }
    }
  }

  b.multiply(n, b.power(u, b.subtract(n, one)))
}

fn exponent_link(edit b: Builder, exponent: NodeId, u: TermId, value: TermId) -> Link {
  claim extends(b.graph, (old b).graph) and result.operand == exponent
  claim every at: Values {
    if at.fit(b.graph) and at.number(u) is some(x) {
      result.follows_exponent(at, x, at.number(value))
    }
  }

  Link {
    operand: exponent,
    partial: b.multiply(value, b.apply(:ln, u)),
    continuous: b.compare(u, :greater, zero),
  }
}

pub fn builtin(edit b: Builder, function: Builtin, operand: Operand) -> Node {
  claim result.shape.operand_list() == [operand.node]
  claim every at: Values {
    if at.fit(b.graph) { is_builtin(at, result, function, operand) }
  }

  claim every at: Values {
    if at.fit(b.graph) { has_builtin_slope(at, b.graph, result, function, operand) }
  } by {
    cases function
  }

  u = operand.value
  value = b.written_call(function, u)
  domain = match function {
    :sqrt => b.compare(u, :at_least, zero)
    :ln => b.compare(u, :greater, zero)
    :tan => b.compare(b.apply(:cos, u), :unequal, zero)
    :abs | :sign | :floor | :exp | :sin | :cos | :atan | :tanh => everywhere
  }

  is_nonzero = b.compare(u, :unequal, zero)
  link = Link { operand: operand.node, partial: builtin_slope(edit b, function, u, value) }
  curve = Curve.builtin(function, u)
  shape: Shape = match function {
    :abs if b.is_never_negative(u) => {
      :chain(
        [Link { ..link, partial: b.choose(b.compare(u, :less, zero), b.whole(-1), one) }],
        :straight,
      )
    }
    :abs => :chain([Link { ..link, smooth: is_nonzero }], :straight)
    :sqrt if b.is_never_negative(u) => :chain([Link { ..link, smooth: is_nonzero }], curve)
    :sqrt => :chain([Link { ..link, continuous: is_nonzero }], curve)
    :sign => :plateau([operand.node], is_nonzero)
    :floor => :plateau([operand.node], b.compare(value, :unequal, u))
    :exp | :ln | :sin | :cos | :tan | :atan | :tanh => :chain([link], curve)
  }

  Node { value, defined: b.both(operand.defined, domain), shape }
}

// Returns the slope of a function at u, where it has this value.
fn builtin_slope(edit b: Builder, function: Builtin, u: TermId, value: TermId) -> TermId {
  claim every at: Values {
    if at.fit(b.graph)
        and at.number(u) is some(x)
        and at.number(value) is some(y)
        and textbook_slope(at, function, x, y) is some(slope) {
      at.number(result) == slope
    }
  }

  claim extends(b.graph, (old b).graph)

  match function {
    :abs => b.apply(:sign, u)
    :sign | :floor => zero
    :sqrt => b.divide(one, b.add(value, value))
    :exp => value
    :ln => b.divide(one, u)
    :sin => b.apply(:cos, u)
    :cos => b.negate(b.apply(:sin, u))
    :tan => b.add(one, b.multiply(value, value))
    :atan => b.divide(one, b.add(one, b.multiply(u, u)))
    :tanh => b.subtract(one, b.multiply(value, value))
  }
}

// A template's formulas, with a call's arguments in place of its parameters.
pub data Instance {
  domain: Operand,
  smooth: Operand,
  partials: List<Operand?>,
  continuous: Bool = false,
  // A node that's continuous away from the edges of the rest of the template's ring.
  ring: NodeId? = none,
}

// A function is differentiable where its partial derivatives are continuous. So a template such as
// `if u > 0 then 1 else 0` rules out its own corner, and the edge of the domain is ruled out too.
pub fn call(edit b: Builder, function: Str, arguments: [Operand], instance: Instance) -> Node {
  claim result.shape is :call(_, _, _)
  claim result.shape.operand_list() == arguments.map(argument => argument.node)

  domain = instance.domain
  is_smooth = b.both(instance.smooth.defined, instance.smooth.value)
  var links = List<Link>()
  for position, argument in arguments {
    partial = instance.partials[position]
    is_off_edge = b.both(is_smooth, partial?.defined else everywhere)
    var link = Link { operand: argument.node, partial: partial?.value, watched: [domain.node] }
    if instance.continuous {
      link.smooth = is_off_edge
      link.watched_for_corners = partial?.node
    } else {
      link.continuous = is_off_edge
      if partial is some(formula) { link.watched.push(formula.node) }
      if instance.ring is some(ring) { link.watched.push(ring) }
    }

    links.push(link)
  }

  Node {
    value: b.call(function, arguments.map(argument => argument.value)),
    defined: b.all(arguments.map(argument => argument.defined) + [domain.defined, domain.value]),
    shape: :call(function, links, instance.smooth.node),
  }
}

pub fn smaller(edit b: Builder, u: Operand, v: Operand) -> Node {
  claim result.shape.operand_list() == [u.node, v.node]
  claim every at: Values {
    if at.fit(b.graph) { is_extreme(at, b.graph, result, :min, u, v) }
  }

  extreme(edit b, :min, u, v)
}

pub fn larger(edit b: Builder, u: Operand, v: Operand) -> Node {
  claim result.shape.operand_list() == [u.node, v.node]
  claim every at: Values {
    if at.fit(b.graph) { is_extreme(at, b.graph, result, :max, u, v) }
  }

  extreme(edit b, :max, u, v)
}

fn extreme(edit b: Builder, operator: Operator, u: Operand, v: Operand) -> Node {
  require operator is :min | :max
  claim result.shape.operand_list() == [u.node, v.node]
  claim every at: Values {
    if at.fit(b.graph) { is_extreme(at, b.graph, result, operator, u, v) }
  }

  picks_first = b.picks_first(operator, u.value, v.value)
  shape: Shape = if b.are_equal(u.value, v.value) {
    // Equal terms tie everywhere, so there's no corner, and only rounding can pick the first. But
    // neither wins outright, so the whole is only still where both are.
    :chain(
      [
        Link { operand: u.node, partial: b.choose(picks_first, one, zero) },
        Link { operand: v.node, partial: b.choose(picks_first, zero, one) },
      ],
      :straight,
    )
  } else {
    is_apart = b.compare(u.value, :unequal, v.value)
    picks_second = b.both(is_apart, b.opposite(picks_first))
    :extreme(u.node, v.node, Contest { picks_first, picks_second, is_apart })
  }

  Node {
    value: b.written(operator, u.value, v.value),
    defined: b.both(u.defined, v.defined),
    shape,
  }
}

pub fn choice(edit b: Builder, test: Operand, u: Operand, v: Operand) -> Node {
  claim result.shape.operand_list() == [test.node, u.node, v.node]
  claim every at: Values {
    if at.fit(b.graph) { is_choice(at, result, test, u, v) }
  }

  Node {
    value: b.choose(test.value, u.value, v.value),
    defined: b.both(test.defined, b.choose_test(test.value, u.defined, v.defined)),
    shape: :branch(test.node, test.value, u.node, v.node),
  }
}

pub fn comparison(edit b: Builder, u: Operand, relation: Relation, v: Operand) -> Node {
  claim result.shape.operand_list() == [u.node, v.node]
  claim every at: Values {
    if at.fit(b.graph) { is_comparison(at, result, u, relation, v) }
  }

  Node {
    value: b.compare(u.value, relation, v.value),
    defined: b.both(u.defined, v.defined),
    shape: :plateau([u.node, v.node], b.compare(u.value, :unequal, v.value)),
  }
}

pub fn opposite(edit b: Builder, test: Operand) -> Node {
  claim result.shape.operand_list() == [test.node]
  claim every at: Values {
    if at.fit(b.graph) { is_opposite(at, result, test) }
  }

  Node {
    value: b.opposite(test.value),
    defined: test.defined,
    shape: :plateau([test.node], everywhere),
  }
}

pub fn both(edit b: Builder, first: Operand, second: Operand) -> Node {
  claim result.shape.operand_list() == [first.node, second.node]
  claim every at: Values {
    if at.fit(b.graph) { is_joined(at, result, first, second, settled_by: false) }
  }

  Node {
    value: b.both(first.value, second.value),
    defined: b.both(first.defined, b.choose_test(first.value, second.defined, everywhere)),
    shape: :branch(first.node, first.value, second.node, none),
  }
}

pub fn either(edit b: Builder, first: Operand, second: Operand) -> Node {
  claim result.shape.operand_list() == [first.node, second.node]
  claim every at: Values {
    if at.fit(b.graph) { is_joined(at, result, first, second, settled_by: true) }
  }

  Node {
    value: b.either(first.value, second.value),
    defined: b.both(first.defined, b.choose_test(first.value, everywhere, second.defined)),
    shape: :branch(first.node, first.value, none, second.node),
  }
}
