// What each rule has to give at a point, for claims.

part of rules

// What one of the user's formulas comes to at a point.
pub spec type Outcome =
  | number(Ratio)
  | truth(Bool)
  | undefined
  // Its terms can't be worked out, as for a fractional power. Nothing is claimed of what uses it.
  | unknown

// A formula's value is only looked at where it's defined.
pub spec fn outcome(at: Values, value: Int, defined: Int) -> Outcome {
  is_defined = at.truth(defined) else return :unknown
  if not is_defined { return :undefined }
  if at.number(value) is some(x) { return :number(x) }
  if at.truth(value) is some(holds) { :truth(holds) } else { :unknown }
}

spec fn Operand.at(self, at: Values) -> Outcome { outcome(at, @value, @defined) }
spec fn Node.at(self, at: Values) -> Outcome { outcome(at, @value, @defined) }

pub spec fn Shape.operand_list(self) -> [NodeId] {
  match self {
    :constant | :variable(_) => []
    :chain(links, _) | :call(_, links, _) | :watcher(links) => links.map(link => link.operand)
    :plateau(operands, _) => operands
    :extreme(first, second, _) => [first, second]
    :branch(test, _, some(a), some(b)) => [test, a, b]
    :branch(test, _, some(a), none) | :branch(test, _, none, some(a)) => [test, a]
    :branch(test, _, none, none) => [test]
  }
}

// Says whether the link has this partial derivative, and no condition that fails.
spec fn Link.has_partial(self, at: Values, slope: Ratio) -> Bool {
  @partial is some(partial)
    and at.number(partial) == slope
    and at.truth(@continuous) == true
    and at.truth(@smooth) == true
    and @watched.size == 0
    and @watched_for_corners is none
}

spec fn Link.may_jump(self, at: Values) -> Bool { at.truth(@continuous) == false }

spec fn Link.has_corner(self, at: Values) -> Bool {
  at.truth(@continuous) == true and at.truth(@smooth) == false
}

spec fn Node.has_partial(self, at: Values, position: Int, slope: Ratio) -> Bool {
  @shape is :chain(links, _) and links.get(position) is some(link) and link.has_partial(at, slope)
}

spec fn is_never_negative(graph: Graph, u: Operand) -> Bool {
  every at: Values {
    if at.fit(graph) and at.number(u.value) is some(x) { x.top >= 0 }
  }
}

// An undefined operand leaves the node undefined, even if it cancels.
spec fn needs_both(at: Values, node: Node, u: Operand, v: Operand) -> Bool {
  is_missing = u.at(at) is :undefined or (u.at(at) is :number(_) and v.at(at) is :undefined)
  not is_missing or node.at(at) is :undefined
}

spec fn is_sum(at: Values, node: Node, u: Operand, v: Operand) -> Bool {
  (:number(x), :number(y)) = (u.at(at), v.at(at)) else return needs_both(at, node, u, v)
  unit = Ratio.whole(1)
  node.at(at) == :number(x.plus(y))
    and node.has_partial(at, 0, unit)
    and node.has_partial(at, 1, unit)
}

spec fn is_product(at: Values, node: Node, u: Operand, v: Operand) -> Bool {
  (:number(x), :number(y)) = (u.at(at), v.at(at)) else return needs_both(at, node, u, v)
  node.at(at) == :number(x.times(y)) and node.has_partial(at, 0, y) and node.has_partial(at, 1, x)
}

spec fn is_negative(at: Values, node: Node, u: Operand) -> Bool {
  :number(x) = u.at(at) else return needs_both(at, node, u, u)
  node.at(at) == :number(x.negated()) and node.has_partial(at, 0, Ratio.whole(-1))
}

spec fn is_reciprocal(at: Values, node: Node, u: Operand) -> Bool {
  :number(x) = u.at(at) else return needs_both(at, node, u, u)
  if x.top == 0 { return node.at(at) is :undefined }
  node.at(at) == :number(x.inverse()) and node.has_partial(at, 0, x.times(x).inverse().negated())
}

spec fn is_outside_power(x: Ratio, n: Ratio) -> Bool {
  (x.top < 0 and n.bottom != 1) or (x.top == 0 and n.top < 0)
}

spec fn is_power(at: Values, node: Node, base: Operand, exponent: Operand) -> Bool {
  (:number(x), :number(n)) =
    (base.at(at), exponent.at(at)) else return needs_both(at, node, base, exponent)
  at.truth(node.defined) == not is_outside_power(x, n)
    and (is_outside_power(x, n) or n.bottom != 1 or at.number(node.value) == x.power(n.top))
}

spec fn has_power_slopes(
  at: Values,
  graph: Graph,
  node: Node,
  base: Operand,
  exponent: Operand,
) -> Bool {
  (:number(x), :number(n)) = (base.at(at), exponent.at(at)) else return true
  node.shape is :chain(links, _)
    and links.size == 2
    and links[0].follows_base(at, graph, base, x, n, is_constant: exponent.value == zero)
    and links[1].follows_exponent(at, x, at.number(node.value))
}

// Of a fractional power, this only says what happens at 0.
spec fn Link.follows_base(
  self,
  at: Values,
  graph: Graph,
  base: Operand,
  x: Ratio,
  n: Ratio,
  is_constant: Bool,
) -> Bool {
  if n.bottom == 1 and (x.top != 0 or n.top > 0 or is_constant) {
    return @has_partial(at, n.times(x.power(n.top - 1)))
  }

  x.top != 0 or @may_jump(at) or (n.top > 0 and is_never_negative(graph, base) and @has_corner(at))
}

spec fn Link.follows_exponent(self, at: Values, x: Ratio, value: Ratio?) -> Bool {
  if x.top <= 0 { return @may_jump(at) }
  (some(y), some(logarithm)) = (value, at.applied(:ln, x)) else return true
  @has_partial(at, y.times(logarithm))
}

spec fn PowerEdges.describe(self, at: Values, x: Ratio, n: Ratio) -> Bool {
  at.truth(@is_whole) == (n.bottom == 1) and at.truth(@is_nonzero) == (x.top != 0)
}

// Says whether the node is a sign, a floor or a comparison, and whether it's away from its steps.
spec fn Node.is_level(self, at: Values) -> Bool? {
  if @shape is :plateau(_, is_level) { at.truth(is_level) } else { none }
}

spec fn is_builtin(at: Values, node: Node, function: Builtin, u: Operand) -> Bool {
  :number(x) = u.at(at) else return needs_both(at, node, u, u)
  if function is :tan and at.applied(:cos, x) is none { return true }
  is_inside = match function {
    :sqrt => x.top >= 0
    :ln => x.top > 0
    :tan => at.applied(:cos, x) != Ratio.whole(0)
    else => true
  }

  at.truth(node.defined) == is_inside and at.agree(node.value, :unary(function, u.value))
}

spec fn has_builtin_slope(
  at: Values,
  graph: Graph,
  node: Node,
  function: Builtin,
  u: Operand,
) -> Bool {
  :number(x) = u.at(at) else return true
  y = at.applied(function, x) else return true
  if function is :sign { return node.is_level(at) == (x.top != 0) }
  if function is :floor { return node.is_level(at) == (x.bottom != 1) }

  :chain(links, _) = node.shape else return false
  link = links.first() else return false
  stays_up = is_never_negative(graph, u)
  match function {
    :abs if x.top == 0 => link.has_corner(at) or (stays_up and link.has_partial(at, Ratio.whole(1)))
    :sqrt if x.top == 0 => link.may_jump(at) or (stays_up and link.has_corner(at))
    else => if textbook_slope(at, function, x, y) is some(slope) {
      link.has_partial(at, slope)
    } else {
      true
    }
  }
}

// The slope of a function at x, where its value is y.
spec fn textbook_slope(at: Values, function: Builtin, x: Ratio, y: Ratio) -> Ratio? {
  unit = Ratio.whole(1)
  match function {
    :abs => Ratio.whole(x.sign())
    :sign | :floor => Ratio.whole(0)
    :sqrt => if y.top != 0 { y.plus(y).inverse() } else { none }
    :exp => y
    :ln => if x.top != 0 { x.inverse() } else { none }
    :sin => at.applied(:cos, x)
    :cos => (try at.applied(:sin, x)).negated()
    :tan => unit.plus(y.times(y))
    :atan => unit.plus(x.times(x)).inverse()
    :tanh => unit.minus(y.times(y))
  }
}

spec fn always_tie(graph: Graph, u: Operand, v: Operand) -> Bool {
  every at: Values {
    if at.fit(graph) and at.number(u.value) is some(x) and at.number(v.value) is some(y) { x == y }
  }
}

spec fn is_extreme(
  at: Values,
  graph: Graph,
  node: Node,
  operator: Operator,
  u: Operand,
  v: Operand,
) -> Bool {
  (:number(x), :number(y)) = (u.at(at), v.at(at)) else return needs_both(at, node, u, v)
  lead = if operator is :min { y.order(x) } else { x.order(y) }
  if node.at(at) != :number(if lead > 0 { x } else { y }) { return false }

  // Terms that tie everywhere need no corner, and their slope is counted once.
  if u.value == v.value or (node.shape is :chain(_, _) and always_tie(graph, u, v)) {
    return node.has_partial(at, 0, Ratio.whole(0)) and node.has_partial(at, 1, Ratio.whole(1))
  }

  node.shape is :extreme(_, _, contest)
    and at.truth(contest.picks_first) == (lead > 0)
    and at.truth(contest.picks_second) == (lead < 0)
    and at.truth(contest.is_apart) == (lead != 0)
}

// The side that isn't chosen can be undefined, or even unknown.
spec fn is_choice(at: Values, node: Node, test: Operand, u: Operand, v: Operand) -> Bool {
  :truth(holds) = test.at(at) else return test.at(at) is not :undefined or node.at(at) is :undefined
  chosen = if holds { u.at(at) } else { v.at(at) }
  node.shape is :branch(_, when, _, _)
    and when == test.value
    and (chosen is :unknown | :truth(_) or node.at(at) == chosen)
}

// Says whether the test is defined, and has this answer.
spec fn Node.answers(self, at: Values, holds: Bool) -> Bool {
  at.truth(@defined) == true and at.truth(@value) == holds
}

spec fn is_comparison(at: Values, node: Node, u: Operand, relation: Relation, v: Operand) -> Bool {
  (:number(x), :number(y)) = (u.at(at), v.at(at)) else return needs_both(at, node, u, v)
  node.answers(at, relation.is_between(x.order(y), 0)) and node.is_level(at) == (x != y)
}

spec fn is_opposite(at: Values, node: Node, test: Operand) -> Bool {
  :truth(holds) = test.at(at) else return needs_both(at, node, test, test)
  node.answers(at, not holds) and node.is_level(at) == true
}

// The second test is only asked if the first one doesn't settle the answer.
spec fn is_joined(
  at: Values,
  node: Node,
  first: Operand,
  second: Operand,
  settled_by: Bool,
) -> Bool {
  :truth(holds) = first.at(at) else return needs_both(at, node, first, first)
  :branch(_, when, taken, otherwise) = node.shape else return false
  if when != first.value { return false }
  follows = if holds { taken } else { otherwise }
  if holds == settled_by { return node.answers(at, holds) and follows is none }
  follows == second.node and match second.at(at) {
    :truth(answer) => node.answers(at, answer)
    :undefined => node.at(at) is :undefined
    else => true
  }
}
