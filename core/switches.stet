// Finds the factors that can switch a product off, and the tests that they're 0. Nothing here
// depends on which variable is moving.

import ./builder { Builder, everywhere, nowhere }
import ./graph { TermId }
import ./rules { Link, Node, NodeId, Shape }
import ./walks { parts_of }

// Where `factor` is still and `is_zero` holds, a product doesn't depend on its other side, `rest`.
pub data Switch {
  factor: NodeId,
  is_zero: TermId,
  rest: NodeId,
  // For a second slope, where the factor is still for the other variable, as it has to be too.
  partner_still: TermId = everywhere,
}

// Returns the test that the product is switched off, given the test that the factor is still.
pub fn Switch.where_off(self, edit b: Builder, still: TermId) -> TermId {
  b.both(b.both(still, @partner_still), @is_zero)
}

pub type Switches {
  polynomials: List<Bool> = [],
  by_product: Map<NodeId, List<Switch>> = Map(),
  // The bases of the divisors and the negative powers.
  divisors: Set<TermId> = Set(),
}

// `has_variable` says of each node whether it's made from any variable.
pub fn Switches.new(edit b: Builder, nodes: [Node], has_variable: [Bool]) -> Switches {
  var found = Switches {}, others = List<NodeId>()
  for position, node in nodes {
    is_polynomial = not has_variable[position] or found.keeps_polynomial(b, node)
    found.polynomials.push(is_polynomial)
    if not is_polynomial { others.push(NodeId(position)) }
    if divisor_of(b, node.shape) is some(divisor) { found.divisors.add(b.base_of(divisor)) }
  }

  // A polynomial's slopes hold everywhere already, so only what's made from one needs its switches.
  for id in parts_of(nodes, others).keys().sorted() {
    :chain([u, v], :product) = nodes[Int(id)].shape else continue
    sides = [(u, v), (v, u)].map(((side, rest)) => Switch {
      factor: side.operand,
      is_zero: found.zero_test(edit b, nodes[Int(side.operand)], side),
      rest: rest.operand,
    })

    switches = sides.filter(switch => switch.is_zero != nowhere)
    if not switches.is_empty() { found.by_product[id] = switches }
  }

  found
}

// Says whether the node is a polynomial in every name, and not just in those that get slopes.
pub fn Switches.is_polynomial(self, id: NodeId) -> Bool { @polynomials[Int(id)] }

pub fn Switches.of(self, id: NodeId) -> [Switch] { @by_product.get(id) else [] }

// Returns the test that the term is 0, which spares a power that may cancel.
pub fn Switches.is_zero(self, edit b: Builder, term: TermId) -> TermId {
  b.is_zero(term, is_divided: @divisors.has(b.base_of(term)))
}

fn divisor_of(b: Builder, shape: Shape) -> TermId? {
  match shape {
    :chain(_, :reciprocal(u)) => u
    :chain(_, :power(u, n)) if b.graph.terms[n] is :number(power) and power.sign() < 0 => u
    else => none
  }
}

fn Switches.keeps_polynomial(self, b: Builder, node: Node) -> Bool {
  :chain(links, curve) = node.shape else return node.shape is :variable(_)
  links.all(link => @is_polynomial(link.operand)) and match curve {
    :product => true
    // An `abs` is straight too, but only away from its corner.
    :straight => links.all(link => link.partial is some(partial) and b.is_leaf(partial))
    :power(_, n) => b.graph.terms[n] is :number(power) and power.is_whole() and power.sign() >= 0
    :reciprocal(_) | :builtin(_, _) => false
  }
}

// Only what the user wrote is compared with 0. A group of factors can underflow where the written
// product doesn't, and the reciprocal of a divisor can overflow.
fn Switches.zero_test(self, edit b: Builder, side: Node, link: Link) -> TermId {
  if side.shape is :chain(_, :reciprocal(_)) { return nowhere }
  if not link.is_group { return @is_zero(edit b, side.value) }

  var has_zero = nowhere
  for switch in @of(link.operand) { has_zero = b.either(has_zero, switch.is_zero) }
  has_zero
}
