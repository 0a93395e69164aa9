// What happens to each node as two variables move, which may be the same one twice.
//
// A product that's switched off for each variable needn't be for both. At the origin, x*y is still
// for x and for y, yet its mixed slope is 1. So here a factor of 0 has to be still for both.

part pair_edges

import ./axis { Axis }
import ./builder { Builder, everywhere, nowhere, one, zero }
import ./curves { second_partial }
import ./graph { TermId }
import ./plan { Plan }
import ./reasons { Reasons, cannot_fail, excused }
import ./rules { Link, Node, NodeId }
import ./share { Share, no_share }
import ./slope_rules { Response, muted }
import ./switches { Switch, Switches }
import ./walks { reached }

// The slope formulas that are differentiated, by their call and the position of their argument.
pub type SlopeFormulas = Map<(NodeId, Size), NodeId>

// Only the nodes that mention both variables are worked out. Any other has the second slope 0.
pub type Pair {
  nodes: [Node],
  switches: read Switches,
  formulas: read SlopeFormulas,
  first: Axis,
  second: Axis,
  slopes: Map<NodeId, Share> = Map(),
  // A need that's met everywhere is left out.
  needs: Map<(NodeId, Level), TermId> = Map(),
}

// Works out these outputs, given what happens as each variable moves alone.
pub fn Pair.new(
  edit b: Builder,
  plan: Plan,
  formulas: SlopeFormulas,
  outputs: [NodeId],
  take first: Axis,
  take second: Axis,
  is_mixed: Bool,
) -> Pair {
  var pair = Pair { nodes: plan.nodes, switches: plan.switches, formulas, first, second }
  parts = pair.shared_parts(outputs, part => pair.looked_at(part))
  if is_mixed { pair.rework(edit b, plan, parts) }

  // A call's slope formulas can come after it, so they're finished before it needs them.
  for id in parts {
    pair.note_need(edit b, id, :continuous)
    pair.note_need(edit b, id, :has_slopes)
  }

  for id in pair.shared_parts(outputs, part => plan.nodes[Int(part)].shape.followed()) {
    pair.note_need(edit b, id, :has_second_slopes)
    pair.slopes[id] = pair.find_slope(edit b, id)
  }

  pair
}

// Returns, in order, the nodes that mention both variables and that the outputs lead to.
fn Pair.shared_parts(self, outputs: [NodeId], next: fn(NodeId) -> List<NodeId>) -> List<NodeId> {
  found =
    reached(outputs, id => next(id).filter(part => @first.reaches(part) and @second.reaches(part)))
  found.keys().sorted()
}

// Only these parts can differ from when each variable moves alone. In any other that mentions one
// of them, every factor is still for the other.
fn Pair.rework(edit self, edit b: Builder, plan: Plan, parts: [NodeId]) {
  start = parts.find_where(
    id => @first.motion.layers.has_switch(id) or @second.motion.layers.has_switch(id)
  ) else return
  for id in parts[start..] {
    @first.rework(edit b, plan, id, edit @second)
    @second.rework(edit b, plan, id, edit @first)
  }
}

// Returns the test that the node has unswitched stillness for at least one of the variables.
fn Pair.unswitched_for_either(edit self, edit b: Builder, id: NodeId) -> TermId {
  b.either(@first.unswitched_stillness(edit b, id), @second.unswitched_stillness(edit b, id))
}

fn Pair.still_for_both(edit self, edit b: Builder, id: NodeId) -> TermId {
  b.both(@first.stillness(edit b, id), @second.stillness(edit b, id))
}

fn Pair.where_off(edit self, edit b: Builder, switch: Switch) -> TermId {
  switch.where_off(edit b, @still_for_both(edit b, switch.factor))
}

// Returns the node's second slope, which means something only where its condition holds.
pub fn Pair.formula(self, edit b: Builder, id: NodeId?) -> TermId {
  @slope(id else return zero).formula(edit b)
}

fn Pair.slope(self, id: NodeId) -> Share { @slopes.get(id) else no_share }

fn Pair.find_slope(edit self, edit b: Builder, id: NodeId) -> Share {
  if @first.motion.layers.is_flat(id) or @second.motion.layers.is_flat(id) { return no_share }

  match @nodes[Int(id)].shape {
    :constant | :variable(_) | :plateau(_, _) | :watcher(_) => no_share
    :chain(links, _) | :call(_, links, _) => @chain_slope(edit b, id, links)
    // Where the first slopes hold at a tie, both sides are still.
    :extreme(first, second, contest) => @chosen(edit b, contest.picks_first, first, second)
    :branch(_, holds, taken, otherwise) => @chosen(edit b, holds, taken, otherwise)
  }
}

fn Pair.chosen(self, edit b: Builder, when: TermId, taken: NodeId?, otherwise: NodeId?) -> Share {
  Share { amount: b.choose(when, @formula(edit b, taken), @formula(edit b, otherwise)) }
}

// The slope in the first variable adds up each operand's slope times the partial derivative in it.
// Both of those change as the second variable moves.
fn Pair.chain_slope(edit self, edit b: Builder, id: NodeId, links: [Link]) -> Share {
  var total = no_share
  for position, link in links {
    if @first.motion.bare_slope(link.operand) is none { continue }

    total = total.plus(edit b, @change_in_partial(edit b, id, links, position))
    total = total.plus(edit b, @change_in_operand(edit b, id, link))
  }

  total
}

fn Pair.change_in_partial(
  edit self,
  edit b: Builder,
  id: NodeId,
  links: [Link],
  position: Size,
) -> Share {
  operand = links[position].operand
  node = @nodes[Int(id)]
  :chain(_, curve) = node.shape else {
    formula =
      @formulas.get((id, position)) else panic("a call has a formula for each moving argument")
    return @crossed(edit b, id, one, operand, formula)
  }

  var total = no_share
  for other, link in links {
    if @second.motion.bare_slope(link.operand) is none { continue }

    factor = second_partial(edit b, curve, node.value, position, other)
    total = total.plus(edit b, @crossed(edit b, id, factor, operand, link.operand))
  }

  total
}

fn Pair.change_in_operand(edit self, edit b: Builder, id: NodeId, link: Link) -> Share {
  inner = @slope(link.operand)
  if inner.amount == zero { return no_share }

  partial = muted(edit b, link, @first.stillness(edit b, link.mute?.other)).partial
    else panic("the first slope needed this partial")
  vanishes = @either_vanishes(edit b, id, link.operand, link.operand)
  if @nodes[Int(id)].shape is not :chain(_, :product) or @switches.is_polynomial(id) {
    return inner.times(edit b, partial, vanishes)
  }

  @change_in_factor(edit b, id, link.operand, partial, vanishes)
}

// Returns one side's second slope, times the other side. That's 0 where the side's first slope
// vanishes for either variable, and where the other side switches it off.
fn Pair.change_in_factor(
  edit self,
  edit b: Builder,
  id: NodeId,
  side: NodeId,
  other: TermId,
  vanishes: TermId,
) -> Share {
  var off = nowhere
  for each in @switches.of(id) {
    if each.rest == side and not @switches.is_polynomial(side) { off = @where_off(edit b, each) }
  }

  inner = @slope(side)
  unswitched = @unswitched_for_either(edit b, side)

  // No reason is risky if the other side is just a name or a number, or if no factor is tested.
  if b.is_leaf(other) or (vanishes == unswitched and off == nowhere) {
    return inner.times(edit b, other, unswitched).switched_off(edit b, off)
  }

  // `vanishes` may test factors that the side's second slope doesn't use. That slope is 0 there, so
  // testing the slope itself is safe wherever the share has to be worked out.
  var unless = if inner.unless == unswitched { nowhere } else { inner.unless }
  if vanishes != unswitched {
    unless = b.either(unless, @switches.is_zero(edit b, inner.amount))
  }

  share = Share { amount: b.multiply(other, inner.amount), unless }
  share.switched_off(edit b, Reasons { safe: unswitched, risky: [off] }.any(edit b))
}

// Returns the factor, times u's slope in the first variable, times v's in the second.
fn Pair.crossed(
  edit self,
  edit b: Builder,
  id: NodeId,
  factor: TermId,
  u: NodeId,
  v: NodeId,
) -> Share {
  by_first = @first.motion.bare_slope(u) else return no_share
  by_second = @second.motion.bare_slope(v) else return no_share
  Share {
    amount: b.multiply(factor, b.multiply(by_first, by_second)),
    unless: @either_vanishes(edit b, id, u, v),
  }
}

// Returns the test that u's slope vanishes in the first variable, or else v's in the second.
fn Pair.either_vanishes(edit self, edit b: Builder, id: NodeId, u: NodeId, v: NodeId) -> TermId {
  if @switches.is_polynomial(id) { return nowhere }

  by_first = @first.motion.response(edit b, u).vanishing()
  by_second = @second.motion.response(edit b, v).vanishing()

  // A call's slope formula is only sure to be defined where its argument moves, so the order isn't
  // free.
  if @nodes[Int(id)].shape is :call(_, _, _) and @nodes[Int(v)].defined != everywhere {
    return b.either(by_first, by_second)
  }

  // If u's test is safe, the order is right as it is.
  unswitched_first = @first.unswitched_stillness(edit b, u)
  if by_first == unswitched_first { return b.either(by_first, by_second) }

  // Otherwise the unswitched tests go before it. u's own is part of it, and so is only worth asking
  // apart if it can't fail.
  var reasons = Reasons { risky: [by_first] }
  if cannot_fail(b, unswitched_first) { reasons.add_safe(edit b, unswitched_first) }
  unswitched_second = @second.unswitched_stillness(edit b, v)
  reasons.add_safe(edit b, unswitched_second)
  if by_second != unswitched_second { reasons.add(edit b, by_second) }
  reasons.any(edit b)
}
