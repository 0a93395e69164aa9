// What happens to each node as one variable moves, and the others are held constant.
//
// Continuity is tracked apart from slopes, since a test or the losing side of a min only has to be
// continuous. So `if abs(x) < 1 then x^2 else 1` has a slope at 0, though abs has none there.
//
// Stillness is tracked too, since a node that's still counts as a constant. So `sqrt(max(x, 0))`
// has a slope at -1, though sqrt has none at 0. A product is still where a still factor is 0, and
// then its other factors only have to be continuous.

part motion_specs

import ./builder { Builder, everywhere, nowhere, one, zero }
import ./graph { TermId }
import ./meaning { Values, extends }
import ./ratio { Ratio }
import ./rules { Contest, Link, Node, NodeId, Shape }
import ./switches { Switches }

// Given that a node is defined, its slope exists and is `formula` wherever `smooth` holds.
pub data Slope {
  formula: TermId,
  smooth: TermId,
  // The slope where the node isn't still, or none if it always is. It leaves out the test for that,
  // so a chain of operations needs the test only once, at its end.
  moving: TermId?,
}

const flat = Slope { formula: zero, smooth: everywhere, moving: none }

// What a node does near a point at which it's defined.
data Nearby {
  // Where it's defined nearby too, and is continuous. For a test, that means that its answer is the
  // same nearby.
  continuous: TermId,
  // Given that it's continuous, where it keeps its value nearby. This can be tested wherever the
  // node is defined, but says nothing at a jump.
  still: TermId,
  // Where it's still because it's a product that's switched off.
  off: TermId = nowhere,
  // The operand that the chain rule follows, if no other mentions the variable.
  only: NodeId? = none,
}

// Each node that mentions the variable has to be worked out after its operands. The others are
// left out.
pub type Motion {
  nearby: Map<NodeId, Nearby> = Map(),
  slopes: Map<NodeId, Slope> = Map(),
  // This has the nodes that haven't been worked out again for a pair of variables.
  alone: Frozen<Motion>? = none,
  // Where each node would be still if no product were switched off. Only second slopes need this.
  unswitched: Map<NodeId, TermId> = Map(),
}

pub fn Motion.new() -> Motion { Motion {} }

// Starts from what happens as the variable moves alone.
pub fn Motion.over(take alone: Frozen<Motion>) -> Motion { Motion { alone } }

fn Motion.nearby_of(self, id: NodeId) -> Nearby? { @nearby.get(id) else @alone?.nearby.get(id) }
fn Motion.slope_of(self, id: NodeId) -> Slope? { @slopes.get(id) else @alone?.slopes.get(id) }

// Says whether the node mentions the variable, once it's been worked out.
pub fn Motion.reaches(self, id: NodeId) -> Bool { @nearby_of(id) is not none }

// Works a node out again, where a factor has to be still for the partner's variable too, to switch
// a product off.
pub fn Motion.rework(
  edit self,
  edit b: Builder,
  switches: Switches,
  id: NodeId,
  shape: Shape,
  partner: Motion,
) {
  @find_nearby(edit b, switches, id, shape, partner)
  if @slope_of(id) is not none { _ = @find_slope(edit b, switches, id, shape) }
}

pub fn Motion.find_nearby(
  edit self,
  edit b: Builder,
  switches: Switches,
  id: NodeId,
  shape: Shape,
  partner: Motion = Motion {},
) {
  var nearby = match shape {
    :constant => Nearby { continuous: everywhere, still: everywhere }
    :variable(_) => Nearby { continuous: everywhere, still: nowhere }
    :chain(links, _) if @has_mute(links) => {
      muted = links.map(link => @muted(edit b, link))
      @chain_nearby(edit b, muted)
    }
    :chain(links, _) | :call(_, links, _) => @chain_nearby(edit b, links)
    :plateau(operands, is_level) => Nearby {
      continuous: b.both(
        @all_continuous(edit b, operands),
        b.either(@all_still(edit b, operands), is_level),
      ),
      still: everywhere,
    }
    :extreme(first, second, contest) => Nearby {
      continuous: @all_continuous(edit b, [first, second]),
      // Each side has to be still, or else lose outright.
      still: b.both(
        b.either(@stillness(first), contest.picks_second),
        b.either(@stillness(second), contest.picks_first),
      ),
    }
    :branch(test, holds, taken, otherwise) => Nearby {
      continuous: b.both(
        @continuity(test),
        b.choose_test(holds, @continuity(taken), @continuity(otherwise)),
      ),
      still: b.choose_test(holds, @stillness(taken), @stillness(otherwise)),
    }
  }

  for each in switches.of(id) {
    if not @reaches(each.rest) { continue }
    is_still = b.both(@stillness(each.factor), partner.stillness(each.factor))
    nearby.off = b.either(nearby.off, b.both(is_still, each.is_zero))
  }

  nearby.still = b.either(nearby.still, nearby.off)
  if @alone is none and not switches.is_inner(id) {
    nearby.still = @shared_stillness(edit b, switches, nearby)
  }

  @nearby[id] = nearby
}

// Returns the same test of stillness, grouped as `a or (b or c)` and not as `(a or b) or c`. A
// variable adds a test at each product that it passes through, and this way all those that pass
// through the same products share them.
fn Motion.shared_stillness(self, edit b: Builder, switches: Switches, top: Nearby) -> TermId {
  if top.still == nowhere { return nowhere }

  var lowest = top, above = nowhere
  while lowest.only is some(operand) {
    above = b.either(lowest.off, above)
    lowest = @nearby_of(operand) else panic("it mentions the variable")
    if not switches.is_inner(operand) { break }
  }

  b.either(lowest.still, above)
}

// This comes after all the nodes have been worked out, and takes them in the same order.
pub fn Motion.note_unswitched(edit self, edit b: Builder, nodes: [Node], moving: [NodeId]) {
  if moving.all(id => @off(id) == nowhere) { return }

  var plain = Motion.new()
  for id in moving {
    plain.find_nearby(edit b, Switches.empty(), id, nodes[Int(id)].shape)
    @unswitched[id] = plain.stillness(id)
  }
}

fn Motion.has_mute(self, links: [Link]) -> Bool {
  links.any(link => link.mute is some(mute) and mute.when != nowhere and @reaches(link.operand))
}

// Where a link is muted, it has no edge, and its partial derivative is 0.
pub fn Motion.muted(self, edit b: Builder, link: Link) -> Link {
  mute = link.mute else return link
  is_muted = b.both(mute.when, @stillness(mute.other))
  Link {
    ..link,
    partial: link.partial.map(partial => b.choose(is_muted, zero, partial)),
    continuous: b.either(link.continuous, is_muted),
    smooth: b.either(link.smooth, is_muted),
  }
}

fn Motion.chain_nearby(self, edit b: Builder, links: [Link]) -> Nearby {
  var continuous = everywhere, still = everywhere, count = 0, last: NodeId? = none
  for link in links {
    inner = @nearby_of(link.operand) else continue
    own = b.excused(inner.still, @link_continuity(edit b, link))
    continuous = b.all([continuous, inner.continuous, own])
    still = b.both(still, inner.still)
    count += 1
    last = link.operand
  }

  Nearby { continuous, still, only: if count == 1 { last } else { none } }
}

fn Motion.link_continuity(self, edit b: Builder, link: Link) -> TermId {
  b.both(link.continuous, @all_continuous(edit b, link.watched))
}

// `find_nearby` has to be called for the node first.
pub fn Motion.find_slope(
  edit self,
  edit b: Builder,
  switches: Switches,
  id: NodeId,
  shape: Shape,
) -> Slope {
  is_polynomial = switches.is_polynomial(id)
  slope = match shape {
    :constant => flat
    :variable(_) => Slope { formula: one, smooth: everywhere, moving: one }
    :chain(links, _) if @has_mute(links) => {
      muted = links.map(link => @muted(edit b, link))
      @chain_slope(edit b, muted, is_polynomial)
    }
    :chain(links, :product) if @hides_slope(switches, id) => {
      plain = @chain_slope(edit b, links, is_polynomial)
      switched_off(edit b, plain, @nearby.get(id) else panic("it's been worked out"))
    }
    :chain(links, _) | :call(_, links, _) => @chain_slope(edit b, links, is_polynomial)
    :plateau(_, _) => Slope { ..flat, smooth: @continuity(id) }
    :extreme(first, second, contest) => @extreme_slope(edit b, id, first, second, contest)
    :branch(test, holds, taken, otherwise) => {
      switch(edit b, @continuity(test), holds, @slope(taken), @slope(otherwise))
    }
  }

  @slopes[id] = slope
  slope
}

// Says whether the node can switch off a factor whose slope may not exist. A polynomial's always
// does, so 0 times it will do.
fn Motion.hides_slope(self, switches: Switches, id: NodeId) -> Bool {
  switches.of(id).any(each => @reaches(each.rest) and not switches.is_polynomial(each.rest))
}

// Returns a product's slope, given the one from the chain rule.
fn switched_off(edit b: Builder, plain: Slope, nearby: Nearby) -> Slope {
  // No condition that held is lost.
  claim every at: Values {
    if at.fit(b.graph) and at.truth(plain.smooth) == true { at.truth(result.smooth) == true }
  }

  // One that didn't now holds just where the product is switched off, and can't jump.
  claim every at: Values {
    if at.fit(b.graph)
        and at.truth(plain.smooth) == false
        and at.truth(nearby.off) is some(is_off)
        and at.truth(nearby.continuous) is some(is_continuous) {
      at.truth(result.smooth) == (is_off and is_continuous)
    }
  }

  // A still product has the slope 0, even if the plain formula is undefined. Any other keeps its
  // own.
  claim every at: Values {
    if at.fit(b.graph) and at.truth(nearby.still) == true { result.gives(at, no_change()) }
  }

  claim every at: Values {
    every change: Change {
      if at.fit(b.graph)
          and at.truth(nearby.still) == false
          and not change.is_still
          and plain.gives(at, change) {
        result.gives(at, change)
      }
    }
  }

  // The plain condition comes first, so that where it holds, no factor is worked out for its sake.
  smooth = if plain.smooth == nearby.continuous {
    plain.smooth
  } else {
    b.either(plain.smooth, b.both(nearby.off, nearby.continuous))
  }

  Slope { ..plain, formula: b.choose(nearby.still, zero, plain.moving else zero), smooth }
}

fn Motion.chain_slope(self, edit b: Builder, links: [Link], is_polynomial: Bool) -> Slope {
  claim every at: Values {
    if at.fit(b.graph) { @obeys_chain_rule(at, links, is_polynomial, result) }
  }

  var slope = flat
  for done, link in links {
    invariant every at: Values {
      if at.fit(b.graph) { @obeys_chain_rule(at, links[..done], is_polynomial, slope) }
    }

    inner = @slope_of(link.operand) else continue
    still = @stillness_in(link.operand, is_polynomial)
    own = @link_smoothness(edit b, link, still)
    slope.smooth = b.both(b.both(slope.smooth, inner.smooth), own)

    partial = link.partial else panic("a model that lacks a needed template is refused")
    add_share(edit b, edit slope, partial, inner, still)
  }

  slope
}

fn Motion.link_smoothness(self, edit b: Builder, link: Link, still: TermId) -> TermId {
  claim extends(b.graph, (old b).graph)
  claim every at: Values {
    if at.fit(b.graph) and @is_off_edge(at, link, still) is some(holds) {
      at.truth(result) == holds
    }
  }

  has_no_corner = b.both(link.smooth, @continuity(link.watched_for_corners))
  b.either(still, b.both(@link_continuity(edit b, link), has_no_corner))
}

// Adds an operand's slope, times the partial derivative in it.
fn add_share(edit b: Builder, edit slope: Slope, partial: TermId, inner: Slope, still: TermId) {
  claim extends(b.graph, (old b).graph) and slope.smooth == old slope.smooth
  claim every at: Values {
    every before: Change {
      if at.fit(b.graph)
          and (old slope).gives(at, before)
          and share_of(at, partial, inner, still) is some(share) {
        slope.gives(at, before.plus(share))
      }
    }
  }

  // Where the operand is still, a partial derivative may be undefined, so 0 times it won't do,
  // unless it's just a number or a variable.
  moving = b.multiply(partial, inner.moving else return)
  share = if still != nowhere and b.is_leaf(partial) {
    b.multiply(partial, inner.formula)
  } else {
    b.choose(still, zero, moving)
  }

  slope.formula = b.add(slope.formula, share)
  slope.moving = if slope.moving is none { moving } else { slope.formula }
}

fn Motion.extreme_slope(
  self,
  edit b: Builder,
  id: NodeId,
  first: NodeId,
  second: NodeId,
  contest: Contest,
) -> Slope {
  if_first = @slope_given(edit b, first, @continuity(second))
  if_second = @slope_given(edit b, second, @continuity(first))
  if @stillness(first) == nowhere or @stillness(second) == nowhere {
    return switch(edit b, contest.is_apart, contest.picks_first, if_first, if_second)
  }

  // Both sides may be still, and then a tie is no corner. So either the whole is still, or a side
  // that can move wins outright.
  still = @stillness(id)
  var smooth = b.both(still, @continuity(id))
  for (wins, side) in [(contest.picks_first, if_first), (contest.picks_second, if_second)] {
    if side.moving is not none { smooth = b.either(smooth, b.both(wins, side.smooth)) }
  }

  moving = choose_moving(edit b, contest.picks_first, if_first, if_second)
  Slope { formula: b.choose(still, zero, moving else zero), smooth, moving }
}

// Chooses between two slopes, by a test that keeps its answer nearby wherever `is_steady` holds.
fn switch(edit b: Builder, is_steady: TermId, when: TermId, first: Slope, second: Slope) -> Slope {
  // The side that isn't taken adds nothing, and rules nothing out.
  claim every at: Values {
    if at.fit(b.graph) and at.truth(when) is some(is_first) {
      result.follows(at, is_steady, if is_first { first } else { second })
    }
  }

  Slope {
    formula: b.choose(when, first.formula, second.formula),
    smooth: b.both(is_steady, b.choose_test(when, first.smooth, second.smooth)),
    moving: choose_moving(edit b, when, first, second),
  }
}

// If only one side can move, it has to be the chosen one wherever the whole isn't still.
fn choose_moving(edit b: Builder, when: TermId, first: Slope, second: Slope) -> TermId? {
  if_first = first.moving else return second.moving
  b.choose(when, if_first, second.moving else return if_first)
}

fn Motion.slope_given(self, edit b: Builder, node: NodeId, condition: TermId) -> Slope {
  slope = @slope(node)
  Slope { ..slope, smooth: b.both(slope.smooth, condition) }
}

fn Motion.all_continuous(self, edit b: Builder, nodes: [NodeId]) -> TermId {
  b.all(nodes.map(node => @continuity(node)))
}

fn Motion.all_still(self, edit b: Builder, nodes: [NodeId]) -> TermId {
  b.all(nodes.map(node => @stillness(node)))
}

pub fn Motion.continuity(self, node: NodeId?) -> TermId {
  @nearby_of(node else return everywhere)?.continuous else everywhere
}

pub fn Motion.stillness(self, node: NodeId?) -> TermId {
  @nearby_of(node else return everywhere)?.still else everywhere
}

// Unlike `stillness`, this needs no factor's value.
pub fn Motion.unswitched_stillness(self, node: NodeId) -> TermId {
  @alone?.unswitched.get(node) else @stillness(node)
}

// Returns the test that the node is a product that's switched off.
pub fn Motion.off(self, node: NodeId) -> TermId { @nearby_of(node)?.off else nowhere }

// Returns where a node's slope leaves out this operand. A polynomial's formula holds everywhere, so
// it leaves out none.
pub fn Motion.stillness_in(self, operand: NodeId, is_polynomial: Bool) -> TermId {
  if is_polynomial { nowhere } else { @stillness(operand) }
}

pub fn Motion.slope(self, node: NodeId?) -> Slope { @slope_of(node else return flat) else flat }
