// What happens to each node as one variable moves, and the others are held constant.
//
// Continuity is tracked apart from slopes, since a test or the losing side of a min only has to be
// continuous. So `if abs(x) < 1 then x^2 else 1` has a slope at 0, though abs has none there.
//
// Stillness is tracked too, since a node that's still counts as a constant. So `sqrt(max(x, 0))`
// has a slope at -1, though sqrt has none at 0. A product is still where a still factor is 0, and
// then its other factors only have to be continuous.

part motion_layers, motion_specs

import ./builder { Builder, everywhere, nowhere, one, zero }
import ./graph { TermId }
import ./meaning { Values, extends }
import ./ratio { Ratio }
import ./rules { Contest, Link, Node, NodeId, Shape }
import ./switches { Switch, Switches }

// Given that a node is defined, its slope exists and is `formula` wherever `smooth` holds.
pub data Slope {
  formula: TermId,
  smooth: TermId,
  // The slope where the node isn't still, or none if it always is. It leaves out the test for that,
  // so a chain of operations needs the test only once, at its end.
  moving: TermId?,
  // Where the slope is known to be 0, if that's more than where the node is still. A part such as
  // `k*step(x)` has the slope 0 whatever k is, so a formula mustn't test k.
  vanishes: TermId? = none,
}

const flat = Slope { formula: zero, smooth: everywhere, moving: none }

// What a node does near a point at which it's defined.
data Nearby {
  // Where it's defined nearby too, and is continuous. For a test, that means that its answer is the
  // same nearby.
  continuous: TermId,
  // Given that it's continuous, where it keeps its value nearby. This can be tested wherever the
  // node is defined, but says nothing at a jump.
  still: TermId,
  // Where its base is only in branches that aren't taken.
  unused: TermId = nowhere,
}

// Each node that mentions the variable has to be worked out after its operands. The others are
// left out.
pub type Motion {
  layers: Map<NodeId, Layer> = Map(),
  spare_steps: Size = 0,
  // A base is overused once this many nodes have needed its stillness, if there's a limit.
  max_uses: Size? = none,
  uses: Map<NodeId, Size> = Map(),
  overused: NodeId? = none,
  slopes: Map<NodeId, Slope> = Map(),
  // This has the nodes that haven't been worked out again for a pair of variables.
  alone: Frozen<Motion>? = none,
  // Where each node would be still if no product were switched off. Only second slopes need this.
  unswitched: Map<NodeId, TermId> = Map(),
}

pub fn Motion.new(max_uses: Size? = none) -> Motion { Motion { max_uses } }

// Starts from what happens as the variable moves alone.
pub fn Motion.over(take alone: Frozen<Motion>) -> Motion { Motion { alone } }

fn Motion.nearby_of(self, id: NodeId) -> Nearby? {
  (try @layer_of(id)).settled else panic("the node has been settled")
}

fn Motion.slope_of(self, id: NodeId) -> Slope? {
  if (try @layer_of(id)).is_flat { return Slope { ..flat, smooth: @continuity(id) } }
  @slopes.get(id) else @alone?.slopes.get(id)
}

// Says whether the node mentions the variable, once it's been worked out.
pub fn Motion.reaches(self, id: NodeId) -> Bool { @layer_of(id) is not none }

// Says whether the node's slope is 0 wherever it has one, since at most its tests mention the
// variable.
pub fn Motion.is_flat(self, id: NodeId) -> Bool { @layer_of(id)?.is_flat != false }

// Works a node out. For a second slope, a factor has to be still for the partner's variable too, to
// switch a product off, and has to be settled for the partner.
pub fn Motion.work_out(
  edit self,
  edit b: Builder,
  switches: Switches,
  id: NodeId,
  shape: Shape,
  needs_slope: Bool,
  partner: Motion = Motion {},
) {
  is_flat = shape is not :variable(_) and shape.followed().all(operand => @is_flat(operand))
  has_slope = needs_slope and not is_flat

  // A polynomial's slope needs no tests.
  needs_tests = has_slope and not switches.is_polynomial(id)
  parts = @moving_parts(shape)
  base = @common_base(parts, needs_tests)
  if needs_tests or base is none {
    for part in parts {
      @settle(edit b, part)
      if base is none { @note_use(@top_base(part)) }
    }
  }

  var own = @find_nearby(edit b, base, shape)
  off = @find_off(edit b, switches.of(id), base, partner)
  own.still = b.either(own.still, off)
  settled = if base is none { some(own) } else { none }
  @layers[id] = Layer { base, own, settled, is_flat, has_switch: off != nowhere }

  if needs_tests { @settle(edit b, id) }
  if has_slope {
    @slopes[id] = @find_slope(edit b, switches, id, shape, partner)
  }
}

// Returns the test that one of a product's switches is off, given that the base moves.
fn Motion.find_off(
  self,
  edit b: Builder,
  switches: [Switch],
  base: NodeId?,
  partner: Motion,
) -> TermId {
  var off = nowhere
  for each in switches {
    if not @reaches(each.rest) { continue }
    is_still = b.both(@seen_from(edit b, base, each.factor).still, partner.stillness(each.factor))
    off = b.either(off, b.both(is_still, each.is_zero))
  }

  off
}

// Works a node out again, for a pair of variables.
pub fn Motion.rework(
  edit self,
  edit b: Builder,
  switches: Switches,
  id: NodeId,
  shape: Shape,
  edit partner: Motion,
) {
  for each in switches.of(id) {
    if @reaches(each.rest) { partner.settle(edit b, each.factor) }
  }

  was_settled = @layer(id).settled is not none
  @work_out(edit b, switches, id, shape, @alone?.slopes.has(id) == true, partner)
  if was_settled { @settle(edit b, id) }
}

// Returns the operands that mention the variable, and the parts of templates that those move.
fn Motion.moving_parts(self, shape: Shape) -> List<NodeId> {
  var parts = shape.operands()
  if shape is :call(_, links, _) {
    for link in links {
      if @reaches(link.operand) { parts.append(link.watched_parts()) }
    }
  }

  parts.retain(part => @reaches(part))
  parts
}

// Returns what a node does given that its base moves, apart from being switched off.
fn Motion.find_nearby(self, edit b: Builder, base: NodeId?, shape: Shape) -> Nearby {
  match shape {
    :constant => unmoved
    :variable(_) => just_moving
    :chain(links, _) | :call(_, links, _) => @chain_nearby(edit b, base, links)
    :plateau(operands, is_level) => {
      var inner = unmoved
      for operand in operands {
        inner = together(edit b, inner, @seen_from(edit b, base, operand))
      }

      continuous = b.both(inner.continuous, b.either(inner.still, is_level))
      Nearby { continuous, still: everywhere, unused: inner.unused }
    }
    :extreme(first, second, contest) => {
      (u, v) = (@seen_from(edit b, base, first), @seen_from(edit b, base, second))

      // Each side has to be still, or else lose outright.
      together(
        edit b,
        Nearby { ..u, still: b.either(u.still, contest.picks_second) },
        Nearby { ..v, still: b.either(v.still, contest.picks_first) },
      )
    }
    :branch(test, holds, taken, otherwise) => {
      asked = @seen_from(edit b, base, test)
      (u, v) = (@seen_from(edit b, base, taken), @seen_from(edit b, base, otherwise))
      may_skip_base = base is not none and asked.unused != nowhere
      Nearby {
        continuous: b.both(asked.continuous, b.choose_test(holds, u.continuous, v.continuous)),
        still: b.choose_test(holds, u.still, v.still),
        unused: if may_skip_base {
          b.both(asked.unused, b.choose_test(holds, u.unused, v.unused))
        } else {
          nowhere
        },
      }
    }
  }
}

// Returns what two operands do between them.
fn together(edit b: Builder, u: Nearby, v: Nearby) -> Nearby {
  Nearby {
    continuous: b.both(u.continuous, v.continuous),
    still: b.both(u.still, v.still),
    unused: b.both(u.unused, v.unused),
  }
}

fn Motion.chain_nearby(self, edit b: Builder, base: NodeId?, links: [Link]) -> Nearby {
  var nearby = unmoved
  for link in links {
    if not @reaches(link.operand) { continue }

    var own = link.continuous
    if link.mute is some(mute) {
      own = b.either(own, b.both(mute.when, @seen_from(edit b, base, mute.other).still))
    }

    watched = b.all(link.watched.map(part => @seen_from(edit b, base, part).continuous))
    inner = @seen_from(edit b, base, link.operand)
    nearby = together(edit b, nearby, inner)
    nearby.continuous = b.both(nearby.continuous, b.excused(inner.still, b.both(own, watched)))
  }

  nearby
}

// This comes after all the nodes have been worked out, and takes them in the same order.
pub fn Motion.note_unswitched(edit self, edit b: Builder, nodes: [Node], moving: [NodeId]) {
  if not moving.any(id => @has_switch(id)) { return }

  var plain = Motion.new()
  for id in moving {
    plain.work_out(edit b, Switches.empty(), id, nodes[Int(id)].shape, needs_slope: false)
    if @layer(id).settled is none { continue }

    plain.settle(edit b, id)
    @unswitched[id] = plain.stillness(id)
  }
}

fn Motion.has_mute(self, links: [Link]) -> Bool {
  links.any(link => link.mute is some(mute) and mute.when != nowhere and @reaches(link.operand))
}

// Where a link is muted, it has no edge, and its partial derivative is 0.
pub fn Motion.muted(self, edit b: Builder, link: Link) -> Link {
  mute = link.mute else return link
  is_muted = b.both(mute.when, @stillness(mute.other))
  Link {
    ..link,
    partial: link.partial.map(partial => b.choose(is_muted, zero, partial)),
    continuous: b.either(link.continuous, is_muted),
    smooth: b.either(link.smooth, is_muted),
  }
}

fn Motion.link_continuity(self, edit b: Builder, link: Link) -> TermId {
  b.both(link.continuous, @all_continuous(edit b, link.watched))
}

fn Motion.find_slope(
  self,
  edit b: Builder,
  switches: Switches,
  id: NodeId,
  shape: Shape,
  partner: Motion,
) -> Slope {
  is_polynomial = switches.is_polynomial(id)
  off = if is_polynomial { nowhere } else { @find_off(edit b, switches.of(id), none, partner) }
  vanishes = if is_polynomial { none } else { @find_vanishing(edit b, shape, off) }
  slope = match shape {
    :constant | :plateau(_, _) => panic("a flat node's slope isn't worked out")
    :variable(_) => Slope { formula: one, smooth: everywhere, moving: one }
    :chain(links, _) if @has_mute(links) => {
      muted = links.filter(link => @reaches(link.operand)).map(link => @muted(edit b, link))
      @chain_slope(edit b, muted, is_polynomial)
    }
    :chain(links, :product) if @hides_slope(switches, id) => {
      plain = @chain_slope(edit b, links, is_polynomial)
      nearby = Nearby { continuous: @continuity(id), still: vanishes else @stillness(id) }
      switched_off(edit b, plain, nearby, off)
    }
    :chain(links, _) | :call(_, links, _) => @chain_slope(edit b, links, is_polynomial)
    :extreme(first, second, contest) => @extreme_slope(edit b, id, first, second, contest)
    :branch(test, holds, taken, otherwise) => {
      switch(edit b, @continuity(test), holds, @slope(taken), @slope(otherwise))
    }
  }

  Slope { ..slope, vanishes: if slope.moving == zero { some(everywhere) } else { vanishes } }
}

// Works out where a slope vanishes as its stillness is worked out, if an operand makes those
// differ.
fn Motion.find_vanishing(self, edit b: Builder, shape: Shape, off: TermId) -> TermId? {
  operands = shape.followed()
  if operands.all(operand => @slope(operand).vanishes is none) { return none }

  match shape {
    :branch(_, holds, taken, otherwise) =>
      b.choose_test(holds, @vanishing(taken), @vanishing(otherwise))
    // Its own test needs the values of both sides.
    :extreme(_, _, _) => none
    else => b.excused(b.all(operands.map(operand => @vanishing(operand))), off)
  }
}

// Says whether the node can switch off a factor whose slope may not exist. A polynomial's always
// does, so 0 times it will do.
fn Motion.hides_slope(self, switches: Switches, id: NodeId) -> Bool {
  switches.of(id).any(each => @reaches(each.rest) and not switches.is_polynomial(each.rest))
}

// Returns a product's slope, given the one from the chain rule.
fn switched_off(edit b: Builder, plain: Slope, nearby: Nearby, off: TermId) -> Slope {
  // No condition that held is lost.
  claim every at: Values {
    if at.fit(b.graph) and at.truth(plain.smooth) == true { at.truth(result.smooth) == true }
  }

  // One that didn't now holds just where the product is switched off, and can't jump.
  claim every at: Values {
    if at.fit(b.graph)
        and at.truth(plain.smooth) == false
        and at.truth(off) is some(is_off)
        and at.truth(nearby.continuous) is some(is_continuous) {
      at.truth(result.smooth) == (is_off and is_continuous)
    }
  }

  // A still product has the slope 0, even if the plain formula is undefined. Any other keeps its
  // own.
  claim every at: Values {
    if at.fit(b.graph) and at.truth(nearby.still) == true { result.gives(at, no_change()) }
  }

  claim every at: Values {
    every change: Change {
      if at.fit(b.graph)
          and at.truth(nearby.still) == false
          and not change.is_still
          and plain.gives(at, change) {
        result.gives(at, change)
      }
    }
  }

  // The plain condition comes first, so that where it holds, no factor is worked out for its sake.
  smooth = if plain.smooth == nearby.continuous {
    plain.smooth
  } else {
    b.either(plain.smooth, b.both(off, nearby.continuous))
  }

  Slope { ..plain, formula: b.choose(nearby.still, zero, plain.moving else zero), smooth }
}

fn Motion.chain_slope(self, edit b: Builder, links: [Link], is_polynomial: Bool) -> Slope {
  claim every at: Values {
    if at.fit(b.graph) { @obeys_chain_rule(at, links, is_polynomial, result) }
  }

  var slope = flat
  for done, link in links {
    invariant every at: Values {
      if at.fit(b.graph) { @obeys_chain_rule(at, links[..done], is_polynomial, slope) }
    }

    inner = @slope_of(link.operand) else continue
    own = @link_smoothness(edit b, link, @stillness_in(link.operand, is_polynomial))
    slope.smooth = b.both(b.both(slope.smooth, inner.smooth), own)

    partial = link.partial else panic("a model that lacks a needed template is refused")
    add_share(edit b, edit slope, partial, inner, @vanishing_in(link.operand, is_polynomial))
  }

  slope
}

fn Motion.link_smoothness(self, edit b: Builder, link: Link, still: TermId) -> TermId {
  claim extends(b.graph, (old b).graph)
  claim every at: Values {
    if at.fit(b.graph) and @is_off_edge(at, link, still) is some(holds) {
      at.truth(result) == holds
    }
  }

  has_no_corner = b.both(link.smooth, @continuity(link.watched_for_corners))
  b.excused(still, b.both(@link_continuity(edit b, link), has_no_corner))
}

// Adds an operand's slope, times the partial derivative in it.
fn add_share(edit b: Builder, edit slope: Slope, partial: TermId, inner: Slope, still: TermId) {
  claim extends(b.graph, (old b).graph) and slope.smooth == old slope.smooth
  claim every at: Values {
    every before: Change {
      if at.fit(b.graph)
          and (old slope).gives(at, before)
          and share_of(at, partial, inner, still) is some(share) {
        slope.gives(at, before.plus(share))
      }
    }
  }

  // Where the operand is still, a partial derivative may be undefined, so 0 times it won't do,
  // unless it's just a number or a variable.
  moving = b.multiply(partial, inner.moving else return)
  share = if still != nowhere and b.is_leaf(partial) {
    b.multiply(partial, inner.formula)
  } else {
    b.choose(still, zero, moving)
  }

  slope.formula = b.add(slope.formula, share)
  slope.moving = if slope.moving is none { moving } else { slope.formula }
}

fn Motion.extreme_slope(
  self,
  edit b: Builder,
  id: NodeId,
  first: NodeId,
  second: NodeId,
  contest: Contest,
) -> Slope {
  if_first = @slope_given(edit b, first, @continuity(second))
  if_second = @slope_given(edit b, second, @continuity(first))
  if @stillness(first) == nowhere or @stillness(second) == nowhere {
    return switch(edit b, contest.is_apart, contest.picks_first, if_first, if_second)
  }

  // Both sides may be still, and then a tie is no corner. So either the whole is still, or a side
  // that can move wins outright.
  still = @stillness(id)
  var smooth = b.both(still, @continuity(id))
  for (wins, side) in [(contest.picks_first, if_first), (contest.picks_second, if_second)] {
    if side.moving is not none { smooth = b.either(smooth, b.both(wins, side.smooth)) }
  }

  moving = choose_moving(edit b, contest.picks_first, if_first, if_second)
  Slope { formula: b.choose(still, zero, moving else zero), smooth, moving }
}

// Chooses between two slopes, by a test that keeps its answer nearby wherever `is_steady` holds.
fn switch(edit b: Builder, is_steady: TermId, when: TermId, first: Slope, second: Slope) -> Slope {
  // The side that isn't taken adds nothing, and rules nothing out.
  claim every at: Values {
    if at.fit(b.graph) and at.truth(when) is some(is_first) {
      result.follows(at, is_steady, if is_first { first } else { second })
    }
  }

  Slope {
    formula: b.choose(when, first.formula, second.formula),
    smooth: b.both(is_steady, b.choose_test(when, first.smooth, second.smooth)),
    moving: choose_moving(edit b, when, first, second),
  }
}

// If only one side can move, it has to be the chosen one wherever the whole isn't still.
fn choose_moving(edit b: Builder, when: TermId, first: Slope, second: Slope) -> TermId? {
  if_first = first.moving else return second.moving
  b.choose(when, if_first, second.moving else return if_first)
}

fn Motion.slope_given(self, edit b: Builder, node: NodeId, condition: TermId) -> Slope {
  slope = @slope(node)
  Slope { ..slope, smooth: b.both(slope.smooth, condition) }
}

fn Motion.all_continuous(self, edit b: Builder, nodes: [NodeId]) -> TermId {
  b.all(nodes.map(node => @continuity(node)))
}

pub fn Motion.continuity(self, node: NodeId?) -> TermId {
  @nearby_of(node else return everywhere)?.continuous else everywhere
}

pub fn Motion.stillness(self, node: NodeId?) -> TermId {
  @nearby_of(node else return everywhere)?.still else everywhere
}

// Unlike `stillness`, this needs no factor's value.
pub fn Motion.unswitched_stillness(self, node: NodeId) -> TermId {
  @alone?.unswitched.get(node) else @stillness(node)
}

pub fn Motion.has_switch(self, node: NodeId) -> Bool { @layer_of(node)?.has_switch == true }

// Returns where a formula can leave the node out. That includes wherever it's still.
pub fn Motion.vanishing(self, node: NodeId?) -> TermId {
  @slope(node).vanishes else @stillness(node)
}

// Return where a node's condition and its formula leave out this operand. A polynomial's slope
// holds everywhere, so it leaves out none.
fn Motion.stillness_in(self, operand: NodeId, is_polynomial: Bool) -> TermId {
  if is_polynomial { nowhere } else { @stillness(operand) }
}

fn Motion.vanishing_in(self, operand: NodeId, is_polynomial: Bool) -> TermId {
  if is_polynomial { nowhere } else { @vanishing(operand) }
}

// Returns the slope of a node that no other may have needed yet.
pub fn Motion.finished_slope(edit self, edit b: Builder, id: NodeId) -> Slope {
  if @is_flat(id) { @settle(edit b, id) }
  @slope(id)
}

pub fn Motion.slope(self, node: NodeId?) -> Slope { @slope_of(node else return flat) else flat }
