// What happens to each node as one variable moves, and the others are held constant.
//
// Continuity is tracked apart from slopes, since a test or the losing side of a min only has to be
// continuous. So `if abs(x) < 1 then x^2 else 1` has a slope at 0, though abs has none there.
//
// Stillness is tracked too, since a node that's still counts as a constant. So `sqrt(max(x, 0))`
// has a slope at -1, though sqrt has none at 0. A product is still where a still factor is 0, and
// then its other factors only have to be continuous.

part motion_layers

import ./builder { Builder, everywhere, nowhere }
import ./graph { TermId }
import ./rules { Link, Node, NodeId, Shape }
import ./slope_rules { Parts, Response, Slope, Whole, flat }
import ./switches { Switch, Switches }

// What a node does near a point at which it's defined.
data Nearby {
  // Where it's defined nearby too, and is continuous. For a test, that means that its answer is the
  // same nearby.
  continuous: TermId,
  // Given that it's continuous, where it keeps its value nearby. This can be tested wherever the
  // node is defined, but says nothing at a jump.
  still: TermId,
  // Where its base is only in branches that aren't taken.
  unused: TermId = nowhere,
}

// Each node that mentions the variable has to be worked out after its operands. The others are
// left out.
pub type Motion {
  layers: Map<NodeId, Layer> = Map(),
  spare_steps: Size = 0,
  // A base is overused once this many nodes have needed its stillness, if there's a limit.
  max_uses: Size? = none,
  uses: Map<NodeId, Size> = Map(),
  overused: NodeId? = none,
  slopes: Map<NodeId, Slope> = Map(),
  // This has the nodes that haven't been worked out again for a pair of variables.
  alone: Frozen<Motion>? = none,
  // Where each node would be still if no product were switched off. Only second slopes need this.
  unswitched: Map<NodeId, TermId> = Map(),
}

pub fn Motion.new(max_uses: Size? = none) -> Motion { Motion { max_uses } }

// Starts from what happens as the variable moves alone.
pub fn Motion.over(take alone: Frozen<Motion>) -> Motion { Motion { alone } }

fn Motion.nearby_of(self, id: NodeId) -> Nearby? {
  (try @layer_of(id)).settled else panic("the node has been settled")
}

fn Motion.slope_of(self, id: NodeId) -> Slope? {
  if (try @layer_of(id)).is_flat { return Slope { ..flat, smooth: @continuity(id) } }
  @slopes.get(id) else @alone?.slopes.get(id)
}

// Says whether the node mentions the variable, once it's been worked out.
pub fn Motion.reaches(self, id: NodeId) -> Bool { @layer_of(id) is not none }

// Says whether the node's slope is 0 wherever it has one, since at most its tests mention the
// variable.
pub fn Motion.is_flat(self, id: NodeId) -> Bool { @layer_of(id)?.is_flat != false }

// Works a node out. For a second slope, a factor has to be still for the partner's variable too, to
// switch a product off, and has to be settled for the partner.
pub fn Motion.work_out(
  edit self,
  edit b: Builder,
  switches: Switches,
  id: NodeId,
  shape: Shape,
  needs_slope: Bool,
  partner: Motion = Motion {},
) {
  is_flat = shape is not :variable(_) and shape.followed().all(operand => @is_flat(operand))
  has_slope = needs_slope and not is_flat

  // A polynomial's slope needs no tests.
  needs_tests = has_slope and not switches.is_polynomial(id)
  parts = @moving_parts(shape)
  base = @common_base(parts, needs_tests)
  if needs_tests or base is none {
    for part in parts {
      @settle(edit b, part)
      if base is none { @note_use(@top_base(part)) }
    }
  }

  var own = @find_nearby(edit b, base, shape)
  off = @find_off(edit b, switches.of(id), base, partner)
  own.still = b.either(own.still, off)
  settled = if base is none { some(own) } else { none }
  @layers[id] = Layer { base, own, settled, is_flat, has_switch: off != nowhere }

  if needs_tests { @settle(edit b, id) }
  if has_slope {
    @slopes[id] = @find_slope(edit b, switches, id, shape, partner)
  }
}

// Returns the test that one of a product's switches is off, given that the base moves.
fn Motion.find_off(
  self,
  edit b: Builder,
  switches: [Switch],
  base: NodeId?,
  partner: Motion,
) -> TermId {
  var off = nowhere
  for each in switches {
    if not @reaches(each.rest) { continue }
    is_still = b.both(@seen_from(edit b, base, each.factor).still, partner.stillness(each.factor))
    off = b.either(off, b.both(is_still, each.is_zero))
  }

  off
}

// Works a node out again, for a pair of variables.
pub fn Motion.rework(
  edit self,
  edit b: Builder,
  switches: Switches,
  id: NodeId,
  shape: Shape,
  edit partner: Motion,
) {
  for each in switches.of(id) {
    if @reaches(each.rest) { partner.settle(edit b, each.factor) }
  }

  was_settled = @layer(id).settled is not none
  @work_out(edit b, switches, id, shape, @alone?.slopes.has(id) == true, partner)
  if was_settled { @settle(edit b, id) }
}

// Returns the operands that mention the variable, and the parts of templates that those move.
fn Motion.moving_parts(self, shape: Shape) -> List<NodeId> {
  var parts = shape.operands()
  if shape is :call(_, links, _) {
    for link in links {
      if @reaches(link.operand) { parts.append(link.watched_parts()) }
    }
  }

  parts.retain(part => @reaches(part))
  parts
}

// Returns what a node does given that its base moves, apart from being switched off.
fn Motion.find_nearby(self, edit b: Builder, base: NodeId?, shape: Shape) -> Nearby {
  match shape {
    :constant => unmoved
    :variable(_) => just_moving
    :chain(links, _) | :call(_, links, _) => @chain_nearby(edit b, base, links)
    :plateau(operands, is_level) => {
      var inner = unmoved
      for operand in operands {
        inner = together(edit b, inner, @seen_from(edit b, base, operand))
      }

      continuous = b.both(inner.continuous, b.either(inner.still, is_level))
      Nearby { continuous, still: everywhere, unused: inner.unused }
    }
    :extreme(first, second, contest) => {
      (u, v) = (@seen_from(edit b, base, first), @seen_from(edit b, base, second))

      // Each side has to be still, or else lose outright.
      together(
        edit b,
        Nearby { ..u, still: b.either(u.still, contest.picks_second) },
        Nearby { ..v, still: b.either(v.still, contest.picks_first) },
      )
    }
    :branch(test, holds, taken, otherwise) => {
      asked = @seen_from(edit b, base, test)
      (u, v) = (@seen_from(edit b, base, taken), @seen_from(edit b, base, otherwise))
      may_skip_base = base is not none and asked.unused != nowhere
      Nearby {
        continuous: b.both(asked.continuous, b.choose_test(holds, u.continuous, v.continuous)),
        still: b.choose_test(holds, u.still, v.still),
        unused: if may_skip_base {
          b.both(asked.unused, b.choose_test(holds, u.unused, v.unused))
        } else {
          nowhere
        },
      }
    }
  }
}

// Returns what two operands do between them.
fn together(edit b: Builder, u: Nearby, v: Nearby) -> Nearby {
  Nearby {
    continuous: b.both(u.continuous, v.continuous),
    still: b.both(u.still, v.still),
    unused: b.both(u.unused, v.unused),
  }
}

fn Motion.chain_nearby(self, edit b: Builder, base: NodeId?, links: [Link]) -> Nearby {
  var nearby = unmoved
  for link in links {
    if not @reaches(link.operand) { continue }

    var own = link.continuous
    if link.mute is some(mute) {
      own = b.either(own, b.both(mute.when, @seen_from(edit b, base, mute.other).still))
    }

    watched = b.all(link.watched.map(part => @seen_from(edit b, base, part).continuous))
    inner = @seen_from(edit b, base, link.operand)
    nearby = together(edit b, nearby, inner)
    nearby.continuous = b.both(nearby.continuous, b.excused(inner.still, b.both(own, watched)))
  }

  nearby
}

// This comes after all the nodes have been worked out, and takes them in the same order.
pub fn Motion.note_unswitched(edit self, edit b: Builder, nodes: [Node], moving: [NodeId]) {
  if not moving.any(id => @has_switch(id)) { return }

  var plain = Motion.new()
  for id in moving {
    plain.work_out(edit b, Switches.empty(), id, nodes[Int(id)].shape, needs_slope: false)
    if @layer(id).settled is none { continue }

    plain.settle(edit b, id)
    @unswitched[id] = plain.stillness(id)
  }
}

fn Motion.find_slope(
  self,
  edit b: Builder,
  switches: Switches,
  id: NodeId,
  shape: Shape,
  partner: Motion,
) -> Slope {
  var parts = Parts {}
  if switches.is_polynomial(id) {
    for part in @moving_parts(shape) {
      parts.responses[part] = Response.in_polynomial(@slope(part))
    }

    return parts.slope(edit b, shape, Whole {})
  }

  for part in @moving_parts(shape) {
    parts.responses[part] = Response {
      continuous: @continuity(part),
      still: @stillness(part),
      slope: @slope(part),
    }
  }

  whole = Whole {
    continuous: @continuity(id),
    still: @stillness(id),
    off: @find_off(edit b, switches.of(id), none, partner),
    hides_slope: @hides_slope(switches, id),
  }

  parts.slope(edit b, shape, whole)
}

// Says whether the node can switch off a factor whose slope may not exist. A polynomial's always
// does, so 0 times it will do.
fn Motion.hides_slope(self, switches: Switches, id: NodeId) -> Bool {
  switches.of(id).any(each => @reaches(each.rest) and not switches.is_polynomial(each.rest))
}

pub fn Motion.continuity(self, node: NodeId?) -> TermId {
  @nearby_of(node else return everywhere)?.continuous else everywhere
}

pub fn Motion.stillness(self, node: NodeId?) -> TermId {
  @nearby_of(node else return everywhere)?.still else everywhere
}

// Unlike `stillness`, this needs no factor's value.
pub fn Motion.unswitched_stillness(self, node: NodeId) -> TermId {
  @alone?.unswitched.get(node) else @stillness(node)
}

pub fn Motion.has_switch(self, node: NodeId) -> Bool { @layer_of(node)?.has_switch == true }

// Returns where a formula can leave the node out. That includes wherever it's still.
pub fn Motion.vanishing(self, node: NodeId?) -> TermId {
  @slope(node).vanishes else @stillness(node)
}

// Returns the slope of a node that no other may have needed yet.
pub fn Motion.finished_slope(edit self, edit b: Builder, id: NodeId) -> Slope {
  if @is_flat(id) { @settle(edit b, id) }
  @slope(id)
}

pub fn Motion.slope(self, node: NodeId?) -> Slope { @slope_of(node else return flat) else flat }
