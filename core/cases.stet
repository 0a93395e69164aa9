// Works out the outputs' slopes in one variable, by cases if that shares more with other variables.
//
// Layers let variables share what's only tested, if it's all made from one value. Tests on two sums
// aren't, and nor are tiers that have slopes of their own. Then each variable's test that a sum is
// still would go into every tier. So that test is asked once, at the top, and the rest is worked
// out for each answer, which no longer depends on the variable.

import ./builder { Builder, everywhere, nowhere }
import ./graph { TermId }
import ./plan { Plan }
import ./rules { NodeId }
import ./sweep { Sweep }

// Each split doubles the work for a variable.
const max_splits = 3

// Returns how many nodes can need one's stillness before it's split on. A few variables can't
// repeat enough terms for that to pay.
pub fn usual_limit(variable_count: Size) -> Size? {
  if variable_count > 8 { 16 } else { none }
}

// An output's slope is `formula` wherever `smooth` holds.
pub data Found { formula: TermId, smooth: TermId }

pub data Mover {
  plan: read Plan,
  // The nodes that mention the variable, in order, and the outputs among them.
  moving: [NodeId],
  outputs: [NodeId],
  max_uses: Size?,
}

// Returns a slope for each of the outputs.
pub fn Mover.slopes(self, edit b: Builder) -> List<Found> {
  @assuming(edit b, Map(), @max_uses)
    else @assuming(edit b, Map(), none)
    else panic("with no limit, there are no splits")
}

// Takes some nodes to be still or not. Returns none if that needs too many splits, as then each
// case would repeat the terms that they were meant to save.
fn Mover.assuming(
  self,
  edit b: Builder,
  assumed: Map<NodeId, Bool>,
  max_uses: Size?,
) -> List<Found>? {
  var sweep = Sweep.new(@plan, @moving, assumed, max_uses)
  while sweep.run(edit b) is some(base) {
    uses = @where_used(edit b, base) else continue
    if assumed.size == max_splits { return none }

    still = sweep.motion.layers.nearby(edit b, base).still

    // allow(may-not-terminate): Each split assumes one more node.
    return @by_cases(edit b, copy assumed, base, still, uses)
  }

  @outputs.map(id => {
    slope = sweep.motion.slope(edit b, id)
    Found { formula: slope.formula, smooth: slope.smooth }
  })
}

fn Mover.by_cases(
  self,
  edit b: Builder,
  take assumed: Map<NodeId, Bool>,
  base: NodeId,
  still: TermId,
  uses: Map<NodeId, TermId>,
) -> List<Found>? {
  assumed[base] = true
  if_still = try @assuming(edit b, assumed, @max_uses)
  assumed[base] = false
  if_moving = try @assuming(edit b, assumed, @max_uses)

  // Where an output doesn't use the base, it may be undefined, and either case will do.
  List.filled_by(@outputs.size, at => {
    when = b.both(uses.get(@outputs[at]) else nowhere, still)
    Found {
      formula: b.choose(when, if_still[at].formula, if_moving[at].formula),
      smooth: b.choose_test(when, if_still[at].smooth, if_moving[at].smooth),
    }
  })
}

// Returns, for each node that's made from the base, the test that it uses it. That's none if a
// template may use it while its call's arguments don't, since a slope formula may be undefined.
fn Mover.where_used(self, edit b: Builder, base: NodeId) -> Map<NodeId, TermId>? {
  var uses = Map.of_pairs([(base, everywhere)])
  for id in @moving[@moving.partition_point(each => each <= base)..] {
    shape = @plan.nodes[Int(id)].shape
    var used = nowhere
    if shape is :branch(test, holds, taken, otherwise) {
      sides = [taken, otherwise].map(side => uses.get(side else return nowhere) else nowhere)
      used = b.either(uses.get(test) else nowhere, b.choose_test(holds, sides[0], sides[1]))
    } else {
      for operand in shape.operands() { used = b.either(used, uses.get(operand) else nowhere) }
    }

    if shape is :call(_, links, _) | :watcher(links)
        and used != everywhere
        and links.any(link => link.watched_parts().any(part => uses.has(part))) {
      return none
    }

    if used != nowhere { uses[id] = used }
  }

  uses
}
