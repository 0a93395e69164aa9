// One of the two variables of a second slope. It's moved alone just once, and then each of its
// pairs takes a copy, and works a few nodes out again.

import ./builder { Builder }
import ./graph { TermId }
import ./layers { Layers }
import ./motion { Motion }
import ./plan { Plan }
import ./rules { NodeId }
import ./sweep { Sweep }
import ./switches { Switch }

pub type Axis { pub motion: Motion, unswitched: Frozen<Map<NodeId, TermId>> }

// Takes the nodes that mention the variable, in order.
pub fn Axis.new(edit b: Builder, plan: Plan, moving: [NodeId]) -> Axis {
  var sweep = Sweep.new(plan, moving)
  _ = sweep.run(edit b)  // With no limit on uses, this goes to the end.

  var motion = take sweep.motion
  unswitched = find_unswitched(edit b, plan, motion.layers, moving)
  motion.share()
  Axis { motion, unswitched: Frozen.of(unswitched) }
}

// Goes through the nodes again with no switches, if any of them has one.
fn find_unswitched(
  edit b: Builder,
  plan: Plan,
  layers: Layers,
  moving: [NodeId],
) -> Map<NodeId, TermId> {
  var found = Map<NodeId, TermId>(), plain = Layers.new()
  if not moving.any(id => layers.has_switch(id)) { return found }

  for id in moving {
    _ = plain.add(edit b, id, plan.nodes[Int(id)].shape, switches: [], needs_tests: false)
    if layers.is_settled(id) { found[id] = plain.nearby(edit b, id).still }
  }

  found
}

pub fn Axis.reaches(self, id: NodeId) -> Bool { @motion.layers.reaches(id) }

pub fn Axis.stillness(edit self, edit b: Builder, id: NodeId?) -> TermId {
  @motion.layers.nearby(edit b, id).still
}

// Returns where the node would be still if no product were switched off.
pub fn Axis.unswitched_stillness(edit self, edit b: Builder, id: NodeId) -> TermId {
  @unswitched.get(id) else @stillness(edit b, id)
}

// Works a node out again, so that a factor only switches it off if it's still for the partner too.
pub fn Axis.rework(edit self, edit b: Builder, plan: Plan, id: NodeId, edit partner: Axis) {
  var switches = List<Switch>()
  for each in plan.switches.of(id) {
    if not @reaches(each.rest) { continue }
    switches.push(Switch { ..each, partner_still: partner.stillness(edit b, each.factor) })
  }

  was_settled = @motion.layers.is_settled(id)
  @motion.work_out(edit b, plan, id, switches)
  if was_settled { @motion.layers.settle(edit b, id) }
}
