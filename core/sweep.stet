// Carries one variable's motion through the nodes that mention it, for first and second slopes
// alike.

import ./builder { Builder }
import ./motion { Motion }
import ./plan { Plan }
import ./rules { NodeId }

pub type Sweep {
  plan: read Plan,
  moving: [NodeId],
  done: Size = 0,
  // The nodes that are taken to be still everywhere, or nowhere.
  assumed: Map<NodeId, Bool>,
  pub motion: Motion,
}

// Takes the nodes that mention the variable, in order.
pub fn Sweep.new(
  plan: Plan,
  moving: [NodeId],
  take assumed: Map<NodeId, Bool> = Map(),
  max_uses: Size? = none,
) -> Sweep {
  Sweep { plan, moving, assumed, motion: Motion.new(max_uses) }
}

// Works nodes out until a base becomes overused, and returns that. Returns none once all are done.
pub fn Sweep.run(edit self, edit b: Builder) -> NodeId? {
  while @done < @moving.size {
    id = @moving[@done]
    @done += 1
    @motion.work_out(edit b, @plan, id, @plan.switches.of(id))
    if @assumed.get(id) is some(is_still) { @motion.layers.assume(edit b, id, is_still) }
    if @plan.tested_roots.has(id) { @motion.layers.settle(edit b, id) }
    if @motion.layers.uses.take_overused() is some(base) { return base }
  }

  none
}
