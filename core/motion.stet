// What happens to each node as one variable moves, and the others are held constant. layers.stet
// finds where a node is continuous and still, and slope_rules.stet finds its slope from that.
//
// Continuity is tracked apart from slopes, since a test or the losing side of a min only has to be
// continuous. So `if abs(x) < 1 then x^2 else 1` has a slope at 0, though abs has none there.
//
// Three tests say that a node adds nothing to a slope. Each holds wherever the one before it does.
// - Unswitched stillness (Axis.unswitched_stillness) is where the node would be still if no factor
//   of 0 counted, as `max(x, 0)` is below 0. It needs no factor's value, so a second slope asks it
//   before the other two.
// - Stillness (Response.still) is where the node counts as a constant, as README.md defines that.
//   It adds the products that are switched off, such as `w*abs(x)` at w = 0. Conditions use this
//   one, so `sqrt(max(x, 0))` has a slope at -1, though sqrt has none at 0.
// - Vanishing (Response.vanishing) is where the slope is known to be 0. It adds parts that move,
//   such as `k*step(x)` if step's template gives the slope 0. Formulas use this one, so they
//   needn't test k.
//
// Slope.bare isn't a test. It's the formula that's left where the slope doesn't vanish.

import ./builder { Builder }
import ./graph { TermId }
import ./layers { Layers }
import ./node_map { NodeMap }
import ./plan { Plan }
import ./rules { NodeId }
import ./slope_rules { Parts, Response, Slope, Whole, flat }
import ./switches { Switch }

pub type Motion { pub layers: Layers, slopes: NodeMap<Slope> }

pub fn Motion.new(max_uses: Size? = none) -> Motion {
  Motion { layers: Layers.new(max_uses), slopes: NodeMap.new() }
}

// Makes this cheap to copy.
pub fn Motion.share(edit self) {
  @layers.share()
  @slopes.share()
}

// Works out a node that mentions the variable, after its operands. The switches are the node's own.
pub fn Motion.work_out(edit self, edit b: Builder, plan: Plan, id: NodeId, switches: [Switch]) {
  shape = plan.nodes[Int(id)].shape
  needs_slope = plan.needs_slope.has(id)
  is_polynomial = plan.switches.is_polynomial(id)
  moving = @layers.add(edit b, id, shape, switches, needs_tests: needs_slope and not is_polynomial)
  if not needs_slope or @layers.is_flat(id) { return }

  var parts = Parts {}
  for part in moving {
    parts.responses[part] = if is_polynomial {
      Response.in_polynomial(@slope(edit b, part))
    } else {
      @response(edit b, part)
    }
  }

  whole = if is_polynomial { Whole {} } else { @whole(edit b, plan, id, switches) }
  @slopes.put(id, parts.slope(edit b, shape, whole))
}

fn Motion.whole(edit self, edit b: Builder, plan: Plan, id: NodeId, switches: [Switch]) -> Whole {
  nearby = @layers.nearby(edit b, id)
  Whole {
    continuous: nearby.continuous,
    still: nearby.still,
    off: @layers.where_off(edit b, switches),
    // A polynomial's slope always exists, so 0 times it will do.
    hides_slope: switches.any(
      each => @layers.reaches(each.rest) and not plan.switches.is_polynomial(each.rest)
    ),
  }
}

pub fn Motion.response(edit self, edit b: Builder, id: NodeId) -> Response {
  nearby = @layers.nearby(edit b, id)
  Response { continuous: nearby.continuous, still: nearby.still, slope: @slope(edit b, id) }
}

// This means nothing for a node whose slope the plan doesn't need.
pub fn Motion.slope(edit self, edit b: Builder, id: NodeId) -> Slope {
  if @slopes.get(id) is some(slope) { return slope }
  if @layers.is_flat(id) {
    Slope { ..flat, smooth: @layers.nearby(edit b, id).continuous }
  } else {
    flat
  }
}

pub fn Motion.bare_slope(self, id: NodeId) -> TermId? { @slopes.get(id)?.bare }
