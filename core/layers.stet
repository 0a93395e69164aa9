// Keeps the tests that each node is continuous and still, in layers that variables can share.
//
// Where a weighted sum is still depends on the variable. All that's made from the sum is still
// there too, and elsewhere it does the same whichever variable moves the sum. So a node's own tests
// take an earlier node, its base, to be moving. The node is only settled, which joins them
// with those of the base, when they're asked for. A thousand tiers on one sum then need that once
// for each variable.

part nearby

import ./builder { Builder, everywhere, nowhere }
import ./graph { TermId }
import ./node_map { NodeMap }
import ./reasons { excused }
import ./rules { Link, NodeId, Shape }
import ./switches { Switch }
import ./uses { Uses }

// Going down from a node to its base, and on to that one's, is a step each. A node whose slope is
// worked out may take this many to find its base, since it needs all its tests joined anyway.
const steps_for_slope = 4

// The other nodes may take this many each on average, which keeps the work for a variable linear.
// A sum of all the values of a recurrence takes one for each time that their number doubles.
const steps_per_node = 8

data Layer {
  // All the node's paths to the variable go through this one. It's none for the variable itself.
  base: NodeId?,
  // What the node does, given that its base is continuous and isn't still.
  own: Nearby,
  // What it does as the variable moves, once it's settled.
  settled: Nearby?,
  // Says that only its tests, signs and floors mention the variable.
  is_flat: Bool,
  // Says that it's a product that can be switched off while its base moves.
  has_switch: Bool,
}

// There's a layer for each node that mentions the variable, and for no other.
pub type Layers { by_node: NodeMap<Layer>, spare_steps: Size = 0, pub uses: Uses }

pub fn Layers.new(max_uses: Size? = none) -> Layers {
  Layers { by_node: NodeMap.new(), uses: Uses.new(max_uses) }
}

// Makes this cheap to copy. Each copy has to earn its own spare steps.
pub fn Layers.share(edit self) {
  @by_node.share()
  @spare_steps = 0
}

// Says whether the node mentions the variable, once it's been added.
pub fn Layers.reaches(self, id: NodeId) -> Bool { @by_node.get(id) is not none }

// Says whether the node's slope is 0 wherever it has one, since at most its tests mention the
// variable.
pub fn Layers.is_flat(self, id: NodeId) -> Bool { @by_node.get(id)?.is_flat != false }

pub fn Layers.has_switch(self, id: NodeId) -> Bool { @by_node.get(id)?.has_switch == true }

pub fn Layers.is_settled(self, id: NodeId) -> Bool { @layer(id).settled is not none }

// Adds a node that mentions the variable, after its operands, and returns its parts that do too.
// `needs_tests` says that its slope will ask for their tests and its own, unless it's flat.
pub fn Layers.add(
  edit self,
  edit b: Builder,
  id: NodeId,
  shape: Shape,
  switches: [Switch],
  needs_tests: Bool,
) -> List<NodeId> {
  is_flat = shape is not :variable(_) and not shape.follows_any(operand => not @is_flat(operand))
  settles_now = needs_tests and not is_flat
  var parts = shape.parts(operand => @reaches(operand))
  parts.retain(part => @reaches(part))
  base = @common_base(parts, settles_now)
  if settles_now or base is none {
    for part in parts {
      @settle(edit b, part)
      if base is none { @uses.note(@top_base(part)) }
    }
  }

  var own = @find_nearby(edit b, base, shape)
  off = @find_off(edit b, base, switches)
  own.still = b.either(own.still, off)
  settled = if base is none { some(own) } else { none }
  @by_node.put(id, Layer { base, own, settled, is_flat, has_switch: off != nowhere })
  if settles_now { @settle(edit b, id) }
  parts
}

// Takes the node that's just been added to be still everywhere, or nowhere.
pub fn Layers.assume(edit self, edit b: Builder, id: NodeId, is_still: Bool) {
  continuous = @nearby(edit b, id).continuous
  own = Nearby { continuous, still: if is_still { everywhere } else { nowhere } }
  @by_node.put(id, Layer { ..@layer(id), base: none, own, settled: own })
}

// Returns what the node does as the variable moves, after settling it if that's needed.
pub fn Layers.nearby(edit self, edit b: Builder, node: NodeId?) -> Nearby {
  id = node else return unmoved
  (@by_node.get(id) else return unmoved).settled else @settle_from_below(edit b, id)
}

// Nothing has to be settled before it's read, but doing so early gives its users less to go
// through.
pub fn Layers.settle(edit self, edit b: Builder, id: NodeId) { _ = @nearby(edit b, id) }

// Returns the test that one of a product's switches is off, as the variable moves.
pub fn Layers.where_off(edit self, edit b: Builder, switches: [Switch]) -> TermId {
  @find_off(edit b, none, switches)
}

fn Layers.layer(self, id: NodeId) -> read Layer {
  @by_node.get(id) else panic("it mentions the variable")
}

// Returns the nearest base that a user of the node could have. One that's never still would share
// nothing, and one that always is can't be moving.
fn Layers.top_base(self, id: NodeId) -> NodeId? {
  layer = @layer(id)
  if layer.own.still == nowhere or layer.own.still == everywhere { layer.base } else { id }
}

// Returns the nearest base that all these nodes have, or none if it's too far down.
fn Layers.common_base(edit self, parts: [NodeId], has_slope: Bool) -> NodeId? {
  @spare_steps += steps_per_node
  var base = try @top_base(try parts.first())
  for part in parts[1..] {
    var other = try @top_base(part), steps = 0
    while other != base {
      if @spare_steps == 0 or (has_slope and steps == steps_for_slope) { return none }
      @spare_steps -= 1
      steps += 1

      // A node comes after its base.
      if other > base { other = try @layer(other).base } else { base = try @layer(base).base }
    }
  }

  base
}

// Returns what the node does, given that one of the bases below it moves, or else the variable.
fn Layers.seen_from(edit self, edit b: Builder, base: NodeId?, node: NodeId?) -> Nearby {
  @seen_above(edit b, base else return @nearby(edit b, node), node else return unmoved)
}

fn Layers.seen_above(self, edit b: Builder, base: NodeId, id: NodeId) -> Nearby {
  top = @by_node.get(id) else return unmoved
  if base == id { return just_moving }

  // This is grouped as `a or (b or c)` and not as `(a or b) or c`, so variables that come in at
  // different depths share the layers above them.
  var nearby = top.own, below = top.base
  while below != base {
    layer = @layer(below else panic("the base is below the node"))
    nearby = stacked(edit b, layer.own, nearby)
    below = layer.base
  }

  nearby
}

// Joins the tests of a node that isn't settled with all those below it.
fn Layers.settle_from_below(edit self, edit b: Builder, id: NodeId) -> Nearby {
  var path: List<NodeId> = [id]
  loop {
    base = @layer(path[path.size - 1]).base else panic("a node with no base starts settled")
    if @layer(base).settled is some(nearby) {
      return @settle_path(edit b, Footing { base, nearby }, path)
    }

    path.push(base)
  }
}

// A settled node, on which those above it can be settled.
data Footing { base: NodeId, nearby: Nearby }

// Settles the first node of a path that leads down to the footing.
fn Layers.settle_path(edit self, edit b: Builder, lowest: Footing, path: [NodeId]) -> Nearby {
  var footing = lowest

  // Without steps to spare, each layer is settled on the way up, and is never gone through again.
  if path.size > @spare_steps {
    for next in reverse path { footing = @settle_on(edit b, footing, next) }
    return footing.nearby
  }

  // The node's base is settled as well, since its other users may be next.
  @spare_steps -= path.size - 1
  if path.size > 1 { footing = @settle_on(edit b, lowest, path[1]) }
  id = path[0]
  @settle_on(edit b, if @top_base(id) == id { lowest } else { footing }, id).nearby
}

fn Layers.settle_on(edit self, edit b: Builder, footing: Footing, id: NodeId) -> Footing {
  @uses.note(footing.base)
  nearby = stacked(edit b, footing.nearby, @seen_above(edit b, footing.base, id))
  @by_node.put(id, Layer { ..@layer(id), settled: nearby })
  Footing { base: id, nearby }
}
