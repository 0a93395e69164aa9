// Keeps each node's tests in layers, so that variables can share them.
//
// Where a weighted sum is still depends on the variable. All that's made from the sum is still
// there too, and elsewhere it does the same whichever variable moves the sum. So a node's own tests
// take an earlier node, its base, to be moving. They're only joined with those of the base when
// they're asked for, and a thousand tiers on one sum then need that once for each variable.

part of motion

// Going down from a node to its base, and on to that one's, is a step each. A node whose slope is
// worked out may take this many to find its base, since it needs all its tests joined anyway.
const steps_for_slope = 4

// The other nodes may take this many each on average, which keeps the work for a variable linear.
// A sum of all the values of a recurrence takes one for each time that their number doubles.
const steps_per_node = 8

data Layer {
  // All the node's paths to the variable go through this one. It's none for the variable itself.
  base: NodeId?,
  // What the node does, given that its base is continuous and isn't still.
  own: Nearby,
  // What it does as the variable moves, once that's been asked for.
  settled: Nearby?,
  // Says that only its tests, signs and floors mention the variable.
  is_flat: Bool,
  // Says that it's a product that can be switched off while its base moves.
  has_switch: Bool,
}

// What a node does if it doesn't mention the variable.
const unmoved = Nearby { continuous: everywhere, still: everywhere, unused: everywhere }

// What a base does, as far as the layer above it can tell.
const just_moving = Nearby { continuous: everywhere, still: nowhere }

fn Motion.layer_of(self, id: NodeId) -> read Layer? { @layers.get(id) else @alone?.layers.get(id) }

fn Motion.layer(self, id: NodeId) -> read Layer {
  @layer_of(id) else panic("it mentions the variable")
}

// Returns the nearest base that a user of the node could have. One that's never still would share
// nothing, and one that always is can't be moving.
fn Motion.top_base(self, id: NodeId) -> NodeId? {
  layer = @layer(id)
  if layer.own.still == nowhere or layer.own.still == everywhere { layer.base } else { id }
}

// Returns the nearest base that all these nodes have, or none if it's too far down.
fn Motion.common_base(edit self, parts: [NodeId], has_slope: Bool) -> NodeId? {
  @spare_steps += steps_per_node
  var base = try @top_base(try parts.first())
  for part in parts[1..] {
    var other = try @top_base(part), steps = 0
    while other != base {
      if @spare_steps == 0 or (has_slope and steps == steps_for_slope) { return none }
      @spare_steps -= 1
      steps += 1

      // A node comes after its base.
      if other > base { other = try @layer(other).base } else { base = try @layer(base).base }
    }
  }

  base
}

// Returns what the node does, given that one of the bases below it moves. If that's none, the node
// has to be settled.
fn Motion.seen_from(self, edit b: Builder, base: NodeId?, node: NodeId?) -> Nearby {
  id = node else return unmoved
  top = @layer_of(id) else return unmoved
  if base is none { return top.settled else panic("the node has been settled") }
  if base == id { return just_moving }

  // This is grouped as `a or (b or c)` and not as `(a or b) or c`, so variables that come in at
  // different depths share the layers above them.
  var nearby = top.own, below = top.base
  while below != base {
    layer = @layer(below else panic("the base is below the node"))
    nearby = stacked(edit b, layer.own, nearby)
    below = layer.base
  }

  nearby
}

// Joins the node's tests with all those below it. This has to be done before they're read.
pub fn Motion.settle(edit self, edit b: Builder, id: NodeId) {
  if not @reaches(id) or @layer(id).settled is not none { return }

  var path: List<NodeId> = [id], lowest = id
  loop {
    lowest = @layer(lowest).base else panic("a node with no base starts settled")
    if @layer(lowest).settled is not none { break }
    path.push(lowest)
  }

  // Without steps to spare, each layer is settled on the way up, and is never gone through again.
  if path.size > @spare_steps {
    for next in reverse path { @settle_on(edit b, @layer(next).base, next) }
    return
  }

  // The node's base is settled as well, since its other users may be next.
  @spare_steps -= path.size - 1
  if path.size > 1 { @settle_on(edit b, lowest, path[1]) }
  @settle_on(edit b, if @top_base(id) == id { lowest } else { @layer(id).base }, id)
}

fn Motion.settle_on(edit self, edit b: Builder, base: NodeId?, id: NodeId) {
  @note_use(base)
  settled = stacked(edit b, @seen_from(edit b, none, base), @seen_from(edit b, base, id))
  @layers[id] = Layer { ..@layer(id), settled }
}

// Counts the times that a base's own stillness goes into another node's tests.
fn Motion.note_use(edit self, base: NodeId?) {
  (id, limit) = (base else return, @max_uses else return)
  @uses.get_or_insert(id, 0) += 1
  if @uses.get(id) == limit { @overused = id }
}

// Returns a base that has just become overused, which is settled.
pub fn Motion.take_overused(edit self) -> NodeId? { @overused.take() }

// Takes the node that's just been worked out to be still everywhere, or nowhere.
pub fn Motion.assume(edit self, edit b: Builder, id: NodeId, is_still: Bool) {
  @settle(edit b, id)
  own = Nearby { continuous: @continuity(id), still: if is_still { everywhere } else { nowhere } }
  @layers[id] = Layer { ..@layer(id), base: none, own, settled: own }
}

// Joins what a base does with what a node does given that the base moves.
fn stacked(edit b: Builder, lower: Nearby, upper: Nearby) -> Nearby {
  // Where the base isn't used, its tests may be undefined.
  unused = upper.unused
  continuous = b.excused(lower.still, where_used(b, upper.continuous, unused))
  Nearby {
    continuous: b.either(unused, b.both(lower.continuous, continuous)),
    still: b.either(unused, b.either(lower.still, where_used(b, upper.still, unused))),
    unused: b.either(unused, lower.unused),
  }
}

// Leaves out the start of a test, if that only asks whether the base is unused.
fn where_used(b: Builder, test: TermId, unused: TermId) -> TermId {
  if test == unused { return nowhere }
  if b.graph.terms[test] is :either(first, rest) and first == unused { rest } else { test }
}
