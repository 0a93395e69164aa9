// The rules for where each kind of node is continuous, and where it's still.

part of layers

// What a node does near a point at which it's defined.
pub data Nearby {
  // Where it's defined nearby too, and is continuous. For a test, that means that its answer is the
  // same nearby.
  continuous: TermId,
  // Given that it's continuous, where it keeps its value nearby. This can be tested wherever the
  // node is defined, but says nothing at a jump.
  still: TermId,
  // Where its base is only in branches that aren't taken.
  unused: TermId = nowhere,
}

// What a node does if it doesn't mention the variable.
const unmoved = Nearby { continuous: everywhere, still: everywhere, unused: everywhere }

// What a base does, as far as the layer above it can tell.
const just_moving = Nearby { continuous: everywhere, still: nowhere }

// Returns what a node does given that its base moves, apart from being switched off.
fn Layers.find_nearby(edit self, edit b: Builder, base: NodeId?, shape: Shape) -> Nearby {
  match shape {
    :constant => unmoved
    :variable(_) => just_moving
    :chain(links, _) | :call(_, links, _) | :watcher(links) => @chain_nearby(edit b, base, links)
    :plateau(operands, is_level) => {
      var inner = unmoved
      for operand in operands {
        inner = together(edit b, inner, @seen_from(edit b, base, operand))
      }

      continuous = b.both(inner.continuous, b.either(inner.still, is_level))
      Nearby { continuous, still: everywhere, unused: inner.unused }
    }
    :extreme(first, second, contest) => {
      (u, v) = (@seen_from(edit b, base, first), @seen_from(edit b, base, second))

      // Each side has to be still, or else lose outright.
      together(
        edit b,
        Nearby { ..u, still: b.either(u.still, contest.picks_second) },
        Nearby { ..v, still: b.either(v.still, contest.picks_first) },
      )
    }
    :branch(test, holds, taken, otherwise) => {
      asked = @seen_from(edit b, base, test)
      (u, v) = (@seen_from(edit b, base, taken), @seen_from(edit b, base, otherwise))
      may_skip_base = base is not none and asked.unused != nowhere
      Nearby {
        continuous: b.both(asked.continuous, b.choose_test(holds, u.continuous, v.continuous)),
        still: b.choose_test(holds, u.still, v.still),
        unused: if may_skip_base {
          b.both(asked.unused, b.choose_test(holds, u.unused, v.unused))
        } else {
          nowhere
        },
      }
    }
  }
}

// Returns what two operands do between them.
fn together(edit b: Builder, u: Nearby, v: Nearby) -> Nearby {
  Nearby {
    continuous: b.both(u.continuous, v.continuous),
    still: b.both(u.still, v.still),
    unused: b.both(u.unused, v.unused),
  }
}

fn Layers.chain_nearby(edit self, edit b: Builder, base: NodeId?, links: [Link]) -> Nearby {
  var nearby = unmoved
  for link in links {
    if not @reaches(link.operand) { continue }

    var own = link.continuous
    if link.mute is some(mute) {
      own = b.either(own, b.both(mute.when, @seen_from(edit b, base, mute.other).still))
    }

    watched = b.all(link.watched.map(part => @seen_from(edit b, base, part).continuous))
    inner = @seen_from(edit b, base, link.operand)
    nearby = together(edit b, nearby, inner)
    nearby.continuous =
      b.both(nearby.continuous, excused(edit b, inner.still, b.both(own, watched)))
  }

  nearby
}

// Returns the test that one of a product's switches is off, given that the base moves.
fn Layers.find_off(edit self, edit b: Builder, base: NodeId?, switches: [Switch]) -> TermId {
  var off = nowhere
  for each in switches {
    if not @reaches(each.rest) { continue }
    still = @seen_from(edit b, base, each.factor).still
    off = b.either(off, each.where_off(edit b, still))
  }

  off
}

// Joins what a base does with what a node does given that the base moves.
fn stacked(edit b: Builder, lower: Nearby, upper: Nearby) -> Nearby {
  // Where the base isn't used, its tests may be undefined.
  unused = upper.unused
  continuous = excused(edit b, lower.still, where_used(b, upper.continuous, unused))
  Nearby {
    continuous: b.either(unused, b.both(lower.continuous, continuous)),
    still: b.either(unused, b.either(lower.still, where_used(b, upper.still, unused))),
    unused: b.either(unused, lower.unused),
  }
}

// Leaves out the start of a test, if that only asks whether the base is unused.
fn where_used(b: Builder, test: TermId, unused: TermId) -> TermId {
  if test == unused { return nowhere }
  if b.graph.terms[test] is :either(first, rest) and first == unused { rest } else { test }
}
