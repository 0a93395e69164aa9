// What happens to each node as one variable moves, and the others are held constant.
//
// Continuity is tracked apart from slopes, since a test or the losing side of a min only has to be
// continuous. So `if abs(x) < 1 then x^2 else 1` has a slope at 0, though abs has none there.
//
// Stillness is tracked too, since a node that's still counts as a constant. So `sqrt(max(x, 0))`
// has a slope at -1, though sqrt has none at 0.

import ./builder { Builder, everywhere, nowhere, one, zero }
import ./graph { TermId }
import ./rules { Link, NodeId, Shape }

// Given that a node is defined, its slope exists and is `formula` wherever `smooth` holds.
pub data Slope { formula: TermId, smooth: TermId }

const flat = Slope { formula: zero, smooth: everywhere }

// What a node does near a point at which it's defined.
data Nearby {
  // Where it's defined nearby too, and is continuous. For a test, that means that its answer is the
  // same nearby.
  continuous: TermId,
  // Given that it's continuous, where it keeps its value nearby. This can be tested wherever the
  // node is defined, but says nothing at a jump.
  still: TermId,
}

// Each node that mentions the variable has to be worked out after its operands. The others are
// left out.
pub type Motion { nearby: Map<NodeId, Nearby>, slopes: Map<NodeId, Slope> }

pub fn Motion.new() -> Motion { Motion { nearby: Map(), slopes: Map() } }

pub fn Motion.find_nearby(edit self, edit b: Builder, id: NodeId, shape: Shape) {
  @nearby[id] = match shape {
    :constant => Nearby { continuous: everywhere, still: everywhere }
    :variable => Nearby { continuous: everywhere, still: nowhere }
    :chain(links) | :call(_, links) => @chain_nearby(edit b, links)
    :plateau(operands, is_level) => Nearby {
      continuous: b.both(
        @all_continuous(edit b, operands),
        b.either(@all_still(edit b, operands), is_level),
      ),
      still: everywhere,
    }
    :extreme(first, second, picks_first, is_apart) => Nearby {
      continuous: @all_continuous(edit b, [first, second]),
      // Each side has to be still, or else lose outright.
      still: b.both(
        b.either(@stillness(first), b.both(is_apart, b.opposite(picks_first))),
        b.either(@stillness(second), picks_first),
      ),
    }
    :branch(test, holds, taken, otherwise) => Nearby {
      continuous: b.both(
        @continuity(test),
        b.choose_test(holds, @continuity(taken), @continuity(otherwise)),
      ),
      still: b.choose_test(holds, @stillness(taken), @stillness(otherwise)),
    }
  }
}

fn Motion.chain_nearby(self, edit b: Builder, links: [Link]) -> Nearby {
  var continuous = everywhere, still = everywhere
  for link in links {
    inner = @nearby.get(link.operand) else continue
    own = b.either(inner.still, @link_continuity(edit b, link))
    continuous = b.all([continuous, inner.continuous, own])
    still = b.both(still, inner.still)
  }

  Nearby { continuous, still }
}

fn Motion.link_continuity(self, edit b: Builder, link: Link) -> TermId {
  b.both(link.continuous, @all_continuous(edit b, link.watched))
}

// `find_nearby` has to be called for the node first.
pub fn Motion.find_slope(edit self, edit b: Builder, id: NodeId, shape: Shape) -> Slope {
  slope = match shape {
    :constant => flat
    :variable => Slope { formula: one, smooth: everywhere }
    :chain(links) | :call(_, links) => @chain_slope(edit b, links)
    :plateau(_, _) => Slope { formula: zero, smooth: @continuity(id) }
    :extreme(first, second, picks_first, is_apart) => {
      if_first = @slope_given(edit b, first, @continuity(second))
      if_second = @slope_given(edit b, second, @continuity(first))
      chosen = switch(edit b, is_apart, picks_first, if_first, if_second)

      // If both sides are still, it doesn't matter which is chosen.
      are_still = @all_still(edit b, [first, second])
      Slope {
        formula: b.choose(are_still, zero, chosen.formula),
        smooth: b.either(b.both(are_still, @continuity(id)), chosen.smooth),
      }
    }
    :branch(test, holds, taken, otherwise) => {
      switch(edit b, @continuity(test), holds, @slope(taken), @slope(otherwise))
    }
  }

  @slopes[id] = slope
  slope
}

fn Motion.chain_slope(self, edit b: Builder, links: [Link]) -> Slope {
  var formula = zero, smooth = everywhere
  for link in links {
    inner = @slopes.get(link.operand) else continue
    partial = link.partial else panic("a model that lacks a needed template is refused")

    // Where the operand is still, the partial derivative may be undefined, so 0 times it won't do.
    still = @stillness(link.operand)
    formula = b.add(formula, b.choose(still, zero, b.multiply(partial, inner.formula)))
    own = b.either(still, b.both(@link_continuity(edit b, link), link.smooth))
    smooth = b.all([smooth, inner.smooth, own])
  }

  Slope { formula, smooth }
}

// Chooses between two slopes, by a test that keeps its answer nearby wherever `is_steady` holds.
fn switch(edit b: Builder, is_steady: TermId, when: TermId, first: Slope, second: Slope) -> Slope {
  Slope {
    formula: b.choose(when, first.formula, second.formula),
    smooth: b.both(is_steady, b.choose_test(when, first.smooth, second.smooth)),
  }
}

fn Motion.slope_given(self, edit b: Builder, node: NodeId, condition: TermId) -> Slope {
  slope = @slope(node)
  Slope { ..slope, smooth: b.both(slope.smooth, condition) }
}

fn Motion.all_continuous(self, edit b: Builder, nodes: [NodeId]) -> TermId {
  b.all(nodes.map(node => @continuity(node)))
}

fn Motion.all_still(self, edit b: Builder, nodes: [NodeId]) -> TermId {
  b.all(nodes.map(node => @stillness(node)))
}

fn Motion.continuity(self, node: NodeId?) -> TermId {
  @nearby.get(node else return everywhere)?.continuous else everywhere
}

fn Motion.stillness(self, node: NodeId?) -> TermId {
  @nearby.get(node else return everywhere)?.still else everywhere
}

fn Motion.slope(self, node: NodeId?) -> Slope { @slopes.get(node else return flat) else flat }
