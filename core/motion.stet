// What happens to each node as one variable moves, and the others stay still.
//
// Two things are tracked, since a test or the losing side of a min only has to be continuous. So
// `if abs(x) < 1 then x^2 else 1` has a slope at 0, though abs has none there.

import ./builder { Builder, everywhere, one, zero }
import ./graph { TermId }
import ./rules { Link, NodeId, Shape }

// Given that a node is defined, its slope exists and is `formula` wherever `smooth` holds.
pub data Slope { formula: TermId, smooth: TermId }

const still = Slope { formula: zero, smooth: everywhere }

// Each node that mentions the variable has to be worked out after its operands. The others are
// left out.
pub type Motion {
  // Given that a node is defined, this is where it's defined nearby too, and is continuous. For a
  // test, that means that its answer is the same nearby.
  continuous: Map<NodeId, TermId>,
  slopes: Map<NodeId, Slope>,
}

pub fn Motion.new() -> Motion { Motion { continuous: Map(), slopes: Map() } }

pub fn Motion.find_continuity(edit self, edit b: Builder, id: NodeId, shape: Shape) {
  @continuous[id] = match shape {
    :constant | :variable => everywhere
    :chain(links) | :call(_, links) => @chain_continuity(edit b, links)
    :plateau(operands, is_level) => b.both(@all_continuous(edit b, operands), is_level)
    :extreme(first, second, _, _) => @all_continuous(edit b, [first, second])
    :branch(test, holds, taken, otherwise) =>
      b.both(@continuity(test), b.choose_test(holds, @continuity(taken), @continuity(otherwise)))
  }
}

fn Motion.chain_continuity(self, edit b: Builder, links: [Link]) -> TermId {
  var continuous = everywhere
  for link in links {
    inner = @continuous.get(link.operand) else continue
    continuous = b.all([continuous, inner, @link_continuity(edit b, link)])
  }

  continuous
}

fn Motion.link_continuity(self, edit b: Builder, link: Link) -> TermId {
  b.both(link.continuous, @all_continuous(edit b, link.watched))
}

// The node's continuity has to be found first.
pub fn Motion.find_slope(edit self, edit b: Builder, id: NodeId, shape: Shape) -> Slope {
  slope = match shape {
    :constant => still
    :variable => Slope { formula: one, smooth: everywhere }
    :chain(links) | :call(_, links) => @chain_slope(edit b, links)
    :plateau(_, _) => Slope { formula: zero, smooth: @continuity(id) }
    :extreme(first, second, picks_first, is_apart) => {
      if_first = @slope_given(edit b, first, @continuity(second))
      if_second = @slope_given(edit b, second, @continuity(first))
      switch(edit b, is_apart, picks_first, if_first, if_second)
    }
    :branch(test, holds, taken, otherwise) => {
      switch(edit b, @continuity(test), holds, @slope(taken), @slope(otherwise))
    }
  }

  @slopes[id] = slope
  slope
}

fn Motion.chain_slope(self, edit b: Builder, links: [Link]) -> Slope {
  var formula = zero, smooth = everywhere
  for link in links {
    inner = @slopes.get(link.operand) else continue
    partial = link.partial else panic("a model that lacks a needed template is refused")
    formula = b.add(formula, b.multiply(partial, inner.formula))
    smooth = b.all([smooth, inner.smooth, @link_continuity(edit b, link), link.smooth])
  }

  Slope { formula, smooth }
}

// Chooses between two slopes, by a test that keeps its answer nearby wherever `is_steady` holds.
fn switch(edit b: Builder, is_steady: TermId, when: TermId, first: Slope, second: Slope) -> Slope {
  Slope {
    formula: b.choose(when, first.formula, second.formula),
    smooth: b.both(is_steady, b.choose_test(when, first.smooth, second.smooth)),
  }
}

fn Motion.slope_given(self, edit b: Builder, node: NodeId, condition: TermId) -> Slope {
  slope = @slope(node)
  Slope { ..slope, smooth: b.both(slope.smooth, condition) }
}

fn Motion.all_continuous(self, edit b: Builder, nodes: [NodeId]) -> TermId {
  b.all(nodes.map(node => @continuity(node)))
}

fn Motion.continuity(self, node: NodeId?) -> TermId {
  @continuous.get(node else return everywhere) else everywhere
}

fn Motion.slope(self, node: NodeId?) -> Slope { @slopes.get(node else return still) else still }
