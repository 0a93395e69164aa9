// What a node's slope has to be at a point, given those of its operands, for claims.

part of motion

// How a node changes at a point.
spec data Change { is_still: Bool, slope: Ratio }

spec fn no_change() -> Change { Change { is_still: true, slope: Ratio.whole(0) } }

spec fn Change.plus(self, other: Change) -> Change {
  Change { is_still: @is_still and other.is_still, slope: @slope.plus(other.slope) }
}

spec fn Slope.gives(self, at: Values, change: Change) -> Bool {
  at.number(@formula) == change.slope
    and if change.is_still {
      change.slope.top == 0
    } else {
      @moving is some(moving) and at.number(moving) == change.slope
    }
}

// What an operand adds to a slope. A still one adds nothing, even if the partial derivative is
// undefined. This is none if the operand's own terms can't be worked out, or disagree.
spec fn share_of(at: Values, partial: Int, inner: Slope, still: Int) -> Change? {
  change = Change { is_still: try at.truth(still), slope: try at.number(inner.formula) }
  if not inner.gives(at, change) { return none }
  if change.is_still { return no_change() }
  factor = try at.number(partial)
  Change { is_still: false, slope: factor.times(change.slope) }
}

// The sum of each operand's slope times the partial derivative in it.
spec fn Motion.chain_rule(self, at: Values, links: [Link], is_polynomial: Bool) -> Change? {
  link = links.last() else return no_change()
  before = try @chain_rule(at, links[..links.size - 1], is_polynomial)
  inner = @slope_of(link.operand) else return before
  before.plus(try share_of(at, try link.partial, inner, @vanishing_in(link.operand, is_polynomial)))
}

// An operation's edge in an operand only counts if that operand moves.
spec fn Motion.is_off_edge(self, at: Values, link: Link, still: Int) -> Bool? {
  if try at.truth(still) { return true }
  if not (try at.truth(link.continuous)) { return false }
  if not (try at.all(link.watched.map(node => @continuity(node)))) { return false }
  if not (try at.truth(link.smooth)) { return false }
  at.truth(@continuity(link.watched_for_corners))
}

// Says whether each operand has a slope, and is off the operation's edge.
spec fn Motion.is_smooth(self, at: Values, links: [Link], is_polynomial: Bool) -> Bool? {
  link = links.last() else return true
  if not (try @is_smooth(at, links[..links.size - 1], is_polynomial)) { return false }
  inner = @slope_of(link.operand) else return true
  if not (try at.truth(inner.smooth)) { return false }
  @is_off_edge(at, link, @stillness_in(link.operand, is_polynomial))
}

spec fn Motion.obeys_chain_rule(
  self,
  at: Values,
  links: [Link],
  is_polynomial: Bool,
  slope: Slope,
) -> Bool {
  if @chain_rule(at, links, is_polynomial) is some(change) and not slope.gives(at, change) {
    return false
  }

  holds = @is_smooth(at, links, is_polynomial) else return true
  at.truth(slope.smooth) == holds
}

// Says whether this is the chosen side's slope, wherever the choice is steady.
spec fn Slope.follows(self, at: Values, is_steady: TermId, chosen: Slope) -> Bool {
  (at.number(chosen.formula) is none or at.number(@formula) == at.number(chosen.formula))
    and at.agree(@smooth, :both(is_steady, chosen.smooth))
    and every change: Change {
      if not change.is_still and chosen.gives(at, change) { @gives(at, change) }
    }
}
