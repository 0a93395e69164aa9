// What a node's slope has to be at a point, given those of its operands, for claims.

part of slope_rules

// How a node changes at a point.
spec data Change { vanishes: Bool, slope: Ratio }

spec fn no_change() -> Change { Change { vanishes: true, slope: Ratio.whole(0) } }

spec fn Change.plus(self, other: Change) -> Change {
  Change { vanishes: @vanishes and other.vanishes, slope: @slope.plus(other.slope) }
}

spec fn Slope.gives(self, at: Values, change: Change) -> Bool {
  at.number(@formula) == change.slope
    and if change.vanishes {
      change.slope.top == 0
    } else {
      @bare is some(bare) and at.number(bare) == change.slope
    }
}

// What an operand adds to a slope. One whose slope vanishes adds nothing, even if the partial
// derivative is undefined. This is none if the operand's own terms can't be worked out, or
// disagree.
spec fn share_of(at: Values, partial: Int, inner: Slope, vanishes: Int) -> Change? {
  change = Change { vanishes: try at.truth(vanishes), slope: try at.number(inner.formula) }
  if not inner.gives(at, change) { return none }
  if change.vanishes { return no_change() }
  factor = try at.number(partial)
  Change { vanishes: false, slope: factor.times(change.slope) }
}

// The sum of each operand's slope times the partial derivative in it.
spec fn Parts.chain_rule(self, at: Values, links: [Link]) -> Change? {
  link = links.last() else return no_change()
  before = try @chain_rule(at, links[..links.size - 1])
  inner = @responses.get(link.operand) else return before
  before.plus(try share_of(at, try link.partial, inner.slope, inner.vanishing()))
}

// An operation's edge in an operand only counts if that operand moves.
spec fn Parts.is_off_edge(self, at: Values, link: Link, still: Int) -> Bool? {
  if try at.truth(still) { return true }
  if not (try at.truth(link.continuous)) { return false }
  if not (try at.all(link.watched.map(node => @of(node).continuous))) { return false }
  if not (try at.truth(link.smooth)) { return false }
  at.truth(@of(link.watched_for_corners).continuous)
}

// Says whether each operand has a slope, and is off the operation's edge.
spec fn Parts.is_smooth(self, at: Values, links: [Link]) -> Bool? {
  link = links.last() else return true
  if not (try @is_smooth(at, links[..links.size - 1])) { return false }
  inner = @responses.get(link.operand) else return true
  if not (try at.truth(inner.slope.smooth)) { return false }
  @is_off_edge(at, link, inner.still)
}

spec fn Parts.obeys_chain_rule(self, at: Values, links: [Link], slope: Slope) -> Bool {
  if @chain_rule(at, links) is some(change) and not slope.gives(at, change) { return false }

  holds = @is_smooth(at, links) else return true
  at.truth(slope.smooth) == holds
}

// Says whether this is the chosen side's slope, wherever the choice is steady.
spec fn Slope.follows(self, at: Values, is_steady: TermId, chosen: Slope) -> Bool {
  (at.number(chosen.formula) is none or at.number(@formula) == at.number(chosen.formula))
    and at.agree(@smooth, :both(is_steady, chosen.smooth))
    and every change: Change {
      if not change.vanishes and chosen.gives(at, change) { @gives(at, change) }
    }
}
