// The rules that give a node's slope in one variable, from how its parts respond to that variable.
// motion.stet sets the terms "still" and "vanishes" side by side.

part slope_specs

import ./builder { Builder, everywhere, nowhere, one, zero }
import ./graph { TermId }
import ./meaning { Values, extends }
import ./ratio { Ratio }
import ./reasons { excused }
import ./rules { Contest, Link, NodeId, Shape }

// Given that a node is defined, its slope exists and is `formula` wherever `smooth` holds.
pub data Slope {
  formula: TermId,
  smooth: TermId,
  // The formula where the slope doesn't vanish, or none if it always does. It leaves out the test
  // for that, so a chain of operations needs the test only once, at its end.
  bare: TermId?,
  // Where the slope vanishes, if that's more than where the node is still.
  vanishes: TermId? = none,
}

pub const flat = Slope { formula: zero, smooth: everywhere, bare: none }

// How a node responds as the variable moves.
pub data Response { continuous: TermId, still: TermId, slope: Slope }

pub fn Response.vanishing(self) -> TermId { @slope.vanishes else @still }

// A polynomial's slope holds everywhere, so it takes its operands to move, and leaves none out.
pub fn Response.in_polynomial(slope: Slope) -> Response {
  claim result.still == nowhere and result.vanishing() == nowhere
  claim result.slope == Slope { ..slope, vanishes: none }

  Response { continuous: everywhere, still: nowhere, slope: Slope { ..slope, vanishes: none } }
}

// A node's operands, and the parts of templates that it watches. Those that don't mention the
// variable are left out.
pub data Parts { responses: Map<NodeId, Response> = Map() }

fn Parts.of(self, node: NodeId?) -> Response {
  unmoved = Response { continuous: everywhere, still: everywhere, slope: flat }
  @responses.get(node else return unmoved) else unmoved
}

// What's known of the node itself before its slope is. A polynomial needs none of it.
pub data Whole {
  continuous: TermId = everywhere,
  still: TermId = nowhere,
  // Where it's a product that's switched off.
  off: TermId = nowhere,
  // Says that this can hide a factor whose slope may not exist.
  hides_slope: Bool = false,
}

// Returns the slope of a node that isn't flat.
pub fn Parts.slope(self, edit b: Builder, shape: Shape, whole: Whole) -> Slope {
  vanishes = @find_vanishing(edit b, shape, whole.off)
  slope = match shape {
    :constant | :plateau(_, _) => panic("a flat node's slope isn't worked out")
    :watcher(_) => panic("nothing follows a watcher's slope")
    :variable(_) => Slope { formula: one, smooth: everywhere, bare: one }
    :chain(links, _) if links.any(link => @can_be_muted(link)) => {
      moved = links.filter(link => @responses.has(link.operand))
      @chain_slope(edit b, moved.map(link => muted(edit b, link, @of(link.mute?.other).still)))
    }
    :chain(links, :product) if whole.hides_slope => {
      plain = @chain_slope(edit b, links)
      switched_off(edit b, plain, whole.off, whole.continuous, vanishes else whole.still)
    }
    :chain(links, _) | :call(_, links, _) => @chain_slope(edit b, links)
    :extreme(first, second, contest) =>
      extreme_slope(edit b, whole, @of(first), @of(second), contest)
    :branch(test, holds, taken, otherwise) => {
      switch(edit b, @of(test).continuous, holds, @of(taken).slope, @of(otherwise).slope)
    }
  }

  Slope { ..slope, vanishes: if slope.bare == zero { some(everywhere) } else { vanishes } }
}

// Works out where a slope vanishes as its stillness is worked out, if an operand makes those
// differ.
fn Parts.find_vanishing(self, edit b: Builder, shape: Shape, off: TermId) -> TermId? {
  if not shape.follows_any(operand => @of(operand).slope.vanishes is not none) { return none }

  match shape {
    :branch(_, holds, taken, otherwise) =>
      b.choose_test(holds, @of(taken).vanishing(), @of(otherwise).vanishing())
    // Its own test needs the values of both sides.
    :extreme(_, _, _) => none
    else => excused(edit b, b.all(shape.followed().map(operand => @of(operand).vanishing())), off)
  }
}

fn Parts.can_be_muted(self, link: Link) -> Bool {
  link.mute is some(mute) and mute.when != nowhere and @responses.has(link.operand)
}

// Where a link is muted, it has no edge, and its partial derivative is 0. This takes the test that
// the operand which can mute it is still.
pub fn muted(edit b: Builder, link: Link, other_still: TermId) -> Link {
  mute = link.mute else return link
  is_muted = b.both(mute.when, other_still)
  Link {
    ..link,
    partial: link.partial.map(partial => b.choose(is_muted, zero, partial)),
    continuous: b.either(link.continuous, is_muted),
    smooth: b.either(link.smooth, is_muted),
  }
}

// Returns a product's slope, given the one from the chain rule.
fn switched_off(
  edit b: Builder,
  plain: Slope,
  off: TermId,
  continuous: TermId,
  vanishes: TermId,
) -> Slope {
  // No condition that held is lost.
  claim every at: Values {
    if at.fit(b.graph) and at.truth(plain.smooth) == true { at.truth(result.smooth) == true }
  }

  // One that didn't now holds just where the product is switched off, and can't jump.
  claim every at: Values {
    if at.fit(b.graph)
        and at.truth(plain.smooth) == false
        and at.truth(off) is some(is_off)
        and at.truth(continuous) is some(is_continuous) {
      at.truth(result.smooth) == (is_off and is_continuous)
    }
  }

  // A slope that vanishes is 0, even if the plain formula is undefined. Any other is unchanged.
  claim every at: Values {
    if at.fit(b.graph) and at.truth(vanishes) == true { result.gives(at, no_change()) }
  }

  claim every at: Values {
    every change: Change {
      if at.fit(b.graph)
          and at.truth(vanishes) == false
          and not change.vanishes
          and plain.gives(at, change) {
        result.gives(at, change)
      }
    }
  }

  // The plain condition comes first, so that where it holds, no factor is worked out for its sake.
  smooth = if plain.smooth == continuous {
    plain.smooth
  } else {
    b.either(plain.smooth, b.both(off, continuous))
  }

  Slope { ..plain, formula: b.choose(vanishes, zero, plain.bare else zero), smooth }
}

fn Parts.chain_slope(self, edit b: Builder, links: [Link]) -> Slope {
  claim every at: Values {
    if at.fit(b.graph) { @obeys_chain_rule(at, links, result) }
  }

  var slope = flat
  for done, link in links {
    invariant every at: Values {
      if at.fit(b.graph) { @obeys_chain_rule(at, links[..done], slope) }
    }

    inner = @responses.get(link.operand) else continue
    own = @link_smoothness(edit b, link, inner.still)
    slope.smooth = b.both(b.both(slope.smooth, inner.slope.smooth), own)

    partial = link.partial else panic("a model that lacks a needed template is refused")
    add_share(edit b, edit slope, partial, inner.slope, inner.vanishing())
  }

  slope
}

fn Parts.link_smoothness(self, edit b: Builder, link: Link, still: TermId) -> TermId {
  claim extends(b.graph, (old b).graph)
  claim every at: Values {
    if at.fit(b.graph) and @is_off_edge(at, link, still) is some(holds) {
      at.truth(result) == holds
    }
  }

  has_no_corner = b.both(link.smooth, @of(link.watched_for_corners).continuous)
  has_no_jump = b.both(link.continuous, b.all(link.watched.map(node => @of(node).continuous)))
  excused(edit b, still, b.both(has_no_jump, has_no_corner))
}

// Adds an operand's slope, times the partial derivative in it.
fn add_share(edit b: Builder, edit slope: Slope, partial: TermId, inner: Slope, vanishes: TermId) {
  claim extends(b.graph, (old b).graph) and slope.smooth == old slope.smooth
  claim every at: Values {
    every before: Change {
      if at.fit(b.graph)
          and (old slope).gives(at, before)
          and share_of(at, partial, inner, vanishes) is some(share) {
        slope.gives(at, before.plus(share))
      }
    }
  }

  // Where the operand's slope vanishes, a partial derivative may be undefined, so 0 times it
  // won't do, unless it's just a number or a variable.
  bare = b.multiply(partial, inner.bare else return)
  share = if vanishes != nowhere and b.is_leaf(partial) {
    b.multiply(partial, inner.formula)
  } else {
    b.choose(vanishes, zero, bare)
  }

  slope.formula = b.add(slope.formula, share)
  slope.bare = if slope.bare is none { bare } else { slope.formula }
}

fn extreme_slope(
  edit b: Builder,
  whole: Whole,
  u: Response,
  v: Response,
  contest: Contest,
) -> Slope {
  // The side that loses has to be continuous.
  if_first = Slope { ..u.slope, smooth: b.both(u.slope.smooth, v.continuous) }
  if_second = Slope { ..v.slope, smooth: b.both(v.slope.smooth, u.continuous) }
  if u.still == nowhere or v.still == nowhere {
    return switch(edit b, contest.is_apart, contest.picks_first, if_first, if_second)
  }

  // Both sides may be still, and then a tie is no corner. So either the whole is still, or a side
  // that can move wins outright.
  var smooth = b.both(whole.still, whole.continuous)
  for (wins, side) in [(contest.picks_first, if_first), (contest.picks_second, if_second)] {
    if side.bare is not none { smooth = b.either(smooth, b.both(wins, side.smooth)) }
  }

  bare = choose_bare(edit b, contest.picks_first, if_first, if_second)
  Slope { formula: b.choose(whole.still, zero, bare else zero), smooth, bare }
}

// Chooses between two slopes, by a test that keeps its answer nearby wherever `is_steady` holds.
fn switch(edit b: Builder, is_steady: TermId, when: TermId, first: Slope, second: Slope) -> Slope {
  // The side that isn't taken adds nothing, and rules nothing out.
  claim every at: Values {
    if at.fit(b.graph) and at.truth(when) is some(is_first) {
      result.follows(at, is_steady, if is_first { first } else { second })
    }
  }

  Slope {
    formula: b.choose(when, first.formula, second.formula),
    smooth: b.both(is_steady, b.choose_test(when, first.smooth, second.smooth)),
    bare: choose_bare(edit b, when, first, second),
  }
}

// If one side's slope always vanishes, the other has to be chosen wherever the whole one doesn't.
fn choose_bare(edit b: Builder, when: TermId, first: Slope, second: Slope) -> TermId? {
  if_first = first.bare else return second.bare
  b.choose(when, if_first, second.bare else return if_first)
}
