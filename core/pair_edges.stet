// What a second slope needs besides its two first slopes.
//
// Those only look along two lines through a point, and a second slope needs the points between the
// lines too. Both slopes of x^y hold at (0, 2), yet it's undefined just to the left and above.

part of pair

// How well a node has to behave as both variables move. Each level is only asked of a node that's
// already that good for each variable alone, as far as its first slopes can tell.
type Level =
  // This is all that a test, or the losing side of a min, has to be.
  | continuous
  // A template's slope formula has to be this.
  | has_slopes
  | has_second_slopes

// Returns the test that the node is defined, and that its second slope is its formula.
pub fn Pair.condition(edit self, edit b: Builder, id: NodeId) -> TermId {
  b.all([@nodes[Int(id)].defined, @has_both_slopes(edit b, id), @need(id, :has_second_slopes)])
}

fn Pair.has_both_slopes(edit self, edit b: Builder, id: NodeId) -> TermId {
  (first, second) = @responses(edit b, id)
  b.both(first.slope.smooth, second.slope.smooth)
}

fn Pair.responses(edit self, edit b: Builder, id: NodeId) -> (Response, Response) {
  (@first.motion.response(edit b, id), @second.motion.response(edit b, id))
}

// Returns what the node needs, to be at this level.
fn Pair.need(self, id: NodeId?, level: Level) -> TermId {
  @needs.get((id else return everywhere, level)) else everywhere
}

// Returns the nodes that this one's needs depend on.
fn Pair.looked_at(self, id: NodeId) -> List<NodeId> {
  shape = @nodes[Int(id)].shape
  :call(_, links, _) | :watcher(links) = shape else return shape.operands()

  var parts: List<NodeId> = if shape is :call(_, _, smooth) { [smooth] } else { [] }
  for position, link in links {
    if not @mentions_either(link.operand) { continue }
    parts.push(link.operand)
    parts.append(watched_parts(link, :has_slopes))
    if @formulas.get((id, position)) is some(formula) { parts.push(formula) }
  }

  parts
}

fn Pair.mentions_either(self, id: NodeId) -> Bool { @first.reaches(id) or @second.reaches(id) }

fn Pair.note_need(edit self, edit b: Builder, id: NodeId, level: Level) {
  need = match @nodes[Int(id)].shape {
    :constant | :variable(_) => everywhere
    :chain(links, curve) => {
      inner = b.all(links.map(link => @need(link.operand, level)))
      match curve {
        :power(base, _) => b.both(inner, @power_need(edit b, base, links, level))
        :product if level is not :continuous => @product_need(edit b, id, inner, level)
        else => inner
      }
    }
    :call(_, links, smooth) => @call_need(edit b, id, links, smooth, level)
    :watcher(links) => @call_need(edit b, id, links, none, level)
    :plateau(operands, _) => b.all(operands.map(operand => @need(operand, :continuous)))
    :extreme(first, second, contest) => b.both(
      b.choose_test(contest.picks_first, @need(first, level), @need(first, :continuous)),
      b.choose_test(contest.picks_second, @need(second, level), @need(second, :continuous)),
    )
    :branch(test, holds, taken, otherwise) => b.both(
      @need(test, :continuous),
      b.choose_test(holds, @need(taken, level), @need(otherwise, level)),
    )
  }

  if need != everywhere { @needs[(id, level)] = need }
}

// A product needs `inner` of its factors, but where it's switched off they only have to be
// continuous.
fn Pair.product_need(
  edit self,
  edit b: Builder,
  id: NodeId,
  inner: TermId,
  level: Level,
) -> TermId {
  hidden = @need(id, :continuous)
  if inner == hidden { return inner }

  var off = Reasons {}
  for each in @switches.of(id) {
    if not @mentions_either(each.rest) { continue }

    test = @where_off(edit b, each)
    off.add(edit b, test, is_safe: @where_safe(edit b, test, each.rest, level))
  }

  // `inner` can only be asked where both sides have first slopes. Elsewhere, nothing but a switch
  // can settle the matter.
  risky = off.any_risky(edit b)
  for side in @nodes[Int(id)].shape.operands() {
    off.add_safe(edit b, b.both(b.opposite(@has_both_slopes(edit b, side)), risky))
  }

  b.choose_test(off.safe, hidden, b.either(inner, b.both(risky, hidden)))
}

// Returns where it's safe to ask whether a factor switches off the rest of its product. The formula
// multiplies the rest's second slope by that factor, wherever it can't leave the rest out.
fn Pair.where_safe(edit self, edit b: Builder, off: TermId, rest: NodeId, level: Level) -> TermId {
  if cannot_fail(b, off) { return everywhere }
  if level is not :has_second_slopes or @slope(rest).amount == zero { return nowhere }
  b.opposite(@unswitched_for_either(edit b, rest))
}

// The first slopes allow a base of 0 that moves with one variable, under a positive exponent that
// moves with the other. That's only continuous if the base can't leave the domain.
fn Pair.power_need(
  edit self,
  edit b: Builder,
  base: TermId,
  links: [Link],
  level: Level,
) -> TermId {
  if level is :continuous and b.is_never_negative(base) { return everywhere }

  has_still_operand =
    b.either(@still_for_both(edit b, links[1].operand), @still_for_both(edit b, links[0].operand))
  b.either(has_still_operand, b.compare(base, :unequal, zero))
}

// A watcher needs what a call does, but has no `smooth where` of its own.
fn Pair.call_need(
  edit self,
  edit b: Builder,
  id: NodeId,
  links: [Link],
  smooth: NodeId?,
  level: Level,
) -> TermId {
  var need = everywhere
  for position, link in links {
    if not @mentions_either(link.operand) { continue }

    own = @template_need(edit b, link, @formulas.get((id, position)), level)
    need = b.all([
      need,
      @need(link.operand, level),
      excused(edit b, @still_for_both(edit b, link.operand), own),
    ])
  }

  if level is :continuous { return need }

  // The first slopes have to exist nearby, and a test such as `u >= 0` needn't hold there.
  is_inside = if smooth is some(test) { @keeps_answer(edit b, test, true) } else { everywhere }
  b.both(need, excused(edit b, @still_for_both(edit b, id), is_inside))
}

// Returns what a call needs of its template, where this argument moves.
fn Pair.template_need(
  edit self,
  edit b: Builder,
  link: Link,
  formula: NodeId?,
  level: Level,
) -> TermId {
  inner: Level = if level is :continuous { :continuous } else { :has_slopes }
  need = b.all(watched_parts(link, level).map(part => @steadiness(edit b, part, inner)))
  if level is not :has_second_slopes { return need }

  // With slopes in every direction, and not just in the other variable, both orders have to agree.
  partial = formula else panic("a model that lacks a needed template is refused")
  b.all([need, @has_both_slopes(edit b, partial), @need(partial, :has_slopes)])
}

// Returns the parts of a template that mustn't jump, where this argument moves.
fn watched_parts(link: Link, level: Level) -> List<NodeId> {
  if level is :continuous { link.watched } else { link.watched_parts() }
}

// Returns the test that this one has the answer here and nearby. Unlike its continuity, that can
// come from either side of an `or`, so that `a != 0 or b != 0` has an edge only at the origin.
fn Pair.keeps_answer(edit self, edit b: Builder, test: NodeId, answer: Bool) -> TermId {
  node = @nodes[Int(test)]
  (first, second, settled_by) = match node.shape {
    :branch(first, _, some(second), none) => (first, second, false)
    :branch(first, _, none, some(second)) => (first, second, true)
    // allow(may-not-terminate): This walks down one test, whose depth was limited as it was read.
    :plateau([negated], _) => return @keeps_answer(edit b, negated, not answer)
    else => {
      holds = if answer { node.value } else { b.opposite(node.value) }
      return b.all([node.defined, holds, @steadiness(edit b, test, :continuous)])
    }
  }

  sides = (@keeps_answer(edit b, first, answer), @keeps_answer(edit b, second, answer))
  if answer == settled_by { b.either(sides.0, sides.1) } else { b.both(sides.0, sides.1) }
}

// Returns the test that the node is continuous in each variable, and has what it needs at this
// level.
fn Pair.steadiness(edit self, edit b: Builder, id: NodeId, level: Level) -> TermId {
  (first, second) = @responses(edit b, id)
  b.all([first.continuous, second.continuous, @need(id, level)])
}
