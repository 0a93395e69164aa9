// Builds tests, and terms that choose between others.
//
// A test is read from left to right, and its earlier parts may be what makes the later ones
// defined. So no rule here reorders them. Where their order is free, reasons.stet chooses it.

part of builder

// Lists of conditions up to this long are searched for repeats when they're joined. A longer one
// keeps its repeats, so that joining takes constant time.
const max_searched = 8

// Writes `2*(p - q) > 0` as `p > q`, which is how the user's own test is likely to say it, so that
// the two can be merged. That keeps the answer in floats too, unless a small coefficient
// underflows.
pub fn Builder.compare(edit self, a: TermId, relation: Relation, b: TermId) -> TermId {
  claim stands_for(@graph, result, :compare(a, relation, b))

  (coefficient, rest) = @split_coefficient(a)
  if b != zero or coefficient.abs().compare(Fraction.whole(1)) < 0 {
    return @compare_sides(a, relation, b)
  }

  turned = if coefficient.sign() < 0 { relation.flipped() } else { relation }
  prove every at: Values {
    if at.fit(@graph) and at.truth_of(:compare(a, relation, b)) is some(holds) {
      at.number(rest) is some(x) and holds == turned.is_between(x.sign(), 0)
    }
  }

  if @graph.terms[rest] is :binary(:add, p, q) {
    proof sides_separate(@graph, rest)
    if @is_subtracted(q) { return @compare_sides(p, turned, @negate(q)) }
    if @is_subtracted(p) { return @compare_sides(q, turned, @negate(p)) }
  }

  @compare_sides(rest, turned, zero)
}

fn Builder.is_subtracted(self, id: TermId) -> Bool { @split_coefficient(id).0.sign() < 0 }

fn Builder.compare_sides(edit self, a: TermId, relation: Relation, b: TermId) -> TermId {
  claim stands_for(@graph, result, :compare(a, relation, b))

  if a == b { return truth(relation.holds(0)) }
  if @signs[a].settle(relation, @signs[b]) is some(holds) { return truth(holds) }
  if @constant(a) is some(left) {
    if @constant(b) is some(right) { return truth(relation.holds(left.compare(right))) }
    return @intern(:compare(b, relation.flipped(), a))
  }

  @intern(:compare(a, relation, b))
}

fn Builder.decided(edit self, a: TermId, verdict: Verdict, b: TermId) -> TermId {
  claim every at: Values {
    if at.fit(@graph) and at.number(a) is some(x) and at.number(b) is some(y) {
      at.truth(result) == verdict.is_between(x.order(y), 0)
    }
  }

  match verdict {
    :settled(holds) => truth(holds)
    :depends(relation) => @compare(a, relation, b)
  }
}

fn truth(holds: Bool) -> TermId {
  if holds { everywhere } else { nowhere }
}

pub fn Builder.opposite(edit self, test: TermId) -> TermId {
  claim stands_for(@graph, result, :opposite(test))

  match @graph.terms[test] {
    :truth(holds) => truth(not holds)
    :compare(a, relation, b) => @decided(a, relation.opposite(), b)
    :opposite(inner) => inner
    else => @intern(:opposite(test))
  }
}

pub fn Builder.both(edit self, first: TermId, second: TermId) -> TermId {
  claim stands_for(@graph, result, :both(first, second))

  if first == nowhere or second == everywhere or first == second { return first }
  if second == nowhere or first == everywhere { return second }

  var parts = @few_parts(first) else return @intern(:both(first, second))
  later_parts = @few_parts(second) else return @intern(:both(first, second))
  for done, part in later_parts {
    invariant every at: Values {
      if at.fit(@graph) and at.truth(first) is some(holds) {
        if holds {
          at.all(later_parts[..done]) is none or at.all(parts) == at.all(later_parts[..done])
        } else {
          at.all(parts) == false
        }
      }
    }

    @require_also(edit parts, part)
  }

  if parts.has(nowhere) { return nowhere }

  var all = parts[0]
  for position in 1..parts.size {
    invariant every at: Values {
      if at.fit(@graph) and at.all(parts[..position]) is some(holds) { at.truth(all) == holds }
    }

    all = @intern(:both(all, parts[position]))
  }

  all
}

// Returns the test that all of these hold.
pub fn Builder.all(edit self, tests: [TermId]) -> TermId {
  claim every at: Values {
    if at.fit(@graph) and at.all(tests) is some(holds) { at.truth(result) == holds }
  }

  var all = everywhere
  for test in tests { all = @both(all, test) }
  all
}

// Returns the tests that a chain of `both` joins, or none if there are many.
fn Builder.few_parts(self, test: TermId) -> List<TermId>? {
  claim every at: Values {
    if at.fit(@graph) and result is some(parts) { at.all(parts) == at.truth(test) }
  }

  var parts = List<TermId>(), rest = test
  for _ in 0..max_searched {
    invariant every at: Values {
      if at.fit(@graph) { at.all([rest] + parts.reversed()) == at.truth(test) }
    }

    :both(earlier, last) = @graph.terms[rest] else {
      parts.push(rest)
      return parts.reversed()
    }

    proof chain_unwinds(@graph, rest, parts)
    parts.push(last)
    rest = earlier
  }

  none
}

// Adds a test to the list, unless it can be merged with one that's there.
fn Builder.require_also(edit self, edit parts: List<TermId>, test: TermId) {
  claim every at: Values {
    if at.fit(@graph) and at.all(old parts + [test]) is some(holds) { at.all(parts) == holds }
  }

  for position in 0..parts.size {
    if parts[position] == test { return }
    if @merged(parts[position], test, (a, b) => a.both(b)) is some(merged) {
      proof merging_keeps_answer(@graph, parts, position, merged, test)
      parts[position] = merged
      return
    }
  }

  parts.push(test)
}

pub fn Builder.either(edit self, first: TermId, second: TermId) -> TermId {
  claim stands_for(@graph, result, :either(first, second))

  if first == everywhere or second == nowhere or first == second { return first }
  if second == everywhere or first == nowhere { return second }
  @merged(first, second, (a, b) => a.either(b)) else @intern(:either(first, second))
}

// This is `either`, for a second test that may end with `first or …` itself, as when each of a
// chain of templates is excused by the same still argument. It drops that repeat.
pub fn Builder.either_once(edit self, first: TermId, second: TermId) -> TermId {
  claim stands_for(@graph, result, :either(first, second))

  (earlier, last) = if @graph.terms[second] is :both(a, b) { (a, b) } else { (everywhere, second) }
  if @graph.terms[last] is :either(excuse, rest) and excuse == first {
    return @either(first, @both(earlier, rest))
  }

  @either(first, second)
}

// Makes one test of two that compare the same terms.
fn Builder.merged(
  edit self,
  first: TermId,
  second: TermId,
  merge: fn(Relation, Relation) -> Verdict,
) -> TermId? {
  :compare(a, relation, b) = @graph.terms[first] else return none
  :compare(c, other, d) = @graph.terms[second] else return none
  if a == c and b == d { return @decided(a, merge(relation, other), b) }
  if a == d and b == c { return @decided(a, merge(relation, other.flipped()), b) }
  none
}

// Chooses between two numbers.
pub fn Builder.choose(edit self, when: TermId, a: TermId, b: TermId) -> TermId {
  claim stands_for(@graph, result, :choice(when, a, b))

  if when == everywhere or a == b { return a }
  if when == nowhere { return b }
  @intern(:choice(when, a, b))
}

// Chooses between two tests.
pub fn Builder.choose_test(edit self, when: TermId, a: TermId, b: TermId) -> TermId {
  claim every at: Values {
    if at.fit(@graph)
        and at.truth(when) is some(is_first)
        and at.truth(if is_first { a } else { b }) is some(holds) {
      at.truth(result) == holds
    }
  }

  if a == b { return a }
  if b == nowhere { return @both(when, a) }
  if a == everywhere { return @either(when, b) }
  if a == nowhere { return @both(@opposite(when), b) }
  @both(@either(@opposite(when), a), @either(when, b))
}

fn Builder.extreme(edit self, operator: Operator, a: TermId, b: TermId) -> TermId {
  claim stands_for(@graph, result, :binary(operator, a, b))

  picks_first = @picks_first(operator, a, b)
  if picks_first == everywhere { return a }
  if picks_first == nowhere { return b }
  @commuting(operator, a, b)
}

// Returns the test that a alone is the min or the max of a and b.
pub fn Builder.picks_first(edit self, operator: Operator, a: TermId, b: TermId) -> TermId {
  require operator is :min | :max
  claim stands_for(@graph, result, :compare(a, if operator is :min { :less } else { :greater }, b))

  @compare(a, if operator is :min { :less } else { :greater }, b)
}
