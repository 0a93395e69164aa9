// What a term means, for claims. None of this is ever run.
//
// The prover has no real numbers, so a term's value is a ratio. A built-in function whose value is
// irrational may be given any ratio that `can_give` allows, and a fractional power has no value.

import ./graph { Builtin, Graph, Operator, Term }
import ./ratio { Ratio }

// Says whether a built-in function could have the value y at x, going by what's known of it.
pub spec fn can_give(function: Builtin, x: Ratio, y: Ratio) -> Bool {
  zero = Ratio.whole(0)
  one = Ratio.whole(1)
  match function {
    :abs => y == x.abs()
    :sign => y == Ratio.whole(x.sign())
    :floor => y == x.floor()
    :sqrt => x.top >= 0 and y.sign() == x.sign() and every root: Ratio {
      if root.top >= 0 and root.times(root) == x { y == root }
    }
    :exp => y.top > 0 and (x != zero or y == one)
    :ln => x.top > 0 and y.sign() == x.order(one)
    :sin | :tan => x != zero or y == zero
    :cos => x != zero or y == one
    :atan | :tanh => y.sign() == x.sign()
  }
}

// Returns none where the operation is undefined, and for a fractional power.
pub spec fn combined(operator: Operator, x: Ratio, y: Ratio) -> Ratio? {
  match operator {
    :add => x.plus(y)
    :multiply => x.times(y)
    :divide => if y.top != 0 { x.over(y) } else { none }
    :power => if y.bottom == 1 and (x.top != 0 or y.top >= 0) { x.power(y.top) } else { none }
    :min => if x.order(y) <= 0 { x } else { y }
    :max => if x.order(y) >= 0 { x } else { y }
  }
}

// The values of a graph's terms at some point, by their positions. One that's undefined there is
// left out. A variable can have any value, and a call of one of the user's functions any or none.
pub spec data Values {
  numbers: SpecMap<Int, Ratio>,
  truths: SpecMap<Int, Bool>,
  // What the built-in functions give, apart from abs, sign and floor.
  functions: SpecMap<(Builtin, Ratio), Ratio>,
}

pub spec fn Values.number(self, id: Int) -> Ratio? { @numbers.get(id) }
pub spec fn Values.truth(self, id: Int) -> Bool? { @truths.get(id) }

pub spec fn Values.applied(self, function: Builtin, x: Ratio) -> Ratio? {
  match function {
    :abs => x.abs()
    :sign => Ratio.whole(x.sign())
    :floor => x.floor()
    else => if @functions.get((function, x)) is some(y) and can_give(function, x, y) {
      y
    } else {
      none
    }
  }
}

// Works out a term that's a number from its operands.
pub spec fn Values.number_of(self, term: Term) -> Ratio? {
  match term {
    :number(fraction) => fraction.value()
    :unary(function, a) => @applied(function, try @number(a))
    :binary(operator, a, b) => combined(operator, try @number(a), try @number(b))
    :choice(when, a, b) => if try @truth(when) { @number(a) } else { @number(b) }
    else => none
  }
}

// Works out a test from its operands. The second of two isn't needed if the first settles it.
pub spec fn Values.truth_of(self, term: Term) -> Bool? {
  match term {
    :truth(holds) => holds
    :compare(a, relation, b) => relation.is_between((try @number(a)).order(try @number(b)), 0)
    :opposite(a) => not (try @truth(a))
    :both(a, b) => if try @truth(a) { @truth(b) } else { false }
    :either(a, b) => if try @truth(a) { true } else { @truth(b) }
    else => none
  }
}

// Asks the tests in order, until one is false or undefined.
pub spec fn Values.all(self, tests: [Int]) -> Bool? {
  claim (result == true) == every test in tests { @truth(test) == true }

  last = tests.last() else return true
  if try @all(tests[..tests.size - 1]) { @truth(last) } else { false }
}

// Says whether the value at this position is what the term works out to.
pub spec fn Values.obey(self, id: Int, term: Term) -> Bool {
  match term {
    :variable(_) => @number(id) is not none
    :call(_, _) => true
    else => @number(id) == @number_of(term) and @truth(id) == @truth_of(term)
  }
}

// Says whether these are the values of the graph's terms at some point.
pub spec fn Values.fit(self, graph: Graph) -> Bool {
  every id, term in graph.terms { @obey(id, term) }
}

// Says whether the earlier graph's terms mean what they did, as they do if terms were only added.
pub spec fn extends(graph: Graph, earlier: Graph) -> Bool {
  every at: Values {
    if at.fit(graph) { at.fit(earlier) }
  }
}

// Says whether the term at this position has the plain term's value, if the plain one has any.
pub spec fn Values.agree(self, id: Int, plain: Term) -> Bool {
  (@number_of(plain) is none or @number(id) == @number_of(plain))
    and (@truth_of(plain) is none or @truth(id) == @truth_of(plain))
}

// Says whether that's so at every point.
pub spec fn stands_for(graph: Graph, id: Int, plain: Term) -> Bool {
  every at: Values {
    if at.fit(graph) { at.agree(id, plain) }
  }
}

// There are values that fit any graph, whatever its inputs, so the claims about them aren't empty.
pub proof fn every_point_has_values(graph: Graph, given: Values) {
  require every id, term in graph.terms {
    if term is :variable(_) { given.number(id) is not none }
  }

  claim worked_out(graph.terms, given).fit(graph)
  claim every id, term in graph.terms {
    if term is :variable(_) | :call(_, _) {
      worked_out(graph.terms, given).number(id) == given.number(id)
    }
  }

  first_terms_fit(graph, graph.terms.size, given)
}

// Works out the terms in order, from the given values of the variables, calls and functions.
spec fn worked_out(terms: [Term], given: Values) -> Values {
  term = terms.last() else return given
  id = terms.size - 1
  before = worked_out(terms[..id], given)
  number = if term is :variable(_) | :call(_, _) {
    given.number(id)
  } else {
    before.number_of(term)
  }

  var after = before
  after.numbers = if number is some(x) {
    before.numbers.with_entry(id, x)
  } else {
    before.numbers.without(id)
  }

  after.truths = if before.truth_of(term) is some(holds) {
    before.truths.with_entry(id, holds)
  } else {
    before.truths.without(id)
  }

  after
}

proof fn first_terms_fit(graph: Graph, count: Int, given: Values) {
  require 0 <= count <= graph.terms.size
  require every id, term in graph.terms {
    if term is :variable(_) { given.number(id) is not none }
  }

  decreases count

  spec at = worked_out(graph.terms[..count], given)
  claim every id in 0..count { at.obey(id, graph.terms[id]) }
  claim every id in 0..count {
    if graph.terms[id] is :variable(_) | :call(_, _) { at.number(id) == given.number(id) }
  }

  if count > 0 {
    first_terms_fit(graph, count - 1, given)
    prove graph.terms[..count][..count - 1] == graph.terms[..count - 1]
  }
}
