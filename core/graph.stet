// A list of terms that refer to one another by position, in which no term is stored twice.

import json { Json }
import ./fraction { Fraction }
import ./relation { Relation }

// A term's position in its graph or table.
pub type TermId = Size

pub type Builtin = abs | sign | floor | sqrt | exp | ln | sin | cos | tan | atan | tanh
pub type Operator = add | multiply | divide | power | min | max

// One step of a calculation. A difference is a sum in which one side is multiplied by -1.
pub type Term =
  | number(Fraction)
  | variable(Text)
  | unary(Builtin, TermId)
  | binary(Operator, TermId, TermId)
  // A call of one of the user's functions.
  | call(Text, List<TermId>)
  // The second term if the first one holds, and otherwise the third. The one that isn't chosen may
  // be undefined.
  | choice(TermId, TermId, TermId)
  // The rest are true or false.
  | truth(Bool)
  | compare(TermId, Relation, TermId)
  | opposite(TermId)
  // Where the first term settles the answer, the second may be undefined.
  | both(TermId, TermId)
  | either(TermId, TermId)

pub Term is Json

// Returns the terms that this one uses.
pub fn Term.operands(self) -> List<TermId> {
  match self {
    :number(_) | :variable(_) | :truth(_) => []
    :unary(_, a) | :opposite(a) => [a]
    :binary(_, a, b) | :compare(a, _, b) | :both(a, b) | :either(a, b) => [a, b]
    :choice(when, a, b) => [when, a, b]
    :call(_, arguments) => arguments
  }
}

// Says whether the term is true or false, and not a number.
pub fn Term.is_test(self) -> Bool {
  self is :truth(_) | :compare(_, _, _) | :opposite(_) | :both(_, _) | :either(_, _)
}

// Says whether the term only uses terms whose positions are below `end`.
pub fn Term.uses_only_before(self, end: Size) -> Bool {
  match self {
    :number(_) | :variable(_) | :truth(_) => true
    :unary(_, a) | :opposite(a) => a < end
    :binary(_, a, b) | :compare(a, _, b) | :both(a, b) | :either(a, b) => a < end and b < end
    :choice(when, a, b) => when < end and a < end and b < end
    :call(_, arguments) => arguments.all(argument => argument < end)
  }
}

fn Term.renumbered(self, moved: fn(TermId) -> TermId) -> Term {
  match self {
    :number(_) | :variable(_) | :truth(_) => self
    :unary(function, a) => :unary(function, moved(a))
    :binary(operator, a, b) => :binary(operator, moved(a), moved(b))
    :call(name, arguments) => :call(name, arguments.map(argument => moved(argument)))
    :choice(when, a, b) => :choice(moved(when), moved(a), moved(b))
    :compare(a, relation, b) => :compare(moved(a), relation, moved(b))
    :opposite(a) => :opposite(moved(a))
    :both(a, b) => :both(moved(a), moved(b))
    :either(a, b) => :either(moved(a), moved(b))
  }
}

pub type Graph { pub readonly terms: List<Term>, ids: Map<Term, TermId> }
  // The terms can be worked out from first to last.
  claim every id, term in @terms { term.uses_only_before(id) }
  // The index is exact, so no term is stored twice.
  claim every id, term in @terms { @ids.get(term) == id }
  claim every term, id in @ids { id < @terms.size and @terms[id] == term }

pub proof fn no_term_is_stored_twice(graph: Graph) {
  claim every a in 0..graph.terms.size {
    every b in 0..a { graph.terms[a] != graph.terms[b] }
  }
}

pub fn Graph.new() -> Graph { Graph { terms: [], ids: Map() } }

// Returns none unless the terms are in order, none is repeated, and each operand is of the kind
// that's expected: a test or a number.
pub fn Graph.of(terms: [Term]) -> Graph? {
  claim if result is some(graph) { graph.terms == terms }

  var graph = Graph.new()
  for position, term in terms {
    invariant graph.terms == terms[..position]

    if not term.uses_only_before(position) or not graph.fits(term) { return none }

    // allow(slow-guard): The check only looks at this term's operands.
    if graph.intern(term) != position { return none }
  }

  graph
}

fn Graph.fits(self, term: Term) -> Bool {
  are_tests = term.operands().map(operand => @terms[operand].is_test())
  match term {
    :choice(_, _, _) => are_tests == [true, false, false]
    :opposite(_) | :both(_, _) | :either(_, _) => not are_tests.has(false)
    else => not are_tests.has(true)
  }
}

pub fn Graph.find(self, term: Term) -> TermId? { @ids.get(term) }

// Returns the term's position, after adding it if it's new.
pub fn Graph.intern(edit self, take term: Term) -> TermId {
  require term.uses_only_before(@terms.size)
  claim result < @terms.size and @terms[result] == old term
  claim (old @terms).is_prefix_of(@terms)

  if @ids.get(term) is some(id) { return id }
  id = @terms.size
  @ids[term] = id
  @terms.push(term)
  id
}

// Returns the roots and all the terms that they use, in order.
pub fn Graph.used_by(self, roots: [TermId]) -> List<TermId> {
  var seen = Set.of(roots), waiting = seen.keys()
  while waiting.pop() is some(id) {
    for operand in @terms[id].operands() {
      if seen.add(operand) { waiting.push(operand) }
    }
  }

  seen.keys().sorted()
}

// Returns a graph of only what the roots use, and the position that each such term has in it.
pub fn Graph.pruned(self, roots: [TermId]) -> (Graph, Map<TermId, TermId>) {
  var kept = Graph.new(), moved = Map<TermId, TermId>()
  for id in @used_by(roots) {
    term = @terms[id].renumbered(operand => moved.get(operand) else panic("operands come first"))

    // allow(slow-guard): The check only looks at this term's operands.
    moved[id] = kept.intern(term)
  }

  (kept, moved)
}
