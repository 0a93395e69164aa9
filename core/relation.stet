// The ways in which a test can compare two numbers.

pub table Relation | symbol: Str | if_less: Bool | if_equal: Bool | if_greater: Bool {
  less             | "<"         | true          | false          | false
  at_most          | "<="        | true          | true           | false
  equal            | "=="        | false         | true           | false
  unequal          | "!="        | true          | false          | true
  at_least         | ">="        | false         | true           | true
  greater          | ">"         | false         | false          | true
}

// What a comparison comes to, once it's known which orders it accepts.
pub type Verdict = settled(Bool) | depends(Relation)

fn verdict(if_less: Bool, if_equal: Bool, if_greater: Bool) -> Verdict {
  match (if_less, if_equal, if_greater) {
    (false, false, false) => :settled(false)
    (true, false, false) => :depends(:less)
    (true, true, false) => :depends(:at_most)
    (false, true, false) => :depends(:equal)
    (true, false, true) => :depends(:unequal)
    (false, true, true) => :depends(:at_least)
    (false, false, true) => :depends(:greater)
    (true, true, true) => :settled(true)
  }
}

pub spec fn Relation.is_between(self, a: Int, b: Int) -> Bool {
  match self {
    :less => a < b
    :at_most => a <= b
    :equal => a == b
    :unequal => a != b
    :at_least => a >= b
    :greater => a > b
  }
}

pub spec fn Verdict.is_between(self, a: Int, b: Int) -> Bool {
  match self {
    :settled(holds) => holds
    :depends(relation) => relation.is_between(a, b)
  }
}

// The order is below, at or above 0, as the left side is below, at or above the right.
pub fn Relation.holds(self, order: Int) -> Bool {
  claim result == @is_between(order, 0)

  if order < 0 { @if_less } else if order == 0 { @if_equal } else { @if_greater }
}

internal fn Relation.opposite(self) -> Verdict {
  claim every a: Int {
    every b: Int { result.is_between(a, b) != @is_between(a, b) }
  }

  verdict(not @if_less, not @if_equal, not @if_greater)
}

// Returns the relation that says the same of the two sides when they're swapped.
internal fn Relation.flipped(self) -> Relation {
  claim every a: Int {
    every b: Int { result.is_between(b, a) == @is_between(a, b) }
  }

  match self {
    :less => :greater
    :at_most => :at_least
    :equal | :unequal => self
    :at_least => :at_most
    :greater => :less
  }
}

internal fn Relation.both(self, other: Relation) -> Verdict {
  claim every a: Int {
    every b: Int {
      result.is_between(a, b) == (@is_between(a, b) and other.is_between(a, b))
    }
  }

  verdict(
    @if_less and other.if_less,
    @if_equal and other.if_equal,
    @if_greater and other.if_greater,
  )
}

internal fn Relation.either(self, other: Relation) -> Verdict {
  claim every a: Int {
    every b: Int {
      result.is_between(a, b) == (@is_between(a, b) or other.is_between(a, b))
    }
  }

  verdict(@if_less or other.if_less, @if_equal or other.if_equal, @if_greater or other.if_greater)
}
