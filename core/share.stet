// The parts that a second slope is added up from.

import ./builder { Builder, nowhere, zero }
import ./graph { TermId }
import ./meaning { Values }
import ./ratio { Ratio }

// A number that's 0 where the test `unless` holds, and `amount` elsewhere. The test is kept apart,
// so that a chain of operations on such a part needs it only once, at its end. Like the amount, it
// may be undefined wherever the second slope is ruled out.
pub data Share { amount: TermId, unless: TermId = nowhere }

pub const no_share = Share { amount: zero }

spec fn Share.at(self, at: Values) -> Ratio? {
  if try at.truth(@unless) { Ratio.whole(0) } else { at.number(@amount) }
}

pub fn Share.formula(self, edit b: Builder) -> TermId {
  claim every at: Values {
    if at.fit(b.graph) and @at(at) is some(x) { at.number(result) == x }
  }

  b.choose(@unless, zero, @amount)
}

pub fn Share.plus(self, edit b: Builder, other: Share) -> Share {
  claim every at: Values {
    if at.fit(b.graph) and @at(at) is some(x) and other.at(at) is some(y) {
      result.at(at) == x.plus(y)
    }
  }

  if other.amount == zero { return self }
  if @amount == zero { return other }
  if @unless == other.unless {
    return Share { ..self, amount: b.add(@amount, other.amount) }
  }

  Share { amount: b.add(@formula(edit b), other.formula(edit b)) }
}

// Makes the share 0 where `off` holds, even if its amount or its own test is undefined there.
pub fn Share.switched_off(self, edit b: Builder, off: TermId) -> Share {
  claim every at: Values {
    if at.fit(b.graph) and at.truth(off) == true { result.at(at) == Ratio.whole(0) }
  }

  claim every at: Values {
    if at.fit(b.graph) and at.truth(@unless) is not none and at.truth(off) is some(is_off) {
      result.at(at) == if is_off { Ratio.whole(0) } else { @at(at) }
    }
  }

  Share { ..self, unless: b.either(off, @unless) }
}

// The share has to be 0 where `vanishes` holds. The factor may be undefined there, so 0 times it
// won't do, unless it's just a number or a variable.
pub fn Share.times(self, edit b: Builder, factor: TermId, vanishes: TermId) -> Share {
  claim every at: Values {
    if at.fit(b.graph) and at.truth(vanishes) == true and @at(at) == Ratio.whole(0) {
      result.at(at) == Ratio.whole(0)
    }
  }

  claim every at: Values {
    if at.fit(b.graph)
        and at.truth(vanishes) == false
        and @at(at) is some(x)
        and at.number(factor) is some(y) {
      result.at(at) == y.times(x)
    }
  }

  if @unless == vanishes or b.is_leaf(factor) {
    return Share { ..self, amount: b.multiply(factor, @amount) }
  }

  Share { amount: b.multiply(factor, @formula(edit b)), unless: vanishes }
}
