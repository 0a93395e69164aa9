// The order in which a slope asks its tests.
//
// A slope can often leave a part out for any of several reasons. Their order doesn't change the
// answer, but a test can fail to give one, if it looks at a factor that overflows or is irrational.
// The slope then fails too. So there's one rule:
//
//     Ask the safe tests first, and a risky one only where nothing else has settled the matter.
//
// A test is safe if it can't fail at all, and such a test goes before any other. It also counts as
// safe if it looks at no factor, as one of unswitched stillness doesn't (motion.stet), or where the
// slope's formula needs the same values anyway. Any other test is risky.
//
// Only tests that can be asked in either order come here. One that's needed to make another defined
// goes before it, and logic.stet keeps it there.

import ./builder { Builder, everywhere, nowhere }
import ./graph { TermId }
import ./meaning { Values, extends, stands_for }

// Tests that are nested deeper than this are taken to be risky, so that asking takes constant time.
const max_inspected_depth = 8

// Some tests, any one of which will do.
pub data Reasons { safe: TermId = nowhere, risky: List<TermId> = [] }

pub fn Reasons.add_safe(edit self, edit b: Builder, test: TermId) { @safe = b.either(@safe, test) }

// Adds a test that's safe where `is_safe` holds, and risky elsewhere.
pub fn Reasons.add(edit self, edit b: Builder, test: TermId, is_safe: TermId = nowhere) {
  @add_safe(edit b, b.both(is_safe, test))
  if is_safe != everywhere { @risky.push(test) }
}

// Returns the test that any of them holds.
pub fn Reasons.any(self, edit b: Builder) -> TermId { any_after(edit b, @safe, @risky) }

// Returns the test that a risky one holds, for a caller that has more to ask before those.
pub fn Reasons.any_risky(self, edit b: Builder) -> TermId { any_after(edit b, nowhere, @risky) }

fn any_after(edit b: Builder, first: TermId, rest: [TermId]) -> TermId {
  var found = first
  for test in rest { found = b.either(found, test) }
  found
}

// Returns the test that either of these holds. The excuse is asked first, as it may be what makes
// the test defined, unless only the test is sure to have an answer.
pub fn excused(edit b: Builder, excuse: TermId, test: TermId) -> TermId {
  claim extends(b.graph, (old b).graph) and stands_for(b.graph, result, :either(excuse, test))

  if cannot_fail(b, test) and not cannot_fail(b, excuse) { return b.either(test, excuse) }
  b.either_once(excuse, test)
}

// Says whether the test only compares numbers and variables, so that it always has an answer. It
// may say no of a long one.
pub fn cannot_fail(b: Builder, test: TermId, depth: Size = max_inspected_depth) -> Bool {
  decreases depth
  claim every at: Values {
    if result and at.fit(b.graph) { at.truth(test) is not none }
  }

  match b.graph.terms[test] {
    :truth(_) => true
    :compare(u, _, v) => is_simple(b, u) and is_simple(b, v)
    :both(u, v) | :either(u, v) => {
      // allow(deep-input): The depth falls, and starts small.
      depth > 0 and cannot_fail(b, u, depth - 1) and cannot_fail(b, v, depth - 1)
    }
    else => false
  }
}

fn is_simple(b: Builder, id: TermId) -> Bool {
  claim every at: Values {
    if result and at.fit(b.graph) { at.number(id) is not none }
  }

  b.is_leaf(id) or (b.graph.terms[id] is :binary(:add, u, v) and b.is_leaf(u) and b.is_leaf(v))
}
