// Templates whose slopes call one another in a ring.

import random { Rng }
import ./answers { any_value, floats, in_both }
import ./large_shapes { negating_ring }
import ./tables { by_x, table_in_x, table_of }

test "a ring with countless paths and two lists of arguments has all its edges found" {
  for count in [24, 200] {
    expect by_x("g0(x); {negating_ring(count)}") == "g1(-x) + g2(-x)"

    (slope, condition) =
      by_x("g0(x); {negating_ring(count, "smooth where u != 1;")}").cut_text(" where ")
    expect slope == "g1(-x) + g2(-x)"
    expect Set.of((condition else "").split_text(" and ").list()) == Set.of(["x != 1", "-x != 1"])
  }
}

// core/rings.stet works through this ring.
test "a small ring has the edges of one round, and none of a second" {
  found = table_of(
    """
      function g(u) \{ slope u = if u > 0 then h(u) else 0 }
      function h(u) \{ smooth where u != 1; slope u = g(u) + g(u - 2) }
      f = g(x)
      """,
    ["x"],
  )

  expect [-1, 0, 1, 2, 3, 4, 5].map(x => in_both(found, :slopes, "x={x}"))
    == ["0", "ruled out", "ruled out", "ruled out", "ruled out", "4", "5"]
}

// At x = 1, k is smooth only on one side.
test "a call round a ring only has to be continuous where its slope formula hides it" {
  (slope, expected) = each(
    ("max(h(u, w), 5)", "5, 0"),
    ("if h(u, w) > 5 then 0 else u", "1, 1"),
    ("u + w*h(u, w)", "1, 1"),
    ("u + h(u, w)", "2, ruled out"),
  )

  model = """
    function g(u, w) \{ slope u = {slope} }
    function h(u, w) \{ slope u = k(u, w) }
    function k(u, w) \{ smooth where u >= 1; slope u = g(u, w) }
    f = g(x, w)
    """

  expect in_both(table_in_x(model), :all_slopes, "x=1 w=0") == expected
}

// A call in a slope formula. It's only made where the formula's parameter is above `floor`.
data Call { callee: Int, change: Passing, floor: Int? }
type Passing = same | swapped | negated | shifted

// A function of a and b. For each of those, it has the calls that its slope makes.
data Member { calls: List<List<Call>> }

fn random_ring(edit rng: Rng, size: Size) -> List<Member> {
  var ring = List<Member>()
  for number in 0..size {
    var calls: List<List<Call>> = [[], []]
    for count in 0..rng.between(1, 3) {
      call = Call {
        callee: if count == 0 { (number + 1) % size } else { rng.below(size) },
        change: if rng.chance(0.5) { :same } else { Passing.all[rng.below(4)] },
        floor: if rng.chance(0.3) { rng.between(-6, 2) } else { none },
      }

      calls[if rng.chance(0.7) { 0 } else { 1 }].push(call)
    }

    ring.push(Member { calls })
  }

  ring
}

table arguments_of(change: Passing) -> Str {
  :same    => "a, b"
  :swapped => "b, a"
  :negated => "-a, b"
  :shifted => "a - 1, b"
}

// Function n isn't smooth where a is 4*n, and its slopes jump where their parameter is 4*n + 2.
fn Member.template(self, number: Int) -> Text {
  var text = "function g{number}(a, b) \{ smooth where a != {4 * number}"
  for position, name in ["a", "b"] {
    text.add("; slope {name} = sign({name} - {4 * number + 2})")
    for call in @calls[position] {
      made = "g{call.callee}({arguments_of(call.change)})"
      text.add(
        if call.floor is some(n) {
          " + (if {name} > {n} + 0.5 then {made} else 0)"
        } else {
          " + {made}"
        }
      )
    }
  }

  "{text} }"
}

// A function's two arguments, and which of them moves.
data Place { values: [Int; 2], moving: Size }

fn Place.after(self, change: Passing) -> Place {
  (a, b) = (@values[0], @values[1])
  match change {
    :same => self
    :swapped => Place { values: [b, a], moving: 1 - @moving }
    :negated => Place { ..self, values: [-a, b] }
    :shifted => Place { ..self, values: [a - 1, b] }
  }
}

// The functions that a path has been through since its arguments changed, and the two ends of the
// calls that changed them.
data Path { passed: List<Int>, callers: List<Int> = [], callees: List<Int> = [] }

// Tries every path of calls that goes round once, as NOTES.md defines that.
fn meets_edge(ring: [Member], path: Path, at: Place) -> Bool {
  number = path.passed[path.passed.size - 1]
  parameter = at.values[at.moving]
  if at.values[0] == 4 * number or parameter == 4 * number + 2 { return true }

  for call in ring[number].calls[at.moving] {
    if call.floor is some(floor) and parameter <= floor { continue }

    inner = at.after(call.change)
    if inner.values[0] == 4 * call.callee { return true }

    next = if call.change is :same {
      if path.passed.has(call.callee) { continue }
      Path { ..path, passed: path.passed + [call.callee] }
    } else {
      if path.callers.has(number) or path.callees.has(call.callee) { continue }
      Path {
        passed: [call.callee],
        callers: path.callers + [number],
        callees: path.callees + [call.callee],
      }
    }

    // allow(may-not-terminate): A path can only change its arguments once at each function.
    if meets_edge(ring, next, inner) { return true }
  }

  false
}

type RingSize = Int where 1 <= it <= 8

test "each edge that's once round a ring is ruled out, and in a small ring, nothing else is" (
  seed: u64,
  size: RingSize,
) {
  var rng = random.new(seed)
  ring = random_ring(edit rng, size)
  statements = List.filled_by(size, n => "{ring[n].template(n)}; f{n} = g{n}(x, y)")
  found = table_of(statements.join("; "))
  for x in -30..35 {
    y = rng.between(-8, 30)
    var at = found.at(floats(F64(x), F64(y)), any_value)
    for entry in found.entries {
      place = Place { values: [x, y], moving: entry.column }
      is_edge = meets_edge(ring, Path { passed: [entry.row] }, place)
      if not is_edge and size > 4 { continue }
      expect (entry.row, place, at.slope_of(entry) is :may_not_exist(_))
        == (entry.row, place, is_edge)
    }
  }
}
