// Says how far to follow templates whose slopes call one another in a ring.
//
// A call has an edge wherever a call in its slope formula may jump, so a template is usually filled
// in along with all that its slopes call. In a ring that would never end. Take this one:
//
//     function g(u) { slope u = if u > 0 then h(u) else 0 }
//     function h(u) { smooth where u != 1; slope u = g(u) + g(u - 2) }
//     f = g(x)
//
// Its edges are found in four stages.
//
// 1. ring_calls.stet fills in a template alone, and lists its *turns*, which are the calls that its
//    slopes make within the ring. Each turn has a *gate* that says where it counts: an argument has
//    to move, and no *veil*, such as a branch or a factor, may hide it. g(x) has one turn, to h(x),
//    with the veil `x > 0`. h(x) has two, to g(x) and g(x - 2).
//
// 2. This file surveys the calls that the turns lead to. A turn that passes its arguments on is
//    always followed. One that changes them is noted in the path's *lap*, and is only followed if
//    neither of its functions has been at the same end of such a turn. A *visit* is a call with the
//    lap that reached it, and a *hop* is a turn that's followed from one visit to another:
//
//        0: g(x)  <->  1: h(x)  -->  2: g(x - 2)  <->  3: h(x - 2)
//
//    The turn from h(x - 2) to g(x - 4) is left off, since that path has gone round once. A survey
//    from h(x) would find the same visits, so visits 0 and 1 are *peers*, and share this one.
//
// 3. Hops can lead back, but a node can only use earlier ones. So tours.stet unrolls the visits
//    into a *tour*, which is a list of *stops* that only hop backward. It repeats visits until each
//    path is in the list. Here the stops are visits 3, 2, 3, 2, 0, 1, 0, 1. Visits that all reach
//    one another through the same gate need no repeats, and share one stop.
//
// 4. ring_calls.stet adds a *watcher* node for each stop. That's continuous where the stop's own
//    calls are, and where the watchers that it hops to are, unless their gates are shut. The call
//    g(x) then watches the last stop for visit 0, as it would any other part of its template.
//
// So f's slope is ruled out at 0, 1, 2 and 3, but not at 4 or 5, which would take a second round.
// rings.tests follows this example.

import bitset { BitSet }
import graph as graphs
import ./graph { TermId }
import ./rules { NodeId }

// Functions that can all reach one another. Any other function is in a ring of its own, which is
// only closed if it calls itself.
pub data Ring { id: Size, is_closed: Bool }

// Finds each function's ring, from pairs of a caller and a callee.
pub fn find(functions: [Text], calls: Set<(Text, Text)>) -> Map<Text, Ring> {
  var rings = Map<Text, Ring>()
  for id, members in graphs.strongly_connected_components(functions, calls.keys()) {
    for name in members {
      rings[name] = Ring { id, is_closed: members.size > 1 or calls.has((name, name)) }
    }
  }

  rings
}

pub data Call { function: Text, arguments: List<NodeId> }

// Something that a call in a slope formula is inside, and that can hide its edges. A branch that
// isn't taken hides them all. The others only hide those that aren't jumps.
pub type Veil =
  | taken_where(TermId)
  | wins_where(TermId)
  | tested
  | times(factor: NodeId, is_group: Bool)

// Says where a call in a slope formula counts. That formula's argument has to move. The veils are
// listed from the outside in.
pub data Gate { argument: NodeId, veils: List<Veil> }

// A call that a slope formula makes within its ring.
pub data Turn { gate: Gate, callee: Call }

// A turn that's followed, to the visit with this position.
pub data Hop { gate: Gate, to: Size }

// The calls that one leads to, starting with itself. One that's reached in different ways may be
// visited more than once.
pub data Survey {
  calls: List<Call>,
  hops: List<List<Hop>>,
  // The visits that would have led to all the same ones, had they come first.
  peers: List<Size>,
}

// The paths to a call are told apart until there are more kinds than a ring of four can have. A lap
// that has changed its arguments k times has k callers and k callees. Each of those sets can be
// chosen from four functions in 1, 4, 6, 4 or 1 ways, as k goes from 0 to 4, and the squares of
// those add up to 70.
const max_laps = 70

// Follows each path until it's gone round once. A tangled ring has too many paths for that, and
// then some may go further.
pub fn survey<E>(start: Call, turns_of: fn(Call) -> List<Turn> fails E) -> Survey {
  var search = Search {}
  search.run(start, turns_of)
  if search.is_tangled {
    search = Search { merges_laps: true }
    search.run(start, turns_of)
  }

  Survey {
    calls: search.visits.map(visit => visit.call),
    hops: search.visits.map(visit => visit.hops.keys()),
    peers: search.peers(),
  }
}

// How far a path has come. It has the two ends of each call that changed its arguments, as the
// words of bit sets, and may use no function twice at the same end.
data Lap { callers: List<u64> = [], callees: List<u64> = [] }

// Returns none if the path has gone round already.
fn Lap.after(self, caller: Size, callee: Size) -> Lap? {
  var callers = BitSet.of_words(@callers), callees = BitSet.of_words(@callees)
  if not callers.add(caller) or not callees.add(callee) { return none }
  Lap { callers: callers.key(), callees: callees.key() }
}

// Returns a lap that can go wherever either of these can.
fn Lap.merged(self, other: Lap) -> Lap {
  Lap { callers: common(@callers, other.callers), callees: common(@callees, other.callees) }
}

fn common(first: [u64], second: [u64]) -> List<u64> {
  var both = BitSet.of_words(first)
  both.retain_all(BitSet.of_words(second))
  both.key()
}

data Visit { call: Call, lap: Lap, turn_count: Size = 0, hops: Set<Hop> = Set() }

// A turn that changes its arguments, from the visit with this position. Its ends are numbered.
data ChangingTurn { from: Size, turn: Turn, caller: Size, callee: Size }

type Search {
  // Says that a call gets just one visit, for all the paths to it.
  merges_laps: Bool = false,
  is_tangled: Bool = false,
  visits: List<Visit> = [],
  by_call: Map<Call, List<Size>> = Map(),
  argument_lists: Set<List<NodeId>> = Set(),
  waiting: List<Size> = [],
  // The functions that have been at each end of a change.
  callers: Map<Text, Size> = Map(),
  callees: Map<Text, Size> = Map(),
}

// Takes all the paths one change further at a time.
fn Search.run<E>(edit self, start: Call, turns_of: fn(Call) -> List<Turn> fails E) {
  _ = @visit(start, Lap {})
  var count = 0
  while not @waiting.is_empty() and not @is_tangled {
    changes = @pass_on(turns_of)

    // Merged laps can forget where they've been, but no path makes more changes than this.
    count += 1
    if count > min(@callers.size, @callees.size) { return }
    for change in changes {
      lap = @visits[change.from].lap.after(change.caller, change.callee) else continue
      @follow(change.from, change.turn, lap)
    }
  }
}

// Follows the turns that pass their arguments on, and returns the rest. Once laps are merged, any
// list of arguments that's been reached counts as passed on.
fn Search.pass_on<E>(edit self, turns_of: fn(Call) -> List<Turn> fails E) -> List<ChangingTurn> {
  var changes = List<ChangingTurn>()
  while @waiting.pop() is some(from) {
    (call, lap) = (@visits[from].call, @visits[from].lap)
    turns = turns_of(call)
    @visits[from].turn_count = turns.size
    for turn in turns {
      arguments = turn.callee.arguments
      if arguments == call.arguments or (@merges_laps and @argument_lists.has(arguments)) {
        @follow(from, turn, lap)
      } else {
        caller = @callers.get_or_insert(call.function, @callers.size)
        callee = @callees.get_or_insert(turn.callee.function, @callees.size)
        changes.push(ChangingTurn { from, turn, caller, callee })
      }
    }
  }

  changes
}

fn Search.follow(edit self, from: Size, turn: Turn, lap: Lap) {
  to = @visit(turn.callee, lap)
  @visits[from].hops.add(Hop { gate: turn.gate, to })
}

// Returns the position of the call's visit, which waits to be taken further if this lap is news.
fn Search.visit(edit self, call: Call, lap: Lap) -> Size {
  edit earlier = @by_call.get_or_insert(call, [])
  if earlier.first_where(at => @merges_laps or @visits[at].lap == lap) is some(at) {
    merged = @visits[at].lap.merged(lap)
    if merged != @visits[at].lap { @waiting.push(at) }
    @visits[at].lap = merged
    return at
  }

  if earlier.size == max_laps { @is_tangled = true }
  earlier.push(@visits.size)
  @waiting.push(@visits.size)
  @argument_lists.add(call.arguments)
  @visits.push(Visit { call, lap })
  @visits.size - 1
}

// The first visit's peers can reach it and be reached from it at no cost to their laps. If no turn
// was left out, laps make no difference.
fn Search.peers(self) -> List<Size> {
  is_whole = @visits.all(visit => visit.hops.size == visit.turn_count)
  free = @visits.map(
    visit => visit.hops.keys()
      .filter(hop => is_whole or @visits[hop.to].call.arguments == visit.call.arguments)
      .map(hop => Int(hop.to))
  )
  components = graphs.Graph.of_lists(free).strongly_connected_components()
  components.members(Int(components.labels[0])).map(at => Size(at))
}
