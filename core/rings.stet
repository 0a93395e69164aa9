// Says how far to follow templates whose slopes call one another in a ring.

import bitset { BitSet }
import graph as graphs
import ./graph { TermId }
import ./rules { NodeId }

// Functions that can all reach one another. Any other function is in a ring of its own, which is
// only closed if it calls itself.
pub data Ring { id: Size, is_closed: Bool }

// Finds each function's ring, from pairs of a caller and a callee.
pub fn find(functions: [Text], calls: Set<(Text, Text)>) -> Map<Text, Ring> {
  var rings = Map<Text, Ring>()
  for id, members in graphs.strongly_connected_components(functions, calls.keys()) {
    for name in members {
      rings[name] = Ring { id, is_closed: members.size > 1 or calls.has((name, name)) }
    }
  }

  rings
}

pub data Call { function: Text, arguments: List<NodeId> }

// Something that a call in a slope formula is inside, and that can hide its edges. A branch that
// isn't taken hides them all. The others only hide those that aren't jumps.
pub type Veil =
  | taken_where(TermId)
  | wins_where(TermId)
  | tested
  | times(factor: NodeId, is_group: Bool)

// Says where a call in a slope formula counts. That formula's argument has to move. The veils are
// listed from the outside in.
pub data Gate { argument: NodeId, veils: List<Veil> }

// A call that a slope formula makes within its ring.
pub data Turn { gate: Gate, callee: Call }

// A turn that's followed, to the visit with this position.
pub data Step { gate: Gate, to: Size }

// The calls that one leads to, starting with itself. One that's reached in different ways may be
// visited more than once.
pub data Survey {
  calls: List<Call>,
  steps: List<List<Step>>,
  // The visits that would have led to all the same ones, had they come first.
  peers: List<Size>,
}

// The paths to a call are told apart until there are more kinds than a ring of four can have.
const max_laps = 70

// Follows each path until it's gone round once. A tangled ring has too many paths for that, and
// then some may go further.
pub fn survey<E>(start: Call, turns_of: fn(Call) -> List<Turn> fails E) -> Survey {
  var search = Search {}
  search.run(start, turns_of)
  if search.is_tangled {
    search = Search { merges_laps: true }
    search.run(start, turns_of)
  }

  Survey {
    calls: search.visits.map(visit => visit.call),
    steps: search.visits.map(visit => visit.steps.keys()),
    peers: search.peers(),
  }
}

// How far a path has come. It has the two ends of each call that changed its arguments, as the
// words of bit sets, and may use no function twice at the same end.
data Lap { callers: List<u64> = [], callees: List<u64> = [] }

// Returns none if the path has gone round already.
fn Lap.after(self, caller: Size, callee: Size) -> Lap? {
  var callers = BitSet.of_words(@callers), callees = BitSet.of_words(@callees)
  if not callers.add(caller) or not callees.add(callee) { return none }
  Lap { callers: callers.key(), callees: callees.key() }
}

// Returns a lap that can go wherever either of these can.
fn Lap.merged(self, other: Lap) -> Lap {
  Lap { callers: common(@callers, other.callers), callees: common(@callees, other.callees) }
}

fn common(first: [u64], second: [u64]) -> List<u64> {
  var both = BitSet.of_words(first)
  both.retain_all(BitSet.of_words(second))
  both.key()
}

data Visit { call: Call, lap: Lap, turn_count: Size = 0, steps: Set<Step> = Set() }

// A turn that changes its arguments, from the visit with this position. Its ends are numbered.
data Change { from: Size, turn: Turn, caller: Size, callee: Size }

type Search {
  // Says that a call gets just one visit, for all the paths to it.
  merges_laps: Bool = false,
  is_tangled: Bool = false,
  visits: List<Visit> = [],
  by_call: Map<Call, List<Size>> = Map(),
  argument_lists: Set<List<NodeId>> = Set(),
  waiting: List<Size> = [],
  // The functions that have been at each end of a change.
  callers: Map<Text, Size> = Map(),
  callees: Map<Text, Size> = Map(),
}

// Takes all the paths one change further at a time.
fn Search.run<E>(edit self, start: Call, turns_of: fn(Call) -> List<Turn> fails E) {
  _ = @visit(start, Lap {})
  var count = 0
  while not @waiting.is_empty() and not @is_tangled {
    changes = @pass_on(turns_of)

    // Merged laps can forget where they've been, but no path makes more changes than this.
    count += 1
    if count > min(@callers.size, @callees.size) { return }
    for change in changes {
      lap = @visits[change.from].lap.after(change.caller, change.callee) else continue
      @follow(change.from, change.turn, lap)
    }
  }
}

// Follows the turns that pass their arguments on, and returns the rest. Once laps are merged, any
// list of arguments that's been reached counts as passed on.
fn Search.pass_on<E>(edit self, turns_of: fn(Call) -> List<Turn> fails E) -> List<Change> {
  var changes = List<Change>()
  while @waiting.pop() is some(from) {
    (call, lap) = (@visits[from].call, @visits[from].lap)
    turns = turns_of(call)
    @visits[from].turn_count = turns.size
    for turn in turns {
      arguments = turn.callee.arguments
      if arguments == call.arguments or (@merges_laps and @argument_lists.has(arguments)) {
        @follow(from, turn, lap)
      } else {
        caller = @callers.get_or_insert(call.function, @callers.size)
        callee = @callees.get_or_insert(turn.callee.function, @callees.size)
        changes.push(Change { from, turn, caller, callee })
      }
    }
  }

  changes
}

fn Search.follow(edit self, from: Size, turn: Turn, lap: Lap) {
  to = @visit(turn.callee, lap)
  @visits[from].steps.add(Step { gate: turn.gate, to })
}

// Returns the position of the call's visit, which waits to be taken further if this lap is news.
fn Search.visit(edit self, call: Call, lap: Lap) -> Size {
  edit earlier = @by_call.get_or_insert(call, [])
  if earlier.first_where(at => @merges_laps or @visits[at].lap == lap) is some(at) {
    merged = @visits[at].lap.merged(lap)
    if merged != @visits[at].lap { @waiting.push(at) }
    @visits[at].lap = merged
    return at
  }

  if earlier.size == max_laps { @is_tangled = true }
  earlier.push(@visits.size)
  @waiting.push(@visits.size)
  @argument_lists.add(call.arguments)
  @visits.push(Visit { call, lap })
  @visits.size - 1
}

// The first visit's peers can reach it and be reached from it at no cost to their laps. If no turn
// was left out, laps make no difference.
fn Search.peers(self) -> List<Size> {
  is_whole = @visits.all(visit => visit.steps.size == visit.turn_count)
  free = @visits.map(
    visit => visit.steps.keys()
      .filter(step => is_whole or @visits[step.to].call.arguments == visit.call.arguments)
      .map(step => Int(step.to))
  )
  components = graphs.Graph.of_lists(free).strongly_connected_components()
  components.members(Int(components.labels[0])).map(at => Size(at))
}
