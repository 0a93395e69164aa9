// Finds the edges of a template whose slopes lead back to it.
//
// Each template in the ring is filled in alone, once for each list of arguments. Then nodes are
// added that only watch those calls, so they have no value to speak of. rings.stet explains the
// terms, and works through an example.

part of source

// A call in a ring, without the edges that its slope formulas' calls lead on to.
data Member { instance: Instance, turns: List<Turn> }

// Says whether filling this in means following its slopes round a ring.
fn Source.goes_round(self, filling: Filling) -> Bool {
  filling.is_whole() and @rings.get(filling.function)?.is_closed == true
}

// This also keeps the instances of other calls in the ring, where they can share its work.
fn Source.ring_instance(edit self, filling: Filling) -> Instance {
  start = @ring_call(filling.function, filling.arguments.map(argument => argument.node))

  // allow(deep-input): Each template in a chain may call itself. The tests go to the limit.
  survey = rings.survey(start, call => @turns_of(call))
  tour = tours.unroll(survey.hops, survey.peers)

  var watchers = List<NodeId>()
  for stop in tour.stops { watchers.push(@watcher(survey, stop, watchers)) }

  for position, peer in survey.peers {
    call = survey.calls[peer]
    @instances[@whole(call)] = Instance { ..@alone(call), ring: watchers[tour.ends[position]] }
  }

  @instances.get(@whole(start)) else panic("the first call is one of its own peers")
}

// Takes -(-u) as u, so that a ring which negates an argument has just two lists of them.
fn Source.ring_call(self, function: Text, arguments: [NodeId]) -> Call {
  var plain = List<NodeId>()
  for argument in arguments {
    var id = argument
    while @negated(id) is some(once) and @negated(once) is some(twice) { id = twice }
    plain.push(id)
  }

  Call { function, arguments: plain }
}

// Returns u, if the node is -u.
fn Source.negated(self, id: NodeId) -> NodeId? {
  :chain([link], :straight) = @nodes[Int(id)].shape else return none
  minus_one = @terms.graph.find(:number(Fraction.whole(-1)))
  if link.partial == minus_one and link.smooth == everywhere { link.operand } else { none }
}

// Fills a call's template in alone, and finds the calls that its slope formulas make within its
// ring.
fn Source.turns_of(edit self, call: Call) -> List<Turn> {
  if @ring_members.get(call) is some(known) { return known.turns }

  instance = @fill_in(@whole(call))
  ring = @rings.get(call.function)
  arguments = Set.of(call.arguments)
  var waiting = List<(NodeId, Gate)>(), turns = Set<Turn>()
  for position, partial in reverse instance.partials {
    // An argument moves just where its negative does.
    argument = @negated(call.arguments[position]) else call.arguments[position]
    if partial is some(formula) { waiting.push((formula.node, Gate { argument, veils: [] })) }
  }

  while waiting.pop() is some((id, gate)) {
    if arguments.has(id) { continue }

    shape = @nodes[Int(id)].shape
    if shape is :call(function, _, _) and @rings.get(function) == ring {
      turns.add(Turn { gate, callee: @ring_call(function, shape.operands()) })
    }

    for position, operand in reverse shape.operands() {
      var inner = gate
      if veil_over(edit @terms, @nodes, shape, position) is some(veil) { inner.veils.push(veil) }
      waiting.push((operand, inner))
    }
  }

  @ring_members[call] = Member { instance, turns: turns.keys() }
  turns.keys()
}

fn Source.alone(self, call: Call) -> Instance {
  @ring_members.get(call)?.instance else panic("each call that's visited has been filled in")
}

fn Source.whole(self, call: Call) -> Filling {
  Filling { function: call.function, arguments: @as_arguments(call.arguments) }
}

// Returns what an operation puts over the operand at this position.
fn veil_over(edit b: Builder, nodes: [Node], shape: Shape, position: Size) -> Veil? {
  match shape {
    :plateau(_, _) => :tested
    :branch(_, _, _, _) if position == 0 => :tested
    :branch(_, holds, some(_), _) if position == 1 => :taken_where(holds)
    :branch(_, holds, _, _) => :taken_where(b.opposite(holds))
    :extreme(_, _, contest) => {
      :wins_where(if position == 0 { contest.picks_first } else { contest.picks_second })
    }
    :chain(links, :product) => {
      other = links[1 - position]
      factor = nodes[Int(other.operand)]
      is_divisor = factor.shape is :chain(_, :reciprocal(_))
      if is_divisor or b.compare(factor.value, :equal, zero) == nowhere { return none }
      :times(other.operand, other.is_group)
    }
    :constant | :variable(_) | :chain(_, _) | :call(_, _, _) | :watcher(_) => none
  }
}

// Returns a node that's continuous where the stop's calls are, and all that its open hops lead to.
fn Source.watcher(edit self, survey: Survey, stop: Stop, earlier: [NodeId]) -> NodeId {
  var links = List<Link>(), defined = everywhere
  for visit in stop.visits {
    call = survey.calls[visit]
    instance = @alone(call)
    node = @push(rules.call(edit @terms, call.function, @as_arguments(call.arguments), instance))
    links.push(watching(node.node))
    defined = @terms.both(defined, node.defined)
  }

  // Only the call at which a loop is entered is known to be defined.
  if stop.argument is some(operand) {
    links.insert(0, Link { ..watching(operand), continuous: defined })
  }

  for hop in stop.hops {
    var watched = earlier[hop.to]
    for veil in reverse hop.gate.veils { watched = @veiled(watched, veil) }
    links.push(Link { ..watching(hop.gate.argument), watched: [watched] })
  }

  @valueless(:watcher(links))
}

// Hides a watcher as the slope formula hid its call, by applying the same operation to it. So a
// branch or a factor of 0 hides a ring's edges by the rules that hide any others.
fn Source.veiled(edit self, watched: NodeId, veil: Veil) -> NodeId {
  shape: Shape = match veil {
    :taken_where(holds) => :branch(@constant(holds).node, holds, watched, none)
    :wins_where(wins) => {
      :branch(@constant(wins).node, wins, watched, @valueless(:plateau([watched], everywhere)))
    }
    :tested => :plateau([watched], everywhere)
    :times(operand, is_group) =>
      :chain([Link { ..watching(operand), is_group }, watching(watched)], :product)
  }

  @valueless(shape)
}

// A watcher's value is a constant, so its partial derivatives are 0.
fn watching(operand: NodeId) -> Link { Link { operand, partial: zero } }

// Nothing reads the value. It isn't 0, so that it switches no product off.
fn Source.valueless(edit self, shape: Shape) -> NodeId {
  @push(Node { value: one, defined: everywhere, shape }).node
}
