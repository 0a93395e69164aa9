// Reads calls, and fills in the templates of the user's functions.

part of source

// The parts of a template, in the order that they're filled in.
type Part = domain | smooth | slopes

// All that a filled-in template depends on. The parts after `last_part` are left out.
type Filling {
  function: Text,
  arguments: List<Operand>,
  last_part: Part = :slopes,
  // Says that the slope formulas will be differentiated, so their calls are read as an output's
  // are.
  is_for_second_slopes: Bool = false,
}

// Says whether this is all of a template, as an output's call brings it in.
fn Filling.is_whole(self) -> Bool { @last_part is :slopes and not @is_for_second_slopes }

type Scope { filling: Filling, arguments: Map<Text, Operand>, part: Part }

fn Source.declare(edit self, template: Template) fails ModelError {
  name = template.name
  if name is "min" | "max" or Builtin.from_name(name) is not none { fail :built_in(name) }
  if @templates.has(name) { fail :defined_twice(name) }

  var parameters = Set<Text>()
  for parameter in template.parameters {
    if not parameters.add(parameter) { fail :repeated_parameter(name, parameter) }
  }

  for parameter, _ in template.slopes {
    if not parameters.has(parameter) { fail :not_a_parameter(name, parameter) }
  }

  @templates[name] = Frozen.of(template)
  @arities[name] = template.parameters.size
}

pub fn Source.has_template(self, function: Str) -> Bool { @templates.has(function) }

// Finds the faults in a template's formulas, even if nothing calls it, and notes what its slopes
// call.
fn Source.try_out(edit self, template: Template) fails ModelError {
  arguments = List.filled(template.parameters.size, @constant(zero))
  _ = @fill_in(Filling { function: template.name, arguments }) catch TooDeep {} {
    fail :too_deep(template.name)
  }
}

fn Source.call(edit self, name: Str, arguments: [Operand]) -> Operand fails ModelError | TooDeep {
  claim every marks: Marks {
    if succeeds and @fits(marks) { marks.has(result) == marks.has_any(arguments) }
  }

  if Builtin.from_name(name) is some(function) {
    [argument] = arguments else fail ModelError.wrong_argument_count(name, arguments.size)
    return @push(rules.builtin(edit @terms, function, argument))
  }

  called = match name {
    "min" => @combined(arguments, rules.smaller)
    "max" => @combined(arguments, rules.larger)
    // allow(deep-input): Another program's tree may be lopsided. The tests go to the limit.
    else => @user_call(name, arguments)
  }

  called else fail ModelError.wrong_argument_count(name, arguments.size)
}

// Returns none if the function takes another number of arguments.
fn Source.user_call(edit self, name: Str, arguments: [Operand]) -> Operand? {
  claim every marks: Marks {
    if succeeds and result is some(call) and @fits(marks) {
      marks.has(call) == marks.has_any(arguments)
    }
  }

  // The edge of such a domain couldn't be found without the callee's slopes.
  if @scope is some(scope) and scope.part is :domain {
    fail ModelError.call_in_domain(scope.filling.function, name)
  }

  if @arities.get_or_insert(name, arguments.size) != arguments.size { return none }
  instance = if @templates.has(name) {
    @called_instance(@filling(name, arguments))
  } else {
    anywhere = @constant(everywhere)
    Instance { domain: anywhere, smooth: anywhere, partials: List.filled(arguments.size, none) }
  }

  @push(rules.call(edit @terms, name, arguments, instance))
}

// Reads a call's slope formulas again, with all that their own slopes need. There's one for each
// argument that the function has a slope in.
pub fn Source.slope_formulas(edit self, function: Text, operands: [NodeId]) -> List<NodeId?>
    fails ModelError {
  if not @templates.has(function) { return List.filled(operands.size, none) }

  filling = Filling { function, arguments: @as_arguments(operands), is_for_second_slopes: true }
  instance = @outermost_instance(filling) catch TooDeep {} { fail :too_deep(function) }
  instance.partials.map(partial => partial?.node)
}

fn Source.as_arguments(self, ids: [NodeId]) -> List<Operand> {
  ids.map(id => Operand { node: id, value: @nodes[Int(id)].value, defined: everywhere })
}

// Says how much of its template a call brings in. One in a slope brings in the callee's slopes too,
// since they may be all that shows where the callee jumps, and so where its caller has a corner.
// A continuous one has no jumps to show.
fn Source.filling(self, function: Text, arguments: [Operand]) -> Filling {
  // The call already requires its arguments to be defined.
  whole = Filling {
    function,
    arguments: arguments.map(argument => Operand { ..argument, defined: everywhere }),
  }

  scope = @scope else return whole
  if scope.part is :slopes and scope.filling.is_for_second_slopes { return whole }
  if scope.part is :smooth or @templates.get(function)?.continuous == true {
    return Filling { ..whole, last_part: :domain }
  }

  // There are no rings yet while the templates are being tried out. A call within one is followed
  // afterward, along with the rest of its ring.
  if @rings.get(function) == @rings.get(scope.filling.function) {
    return Filling { ..whole, last_part: :smooth }
  }

  whole
}

fn Source.called_instance(edit self, filling: Filling) -> Instance {
  scope = @scope else return @outermost_instance(filling)
  if filling.last_part is not :domain {
    _ = @slope_calls.add((scope.filling.function, filling.function))
  }

  @instance(filling)
}

// A chain of templates can be deeper than the stack. Then the one that was reached is filled in
// first, and those that led to it are started again.
fn Source.outermost_instance(edit self, filling: Filling) -> Instance {
  require @scope is none

  var next = filling, waiting = List<Filling>()
  loop {
    instance = @instance(next) catch TooDeep(depth) {
      reached = @scope.take() else panic("a template was being filled in")
      if reached.filling == next { fail depth }
      waiting.push(next)
      next = reached.filling
      continue
    }

    next = waiting.pop() else return instance
  }
}

// A template's slopes often all make the same call, so each is filled in just once.
fn Source.instance(edit self, filling: Filling) -> Instance {
  if @instances.get(filling) is some(known) { return known }
  instance = if @goes_round(filling) { @ring_instance(filling) } else { @fill_in(filling) }
  @instances[filling] = instance
  instance
}

fn Source.fill_in(edit self, filling: Filling) -> Instance {
  declared = copy @templates.get(filling.function)
  template = declared else panic("only a function that has a template is filled in")
  var bound = Map<Text, Operand>()
  for position, parameter in template.parameters { bound[parameter] = filling.arguments[position] }

  outer = @scope.take()
  @scope = Scope { filling, arguments: bound, part: :domain }
  domain = @test(template.domain)

  @enter(:smooth)
  smooth = if filling.last_part is :domain { @constant(everywhere) } else { @test(template.smooth) }

  @enter(:slopes)
  var partials = List<Operand?>()
  for parameter in template.parameters {
    if filling.last_part is :slopes and template.slopes.get(parameter) is some(slope) {
      partials.push(@formula(slope))
    } else {
      partials.push(none)
    }
  }

  @scope = outer
  Instance { domain, smooth, partials, continuous: template.continuous }
}

fn Source.enter(edit self, part: Part) {
  if edit @scope is some(scope) { scope.part = part }
}
