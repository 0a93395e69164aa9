// Reads calls, and fills in the templates of the user's functions.

part of source

// The parts of a template, in the order that they can refer to one another. A call in one part
// brings in only the later parts of the callee's template, so filling in always comes to an end,
// even if a slope calls its own function. A callee's slopes are brought in once, since they may be
// all that shows where the callee jumps, and so where its caller has a corner.
type Part = slopes | callee_slopes | smooth | domain

type Scope { function: Text, arguments: Map<Text, Operand>, part: Part }

// All that a filled-in template depends on. `within` is the part of a template that has the call.
type Filling { function: Text, arguments: List<NodeId>, within: Part? }

fn Source.declare(edit self, template: Template) fails ModelError {
  name = template.name
  if name is "min" | "max" or Builtin.from_name(name) is not none { fail :built_in(name) }
  if @templates.has(name) { fail :defined_twice(name) }

  var parameters = Set<Text>()
  for parameter in template.parameters {
    if not parameters.add(parameter) { fail :repeated_parameter(name, parameter) }
  }

  for parameter, _ in template.slopes {
    if not parameters.has(parameter) { fail :not_a_parameter(name, parameter) }
  }

  @templates[name] = Frozen.of(template)
  @arities[name] = template.parameters.size
}

// Finds the faults in a template's formulas, even if nothing calls it.
fn Source.try_out(edit self, template: Template) fails ModelError {
  arguments = List.filled(template.parameters.size, @constant(zero))
  _ = @instance(template, arguments) catch TooDeep {} { fail :too_deep(template.name) }
}

fn Source.call(edit self, name: Str, arguments: [Operand]) -> Operand fails ModelError | TooDeep {
  claim every marks: Marks {
    if succeeds and @fits(marks) { marks.has(result) == marks.has_any(arguments) }
  }

  if Builtin.from_name(name) is some(function) {
    [argument] = arguments else fail ModelError.wrong_argument_count(name, arguments.size)
    return @push(rules.builtin(edit @terms, function, argument))
  }

  called = match name {
    "min" => @combined(arguments, rules.smaller)
    "max" => @combined(arguments, rules.larger)
    // allow(deep-input): Another program's tree may be lopsided. The tests go to the limit.
    else => @user_call(name, arguments)
  }

  called else fail ModelError.wrong_argument_count(name, arguments.size)
}

// Returns none if the function takes another number of arguments.
fn Source.user_call(edit self, name: Str, arguments: [Operand]) -> Operand? {
  claim every marks: Marks {
    if succeeds and result is some(call) and @fits(marks) {
      marks.has(call) == marks.has_any(arguments)
    }
  }

  // The edge of such a domain couldn't be found without the callee's slopes.
  if @scope is some(scope) and scope.part is :domain {
    fail ModelError.call_in_domain(scope.function, name)
  }

  if @arities.get_or_insert(name, arguments.size) != arguments.size { return none }
  declared = copy @templates.get(name)
  instance = if declared is some(template) {
    @instance(template.value, arguments)
  } else {
    anywhere = @constant(everywhere)
    Instance { domain: anywhere, smooth: anywhere, partials: List.filled(arguments.size, none) }
  }

  @push(rules.call(edit @terms, name, arguments, instance))
}

// A template's slopes often all make the same call, so each is filled in just once.
fn Source.instance(edit self, template: Template, arguments: [Operand]) -> Instance {
  filling = Filling {
    function: template.name,
    arguments: arguments.map(argument => argument.node),
    within: @scope?.part,
  }

  if @instances.get(filling) is some(known) { return known }
  instance = @fill_in(template, arguments)
  @instances[filling] = instance
  instance
}

fn Source.fill_in(edit self, template: Template, arguments: [Operand]) -> Instance {
  var bound = Map<Text, Operand>()
  for position, parameter in template.parameters {
    // The call already requires its arguments to be defined.
    bound[parameter] = Operand { ..arguments[position], defined: everywhere }
  }

  outer = @scope.take()
  @scope = Scope { function: template.name, arguments: bound, part: :domain }
  domain = @test(template.domain)

  @enter(:smooth)
  smooth = if outer?.part == :smooth { @constant(everywhere) } else { @test(template.smooth) }

  @enter(if outer is none { :slopes } else { :callee_slopes })
  has_slopes = outer is none or outer?.part == :slopes
  var partials = List<Operand?>()
  for parameter in template.parameters {
    if has_slopes and template.slopes.get(parameter) is some(slope) {
      partials.push(@formula(slope))
    } else {
      partials.push(none)
    }
  }

  @scope = outer
  Instance { domain, smooth, partials }
}

fn Source.enter(edit self, part: Part) {
  if edit @scope is some(scope) { scope.part = part }
}
