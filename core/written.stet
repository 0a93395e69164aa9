// Builds the terms for the user's own formulas, which have to round just as they're written. Only
// what's made of numbers alone, or gives the same float either way, is simplified.

part of builder

// A sum or a product of more parts than this is grouped in pairs, as it is for its slopes, so that
// they can share its terms.
const max_ordered_parts = 32

// One part of a sum or a product, with the operator that's written before it.
pub data Step { operator: Operator, operand: TermId }

// Takes the steps from left to right. A sum starts from 0, and a product from 1.
pub fn Builder.in_order(edit self, start: TermId, take steps: List<Step>) -> TermId {
  operator: Operator = if start == zero { :add } else { :multiply }
  var level = take steps
  while level.size > max_ordered_parts {
    level = level.chunks(2).map(pair => Step { operator, operand: @after(start, pair) })
  }

  @after(start, level)
}

fn Builder.after(edit self, start: TermId, steps: [Step]) -> TermId {
  var total = start
  for position, step in steps {
    is_plain = position == 0 and step.operator is not :divide
    total = if is_plain { step.operand } else { @written(step.operator, total, step.operand) }
  }

  total
}

pub fn Builder.written(edit self, operator: Operator, a: TermId, b: TermId) -> TermId {
  claim stands_for(@graph, result, :binary(operator, a, b))

  // This is how a fraction is written, so it's one number, however long it is.
  if operator is :divide
      and @constant(a) is some(top)
      and @constant(b) is some(bottom)
      and top.is_whole()
      and bottom.is_whole()
      and top.over(bottom) is some(value) {
    return @number(value)
  }

  if @is_number(a) and @is_number(b) { return @simplify(operator, a, b) }
  id = match operator {
    // At 0, -x is a negative zero and 0 - x isn't, which one of the user's functions could tell.
    :add if a == zero and not @is_subtracted(b) => b
    :add if b == zero and not @is_subtracted(a) => a
    :divide | :power if b == one => a
    :min | :max if a == b => a
    :multiply if @is_number(a) => @written_multiple(a, b)
    :multiply if @is_number(b) => @written_multiple(b, a)
    :divide | :power => @intern(:binary(operator, a, b))
    :add | :multiply | :min | :max => @commuting(operator, a, b)
  }

  @note_simplified(id)
  id
}

fn Builder.written_multiple(edit self, number: TermId, rest: TermId) -> TermId {
  claim stands_for(@graph, result, :binary(:multiply, number, rest))

  if number == one { return rest }
  if number == @whole(-1) {
    // This just changes the sign of a coefficient, unless that's 0.
    negated = @negate(rest)
    if not @is_number(negated) { return negated }
  }

  @intern(:binary(:multiply, number, rest))
}

pub fn Builder.written_call(edit self, function: Builtin, a: TermId) -> TermId {
  claim stands_for(@graph, result, :unary(function, a))

  id = @apply(function, a)
  @note_simplified(id)
  id
}

// Returns a term with the same value that isn't a number, so that arithmetic on it is rounded.
pub fn Builder.inexact(edit self, id: TermId) -> TermId {
  claim every at: Values {
    if at.fit(@graph) {
      at.number(result) == at.number(id) and at.truth(result) == at.truth(id)
    }
  }

  if not @is_number(id) { return id }
  product = @intern(:binary(:multiply, id, one))
  @note_simplified(product)
  product
}

// Says whether the terms are equal as real numbers, though they may round differently.
pub fn Builder.are_equal(self, a: TermId, b: TermId) -> Bool {
  claim result or a != b
  claim every at: Values {
    if result and at.fit(@graph) and at.number(a) is some(x) and at.number(b) is some(y) { x == y }
  }

  a == b or @simplest(a) == @simplest(b)
}

fn Builder.simplest(self, id: TermId) -> TermId { @simplified.get(id) else id }

fn Builder.note_simplified(edit self, id: TermId) {
  simplest = match @graph.terms[id] {
    :unary(function, a) => @apply(function, @simplest(a))
    :binary(operator, a, b) => @simplify(operator, @simplest(a), @simplest(b))
    else => id
  }

  if simplest != id { @simplified[id] = simplest }
}

fn Builder.simplify(edit self, operator: Operator, a: TermId, b: TermId) -> TermId {
  claim stands_for(@graph, result, :binary(operator, a, b))

  match operator {
    :add => @add(a, b)
    :multiply => @multiply(a, b)
    :divide => @divide(a, b)
    :power => @power(a, b)
    :min | :max => @extreme(operator, a, b)
  }
}

fn Builder.is_number(self, id: TermId) -> Bool { @graph.terms[id] is :number(_) }
