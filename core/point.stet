// Works out a table's values and slopes at one point.

import ./fraction { Fraction }
import ./graph { TermId }
import ./scalar { EvaluationError, Scalar }
import ./slope_table { Entry, NameError, SecondEntry, Table }

// What can be said of a partial derivative at a point.
pub type Slope<N> =
  | value(N)
  // The output itself has no value here.
  | undefined
  // This one of the entry's conditions doesn't hold, as at a corner.
  | may_not_exist(TermId)

type Value<N> =
  | unknown
  | number(N)
  | holds
  // A test that's false. Of several that all have to hold, this names the first that doesn't.
  | broken_by(TermId)

// Each term is worked out at most once, and only if it's needed. So a function is never called in a
// branch that isn't taken.
pub type Point<N: Scalar> {
  slopes: read Table,
  inputs: Map<Text, N>,
  functions: fn(Str, [N]) -> N?,
  max_bits: Size,
  values: List<Value<N>>,
}

pub fn new<N: Scalar>(
  slopes: Table,
  take inputs: Map<Text, N>,
  take functions: fn(Str, [N]) -> N?,
  max_bits: Size,
) -> Point<N> {
  values = List.filled(slopes.terms().size, Value<N>.unknown)
  Point { slopes, inputs, functions, max_bits, values }
}

// Returns none where the output is undefined.
pub fn Point.value(edit self, output: Str) -> N? fails EvaluationError | NameError {
  found = @slopes.outputs[@slopes.row(output)]
  if @holds(found.defined) { @number(found.value) } else { none }
}

// A structural zero has the slope 0 wherever its output is defined.
pub fn Point.slope(edit self, output: Str, variable: Str) -> Slope<N>
    fails EvaluationError | NameError {
  if @slopes.entry(output, variable) is some(entry) { return @slope_of(entry) }
  if not @holds(@slopes.outputs[@slopes.row(output)].defined) { return :undefined }
  :value(N.of(Fraction.whole(0)))
}

// Evaluates one of the table's entries.
pub fn Point.slope_of(edit self, entry: Entry) -> Slope<N> fails EvaluationError {
  @slope_where(entry.row, entry.condition, entry.formula)
}

// A pair with no entry has the second slope 0 wherever both of its first slopes hold.
pub fn Point.second_slope(edit self, output: Str, first: Str, second: Str) -> Slope<N>
    fails EvaluationError | NameError {
  if @slopes.second_entry(output, first, second) is some(entry) { return @second_slope_of(entry) }
  if not @holds(@slopes.outputs[@slopes.row(output)].defined) { return :undefined }

  entries = [@slopes.entry(output, first), @slopes.entry(output, second)].filter_map(each => each)
  for entry in entries.sorted_by(each => each.column) {
    if @failure(entry.condition) is some(failed) { return :may_not_exist(failed) }
  }

  :value(N.of(Fraction.whole(0)))
}

// Evaluates one of the table's second entries.
pub fn Point.second_slope_of(edit self, entry: SecondEntry) -> Slope<N> fails EvaluationError {
  @slope_where(entry.row, entry.condition, entry.formula)
}

fn Point.slope_where(edit self, row: Size, condition: TermId, formula: TermId) -> Slope<N> {
  if not @holds(@slopes.outputs[row].defined) { return :undefined }
  if @failure(condition) is some(failed) { return :may_not_exist(failed) }
  :value(@number(formula))
}

fn Point.failure(edit self, test: TermId) -> TermId? {
  @work_out(test)
  @known_failure(test)
}

fn Point.holds(edit self, test: TermId) -> Bool {
  @work_out(test)
  @known_truth(test)
}

fn Point.number(edit self, id: TermId) -> N {
  @work_out(id)
  @known_number(id)
}

// This keeps a stack of its own, since a chain of definitions can be deeper than the real one.
fn Point.work_out(edit self, root: TermId) {
  var waiting: List<TermId> = [root]
  while waiting.pop() is some(id) {
    if @is_known(id) { continue }
    needed = @needed_by(id).filter(operand => not @is_known(operand))
    if needed.is_empty() {
      @values[id] = @compute(id)
    } else {
      waiting.push(id)
      waiting.extend(needed)
    }
  }
}

// Returns the operands that a term needs next, as far as is known so far.
fn Point.needed_by(self, id: TermId) -> List<TermId> {
  match @slopes.terms()[id] {
    :choice(first, _, _) | :both(first, _) | :either(first, _) if not @is_known(first) => [first]
    :choice(when, a, b) => if @known_truth(when) { [a] } else { [b] }
    :both(first, second) => if @known_truth(first) { [second] } else { [] }
    :either(first, second) => if @known_truth(first) { [] } else { [second] }
    term => term.operands()
  }
}

fn Point.compute(self, id: TermId) -> Value<N> {
  number = match @slopes.terms()[id] {
    :number(value) => N.of(value)
    :variable(name) => @inputs.get(name) else fail EvaluationError.missing_variable(name)
    :unary(function, a) => N.unary(function, @known_number(a))
    :binary(operator, a, b) => N.binary(operator, @known_number(a), @known_number(b), @max_bits)
    :call(name, arguments) => @functions(name, arguments.map(each => @known_number(each)))
      else fail EvaluationError.missing_function(name)
    :choice(when, a, b) => @known_number(if @known_truth(when) { a } else { b })
    :truth(holds) => return answer(id, holds)
    :compare(a, relation, b) => {
      return answer(id, relation.holds(N.order(@known_number(a), @known_number(b))))
    }
    :opposite(test) => return answer(id, not @known_truth(test))
    :both(first, second) => return @values[if @known_truth(first) { second } else { first }]
    :either(first, second) => return answer(id, @known_truth(first) or @known_truth(second))
  }

  N.validate(number, @max_bits)
  :number(number)
}

fn answer<N: Scalar>(test: TermId, holds: Bool) -> Value<N> {
  if holds { :holds } else { :broken_by(test) }
}

fn Point.is_known(self, id: TermId) -> Bool { @values[id] is not :unknown }

fn Point.known_number(self, id: TermId) -> N {
  :number(number) = @values[id] else panic("the term is a number that's been worked out")
  number
}

fn Point.known_truth(self, id: TermId) -> Bool { @known_failure(id) is none }

fn Point.known_failure(self, id: TermId) -> TermId? {
  match @values[id] {
    :holds => none
    :broken_by(test) => test
    :unknown | :number(_) => panic("the term is a test that's been worked out")
  }
}
