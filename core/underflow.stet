// A term that's never 0 as a real number may still be 0 as a float, as exp(-800) is. Its signs have
// to allow for that, or they would settle a test that floats answer the other way.

part of builder

// A float of this size is well clear of underflow.
const safe_size = 1e-300

// Says whether the term can come to 0 though none of its operands does, other than by canceling.
fn can_underflow(term: Term) -> Bool {
  term is :number(_) | :unary(:exp, _) | :binary(:multiply | :divide | :power, _, _)
}

// Returns a size that the term's float never falls below, which is 0 if none is known.
fn least_size(term: Term, graph: Graph, signs: [Signs], least: [F64]) -> F64 {
  size = match term {
    :number(value) => value.abs().to_float() else F64.max_value()
    :unary(:abs, a) => least[a]
    :unary(:sqrt, a) => least[a].sqrt()
    :unary(:exp, a) if not signs[a].negative => 1.0
    :binary(:add, a, b) if not signs[a].plus(signs[b]).zero => least[a] + least[b]
    :binary(:multiply, a, b) => least[a] * least[b]
    :binary(:divide, a, b) if graph.terms[b] is :number(_) => least[a] / least[b]
    :binary(:power, a, n)
      if graph.terms[n] is :number(exponent)
        and exponent.to_float() is some(power)
        and (power > 0.0 or graph.terms[a] is :number(_)) => least[a].pow(power)
    else => 0.0
  }

  // A term that overflows has no float at all, so any size will do.
  if size.is_finite() { size } else { F64.max_value() }
}

// Returns y, for a multiple of y^3 or of y itself.
pub fn Builder.base_of(self, id: TermId) -> TermId { @split_exponent(@split_coefficient(id).1).0 }

// Returns the test that the term is 0. A power can cancel in a slope, so comparing it with 0 is
// risky (reasons.stet). Its base is asked first, and it's only worked out where it could have
// underflowed.
pub fn Builder.is_zero(edit self, id: TermId, is_divided: Bool) -> TermId {
  plain = @compare(id, :equal, zero)
  (coefficient, rest) = @split_coefficient(id)
  (base, exponent) = @split_exponent(rest)

  // There's no power to spare, or the signs have settled the test without it.
  if base == rest or plain == nowhere { return plain }

  // With a coefficient this small, or one that has no float, the base can't rule out an underflow.
  scale = coefficient.abs().to_float() else 0.0
  if scale < safe_size { return plain }

  // A power can only underflow where it's less than 1 in size.
  is_raised = exponent.sign() > 0
  shrinks = @compare(@apply(:abs, base), if is_raised { :less } else { :greater }, one)

  // A whole power is exact, and may only overflow. That matters if it can cancel, which takes
  // something that divides by its base.
  if exponent.is_whole() {
    return if is_divided { @both(shrinks, plain) } else { plain }
  }

  // A root is nearer to 1 in size than its base is, so only a small coefficient can make it
  // underflow.
  at_zero = if is_raised { @compare(base, :equal, zero) } else { nowhere }
  if scale >= 1.0 and exponent.abs().compare(Fraction.whole(1)) < 0 { return at_zero }

  // Any other fractional power is never exact. The next whole one is, and it underflows first.
  whole = if is_raised { exponent.floor().plus(Fraction.whole(1)) } else { exponent.floor() }
  smaller = @multiply(@number(coefficient), @power(base, @number(whole)))
  @either(at_zero, @all([shrinks, @compare(smaller, :equal, zero), plain]))
}
