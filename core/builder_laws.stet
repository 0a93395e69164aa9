// The lemmas behind the builder's claims.

part of builder

proof fn coefficients_add(a: Ratio, b: Ratio) {
  claim every x: Ratio { a.times(x).plus(b.times(x)) == a.plus(b).times(x) } by {
    ratio.product_distributes(a, b, x)
  }
}

proof fn coefficients_gather(a: Ratio, b: Ratio) {
  claim every x: Ratio {
    every y: Ratio { a.times(x).times(b.times(y)) == a.times(b).times(x.times(y)) }
  } by {
    ratio.products_regroup(a, x, b, y)
  }

  claim every x: Ratio {
    every y: Ratio {
      if b.top != 0 and y.top != 0 { a.times(x).over(b.times(y)) == a.over(b).times(x.over(y)) }
    }
  } by {
    if b.top != 0 and y.top != 0 { ratio.inverse_of_product(b, y) }
    ratio.products_regroup(a, x, b.inverse(), y.inverse())
  }
}

// p + q has the sign of p - (-q), and of q - (-p).
proof fn sides_separate(graph: Graph, sum: TermId) {
  require sum < graph.terms.size
  claim every at: Values {
    if at.fit(graph) and graph.terms[sum] is :binary(:add, p, q) and at.number(sum) is some(total) {
      at.number(p) is some(x)
        and at.number(q) is some(y)
        and x.order(y.negated()) == total.sign()
        and y.order(x.negated()) == total.sign()
    }
  } by {
    if graph.terms[sum] is :binary(:add, p, q)
        and at.number(p) is some(x)
        and at.number(q) is some(y) {
      order_against_negative(x, y)
    }
  }
}

proof fn order_against_negative(x: Ratio, y: Ratio) {
  claim x.order(y.negated()) == x.plus(y).sign()

  ratio.order_is_sign_of_difference(x, y.negated())
  ratio.product_associates(Ratio.whole(-1), Ratio.whole(-1), y)
}

proof fn powers_multiply(m: Ratio, n: Ratio) {
  claim every x: Ratio {
    if combined(:power, x, m) is some(a) and combined(:power, x, n) is some(b) {
      combined(:power, x, m.plus(n)) == a.times(b)
    }
  } by {
    if x.top != 0 or (m.top >= 0 and n.top >= 0) { ratio.exponents_add(x, m.top, n.top) }
  }
}

proof fn powers_divide(m: Ratio, n: Ratio) {
  claim every x: Ratio {
    if combined(:power, x, m) is some(a) and combined(:power, x, n) is some(b) and b.top != 0 {
      combined(:power, x, m.minus(n).abs()) is some(power)
        and if m.order(n) >= 0 {
          power == a.over(b)
        } else {
          power.top != 0 and power.inverse() == a.over(b)
        }
    }
  } by {
    ratio.order_is_sign_of_difference(m, n)
    if x.top != 0 or (m.top >= 0 and n.top == 0) { ratio.exponents_subtract(x, m.top, n.top) }
  }
}

proof fn powers_nest(m: Ratio, n: Ratio) {
  claim every x: Ratio {
    if combined(:power, x, m) is some(a) and combined(:power, a, n) is some(b) {
      combined(:power, x, m.times(n)) == b
    }
  } by {
    if x.top != 0 or m.top == 0 or (m.top > 0 and n.top >= 0) {
      ratio.exponents_multiply(x, m.top, n.top)
    }
  }
}

// A list that starts with two tests is as true as one that starts with both of them.
proof fn first_tests_join(at: Values, both: Int, first: TermId, second: TermId, rest: [Int]) {
  require at.truth(both) == at.truth_of(:both(first, second))
  decreases rest.size
  claim at.all([first, second] + rest) == at.all([both] + rest)

  if rest.size > 0 {
    first_tests_join(at, both, first, second, rest[..rest.size - 1])
  }
}

// Says whether `merged` stands for both tests, and the second is defined wherever the first is.
spec fn merges(at: Values, merged: Int, first: Int, second: Int) -> Bool {
  if at.truth(first) is some(a) {
    at.truth(second) is some(b) and at.truth(merged) == (a and b)
  } else {
    true
  }
}

// A test can be asked early, by merging it into one that's defined in the same places.
proof fn test_moves_up(at: Values, parts: [Int], position: Int, merged: Int, test: Int) {
  require 0 <= position < parts.size, merges(at, merged, parts[position], test)
  decreases parts.size
  claim if at.all(parts) is some(holds) {
    at.all(parts.with_item_at(position, merged)) == (holds and at.truth(test) == true)
  }

  last = parts.size - 1
  if position < last { test_moves_up(at, parts[..last], position, merged, test) }
}

proof fn chain_unwinds(graph: Graph, chain: TermId, later: [TermId]) {
  require chain < graph.terms.size
  claim every at: Values {
    if at.fit(graph) and graph.terms[chain] is :both(earlier, last) {
      at.all([earlier] + (later + [last]).reversed()) == at.all([chain] + later.reversed())
    }
  } by {
    if at.fit(graph) and graph.terms[chain] is :both(earlier, last) {
      first_tests_join(at, chain, earlier, last, later.reversed())
      prove [earlier] + (later + [last]).reversed() == [earlier, last] + later.reversed()
    }
  }
}

proof fn merging_keeps_answer(
  graph: Graph,
  parts: [TermId],
  position: Int,
  merged: TermId,
  test: TermId,
) {
  require 0 <= position < parts.size
  require every at: Values {
    if at.fit(graph) { merges(at, merged, parts[position], test) }
  }

  claim every at: Values {
    if at.fit(graph) and at.all(parts + [test]) is some(holds) {
      at.all(parts.with_item_at(position, merged)) == holds
    }
  } by {
    if at.fit(graph) { test_moves_up(at, parts, position, merged, test) }
  }
}
