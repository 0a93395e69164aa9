import ./scalar { Scalar }

const samples = [-2.0, -1.0, -0.5, 0.0, 0.5, 1.0, 2.0, 4.0]

fn signs_of(x: F64) -> Signs {
  Signs { negative: x < 0.0, zero: x == 0.0, positive: x > 0.0 }
}

// An undefined value has no sign to rule out.
fn covers(signs: Signs, x: F64) -> Bool { not x.is_finite() or signs.union(signs_of(x)) == signs }

test "the signs of a result include the one that it has" {
  for a in samples {
    for function in Builtin.all {
      expect covers(signs_of(a).through(function), F64.unary(function, a))
    }

    for b in samples {
      expect covers(signs_of(a).over(signs_of(b)), a / b)
      expect covers(signs_of(a).smaller(signs_of(b)), if a < b { a } else { b })
      expect covers(signs_of(a).power(b.floor_mod(2.0) == 0.0), a.pow(b))
    }
  }
}
