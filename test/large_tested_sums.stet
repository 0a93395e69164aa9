// Counts the terms of large models that test or round a value with many variables in it.

import slopes
import ../tests/large_shapes { compounded, numbered, tiered }

const size = 20_000

// Returns the number of terms.
fn try_size(title: Str, text: Str, variable_count: Size, max_terms: Size) -> Size {
  start = Clock.monotonic()
  found = slopes.differentiate(slopes.parse(text), numbered(variable_count, i => "x{i}"))
  term_count = found.terms().size
  if term_count >= max_terms { panic("{title}: the table has grown to {term_count} terms") }

  Console.print("{title}: {term_count} terms in {Clock.monotonic() - start}")
  term_count
}

fn main() {
  smaller = try_size("tiers", tiered(1000, 1000), 1000, max_terms: 100_000)
  _ = try_size("more tiers", tiered(2000, 2000), 2000, max_terms: smaller * 21 / 10)
  _ = try_size("wide tiers", tiered(size, 100), size, max_terms: 600_000)

  interest = compounded(1000, "S + X*S", "if S > 0 then 1 else 0")
  _ = try_size("interest", interest, 1000, max_terms: 20_000)
  _ = try_size("growth", compounded(1000, "S + X*S*(1 - S)", "floor(S)"), 1000, max_terms: 40_000)

  // Each of these goes far down the same chain.
  for part in ["floor(S - s#)", "x0*floor(s#)"] {
    parts = numbered(size, i => part.replace("#", "{size - i}")).join(" + ")
    model = compounded(size, "S*a# + 1", parts).replace("let s0 = 1", "let s0 = x0")
    _ = try_size("look back", model, 1, max_terms: 35 * size)
  }
}
