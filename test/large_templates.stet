// Takes wide templates, and long chains and rings of them, through each thing that the package
// does.

import slopes
import ../tests/large_checks { try_model }
import ../tests/large_shapes { bessel_fit, negating_ring, norm, numbered, template_chain }

const size = 20_000

fn build_time(text: Str) -> Duration {
  start = Clock.monotonic()
  _ = slopes.differentiate(slopes.parse(text), ["x"])
  Clock.monotonic() - start
}

fn try_rings() {
  (as_ring, as_continuous) =
    (build_time(bessel_fit(100)), build_time(bessel_fit(100, "continuous;")))
  if as_ring > as_continuous * 5 { panic("a ring takes {as_ring}, and not {as_continuous}") }

  try_model("ring", "{negating_ring(size)}; f = g0(x0)", 1, 2.0, max_terms: 8)

  loops = numbered(size, i => "function g{i + 1}(u) \{ slope u = g{i}(u) + g{i + 1}(u) }")
  lowest = "function g0(u) \{ slope u = sign(u) }"
  try_model("loops", "{lowest}; {loops.join("\n")}; f = g{size}(x0)", 1, 2.0, max_terms: 7)
}

fn main() {
  try_model("norm", norm(300), 300, 1.0 / 300.0.sqrt(), max_terms: 5 * 300)
  try_model("helpers", "{template_chain(size)}; f = g{size}(x0)", 1, 1.0, max_terms: 6)
  try_rings()
}
