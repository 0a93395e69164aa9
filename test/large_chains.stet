// Takes long chains of definitions through each thing that the package does.

import ../tests/large_checks { try_model }
import ../tests/large_shapes { numbered }

const size = 20_000

fn main() {
  steps = numbered(size, i => "s{i + 1} = min(s{i}*x1/x2, {i + 2})")
  try_model(
    "simulation",
    "let s0 = x0; {steps.join("\n")}; f = s{size}",
    3,
    1.0,
    max_terms: 43 * size,
  )

  // At 0, the first step's corner rules out all the later ones.
  folds = numbered(size, i => "s{i + 1} = abs(s{i})*x1")
  try_model("corners", "let s0 = x0; {folds.join("\n")}; f = s{size}", 2, 1.0, max_terms: 21 * size)

  // The level stays below the weir, so each step's spill is still.
  spills = numbered(size, i => "let s{i + 1} = s{i} - 1.7*max(s{i} - 2*x1, 0)^1.5")
  try_model("tank", "let s0 = x0; {spills.join("\n")}; f = s{size}", 2, 1.0, max_terms: 32 * size)

  // Each variable passes through all the later steps, so the work here is quadratic.
  feeds = numbered(500, i => "let s{i + 1} = s{i}*x{i + 1}")
  try_model("chain", "let s0 = x0; {feeds.join("\n")}; f = s500", 501, 1.0, max_terms: 130_000)

  clamps = numbered(300, i => "let s{i + 1} = max(s{i}*x{i + 1}, 0)")
  try_model("clamps", "let s0 = x0; {clamps.join("\n")}; f = s300", 301, 1.0, max_terms: 280_000)
}
