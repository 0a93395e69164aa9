// Templates whose slopes call one another in a ring.

import ./helpers { by_x }

// Each template calls the next two, on the negative of its argument. g12 starts with these lines.
fn negating_ring(count: Size, lines: Str) -> Text {
  List
    .filled_by(count, i => {
      slope = "g{(i + 1) % count}(-u) + g{(i + 2) % count}(-u)"
      "function g{i}(u) \{ {if i == 12 { lines } else { "" }} slope u = {slope} }"
    })
    .join("; ")
}

test "a ring with countless paths and two lists of arguments has all its edges found" {
  for count in [24] {
    expect by_x("g0(x); {negating_ring(count, "")}") == "g1(-x) + g2(-x)"

    (slope, condition) =
      by_x("g0(x); {negating_ring(count, "smooth where u != 1;")}").cut_text(" where ")
    expect slope == "g1(-x) + g2(-x)"
    expect Set.of((condition else "").split_text(" and ").list()) == Set.of(["x != 1", "-x != 1"])
  }
}
