// Takes large and deep models through all that the package does with second slopes, and prints how
// long it took.

import slopes
import ../tests/large_checks { try_writing }
import ../tests/large_shapes { length, norm, numbered, template_chain }

const size = 20_000

// Only f is named, unless `named` says otherwise. Its second slope in x0 and x1 has to be `mixed`
// where every variable is 1. Returns the number of terms.
fn try_second_slopes(
  title: Str,
  text: Str,
  variable_count: Size,
  entries: Size,
  mixed: F64,
  named: [Text] = ["f"],
) -> Size {
  start = Clock.monotonic()
  variables = numbered(variable_count, i => "x{i}")
  found = slopes.differentiate(slopes.parse(text), variables, second_slopes: named)
  built = Clock.monotonic()

  // Looking at every pair of 20,000 variables would take minutes.
  if built - start > 30s { panic("{title}: building took {built - start}") }
  if found.second_entries.size != entries {
    panic("{title}: there are {found.second_entries.size} second entries")
  }

  loaded = try_writing(title, found)
  var at = loaded.at(Map.of(variables, name => (name, 1.0)), length)
  for entry in loaded.second_entries {
    if at.second_slope_of(entry) is not :value(_) { panic("{title}: a second slope is ruled out") }
  }

  if not (at.second_slope("f", "x0", "x1") is :value(slope) and slope.is_near(mixed, 1e-9)) {
    panic("{title}: the second slope is wrong")
  }

  term_count = found.terms().size
  Console.print(
    "{title}: {entries} second entries and {term_count} terms in {built - start}, "
      + "and the rest in {Clock.monotonic() - built}"
  )
  term_count
}

fn try_valley(count: Size) -> Size {
  parts = numbered(count - 1, i => "100*(x{i + 1} - x{i}^2)^2 + (1 - x{i})^2")
  try_second_slopes(
    "valley",
    "f = {parts.join(" + ")}",
    count,
    entries: 2 * count - 1,
    mixed: -400.0,
  )
}

fn try_sparse_models() {
  growth = F64(try_valley(size)) / F64(try_valley(size / 2))
  if not growth.is_near(2.0, 0.1) { panic("twice the variables take {growth} times the terms") }

  sizes = numbered(size, i => "abs(x{i})").join(" + ")
  _ = try_second_slopes("sizes", "f = {sizes}", size, entries: 0, mixed: 0.0)

  // The factor is joined with every other variable, whether it's the first or the last.
  total = numbered(size, i => "x{i}").join(" + ")
  _ = try_second_slopes("multiple", "f = x{size}*({total})", size + 1, entries: size, mixed: 0.0)
  multiples = numbered(size, i => "x0*x{i + 1}").join(" + ")
  _ = try_second_slopes("multiples", "f = {multiples}", size + 1, entries: size, mixed: 1.0)

  // Each step is an output that's made from all the earlier ones.
  steps = numbered(size, i => "s{i + 1} = min(s{i}*x1/x2, {i + 2})").join("\n")
  named = numbered(size, i => "s{i}") + ["f"]
  _ = try_second_slopes(
    "simulation",
    "s0 = x0; {steps}; f = s{size}",
    3,
    entries: 5 * size - 1,
    mixed: F64(size),
    named: named,
  )

  _ = try_second_slopes(
    "helpers",
    "{template_chain(size)}; f = g{size}(x0*x1)",
    2,
    entries: 3,
    mixed: 2.0,
  )
}

// The variables are the curve's top, its middle and its steepness. The first row is a control.
fn try_fit(row_count: Size) -> Size {
  rows = numbered(row_count, i => "(x0/(1 + ({i}/x1)^x2) - {i % 7})^2")
  var mixed = 0.0
  for i in 0..row_count {
    share = 1.0 / F64(1 + i)
    mixed += 2.0 * (2.0 * share - F64(i % 7)) * F64(i) * share * share
  }

  try_second_slopes("fit", "f = {rows.join(" + ")}", 3, entries: 6, mixed: mixed)
}

fn try_factors_of_zero() {
  growth = F64(try_fit(2000)) / F64(try_fit(1000))
  if not growth.is_near(2.0, 0.1) { panic("twice the rows take {growth} times the terms") }

  // Each pair works out again only the parts that mention both its variables.
  sizes = numbered(size, i => "x0*abs(x{i + 1})").join(" + ")
  _ = try_second_slopes("weights", "f = {sizes}", size + 1, entries: size, mixed: 1.0)
}

fn try_dense_models() {
  count = 300
  product = numbered(count, i => "x{i}").join("*")
  _ = try_second_slopes(
    "product",
    "f = {product}",
    count,
    entries: count * (count - 1) / 2,
    mixed: 1.0,
  )
  _ = try_second_slopes("norm", norm(100), 100, entries: 5050, mixed: -0.001)
}

// Its `smooth where` nests nearly as deeply as a formula can.
fn try_deep_template() {
  var model = slopes.parse("function g(u) \{ smooth where u > 0; slope u = u }; f = g(x)")
  edit template = model.templates[0]
  for depth in 0..3990 {
    template.smooth = :any([template.smooth, slopes.parse_test("u > {depth}"), :any([])])
  }

  var at = slopes.differentiate(model, ["x"], second_slopes: ["f"]).at(Map.of_pairs([("x", 1.0)]))
  if at.second_slope("f", "x", "x") != :value(1.0) { panic("the deep template's slope is wrong") }
}

fn main() {
  try_sparse_models()
  try_factors_of_zero()
  try_dense_models()
  try_deep_template()
}
