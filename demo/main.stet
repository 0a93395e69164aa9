// A tank that drains through a valve, and spills over a weir when it's full enough.

import slopes

const tank = """
  function opening(u) \{ slope u = opening(u)*(1 - opening(u)) }

  let speed = sqrt(19.62*level)
  drain = opening(valve)*speed
  spill = if level > weir then 1.7*(level - weir)^1.5 else 0
  pumped = min(demand, 4)
  net = pumped - drain - spill
  """

fn opening(name: Str, arguments: [F64]) -> F64? {
  if name == "opening" { 1.0 / (1.0 + (-arguments[0]).exp()) } else { none }
}

fn main() {
  found = slopes.differentiate(slopes.parse(tank), ["level", "valve", "demand"])
  Console.print("{found}\n")

  for level in [-1.0, 0.0, 1.0, 2.0, 3.0] {
    inputs = Map<Text, F64>.of_pairs([("level", level), ("valve", 0.0), ("weir", 2.0)])
    var at = found.at(inputs, opening)
    answer = match at.slope("net", "level") {
      :value(slope) => "is {slope.to_fixed(3)}"
      :undefined => "doesn't exist, since net is undefined"
      :may_not_exist(condition) => "may not exist, since it needs {found.show(condition)}"
    }

    Console.print("At level {level}, the slope of net {answer}.")
  }
}
