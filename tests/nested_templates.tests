// Templates whose slopes call others of the user's functions.

import slopes { Fraction }
import ./helpers { by_x, fraction, fractions, table_of }

// The coefficients of each function above 0, from the constant up. They're all 0 elsewhere.
fn ramp(name: Str, arguments: [Fraction]) -> Fraction? {
  coefficients: List<Text> = match name {
    "c" => ["1", "1"]
    "b" => ["1", "1", "1/2"]
    "relu" => ["0", "1"]
    "root" => []
    else => return none
  }

  var value = Fraction.whole(0)
  if arguments[0].sign() <= 0 { return value }
  for coefficient in reverse coefficients {
    value = value.times(arguments[0]).plus(fraction(coefficient))
  }

  value
}

fn slope_at(model: Str, x: Str) -> Text {
  var at = table_of(model).exactly_at(fractions(x, "3"), ramp)
  if at.slope("f", "x") is :value(slope) { "{slope}" } else { "ruled out" }
}

const jumping = "function c(u) \{ slope u = if u > 0 then 1 else 0 }"

test "a jump is followed through any number of calls" {
  lower = "{jumping}; function b(u) \{ slope u = c(u) }"
  model = "{lower}; function a(u) \{ slope u = b(u) }; f = a(x)"
  expect ["-1", "0", "1"].map(x => slope_at(model, x)) == ["0", "ruled out", "5/2"]

  between = List.filled_by(10, i => "function a{i + 1}(u) \{ slope u = a{i}(u) }").join("; ")
  expect by_x("a10(x); {between}; function a0(u) \{ slope u = b(u) }; {lower}")
    == "a9(x) where x != 0"
}
