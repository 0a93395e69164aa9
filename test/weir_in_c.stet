// Compiles the C code for a tank, whose slopes have to be numbers on both sides of its weir.

import exec
import io
import slopes

const tank = "spill = 1.7*max(level - weir, 0)^1.5; net = inflow - 2*level - spill"

const driver = """
  #include <stdio.h>
  int main(void) \{
    for (int level = 1; level <= 3; level++) \{
      double inputs[] = \{level, 2, 1}, values[2], slopes[2];
      tank(inputs, values, slopes);
      isnan(slopes[0]) && isnan(slopes[1]) ? puts("none") : printf("%g %g\\n", slopes[0], slopes[1]);
    }
  }
  """

fn main() -> u8 {
  found = slopes.differentiate(slopes.parse(tank), ["level"])
  io.make_folders("tmp")
  io.save("tmp/tank.c", "{found.c_code("tank")}{driver}\n")
  _ = exec.output("cc -std=c99 -Wall -Werror -o tmp/tank tmp/tank.c -lm")

  printed = exec.output("tmp/tank").lines().join(", ")
  if printed == "0 -2, none, 2.55 -4.55" { return 0 }
  Log.line("at levels 1, 2 and 3, the slopes in C are {printed}")
  1
}
