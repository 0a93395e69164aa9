import ./tables { table_of }

test "the C code has a line for each term" {
  found = table_of("f = g(k)*ln(x)")
  expect found.inputs() == ["x", "y", "k"]
  expect found.c_code("model") == """
    #include <math.h>
    double model_g(double);
    #if defined(__GNUC__) && !defined(__clang__)
    __attribute__((optimize("fp-contract=off")))
    #endif
    void model(const double *inputs, double *values, double *slopes) \{
      const double t0 = 0.0;
      const double t1 = inputs[2];
      const double t2 = isfinite(t1) ? model_g(t1) : NAN;
      const double t3 = inputs[0];
      const double t4 = log(t3);
      const double t5 = isfinite(t3) && isfinite(t0) ? t3 > t0 : NAN;
      const double t6 = t2 * t4;
      const double t7 = isfinite(t2) && isfinite(t0) ? t2 == t0 : NAN;
      const double t8 = isfinite(t3) ? t2 / t3 : NAN;
      const double t9 = t7 == 1 ? t0 : t7 == 0 ? t8 : NAN;
      values[0] = t5 == 1 && isfinite(t6) ? t6 : NAN;
      slopes[0] = t5 == 1 && isfinite(t9) ? t9 : NAN;
    }

    """
}

test "what C can't express is refused" {
  name = each("", "2d", "f() \{} void g")
  expect table_of("f = x").c_code(name) fails :not_a_c_name(_)
  expect table_of("f = tank.level(k)").c_code("model") fails :not_a_c_name("tank.level")
  expect table_of("f = {"9".repeat(400)}").c_code("model") fails :too_large_for_double(_)
}
