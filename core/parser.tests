fn number(text: Str) -> Expr { :number(Fraction.read(text) else panic("it's a fraction")) }

fn complaint(text: Str) -> Text {
  _ = parse_formula(text) catch e { return "{e.column}: {e.message}" }
  "none"
}

test "operators bind as they do in mathematics" {
  expect parse_formula("a - b/c")
    == :sum([:name("a"), :negative(:product([:name("b"), :reciprocal(:name("c"))]))])

  expect parse_formula("-x^2") == parse_formula("-(x^2)")
  expect parse_formula("x^y^-z") == parse_formula("x^(y^(-z))")
  expect parse_test("not a < b and b <= c or (c) != d")
    == parse_test("((not (a < b)) and (b <= c)) or (c != d)")
}

test "a decimal is read exactly" {
  expect parse_formula("0.1") == number("1/10") and parse_formula(".50") == number("1/2")
  expect parse_formula("2.5e-3") == number("1/400")
  expect parse_formula("2.5e-999")
    == :product([number("5/2"), :power(number("10"), number("-999"))])
}

test "calls, conditionals and names are parsed" {
  expect parse_formula("min(iffy, θ_1, tank.level, g()) # A comment")
    == :call("min", [:name("iffy"), :name("θ_1"), :name("tank.level"), :call("g", [])])

  expect parse_formula("if x > 0 then 1 else if x == 0 then 2 else 3 + x") == :piecewise(
    [(parse_test("x > 0"), number("1")), (parse_test("x == 0"), number("2"))],
    parse_formula("3 + x"),
  )
}

test complaint {
  "1 +"                        => "4: expected a number, a name or ("
  "1 + (x > 0)"                => "5: expected a number, not a test"
  "if x then 1 else 2"         => "4: expected a test, such as x > 0"
  "if x > 0 then 1"            => "16: expected else"
  "if 0 < x < 1 then 1 else 2" => "10: comparisons don't chain, so write a < b and b < c"
  "then"                       => "1: expected a number, a name or ("
  "1e+"                        => "4: expected the digits of an exponent"
  "."                          => "1: expected a digit"
}

test "nesting that's too deep is refused" {
  expect complaint("{"(".repeat(999)}x{")".repeat(999)}") == "none"
  expect complaint(each("(", "-", "f(", "2^", "if ").repeat(5000)).contains("more than 1000 deep")
}

test "a model is a list of statements" {
  model = parse_model("""
    # A comment
    let r = x
      + y  # The sum goes on.
    f = r; g = 2;
    """)

  expect model.definitions == [
    Definition { name: "r", formula: parse_formula("x + y"), is_output: false },
    Definition { name: "f", formula: :name("r") },
    Definition { name: "g", formula: number("2") },
  ]

  expect parse_model("").definitions.is_empty()
  expect parse_model("f = 1\ng = 2x") fails ParseError { line: 2, column: 6, .. }
}
