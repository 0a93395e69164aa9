// Reads formulas and models from text.

import big { Integer }
import scan { ParseError, Scanner }
import unicode
import ./fraction { Fraction }
import ./model { Definition, Expr, Model, Template, Test }
import ./relation { Relation }

// The parser is recursive, so the stack limits how deeply brackets, signs and powers can nest.
const max_nesting = 1000

// This is room for any power of 10 that a float can reach.
const max_scale_bits = 1600

const digits = ascii_set("0123456789")
const keywords: List<Text> = ["if", "then", "else", "and", "or", "not", "let", "function"]

// After an opening bracket, the parser can't yet tell whether a number or a test follows.
type Phrase = number(Expr) | test(Test)

// Reads a formula such as "if x > 0 then x^2/3 else min(x, y)".
pub fn parse_formula(text: Str) -> Expr fails ParseError {
  parse_whole(text, (edit input) => formula(edit input))
}

// Reads a test such as "x > 0 and y != 1".
pub fn parse_test(text: Str) -> Test fails ParseError {
  parse_whole(text, (edit input) => condition(edit input))
}

// Reads statements such as "let r = x^2 + y^2" and "f = 1/r". Each ends at a semicolon, or at the
// end of a line that the next one doesn't continue.
pub fn parse_model(text: Str) -> Model fails ParseError {
  parse_whole(text, (edit input) => statements(edit input))
}

fn parse_whole<T: Owned>(text: Str, parse: fn(edit Scanner) -> T fails ParseError | TooDeep) -> T
    fails ParseError {
  var input = scan.new(text, scan.Comments { line: "#" })
  parsed = parse(edit input) catch TooDeep {} {
    fail input.error("a formula can't nest more than {max_nesting} deep, so name a part with let")
  }

  input.expect_end()
  parsed
}

fn statements(edit input: Scanner) -> Model {
  var model = Model { definitions: [] }
  while input.skip_to_token() is not none {
    if eat_keyword(edit input, "function") {
      model.templates.push(template(edit input))
    } else {
      model.definitions.push(definition(edit input))
    }

    end_statement(edit input)
  }

  model
}

fn definition(edit input: Scanner) -> Definition {
  is_output = not eat_keyword(edit input, "let")
  defined = name(edit input, "a name")
  input.expect_token("=")
  Definition { name: defined, formula: formula(edit input), is_output }
}

// Reads "f(a, b) { continuous; defined where a > 0; smooth where b != 0; slope a = b/a }".
fn template(edit input: Scanner) -> Template {
  function = name(edit input, "a function's name")
  input.expect_token("(")
  parameters = bracketed_list(edit input, (edit rest) => name(edit rest, "a parameter"))
  input.expect_token("\{")

  var slopes = Map<Text, Expr>(), domain = List<Test>(), smooth = List<Test>(), continuous = false
  while not input.eat_token("}") {
    if eat_keyword(edit input, "slope") {
      start = token_offset(edit input)
      parameter = name(edit input, "a parameter")
      if slopes.has(parameter) {
        fail input.error_at(start, "this parameter already has a slope")
      }

      input.expect_token("=")
      slopes[parameter] = formula(edit input)
    } else if eat_keyword(edit input, "defined") {
      domain.push(where_clause(edit input))
    } else if eat_keyword(edit input, "smooth") {
      smooth.push(where_clause(edit input))
    } else if eat_keyword(edit input, "continuous") {
      continuous = true
    } else {
      fail input.error("expected slope, defined where, smooth where, continuous or }")
    }

    if input.skip_to_token() != '}' { end_statement(edit input) }
  }

  Template {
    name: function,
    parameters,
    slopes,
    domain: :all(domain),
    smooth: :all(smooth),
    continuous,
  }
}

fn where_clause(edit input: Scanner) -> Test {
  expect_keyword(edit input, "where")
  condition(edit input)
}

fn end_statement(edit input: Scanner) {
  if input.eat_token(";") or input.skip_to_token() is none { return }
  if input.text_since(0).bytes.last_where(byte => byte is not ' ' | '\t') != '\n' {
    fail input.error("expected an operator, or the end of the line")
  }
}

fn formula(edit input: Scanner) -> Expr {
  start = token_offset(edit input)

  // allow(deep-input): A polynomial in Horner's form nests deeply. The tests go to the limit.
  as_number(sum(edit input), input, start)
}

fn condition(edit input: Scanner) -> Test {
  start = token_offset(edit input)
  as_test(disjunction(edit input), input, start)
}

fn as_number(take phrase: Phrase, input: Scanner, start: Size) -> Expr {
  :number(expr) = take phrase else fail input.error_at(start, "expected a number, not a test")
  expr
}

fn as_test(take phrase: Phrase, input: Scanner, start: Size) -> Test {
  :test(inner) = take phrase else fail input.error_at(start, "expected a test, such as x > 0")
  inner
}

fn disjunction(edit input: Scanner) -> Phrase {
  var start = token_offset(edit input)
  first = conjunction(edit input)
  if peek_word(edit input) != "or" { return first }

  var tests: List<Test> = [as_test(first, input, start)]
  while eat_keyword(edit input, "or") {
    start = token_offset(edit input)
    tests.push(as_test(conjunction(edit input), input, start))
  }

  :test(:any(tests))
}

fn conjunction(edit input: Scanner) -> Phrase {
  var start = token_offset(edit input)
  first = negation(edit input)
  if peek_word(edit input) != "and" { return first }

  var tests: List<Test> = [as_test(first, input, start)]
  while eat_keyword(edit input, "and") {
    start = token_offset(edit input)
    tests.push(as_test(negation(edit input), input, start))
  }

  :test(:all(tests))
}

fn negation(edit input: Scanner) -> Phrase {
  if peek_word(edit input) != "not" { return comparison(edit input) }

  var is_negated = false
  while eat_keyword(edit input, "not") { is_negated = not is_negated }
  start = token_offset(edit input)
  inner = as_test(comparison(edit input), input, start)
  :test(if is_negated { :opposite(inner) } else { inner })
}

fn comparison(edit input: Scanner) -> Phrase {
  start = token_offset(edit input)
  first = sum(edit input)
  relation = eat_relation(edit input) else return first
  left = as_number(first, input, start)
  right = formula(edit input)
  end = token_offset(edit input)
  if eat_relation(edit input) is not none {
    fail input.error_at(end, "comparisons don't chain, so write a < b and b < c")
  }

  :test(:compare(left, relation, right))
}

fn eat_relation(edit input: Scanner) -> Relation? {
  // "<=" has to be tried before "<".
  for relation in [Relation.at_most, :at_least, :equal, :unequal, :less, :greater] {
    if input.eat_token(relation.symbol) { return relation }
  }

  none
}

fn sum(edit input: Scanner) -> Phrase {
  var start = token_offset(edit input)
  first = product(edit input)
  if input.skip_to_token() is not some('+' | '-') { return first }

  var terms: List<Expr> = [as_number(first, input, start)]
  loop {
    is_added = input.eat_token("+")
    if not is_added and not input.eat_token("-") { return :number(:sum(terms)) }
    start = token_offset(edit input)
    term = as_number(product(edit input), input, start)
    terms.push(if is_added { term } else { :negative(term) })
  }
}

fn product(edit input: Scanner) -> Phrase {
  var start = token_offset(edit input)
  first = factor(edit input)
  if input.skip_to_token() is not some('*' | '/') { return first }

  var factors: List<Expr> = [as_number(first, input, start)]
  loop {
    is_multiplied = input.eat_token("*")
    if not is_multiplied and not input.eat_token("/") { return :number(:product(factors)) }
    next = number_factor(edit input)
    factors.push(if is_multiplied { next } else { :reciprocal(next) })
  }
}

fn number_factor(edit input: Scanner) -> Expr {
  start = token_offset(edit input)
  as_number(factor(edit input), input, start)
}

// As in mathematics, -x^2 is -(x^2), and x^y^z is x^(y^z).
fn factor(edit input: Scanner) -> Phrase {
  max_depth max_nesting

  if input.eat_token("-") { return :number(:negative(number_factor(edit input))) }
  if input.eat_token("+") { return :number(number_factor(edit input)) }

  start = token_offset(edit input)
  first = atom(edit input)
  if not input.eat_token("^") { return first }
  base = as_number(first, input, start)
  :number(:power(base, number_factor(edit input)))
}

fn atom(edit input: Scanner) -> Phrase {
  if input.eat_token("(") {
    inner = disjunction(edit input)
    input.expect_token(")")
    return inner
  }

  if input.skip_to_token() is some('0'..='9' | '.') { return :number(literal(edit input)) }
  if peek_word(edit input) == "if" { return :number(piecewise(edit input)) }

  word = name(edit input, "a number, a name or (")
  if not input.eat_token("(") { return :number(:name(word)) }

  // allow(deep-input): A polynomial in Horner's form nests deeply. The tests go to the limit.
  :number(:call(word, bracketed_list(edit input, (edit rest) => formula(edit rest))))
}

// Reads the items between commas that follow an opening bracket, and the closing bracket.
fn bracketed_list<T: Owned>(
  edit input: Scanner,
  item: fn(edit Scanner) -> T fails ParseError | TooDeep,
) -> List<T> {
  var items = List<T>()
  if input.eat_token(")") { return items }
  items.push(item(edit input))
  while input.eat_token(",") { items.push(item(edit input)) }
  input.expect_token(")")
  items
}

fn piecewise(edit input: Scanner) -> Expr {
  var pieces = List<(Test, Expr)>()
  while eat_keyword(edit input, "if") {
    when = condition(edit input)
    expect_keyword(edit input, "then")
    pieces.push((when, formula(edit input)))
    expect_keyword(edit input, "else")
  }

  :piecewise(pieces, formula(edit input))
}

// Reads a number such as 12, 0.1 or 6.02e23, exactly.
fn literal(edit input: Scanner) -> Expr {
  start = input.offset()
  whole = input.eat_while(digits)
  places = if input.eat(".") { input.eat_while(digits) } else { "" }
  top = integer("{whole}{places}") else fail input.error_at(start, "expected a digit")
  value =
    Fraction.ratio(top, Integer.from_int(10).pow(places.size)) else panic("a power of 10 isn't 0")
  if not input.eat("e") and not input.eat("E") { return :number(value) }

  sign = if input.eat("-") { "-" } else if input.eat("+") { "+" } else { "" }
  exponent = Fraction.read("{sign}{input.eat_while(digits)}")
    else fail input.error("expected the digits of an exponent")
  ten = Fraction.whole(10)
  if ten.power(exponent, max_scale_bits) is some(scale) {
    scaled = value.times(scale)
    if scaled.to_float() is not none { return :number(scaled) }
  }

  // Beyond the floats, the power is kept as a formula, since 1e999999999999 wouldn't fit in memory.
  :product([:number(value), :power(:number(ten), :number(exponent))])
}

fn integer(text: Str) -> Integer? { Integer.parse_decimal(text, max_digits: text.size) }

// Says whether a formula can spell this name.
pub fn is_name(text: Str) -> Bool {
  first = text.chars.first() else return false
  (unicode.is_letter(first) or first == '_')
    and text.chars.all(is_name_char)
    and not keywords.any(keyword => keyword == text)
}

fn is_name_char(c: Char) -> Bool { unicode.is_letter(c) or c.is_digit() or c is '_' | '.' }

fn name(edit input: Scanner, expected: Str) -> Text {
  word: Text = peek_word(edit input)
  if not is_name(word) { fail input.error("expected {expected}") }
  _ = input.eat(word)
  word
}

fn peek_word(edit input: Scanner) -> Text {
  _ = input.skip_to_token()
  var ahead = copy input
  ahead.eat_chars_while(is_name_char)
}

fn eat_keyword(edit input: Scanner, keyword: Str) -> Bool {
  peek_word(edit input) == keyword and input.eat(keyword)
}

fn expect_keyword(edit input: Scanner, keyword: Str) {
  if not eat_keyword(edit input, keyword) { fail input.error("expected {keyword}") }
}

fn token_offset(edit input: Scanner) -> Size {
  _ = input.skip_to_token()
  input.offset()
}
