// Writes terms for people to read, in the notation that the parser reads.

import json
import ./fraction { Fraction }
import ./graph { Graph, Operator, Term, TermId }
import ./parser

// A term that's used twice gets a name such as $1, unless it's this short.
const longest_repeated_number = 8
const longest_repeated_test = 32

// A longer term than this gets a name in any case, so that the text of a deep graph is written in
// linear time.
const longest_operand = 200

// A run of more than 32 parts would be regrouped when it's read back. A fraction reads as two.
const longest_run = 31

// How tightly a text's outermost operator binds, from loosest to tightest.
type Level = choice | either | both | compare | sum | product | power | atom

// `parts` counts those of a sum or a product that aren't set apart by brackets.
type Phrase { text: Text, level: Level, parts: Size = 1 }

pub data Listing {
  // Lines such as "$1 = x^2 + y^2", in which each name is defined before it's used.
  definitions: List<Text>,
  // The text of each root.
  texts: Map<TermId, Text>,
}

pub fn Listing.text_of(self, root: TermId) -> Str {
  @texts.get(root) else panic("each root is written")
}

// Writes several terms, with names for the parts that they share. `values` are those of the
// outputs.
pub fn show_all(graph: Graph, roots: [TermId], values: Set<TermId>) -> Listing {
  ids = graph.used_by(roots)
  grouped = grouped_terms(graph, ids, values)
  var use_counts = Map<TermId, Int>(), operands = Set<TermId>()
  for root in roots { use_counts.increment(root) }
  for id in ids {
    for operand in graph.terms[id].operands() {
      use_counts.increment(operand)
      _ = operands.add(operand)
    }
  }

  var phrases = Map<TermId, Phrase>(), definitions = List<Text>()
  for id in ids {
    term = graph.terms[id]
    var phrase = phrase_of(
      term,
      grouped.has(id),
      operand => phrases.get(operand) else panic("operands come first"),
    )
    is_repeated = use_counts.get(id) != 1
    if (is_repeated or operands.has(id)) and needs_name(term, phrase.text, is_repeated) {
      name = "${definitions.size + 1}"
      definitions.push("{name} = {phrase.text}")
      phrase = Phrase { text: name, level: :atom }
    }

    phrases[id] = phrase
  }

  texts = Map.of(roots, root => (root, phrases.get(root)?.text else panic("each root is written")))
  Listing { definitions, texts }
}

// Returns the terms that have to be read back with the same rounding. That's all of them but a
// slope's own sums and products, which are easier to read without brackets.
fn grouped_terms(graph: Graph, ids: [TermId], values: Set<TermId>) -> Set<TermId> {
  var grouped = Set.of(ids.filter(id => values.has(id)))
  for id in reverse ids {
    term = graph.terms[id]
    match term {
      _ if grouped.has(id) => grouped.extend(term.operands())
      :binary(:add | :multiply, _, _) | :choice(_, _, _) => {}
      :binary(:divide, _, divisor) => grouped.extend([divisor])
      else => grouped.extend(term.operands())
    }
  }

  grouped
}

// Writes one term on one line, followed by the definitions that it needs.
pub fn show(graph: Graph, id: TermId, values: Set<TermId> = Set()) -> Text {
  listing = show_all(graph, [id], values)
  text = listing.text_of(id)
  if listing.definitions.is_empty() {
    text
  } else {
    "{text}, with {listing.definitions.join("; ")}"
  }
}

// Puts a name in quotes if it could be mistaken for anything else.
pub fn show_name(name: Str) -> Text {
  if parser.is_name(name) { name } else { json.quote(name) }
}

fn needs_name(term: Term, text: Str, is_repeated: Bool) -> Bool {
  if term is :variable(_) { return false }
  if not is_repeated { return text.size > longest_operand }
  text.size > if term.is_test() { longest_repeated_test } else { longest_repeated_number }
}

fn phrase_of(term: Term, is_grouped: Bool, operand: fn(TermId) -> Phrase) -> Phrase {
  match term {
    :number(value) => number_phrase(value)
    :variable(name) => Phrase { text: show_name(name), level: :atom }
    :unary(function, a) => call_phrase(function.name, [operand(a)])
    :binary(operator, a, b) if is_grouped => grouped_phrase(operator, operand(a), operand(b))
    :binary(operator, a, b) => binary_phrase(operator, operand(a), operand(b), is_grouped)
    :call(name, arguments) => call_phrase(show_name(name), arguments.map(id => operand(id)))
    :choice(when, a, b) => Phrase {
      text: "if {operand(when).text} then {operand(a).within(:sum)} else {operand(b).text}",
      level: :choice,
    }
    :truth(holds) => Phrase { text: "{holds}", level: :atom }
    :compare(a, relation, b) => Phrase {
      text: "{operand(a).within(:sum)} {relation.symbol} {operand(b).within(:sum)}",
      level: :compare,
    }
    :opposite(a) => Phrase { text: "not {operand(a).within(:atom)}", level: :compare }
    :both(a, b) => Phrase {
      text: "{operand(a).within(:both)} and {operand(b).within(:both)}",
      level: :both,
    }
    :either(a, b) => Phrase { text: "{operand(a).text} or {operand(b).text}", level: :either }
  }
}

// Writes a decimal if a short one is exact, and otherwise a fraction.
fn number_phrase(value: Fraction) -> Phrase {
  millionths = value.abs().times(Fraction.whole(1_000_000))
  text = if value.is_whole() or not millionths.is_whole() {
    "{value}"
  } else {
    digits = "{millionths}".pad_start(7, '0')
    places = digits.last_bytes(6)
    last = places.bytes.find_last_where(digit => digit != '0') else panic("it isn't whole")
    "{if value.sign() < 0 { "-" } else { "" }}{digits[..digits.size - 6]}.{places[..last + 1]}"
  }

  Phrase { text, level: if value.sign() < 0 or text.has('/') { :product } else { :atom } }
}

fn call_phrase(name: Str, arguments: [Phrase]) -> Phrase {
  Phrase { text: "{name}({arguments.map(argument => argument.text).join(", ")})", level: :atom }
}

fn grouped_phrase(operator: Operator, a: Phrase, b: Phrase) -> Phrase {
  left = if a.parts < longest_run { a } else { Phrase { text: a.within(:atom), level: :atom } }
  phrase = binary_phrase(operator, left, b, is_grouped: true)
  if operator is :multiply and a.text == "-1" { return Phrase { ..phrase, parts: b.parts } }
  Phrase { ..phrase, parts: 1 + if left.level == phrase.level { left.parts } else { 1 } }
}

fn binary_phrase(operator: Operator, a: Phrase, b: Phrase, is_grouped: Bool) -> Phrase {
  match operator {
    :add if is_grouped => Phrase { text: sum_text(a.within(:sum), b.within(:product)), level: :sum }
    // A change of sign rounds nothing, wherever it's made.
    :multiply if is_grouped and a.text != "-1" => Phrase {
      text: "{a.within(:product)}*{b.within(:power)}",
      level: :product,
    }
    :add => Phrase { text: sum_text(a.within(:sum), b.within(:sum)), level: :sum }
    :multiply => Phrase {
      text: product_text(a.within(:product), b.within(:product)),
      level: :product,
    }
    :divide => Phrase { text: "{a.within(:product)}/{b.within(:power)}", level: :product }
    :power => Phrase { text: "{a.within(:atom)}^{b.within(:atom)}", level: :power }
    :min | :max => call_phrase(operator.name, [a, b])
  }
}

fn sum_text(left: Str, right: Str) -> Text {
  if right.strip_prefix("-") is some(rest) { "{left} - {rest}" } else { "{left} + {right}" }
}

fn product_text(left: Str, right: Str) -> Text {
  if right.starts_with("-") { return "{left}*({right})" }
  if left == "-1" { return "-{right}" }
  if right.strip_prefix("1/") is some(rest) { "{left}/{rest}" } else { "{left}*{right}" }
}

// Returns the text, in brackets if it binds less tightly than the level.
fn Phrase.within(self, level: Level) -> Text {
  if Int(@level) < Int(level) { "({@text})" } else { @text }
}
