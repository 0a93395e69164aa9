// Random piecewise models in x and y, for the tests and the scripts.

import random { Rng }
import ./drawing { pick }

pub type Formula =
  | number(Int)
  | variable(Text)
  // A use of an earlier definition, along with the formula that it stands for.
  | named(Text, Formula)
  | power(Formula, Int)
  | one(Text, Formula)
  | two(Text, Formula, Formula)
  // A min or a max.
  | extreme(Text, List<Formula>)
  | conditional(Question, Formula, Formula)

pub type Question =
  | compare(Text, Formula, Formula)
  | joined(Text, Question, Question)
  | negated(Question)

pub data Statement { name: Text, formula: Formula, is_output: Bool }

// The user's functions that random formulas call.
pub const templates = """
  function relu(u) \{ slope u = if u > 0 then 1 else 0 }
  function cap(u) \{ defined where u <= 1; slope u = 2*abs(u) }
  function size(u) \{ slope u = u/size(u) }
  function step(u) \{ smooth where u != 0; slope u = 0 }
  function toll(u) \{ slope u = if u > 1 then 2 else 1 }
  function bill(u) \{ slope u = toll(u) }
  function knee(u) \{ continuous; defined where u >= -1; slope u = if u > 0 then 1 else 0 }
  function area(u) \{ defined where u >= -1; slope u = knee(u) }
  function parallel(a, b) \{
    defined where a + b != 0
    slope a = (b/(a + b))^2
    slope b = (a - parallel(a, b))/(a + b)
  }
  """

pub const one_argument_functions: List<Text> = [
  "relu", "cap", "size", "step", "toll", "bill", "knee", "area",
]

// Draws formulas. Their numbers are few and small, so that ties and divisions by 0 are common.
pub type Generator {
  rng: Rng,
  is_rational: Bool,
  // What stands wherever a formula has a variable.
  pub inputs: List<Formula> = [:variable("x"), :variable("y")],
  earlier: List<Formula> = [],
}

// A rational model's values are all fractions. Any other can use every built-in function and power.
pub fn Generator.new(seed: u64, is_rational: Bool = true) -> Generator {
  Generator { rng: random.new(seed), is_rational }
}

// Returns two named parts and four outputs. The last two outputs use the first two.
pub fn Generator.model(edit self, depth: Int) -> List<Statement> {
  var statements = List<Statement>()
  for name in ["p", "q", "f", "g"] {
    is_output = name is "f" | "g"
    formula = @formula(if is_output { depth } else { min(depth, 2) })
    statements.push(Statement { name, formula, is_output })
    if not is_output { @earlier.push(:named(name, formula)) }
  }

  @earlier.clear()
  f = Formula.named("f", statements[2].formula)
  g = Formula.named("g", statements[3].formula)
  statements.push(Statement { name: "h", formula: :two("-", :two("*", f, g), f), is_output: true })

  // The 2 often wins, which shows whether a corner is told apart from a jump.
  highest = Formula.extreme("max", [f, g, :number(2)])
  statements.push(Statement { name: "k", formula: highest, is_output: true })
  statements
}

pub fn Generator.formula(edit self, depth: Int) -> Formula {
  if depth == 0 or @rng.chance(0.15) { return @leaf() }

  // allow(may-not-terminate): Each way round the recursion lowers the depth, which starts small.
  first = @formula(depth - 1)
  if not @is_rational and @rng.chance(0.4) { return @irrational(first, depth) }

  match @rng.below(13) {
    0 => :power(first, @rng.between(-2, 3))
    1 => :one(pick(edit @rng, ["abs", "sign", "floor"]), first)
    2 => :one(pick(edit @rng, one_argument_functions), first)
    // These give a root and a variable power whose values are fractions.
    3 => if @rng.chance(0.5) {
      :one("sqrt", :power(first, 2))
    } else {
      :two("^", first, :one("sign", @formula(depth - 1)))
    }
    4 => :extreme(pick(edit @rng, ["min", "max"]), [first, :number(@rng.between(0, 1))])
    5 | 6 => :conditional(@question(depth - 1), first, @formula(depth - 1))
    7 | 8 => {
      var sides: List<Formula> = [first]
      for _ in 0..@rng.between(0, 1) { sides.push(@formula(depth - 1)) }
      for _ in 0..@rng.between(0, 3) { sides.push(@formula(min(depth - 1, 1))) }
      @rng.shuffle(edit sides)
      :extreme(pick(edit @rng, ["min", "max"]), sides)
    }
    else => :two(pick(edit @rng, ["+", "-", "*", "*", "/", "parallel"]), first, @formula(depth - 1))
  }
}

fn Generator.irrational(edit self, take first: Formula, depth: Int) -> Formula {
  base: Formula = match @rng.below(5) {
    0 => :one("abs", first)
    1 => :extreme("max", [first, :number(0)])
    2 => :power(first, 2)
    else => first
  }

  match @rng.below(6) {
    0 => :one("sqrt", base)
    1 => :two("^", base, :two("/", :number(@rng.between(-1, 3)), :number(@rng.between(2, 3))))
    2 => :two("^", base, @formula(depth - 1))
    else => :one(pick(edit @rng, ["exp", "ln", "sin", "cos", "tan", "atan", "tanh"]), first)
  }
}

fn Generator.leaf(edit self) -> Formula {
  if @rng.chance(0.15) and @rng.choice(@earlier) is some(named) { return named }
  if @rng.chance(0.6) { @inputs[@rng.below(@inputs.size)] } else { :number(@rng.between(-1, 2)) }
}

fn Generator.question(edit self, depth: Int) -> Question {
  if depth > 0 and @rng.chance(0.4) {
    first = @question(depth - 1)
    if @rng.chance(0.3) { return :negated(first) }
    return :joined(pick(edit @rng, ["and", "or"]), first, @question(depth - 1))
  }

  :compare(pick(edit @rng, ["<", "<=", "==", "!=", ">=", ">"]), @formula(depth), @formula(depth))
}

// Writes a model's statements, without the templates.
pub fn written_model(statements: [Statement]) -> Text {
  statements
    .map(line => "{if line.is_output { "" } else { "let " }}{line.name} = {written(line.formula)}")
    .join("; ")
}

pub fn written(formula: Formula) -> Text {
  match formula {
    :number(n) => "({n})"
    :variable(name) | :named(name, _) => name
    :power(base, n) => "({written(base)}^{n})"
    :one(name, a) => "{name}({written(a)})"
    :two(name, a, b) if name.size > 1 => "{name}({written(a)}, {written(b)})"
    :two(operator, a, b) => "({written(a)} {operator} {written(b)})"
    :extreme(name, sides) => "{name}({sides.map(side => written(side)).join(", ")})"
    :conditional(when, a, b) => "(if {asked(when)} then {written(a)} else {written(b)})"
  }
}

fn asked(question: Question) -> Text {
  match question {
    :compare(relation, a, b) => "{written(a)} {relation} {written(b)}"
    :joined(word, a, b) => "({asked(a)} {word} {asked(b)})"
    :negated(inner) => "(not {asked(inner)})"
  }
}
