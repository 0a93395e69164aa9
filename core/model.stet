// What the user supplies, as plain data. It can be built directly, or parsed from text.

import ./fraction { Fraction }
import ./relation { Relation }

// A formula whose value is a real number. It's undefined wherever a part that it uses is.
pub type Expr =
  | number(Fraction)
  // A variable, or an earlier definition.
  | name(Text)
  | sum(List<Expr>)
  // A factor that's a reciprocal divides what comes before it.
  | product(List<Expr>)
  | negative(Expr)
  | reciprocal(Expr)
  | power(Expr, Expr)
  // A call of a built-in function, such as "min" or "abs", or of one of the user's.
  | call(Text, List<Expr>)
  // The value of the first piece whose test holds, or else of the last formula. Later tests and
  // other pieces aren't used.
  | piecewise(List<(Test, Expr)>, Expr)

// A formula that's true or false. `all` and `any` stop at the first test that settles them.
pub type Test = compare(Expr, Relation, Expr) | all(List<Test>) | any(List<Test>) | opposite(Test)

// A named formula, which later ones may use. Only an output gets a row in the table.
pub data Definition { name: Text, formula: Expr, is_output: Bool = true }

// Describes one of the user's own functions. Its formulas can use only its parameters.
//
// The function is taken to be differentiable inside its domain, wherever `smooth` holds and the
// slope formulas are defined and don't jump.
pub data Template {
  name: Text,
  parameters: List<Text>,
  // The partial derivative in each parameter that has one. It may call any function, even this one.
  slopes: Map<Text, Expr>,
  // Where the function has a value. This can call only built-in functions.
  domain: Test = :all([]),
  // Rules out any corner or jump that the slope formulas don't show.
  smooth: Test = :all([]),
  // Says that the function has no jump in its domain, so its edges there are mere corners.
  continuous: Bool = false,
}

// Any name that a model uses and doesn't define is a variable.
pub data Model { definitions: List<Definition>, templates: List<Template> = [] }
