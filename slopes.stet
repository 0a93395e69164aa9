// Symbolic partial derivatives of piecewise formulas, with the conditions under which they hold.

pub module

import scan
import ./core/c_code
import ./core/derive
import ./core/fraction
import ./core/graph
import ./core/model
import ./core/parser
import ./core/point
import ./core/problem
import ./core/relation
import ./core/scalar
import ./core/slope_table

// What goes in.
pub type Model = model.Model
pub type Definition = model.Definition
pub type Template = model.Template
pub type Expr = model.Expr
pub type Test = model.Test
pub type Relation = relation.Relation
pub type Fraction = fraction.Fraction

// What comes out.
pub type Table = slope_table.Table
pub type Output = slope_table.Output
pub type Entry = slope_table.Entry
pub type SecondEntry = slope_table.SecondEntry
pub type Term = graph.Term
pub type TermId = graph.TermId
pub type Builtin = graph.Builtin
pub type Operator = graph.Operator
pub type Point<N: scalar.Scalar> = point.Point<N>
pub type Slope<N> = point.Slope<N>

// What can go wrong.
pub type ParseError = scan.ParseError
pub type ModelError = problem.ModelError
pub type MissingSlope = problem.MissingSlope
pub type NameError = slope_table.NameError
pub type EvaluationError = scalar.EvaluationError
pub type CodeError = c_code.CodeError

// Reads a model such as "let r = x^2 + y^2; f = min(r, 1)". README.md has the notation.
pub fn parse(text: Str) -> Model fails ParseError { parser.parse_model(text) }

// Reads one formula, such as "if x > 0 then x^2/3 else 0", for a model that's built as data.
pub fn parse_formula(text: Str) -> Expr fails ParseError { parser.parse_formula(text) }

// Reads one test, such as "x > 0 and y != 1".
pub fn parse_test(text: Str) -> Test fails ParseError { parser.parse_test(text) }

// Builds the partial derivatives of the model's outputs in these variables. Any other variable is
// held constant. The outputs that are named in `second_slopes` get second partial derivatives too.
pub fn differentiate(input: Model, variables: [Text], second_slopes: [Text] = []) -> Table
    fails ModelError {
  derive.differentiate(input, variables, second_slopes)
}
