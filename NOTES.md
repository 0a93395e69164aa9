# Notes

## Open questions
- **Does an output that mentions a variable always get an entry?** The spec only says when there's none. Here it always does, even if the formula is 0, since `if x > 0 then 1 else 2` has a jump to report.
- **When is a function "needed"?** Here it's when an output uses it, and one of its arguments mentions a variable that was asked for. That includes a call in the test of an `if`, since only a template says where the function doesn't jump.
- **Must the conditions hold wherever the derivative exists?** The spec says "may not exist", so no. `abs(x)^2` is ruled out at 0, though it has a slope there.

## Rules that must always hold
1. Wherever an entry's conditions hold, its formula is the true derivative. So they never hold at a corner, at a jump, or where the output is undefined.
2. A polynomial's derivatives are exact, and hold everywhere. No fraction is ever rounded.
3. An output that never mentions a variable has no entry for it.
4. A branch that isn't taken, or that ignores the variable, adds nothing to the slope, and its corners rule nothing out.
5. If a function needs a derivative template and has none, the error names it. A slope is never guessed.
6. Outputs share their work: a table holds each term once, after the terms that it uses.

## Other rules
- An output is undefined wherever a part that it uses is, even if that part cancels, as in `x/x` or `0*ln(x)`. An undefined output has no slopes, not even its structural zeros.
- `and` and `or` stop at the first test that settles them. A corner in that first test is ruled out even if the second would settle the answer.
- `0^0` is 1. A negative base needs a whole exponent, and a slope in the exponent needs a positive base.
- A function with no template is taken to be defined everywhere.
- A template's formulas can use only its parameters, and its domain can call only built-in functions.
- A name that's defined twice, or used before its definition, is an error. So is asking for a slope in a defined name, or looking up a name that the table doesn't have.
- Comparisons don't chain, and `2x` isn't a product.
- One formula can nest 1,000 deep as text, and 4,000 deep as data. Sums, products, `else if` chains and chains of definitions have no limit.
- Arithmetic on constants is left in the formula if its result could take more than 256 bits.
- Evaluation fails if a step that it needs overflows a float, even where the true slope is small. Exact evaluation fails at an irrational step, at a fractional power, or past `max_bits`, which the caller can raise.
