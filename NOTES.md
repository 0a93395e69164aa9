# Notes

## Open questions
None.

## Rules that must always hold
1. Wherever an entry's conditions hold, its formula can be evaluated and is the true derivative. So they never hold at a corner, at a jump, or where the output is undefined.
2. A polynomial's first and second derivatives are exact, and hold everywhere. No fraction is ever rounded.
3. An output that never mentions a variable has no entry for it. One that does keeps its entry, even if the formula is 0.
4. A part that's still for a variable, as README.md defines it, adds nothing to a slope in it, and rules nothing out. Nor does a branch that isn't taken.
5. If a function needs a derivative template and has none, the error names it. A slope is never guessed.
6. Outputs share their work: a table holds each term once, after the terms that it uses.
7. Simplifying never changes which side of a step a formula takes, in floats or in fractions, within the limits that README.md gives.
8. The C code never gives a number where `at` gives none.
9. Wherever a second slope gives a number, even the 0 of a pair with no entry, the derivative exists in both orders and is that number.
10. An output that's named for second slopes has second entries for exactly the pairs that it joins, as README.md defines that.
11. Asking for second slopes never changes a value or a first slope, or where either holds.
12. A second slope is ruled out wherever either of its first slopes is. An entry may also be ruled out at an edge in a template, at a moving base of 0 under a moving or fractional exponent, or where a first slope needs a factor of 0 that moves with the other variable, but nowhere else. A branch that isn't taken, or a part that's still for the pair, adds nothing and rules nothing out.
13. A product that a still factor of 0 switches off counts as a constant, whatever is applied to it. Corners in its other factors rule nothing out, and their jumps still do.
14. Switching a product off never rules out a slope that holds without it.
15. A table stays in proportion to what it would be with no products switched off, even if it only tests or rounds. Where README.md says that it can't, rule 13 is kept.

## Other rules
- An output is undefined wherever a part that it uses is, even if that part cancels, as in `x/x` or `0*ln(x)`. An undefined output has no slopes, not even its structural zeros.
- `and` and `or` stop at the first test that settles them. A corner in that first test is ruled out even if the second would settle the answer.
- `0^0` is 1. A negative base needs a whole exponent, and a slope in the exponent needs a positive base, or a still base of 0 under a positive exponent.
- A power that a still 0 fixes has the slope 0, but isn't itself still. So at a dose of 0, `sqrt(dose^h)` is ruled out in h.
- The start of a product isn't one of its factors. If `a*b` underflows to 0, that switches off `(a*b)*x`, but not `a*b*x` or `a*b/x`.
- At the origin, `x*y` is still for x and for y, but not for the pair, since its mixed slope is 1.
- A slope that has to test a factor with no value fails, as for an overflow. README.md says where a factor is tested though no slope uses it. A corner that would otherwise be ruled out can fail in that way too.
- For a factor of 0, a polynomial is one in all its names, and any part that's made of numbers alone can be a coefficient. Its slopes are multiplied by the 0, so they can still overflow.
- A function needs a template when an output uses it and one of its arguments mentions a variable that was asked for, even in the test of an `if`, or where that argument is still.
- The slope formula for such an argument is looked at, even if its function is `continuous`. So, in turn, are those of the helpers that it calls, unless they're `continuous`. A helper with no template is named once for each argument that mentions a variable that was asked for.
- A template's `smooth where` applies whenever any of the call's arguments moves, even if it only names those that are still.
- For second slopes, the slope formula for each argument that mentions a variable needs all that it would as an output, even if the call is in the test of an `if`.
- A second slope needs a `smooth where` to hold nearby too, so `smooth where u >= 0` rules it out at 0. Either side of an `or` will do for that.
- A template's edge doesn't rule out a mixed second slope, beyond its first slopes, if the call mentions only one of the two variables.
- Naming an output twice for second slopes is the same as naming it once.
- A part may jump at a step of `sign` or `floor`, at a tie in a test, at the edge of a template's domain, at its other edges unless it's `continuous`, at a power's base of 0 if its exponent moves (unless that base is still and the exponent is positive), and at a root of 0. A root or a fractional power of a part that plainly can't be negative, such as `abs(x)`, has a mere corner, as do `abs`, `min` and `max`.
- Of a function that's called in a `smooth where`, only the domain counts. Of the call at which a ring is left off, only `defined where` and `smooth where` do.
- A path goes once round a ring if, among the calls that change their arguments, no function makes two and none gets two. Calls that pass their arguments on are always followed, and `-(-u)` counts as `u`. Where over 70 kinds of path lead to one call, they aren't told apart, and some go further.
- A function with no template is taken to be defined everywhere.
- A call is ruled out at its template's edge even if its arguments move along that edge, as in `g(x, x)` when g has a corner at a tie.
- A template's formulas can use only its parameters, and its domain can call only built-in functions.
- A name that's defined twice, or used before its definition, is an error. So is asking for a slope in a defined name, or looking up a name that the table doesn't have.
- Comparisons don't chain, and `2x` isn't a product.
- One formula can nest 1,000 deep as text, and 4,000 deep as data. Sums, products, `else if` chains and chains of definitions have no limit.
- An `else if` chain of more than 32 pieces is regrouped into a tree, and is shown that way. Its tests are still asked in order.
- `c_code` only checks how a name is spelled. One that C has taken, such as `double`, is left for the C compiler to refuse.
- Arithmetic on constants is left in the formula if its result could take more than 256 bits. A fraction of two whole numbers is always one number, and so is one like `2.5e-100` that a float can reach.
- In a product that's built as data, a factor that's a `reciprocal` is a division.
- A condition is kept if only an underflow could break it, such as `exp(y) != 0` for `x/exp(y)`.
- A shown formula has the brackets that its rounding depends on, except in a slope's own sums and products. An `if` that mentions a variable, and can only give 0.1, is shown as `0.1*1`, and isn't exact.
- Exact evaluation fails at an irrational step, even one that cancels, at a fractional power, or past `max_bits`, which the caller can raise.
