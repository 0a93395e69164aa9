# Notes

## Open questions
None.

## Rules that must always hold
README.md defines *still*, *switched off* and *joins*, and gives the limits that some of these mention.

1. Wherever the conditions of a first or a second slope hold, its formula can be evaluated and is the true derivative, within the limits on factors with no value. So they never hold at a corner, at a jump, or where the output is undefined. A second slope, even the 0 of a pair with no entry, is the derivative in both orders.
2. A polynomial's first and second derivatives are exact, and hold everywhere. No fraction is ever rounded.
3. An output has an entry for exactly the variables that it mentions, and if it's named for second slopes, for exactly the pairs that it joins. It keeps an entry even if the formula is 0.
4. A branch that isn't taken adds nothing to a slope, and rules nothing out. Nor does a part that's still, which for a second slope means still for both variables. That includes a product that's switched off, whatever corners its other factors have, though their jumps do count. Switching a product off never rules out a slope that holds without it. A second slope is ruled out wherever either of its first slopes is. Its entry may also be ruled out at an edge in a template, at a moving base of 0 under a moving or fractional exponent, or where a first slope needs a factor of 0 that moves with the other variable, but nowhere else.
5. If a function needs a derivative template and has none, the error names it. A slope is never guessed.
6. Outputs share their work: a table holds each term once, after the terms that it uses.
7. A table stays in proportion to what it would be with no products switched off, even if it only tests or rounds. Where the limits on growth say that it can't, the products are switched off all the same.
8. Simplifying never changes which side of a step a formula takes, in floats or in fractions, within the limits on floats.
9. The C code never gives a number where `at` gives none.
10. Asking for second slopes never changes a value or a first slope, or where either holds.

## Other rules

### Models
- A name that's defined twice, or used before its definition, is an error. So is asking for a slope in a defined name, or looking up a name that the table doesn't have.
- Naming an output twice for second slopes is the same as naming it once.
- Comparisons don't chain, and `2x` isn't a product.
- In a product that's built as data, a factor that's a `reciprocal` is a division.
- The parser reads text that nests up to 1,000 deep, and `differentiate` takes a formula whose operations nest up to 4,000 deep. One pair of brackets can hold several operations, so text that parses can be refused afterward, as `1 - x/(1 - x/(…1…)^2)^2` is from 800 pairs on. Sums, products, `else if` chains and chains of definitions have no limit.

### Domains, corners and jumps
- An output is undefined wherever a part that it uses is, even if that part cancels, as in `x/x` or `0*ln(x)`. An undefined output has no slopes, not even its structural zeros.
- `and` and `or` stop at the first test that settles them. A corner in that first test is ruled out even if the second would settle the answer.
- `0^0` is 1. A negative base needs a whole exponent, and a slope in the exponent needs a positive base, or a still base of 0 under a positive exponent.
- A part may jump at a step of `sign` or `floor`, at a tie in a test, at the edge of a template's domain, at its other edges unless it's `continuous`, at a power's base of 0 if its exponent moves (unless that base is still and the exponent is positive), and at a root of 0. A root or a fractional power of a part that plainly can't be negative, such as `abs(x)`, has a mere corner, as do `abs`, `min` and `max`.
- A condition is kept if only an underflow could break it, such as `exp(y) != 0` for `x/exp(y)`.

### Factors of 0
- The start of a product isn't one of its factors. If `a*b` underflows to 0, that switches off `(a*b)*x`, but not `a*b*x` or `a*b/x`.
- A polynomial, whose slopes test no factor, has to be one in all its names. Any part that's made of numbers alone can be a coefficient. Its slopes are multiplied by the 0, so they can overflow.

### Templates
- A template's formulas can use only its parameters, and its domain can call only built-in functions. A function with no template is taken to be defined everywhere.
- A function needs its template even in the test of an `if`, or where its argument is still. So do the helpers that its second slopes need.
- The slope formula of a function that an output calls is looked at, even if that function is `continuous`. A helper with no template is named once for each argument that mentions a variable that was asked for.
- A template's `smooth where` applies whenever any of the call's arguments moves, even if it only names those that are still.
- Of a function that's called in a `smooth where`, only the domain counts.
- A second slope needs a `smooth where` to hold nearby too, so `smooth where u >= 0` rules it out at 0. Either side of an `or` will do for that.
- A template's edge doesn't rule out a mixed second slope, beyond its first slopes, if the call mentions only one of the two variables.
- A call is ruled out at its template's edge even if its arguments move along that edge, as in `g(x, x)` when g has a corner at a tie.
- A path goes once round a ring if, among the calls that change their arguments, no function makes two and none gets two. Calls that pass their arguments on are always followed, and `-(-u)` counts as `u`. Of the call at which a ring is left off, only `defined where` and `smooth where` count. Where over 70 kinds of path lead to one call, they aren't told apart, and some go further.

### Text, code and fractions
- A table's text lists up to 10 structural zeros for an output, and counts them if there are more.
- An `else if` chain of more than 32 pieces is regrouped into a tree, and is shown that way. Its tests are still asked in order.
- Arithmetic on constants is left in the formula if its result could take more than 256 bits. A fraction of two whole numbers is always one number, and so is one like `2.5e-100` that a float can reach.
- A shown formula has the brackets that its rounding depends on, except in a slope's own sums and products. An `if` that mentions a variable, and can only give 0.1, is shown as `0.1*1`, and isn't exact.
- `c_code` only checks how a name is spelled. One that C has taken, such as `double`, is left for the C compiler to refuse.
- Exact evaluation fails at an irrational step, even one that cancels, at a fractional power, or past `max_bits`, which the caller can raise.
