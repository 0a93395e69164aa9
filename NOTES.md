# Notes

## Open questions
- **Does an output that mentions a variable always get an entry?** The spec only says when there's none. Here it always does, even if the formula is 0, since `if x > 0 then 1 else 2` has a jump to report.
- **When is a function "needed"?** Here it's when an output uses it, and one of its arguments mentions a variable that was asked for. That includes a call in the test of an `if`, since only a template says where the function doesn't jump.
- **Must the conditions hold wherever the derivative exists?** The spec says "may not exist", so no. `abs(x)^2` is ruled out at 0, though it has a slope there.

## Rules that must always hold
1. Wherever an entry's conditions hold, its formula is the true derivative. So they never hold at a corner, at a jump, or where the output is undefined.
2. A polynomial's derivatives are exact, and hold everywhere. No fraction is ever rounded.
3. An output that never mentions a variable has no entry for it.
4. A branch that isn't taken, or that ignores the variable, adds nothing to the slope, and its corners rule nothing out.
5. If a function needs a derivative template and has none, the error names it. A slope is never guessed.
6. Outputs share their work: a table holds each term once, after the terms that it uses.
