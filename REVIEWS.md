# Reviews

## 2027-01-07, at 6307568
Three bugs, all from the ticket "A factor of 0 switches its product off". "Before" means the version before that ticket, 61d56cf.

### Bugs, worst first
**1. A second slope can't be evaluated at a corner that a weight of 0 switches off.**
- Input: `let p = a*sqrt(abs(x - 1))/n; f = x^2 + w*p`, in x, with f named for second slopes, at x = 1, a = 2, n = 3, w = 0.
- Right answer: (x, x) is 2, since f is `x^2` for every x. This is the ticket's case 3 with a scaled penalty. No factor overflows or is irrational. The entry's condition holds, so by rule 1 in NOTES.md its formula can be evaluated.
- What it did: the value is 1 and the slope is 2, but `second_slope` fails, in floats and in fractions. The C code gives NaN.
- It also fails with `abs(x - 1)^1.5` for the root, and for `x^2 + a*sqrt(abs(x - 1))*b*c*w` at b = c = 1. Without the `let` and any brackets, `x^2 + a*sqrt(abs(x - 1))/n*w` gives 2.

**2. A tiered rate on a weighted sum makes a table that's hundreds of times larger than before.**
- Input: `let s = a0*x0 + a1*x1 + …; f = s*(if s < t0 then c0 else if s < t1 then c1 … else 0)`, with first slopes in all the x's.
- Right answer: a table in proportion to the old one, as the ticket says: "Other tables may grow, but only in proportion to their size." The open question in NOTES.md is about tables with no slope formulas to speak of, and here each variable has one.
- What it did: the table grows with the variables times the tiers, where it used to grow with their sum.

  | Variables | Tiers | Terms before | Terms now |
  |-|-|-|-|
  | 1,000 | 1,000 | 15,404 | 4,950,472 |
  | 2,000 | 2,000 | 30,904 | 19,900,972 |
  | 20,000 | 30 | 100,210 | 1,960,154 |
  | 20,000 | 100 | 100,975 | 9,160,629 |

  The second of those takes 30 s and 8 GB to build, and used to take under 3 s and 21 MB. With numbers for the a's, t's and c's, it stays small.

**3. In fractions, some slopes that held are lost, though nothing in them is at a corner.**
- Input: `function ramp(u) { continuous; slope u = if u > 0 then 1 else 0 }; f = x^2 + sqrt(y)*ramp(x)`, in x, with f named for second slopes, by `exactly_at` at x = 1, y = 2.
- Right answer: (x, x) is 2, as it was before, and still is without `continuous`. The ticket says "No slope that holds today is lost", as does rule 14. NOTES.md excuses only a corner, or a slope that cancels.
- What it did: `second_slope` fails. So does the first slope of `x*y^0.5*y^0.5` in x, at x = 1, y = 4, which was 4.
- This is minor. README.md warns that testing an irrational factor fails, and in every case that I saw, the output's own value couldn't be worked out in fractions either.

### Named gaps that could hurt a user, for the owner to decide
- **A slope can fail by overflow where the value and the true slope are ordinary floats.** `1/(1 + exp(-x))` has a value at -356, but its slope fails, and its second slope fails at -240. The dose curve's slopes in ec and h fail at top = 10, dose = 1000, ec = 0.001, h = 30. A fit that strays there stops.
- **A slope can silently lose digits by underflow.** `x/y` at x = y = 1e-160 has the slope -1.000011e160 in y, and not -1e160.
- **Tables that only test or round can grow with the square of the model,** which is the second open question in NOTES.md. Compound interest does it: 1,000 steps of `let s1 = s0 + s0*x0`, and then `if s1000 > 5 then 1 else 0`, make 1,005,007 terms, and used to make 3,008. I'd treat it with bug 2.
- **A weight of 0 leaves the corner of a root whose operand isn't plainly non-negative.** `x^2 + w*sqrt(x^2 - 2*x + 1)` is ruled out at x = 1, w = 0, though `x^2 + w*sqrt(abs(x - 1))` isn't.
- **Brackets decide whether an underflow switches a product off,** which is the first open question. At a = b = 1e-200 and x = 1, `sqrt((a*b)*x)` has the slope 0, and `sqrt(a*b*x)` is ruled out. The true slope is 5e-201.

### What else I tried
All of it went through a caller that isn't committed.
- 78,000 random models that are full of products and zeros, at six points each, stored and read back. First and second slopes were compared with 220-digit difference quotients, in both orders and from every side. The only wrong numbers were at steps and ties that rounding hides, as for `floor(sqrt(x)*sqrt(x))` at 2, which README.md allows.
- The same models against the version before, in floats and fractions. That found bug 3. No slope was lost in floats.
- 110,000 random models with a switched-off product, against the same model with a constant 0 in its place. That found bug 1. Other differences were at a template's edge, a base of 0 under a moving exponent, or an overflow, which README.md allows.
- The compiled C code of 2,000 random models, which agreed with the package's floats.
- 35 shapes of large model at two sizes, before and now. That found bug 2. Long products, roots of them and sparse second slopes stay in proportion.
- Variants of the dose curve at its control, a template that calls itself, odd names and numbers, and missing templates, with nothing found.
