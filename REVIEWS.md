# Reviews

Bugs 1 to 5 below have been fixed, and so has the gap in tables that only test or round. Bug 6 is open.

## 2027-01-07, at 6307568
Three bugs, all from the ticket "A factor of 0 switches its product off". "Before" means the version before that ticket, 61d56cf.

### Bugs, worst first
**1. A second slope can't be evaluated at a corner that a weight of 0 switches off.**
- Input: `let p = a*sqrt(abs(x - 1))/n; f = x^2 + w*p`, in x, with f named for second slopes, at x = 1, a = 2, n = 3, w = 0.
- Right answer: (x, x) is 2, since f is `x^2` for every x. This is the ticket's case 3 with a scaled penalty. No factor overflows or is irrational. The entry's condition holds, so by rule 1 in NOTES.md its formula can be evaluated.
- What it did: the value is 1 and the slope is 2, but `second_slope` fails, in floats and in fractions. The C code gives NaN.
- It also fails with `abs(x - 1)^1.5` for the root, and for `x^2 + a*sqrt(abs(x - 1))*b*c*w` at b = c = 1. Without the `let` and any brackets, `x^2 + a*sqrt(abs(x - 1))/n*w` gives 2.

**2. A tiered rate on a weighted sum makes a table that's hundreds of times larger than before.**
- Input: `let s = a0*x0 + a1*x1 + …; f = s*(if s < t0 then c0 else if s < t1 then c1 … else 0)`, with first slopes in all the x's.
- Right answer: a table in proportion to the old one, as the ticket says: "Other tables may grow, but only in proportion to their size." The open question in NOTES.md is about tables with no slope formulas to speak of, and here each variable has one.
- What it did: the table grows with the variables times the tiers, where it used to grow with their sum.

  | Variables | Tiers | Terms before | Terms now |
  |-|-|-|-|
  | 1,000 | 1,000 | 15,404 | 4,950,472 |
  | 2,000 | 2,000 | 30,904 | 19,900,972 |
  | 20,000 | 30 | 100,210 | 1,960,154 |
  | 20,000 | 100 | 100,975 | 9,160,629 |

  The second of those takes 30 s and 8 GB to build, and used to take under 3 s and 21 MB. With numbers for the a's, t's and c's, it stays small.

**3. In fractions, some slopes that held are lost, though nothing in them is at a corner.**
- Input: `function ramp(u) { continuous; slope u = if u > 0 then 1 else 0 }; f = x^2 + sqrt(y)*ramp(x)`, in x, with f named for second slopes, by `exactly_at` at x = 1, y = 2.
- Right answer: (x, x) is 2, as it was before, and still is without `continuous`. The ticket says "No slope that holds today is lost", as does rule 14. NOTES.md excuses only a corner, or a slope that cancels.
- What it did: `second_slope` fails. So does the first slope of `x*y^0.5*y^0.5` in x, at x = 1, y = 4, which was 4.
- This is minor. README.md warns that testing an irrational factor fails, and in every case that I saw, the output's own value couldn't be worked out in fractions either.

### Named gaps that could hurt a user, for the owner to decide
- **A slope can fail by overflow where the value and the true slope are ordinary floats.** `1/(1 + exp(-x))` has a value at -356, but its slope fails, and its second slope fails at -240. The dose curve's slopes in ec and h fail at top = 10, dose = 1000, ec = 0.001, h = 30. A fit that strays there stops.
- **A slope can silently lose digits by underflow.** `x/y` at x = y = 1e-160 has the slope -1.000011e160 in y, and not -1e160.
- **Tables that only test or round can grow with the square of the model,** which is the second open question in NOTES.md. Compound interest does it: 1,000 steps of `let s1 = s0 + s0*x0`, and then `if s1000 > 5 then 1 else 0`, make 1,005,007 terms, and used to make 3,008. I'd treat it with bug 2.
- **A weight of 0 leaves the corner of a root whose operand isn't plainly non-negative.** `x^2 + w*sqrt(x^2 - 2*x + 1)` is ruled out at x = 1, w = 0, though `x^2 + w*sqrt(abs(x - 1))` isn't.
- **Brackets decide whether an underflow switches a product off,** which is the first open question. At a = b = 1e-200 and x = 1, `sqrt((a*b)*x)` has the slope 0, and `sqrt(a*b*x)` is ruled out. The true slope is 5e-201.

### What else I tried
All of it went through a caller that isn't committed.
- 78,000 random models that are full of products and zeros, at six points each, stored and read back. First and second slopes were compared with 220-digit difference quotients, in both orders and from every side. The only wrong numbers were at steps and ties that rounding hides, as for `floor(sqrt(x)*sqrt(x))` at 2, which README.md allows.
- The same models against the version before, in floats and fractions. That found bug 3. No slope was lost in floats.
- 110,000 random models with a switched-off product, against the same model with a constant 0 in its place. That found bug 1. Other differences were at a template's edge, a base of 0 under a moving exponent, or an overflow, which README.md allows.
- The compiled C code of 2,000 random models, which agreed with the package's floats.
- 35 shapes of large model at two sizes, before and now. That found bug 2. Long products, roots of them and sparse second slopes stay in proportion.
- Variants of the dose curve at its control, a template that calls itself, odd names and numbers, and missing templates, with nothing found.

## 2027-01-07, a second review, at 93a0f4c
The code hasn't changed since the review above, so its bugs are still open. This one looked at templates, the parser, stored tables and costs, and found three more. "Before" again means 61d56cf.

### Bugs, worst first
**4. A second slope can't be evaluated where a template's argument is a still product, and its slope formula has a test that's undefined there.**
- Input: `function g(u) { defined where u >= 0; slope u = if 1/u < 1 then 1/u else 1 }; f = x^2 + g(k*max(x, 0))`, in x, with f named for second slopes, at x = -1, k = 2. Here g is u up to 1, and 1 + ln(u) above that.
- Right answer: (x, x) is 2, since f is `x^2` for every negative x. It was 2 before, in floats, fractions and C, and the ticket says "No slope that holds today is lost". The entry's condition holds, so by rule 1 in NOTES.md its formula can be evaluated. By rule 4, a still part rules nothing out.
- What it did: the slope is -2, but `second_slope` fails. Floats say that a number isn't finite, fractions report a division by 0, and the C code gives NaN. With `2*max(x, 0)` as the argument, it gives 2.
- It also fails at a factor of 0, with that template or with `slope u = min(1/u, 1)`. For `base + g(dose/ec)` at base = 1, dose = 0, ec = 3, (ec, ec) should be 0. For `x^2 + g(w*x)` at x = 1, w = 0, (x, x) should be 2. Both used to be ruled out. Unlike bug 1, no factor has a corner.

**5. Templates that call one another in a ring take minutes and gigabytes to build a table that needs seconds.**
- Input: the Bessel functions J0 to J100, with the textbook's slopes. J0 has `slope u = -J1(u)`, each Jn from 1 to 99 has `(J{n-1}(u) - J{n+1}(u))/2`, and J100 has `J99(u) - 100*J100(u)/u`. One output adds up `(1*J0(x*i) + 2*J1(x*i) + … + 101*J100(x*i) - y)^2` over rows i = 1, 2, …, each with a number for y. It has a first slope in x.
- Right answer: a few seconds. README.md says that "A template is filled in once for each list of arguments that it's reached with", and each row has just one. With `continuous` added to each template, the table has the same number of terms.
- What it did: the work for a row grows with the square of the ring.

  | Rows | Terms | As given | With `continuous` |
  |-|-|-|-|
  | 50 | 42,458 | 4.7 s and 1.5 GB | 0.1 s and 61 MB |
  | 200 | 169,360 | 20 s and 6 GB | 0.5 s and 206 MB |
  | 1,000 | 850,224 | killed, at 23 GB | 2.6 s and 1 GB |

- Where the calls change their arguments, the work is exponential, even if there are only two lists of them. Take n templates `function g{i}(u) { slope u = g{i+1}(-u) + g{i+2}(-u) }`, numbered round the ring, and `f = g0(x)`. The table has 8 terms. It takes 1.5 s for n = 24, 11 s and 2.9 GB for 28, and 89 s for 32.
- This is older than the last ticket: the 50 rows took 3.3 s and 1.4 GB before.

**6. A formula that's nested 800 deep as text can be refused.**
- Input: `f = 1 - x/(1 - x/(…1…)^2)^2`, with 800 pairs of brackets, in x.
- Right answer: a table. NOTES.md says that "One formula can nest 1,000 deep as text".
- What it did: it parses, and then `differentiate` fails with "f nests too deeply". With 799 pairs it works.
- This is minor, since the error is clear and says what to do.

### Gaps that could hurt a user, for the owner to decide
- **The C code of a large table takes minutes to compile,** and README.md doesn't say so. Rosenbrock's function of 2,000 variables, with second slopes, has 48,008 terms and takes GCC 12 about 135 s at -O1 or -O2, and 6 s at -O0. The ticket's fit of 2,000 rows takes 46 s at -O0, and I stopped it after 100 s at -O2. Cutting the first into small functions still took 56 s, so I don't count this as a bug.
- **Exact evaluation of a long recurrence takes minutes.** Take a daily loan, `let s1 = s0*(1 + r/365) - q` and so on, at s0 = 1000, r = 37/1000, q = 7. Its value and three slopes take 43 s for 3,650 steps, and 330 s for 7,300. Python's fractions give the same slopes from the same table in 8 s and 60 s.
- **The slope of `tanh` silently loses its digits in the tails.** It's 4% too low at 18, and is 0 at 20, where it should be 1.7e-17. README.md allows a slope to round differently.

### What else I tried
All of it went through a caller that isn't committed.
- 78,000 random models over about 25 hand-written templates whose true functions are known, at eight points each that are full of zeros and ties. They have corners, jumps, domains, helpers and unequal mixed slopes. Their stored tables were worked out in fractions, and 2.6 million first and second slopes were compared with difference quotients, in both orders and from every side. The 81 that differed all had roots, and those that I followed were ties that my own rounding hid. Formulas that failed under a condition that held all had a template like bug 4's.
- 96,000 models with random templates, in rings too, with some templates and slopes missing. None panicked. Reversing the templates, making a `let` an output and adding an unused definition changed no answer. That found bug 4.
- 20,000 stored tables with one field changed or removed, and 460 that were cut short. Each was refused, or else was shown, written as C and evaluated with no panic. All that were cut short were refused.
- About 65 odd texts, with line endings, comments, Unicode, extreme numbers and dangling `if`s, and seven shapes of nesting up to 999 deep. That found bug 6.
- 26 shapes of large model at two sizes, such as time steps, splines, softmax, likelihoods and thousands of templates. Following up the Bessel functions among them found bug 5.
