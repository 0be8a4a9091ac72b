# Notes

## Open questions about the spec
- **Should a limit inside a limit work, or be refused?** There's only one ε, so both arguments move
  together, and the answer can be wrong with no warning. The second derivative of x², as a limit of
  limits, comes out as 0 and not 2. The same goes for a function with ε in a constant. README.md
  tells users not to. A right answer needs a second, smaller infinitesimal, and a refusal needs every
  number to record where its ε came from.

## Rules that must always hold
1. The infinitesimal is above zero, and below every positive fraction.
2. Every term that I'm shown is exact, and none is missing before the point where knowledge ends.
3. If cancellation has consumed all the known terms, a comparison says undecided. It says equal only
   of numbers that are fully known and the same.
4. An order, an ordinary part or a limit that I'm given is right, whatever the unknown terms are. For
   a limit, my function's constants have to be ordinary numbers (see the first question).
5. Arithmetic keeps as many leading terms as I chose, and never drops one without recording it.
6. What has no exact answer, such as a division by zero, is refused and never guessed.

## Other rules
- A number carries its count of terms, and passes it on to whatever is computed from it. If two
  choices meet, the larger wins. If nobody chose, it's 16.
- Coefficients and exponents are fractions of any size. A result that needs another coefficient, such
  as the square root of 2, is refused. So is a limit that needs one on the way, even that of √(2x) at
  infinity.
- A power's size has no cap, except that an exponent beyond ±2^56 is refused.
  `Number(2).powi(1_000_000_000_000)` runs until it's stopped or memory runs out.
- Arithmetic means sums, products, quotients and fractional powers. There's no sin, exp or ln.
- Anything to the power 0 is exactly 1, even 0 or a number with no known terms.
- An even root is the positive one, and an odd root of a negative number is negative.
- An exact 0 times any number is an exact 0.
- Unknown terms never cancel, so a number that isn't exact is undecided against itself.
- `min` and `max` never fail. They return one operand as it is, with its own count of terms, and if
  the order is undecided, it's the one that knows less.
