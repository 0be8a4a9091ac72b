# Notes

## Open questions about the spec
- **Who chooses the number of terms?** A number carries the choice, and passes it on to whatever is
  computed from it. If two choices meet, the larger wins. If nobody chose, it's 16.
- **What may a coefficient be?** Every term has to be exact, so coefficients and exponents are
  fractions of any size. A result that needs another coefficient, such as the square root of 2, is
  refused.
- **Does "arithmetic" include sin, exp and ln?** It's taken to mean sums, products, quotients and
  fractional powers, so they aren't here.

## Rules that must always hold
1. The infinitesimal is above zero, and below every positive fraction.
2. Every term that I'm shown is exact, and none is missing before the point where knowledge ends.
3. If cancellation has consumed all the known terms, a comparison says undecided. It says equal only
   of numbers that are fully known and the same.
4. An order, an ordinary part or a limit that I'm given is right, whatever the unknown terms are.
5. Arithmetic keeps as many leading terms as I chose, and never drops one without recording it.
6. What has no exact answer, such as a division by zero, is refused and never guessed.

## Other rules
- Anything to the power 0 is exactly 1, even 0 or a number with no known terms.
- An even root is the positive one, and an odd root of a negative number is negative.
- An exact 0 times any number is an exact 0.
- Unknown terms never cancel, so a number that isn't exact is undecided against itself.
- `min` and `max` never fail. They return one operand as it is, with its own count of terms, and if
  the order is undecided, it's the one that knows less.
