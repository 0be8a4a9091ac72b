# Notes

## Open questions about the spec
None.

## Rules that must always hold
1. The infinitesimal is above zero, and below every positive fraction.
2. Every term that I'm shown is exact, and none is missing before the point where knowledge ends.
3. If cancellation has consumed all the known terms, a comparison says undecided. It says equal only
   of numbers that are fully known and the same.
4. An order, an ordinary part or a limit that I'm given is right, whatever the unknown terms are. If
   my function only calculates, with the package's own operations and limits, its limit is right
   whatever its constants are.
5. Arithmetic keeps as many leading terms as I chose, and never drops one without recording it.
6. What has no exact answer, such as a division by zero, is refused and never guessed. A bound isn't
   a guess, since it shows no terms.
7. A limit whose constants are all ordinary is never refused as `:not_ordinary`. A number that my
   function saved from one call for a later one isn't covered, and may be refused.
8. Every term that `exp`, `ln`, `sin`, `cos`, `tan` and `atan` show is the true one, and none is
   missing before knowledge ends, whatever the argument's unknown terms are.
9. A bound is never tighter than the truth, and never taken for an exact number. So a limit that I'm
   given is that of the real function, and where that has no limit I'm given none.
10. The floor of a number is never above it, and the ceiling is never below it. Neither is as much as
    1 away from it. Where a result isn't exact, that holds of the value that it stands for.
11. The ceiling of x is always the negative of the floor of -x.

## Other rules
- A number carries its count of terms, and passes it on to whatever is computed from it. If two
  choices meet, the larger wins. If nobody chose, it's 16.
- Coefficients and exponents are fractions of any size. A result that needs another coefficient, such
  as the square root of 2, is refused. So is a limit that needs one on the way, even that of √(2x) at
  infinity.
- A power's size has no cap, except that an exponent beyond ±2^56 is refused.
  `Number(2).powi(1_000_000_000_000)` runs until it's stopped or memory runs out.
- `exp`, `ln`, `sin`, `cos`, `tan` and `atan` give a Taylor series if the argument's ordinary part is
  their centre, which is 1 for `ln` and 0 for the others. It's exact only at the centre itself.
- Such a series keeps as many terms as the argument's count, and its knowledge ends at the first that
  it drops, or where the argument's does if that's sooner. For `cos`, the argument's first exponent is
  added to the argument's end, or that end is doubled if no term is known.
- Away from the centre, those calls give one of the bounds in README.md, or fail with the first of
  these that fits:
  1. `:not_real`, for `ln` of a negative number or an exact 0.
  2. `:undecided`, for `ln` of a number whose sign is undecided, and for `exp`, `tan` or `atan` of one
     whose ordinary part is.
  3. `:no_series`, for `exp` of a positive, infinitely large number, and `tan` of any infinitely large
     one.
  4. `:irrational`, for any other ordinary part, and for `atan` of an infinitely large number.
- Each calculation in the first column of README.md's table of times takes under 10 seconds, as do
  others of its size. A power of a strict bound takes about as long as factoring out its rate, and a
  small power of terms that are far apart about as long as multiplying them.
- `tan` needn't be quick beyond 200 terms.
- A bound that was computed from a limit's argument counts as computed from it.
- `floor` and `ceil` never fail, and their result has the argument's count of terms. It's an exact
  whole number if the argument is finite and its known terms settle which one. Otherwise it has just
  the argument's infinitely large terms, and its knowledge ends at ε^0, or where the argument's does if
  that's sooner. So floor(1/ε) is `ε^-1 + O(1)`, and the floor of 5 + O(ε) is O(1).
- A floor or a ceiling that was computed from a limit's argument counts as computed from it, even if
  it's exact.
- Anything to the power 0 is exactly 1, even 0 or a number with no known terms.
- An even root is the positive one, and an odd root of a negative number is negative.
- An exact 0 times any number is an exact 0.
- Unknown terms never cancel, so a number that isn't exact is undecided against itself.
- `min` and `max` never fail. They return one operand as it is, with its own count of terms, and if
  the order is undecided, it's the one that knows less.
- A limit is refused as `:not_ordinary` if either side's value is, even if the other is undecided or
  differs. A failure of the function's own comes first, on either side, unless it's on the side below
  and the side above is undecided with ordinary constants. Then the limit is undecided.
- A limit's function that branches, or reads a number's parts, needn't be caught. It may be given a
  wrong limit.
- An inner limit's answer is a fraction like any other. So the limit around it is answered even if
  the inner argument met an ordinary number that came from the outer one, such as x/x.
