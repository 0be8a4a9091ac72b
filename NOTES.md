# Notes

## Open questions about the spec
None.

## Rules that must always hold
1. The infinitesimal is above zero, and below every positive fraction.
2. Every term that I'm shown is exact, and none is missing before the point where knowledge ends,
   whatever the operands' unknown terms are. That goes for arithmetic, and for `exp`, `ln`, `sin`,
   `cos`, `tan` and `atan`.
3. If cancellation has consumed all the known terms, a comparison says undecided. It says equal only
   of numbers that are fully known and the same.
4. An order, an ordinary part or a limit that I'm given is right, whatever the unknown terms are, and
   a bound is never tighter than the truth or taken for an exact number. If my function only
   calculates, with the package's own operations and limits, then whatever its constants are, a limit
   that I'm given is that of the real function. Where that has no limit, I'm given none.
5. Arithmetic keeps as many leading terms as I chose, and never drops one without recording it.
6. What has no exact answer, such as a division by zero, is refused and never guessed. A bound isn't
   a guess, since it shows no terms.
7. A limit whose constants are all ordinary is never refused as `:not_ordinary`. A number that my
   function saved from one call for a later one isn't covered, and may be refused.
8. The floor of a number is never above it, and the ceiling is never below it. Neither is as much as
   1 away from it. Where a result isn't exact, that holds of the value that it stands for.
9. The ceiling of x is always the negative of the floor of -x.

## Other rules
Arithmetic:
- Anything to the power 0 is exactly 1, even 0 or a number with no known terms.
- An odd root of a negative number is negative.
- An exact 0 times any number is an exact 0.
- Unknown terms never cancel, so a number that isn't exact is undecided against itself.
- `min` and `max` never fail. If the order is undecided, they return the operand that knows less.

Exponentials, logarithms and trigonometry:
- A Taylor series ends its knowledge at the first term that it drops, or where the argument's ends if
  that's sooner. For `cos`, the argument's first exponent is added to the argument's end, or that end
  is doubled if no term is known.
- Away from the centre, a call gives one of the bounds in README.md, or fails with the first of these
  that fits:
  1. `:not_real`, for `ln` of a negative number or an exact 0.
  2. `:undecided`, for `ln` of a number whose sign is undecided, and for `exp`, `tan` or `atan` of one
     whose ordinary part is.
  3. `:no_series`, for `exp` of a positive, infinitely large number, and `tan` of any infinitely large
     one.
  4. `:irrational`, for any other ordinary part, and for `atan` of an infinitely large number.

Limits:
- A limit that needs an irrational coefficient on the way is refused, even that of √(2x) at infinity.
- A bound, a floor or a ceiling that was computed from a limit's argument counts as computed from it,
  even if it's exact.
- An inner limit's answer is a fraction like any other. So the limit around it is answered even if
  the inner argument met an ordinary number that came from the outer one, such as x/x.
- A limit is refused as `:not_ordinary` if either side's value is, even if the other is undecided or
  differs. A failure of the function's own comes first, on either side, unless it's on the side below
  and the side above is undecided with ordinary constants. Then the limit is undecided.

Time:
- Each calculation in the first column of README.md's table of times takes under 10 seconds, as do
  others of its size. A power of a strict bound takes about as long as factoring out its rate, and a
  small power of terms that are far apart about as long as multiplying them.
