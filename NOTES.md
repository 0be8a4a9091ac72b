# Notes

## Open questions about the spec
None.

## Rules that must always hold
1. The infinitesimal is above zero, and below every positive fraction.
2. Every term that I'm shown is exact, and none is missing before the point where knowledge ends,
   whatever the operands' unknown terms are. That goes for arithmetic, and for `exp`, `ln`, `sin`,
   `cos`, `tan` and `atan`.
3. If cancellation has consumed all the known terms, a comparison says undecided. It says equal only
   of numbers that are fully known and the same.
4. An order, an ordinary part or a limit that I'm given is right, whatever the unknown terms are,
   and a bare O is never tighter than the truth or taken for an exact number. If my function only
   calculates, with the package's own operations and limits, then whatever its constants are, a
   limit that I'm given is that of the real function. Where that has no limit, I'm given none.
5. Arithmetic keeps as many leading terms as I chose, and never drops one without recording it.
6. What has no exact answer, such as a division by zero, is refused and never guessed. A bare O
   isn't a guess, since it shows no terms.
7. A limit whose constants are all ordinary is never refused as `:not_ordinary`. A number that my
   function saved from one call for a later one isn't covered, and may be refused.
8. The floor of a number is never above it, and the ceiling is never below it. Neither is as much as
   1 away from it. Where a result isn't exact, that holds of the value that it stands for.
9. The ceiling of x is always the negative of the floor of -x.

## Other rules
Arithmetic:
- Anything to the power 0 is exactly 1, even 0 or a number with no known terms.
- An even root is the positive one, and an odd root of a negative number is negative.
- An exact 0 times any number is an exact 0.
- Unknown terms never cancel, so a number that isn't exact is undecided against itself.
- `min` and `max` never fail. If the order is undecided, they return the operand that knows less.
- `floor` and `ceil` never fail. The result is an exact whole number unless the argument is
  infinitely large, has an undecided ordinary part, or is just a whole number plus an `O`. Then it
  has only the argument's infinitely large terms, and its knowledge ends at ε^0, or where the
  argument's does if that's sooner.

Exponentials, logarithms and trigonometry:
- A Taylor series ends its knowledge at the first term that it drops, or where the argument's ends
  if that's sooner. For `cos`, the argument's first exponent is added to the argument's end, or that
  end is doubled if no term is known.
- A call that README.md gives neither a series nor a bare O fails with the first of these that fits:
  1. `:not_real`, for `ln` of a negative number or an exact 0.
  2. `:undecided`, for `ln` of a number whose sign is undecided, and for `exp`, `tan` or `atan` of
     one whose ordinary part is.
  3. `:no_series`, for `exp` of a positive, infinitely large number, and `tan` of any infinitely
     large one.
  4. `:irrational`, for any other ordinary part, and for `atan` of an infinitely large number.

Limits:
- A limit that needs an irrational coefficient on the way is refused, even that of √(2x) at
  infinity.
- A constant is any number that wasn't computed from the limit's own argument. It's ordinary however
  it was made, as (3 + ε) - ε is.
- A bare O, a floor or a ceiling that was computed from a limit's argument counts as computed from
  it, even if it's exact.
- A constant that isn't ordinary is mixed with the argument by any calculation in which it meets the
  argument, or a number computed from it, even if their terms then cancel. What came from mixing in
  an enclosing limit, at any depth, is never ordinary.
- An inner limit's answer is a fraction like any other. So the limit around it is answered even if
  the inner argument met an ordinary number that came from the outer one, such as x/x.
- A limit is refused as `:not_ordinary` if either side's value is, even if the other is undecided or
  differs. A failure of the function's own comes first, on either side, unless it's on the side
  below and the side above is undecided with ordinary constants. Then the limit is undecided.

Time:
- Each calculation in the first column of README.md's table of times takes under 10 seconds, as do
  others of its size. A power of a strict bound takes about as long as factoring out its rate, and a
  small power of terms that are far apart about as long as multiplying them.
