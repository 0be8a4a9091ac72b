# infinitesimal
Programmers reach for 0.000001 or a billion when they mean smaller or larger than any real amount,
and sooner or later the guess fails. This Stet package has a true infinitesimal, ε, which is above
zero and below every positive fraction. Use it to break ties, state strict bounds and take limits.

## Using it
Add this folder to your project with `stet add DIR local/infinitesimal`. This program then runs as
it is, and prints what its comments show.

```stet
import local/infinitesimal { Fraction, Number, limit }

fn main() {
  (one, epsilon) = (Number(1), Number.epsilon())

  // Two routes take 25 minutes. A turn costs ε, so turns only count if the times are tied.
  highway = Number(25).add(Number(3).mul(epsilon))
  old_town = Number(25).add(Number(14).mul(epsilon))
  Console.print("{highway.compare(old_town)}")  // less
  Console.print("{old_town.ordinary_part()}")  // 25

  // The strict bound n < 5 is n <= 5 - ε, so the most that a whole n can be is 4.
  Console.print("{Number.just_below(Fraction(5)).floor()}")  // 4

  // At x = 0, sin x / x would be zero over zero.
  Console.print("{limit(:near(Fraction(0)), x => x.sin().div(x))}")  // 1

  // An endless result keeps its leading terms, and records where knowledge ends.
  series = one.keeping(3).div(one.sub(epsilon))
  Console.print("{series}")  // 1 + ε + ε^2 + O(ε^3)
  Console.print("{series.mul(one.sub(epsilon)).compare(one)}")  // undecided
}
```

There's more in demo/main.stet, which `stet run demo/main.stet` runs.

## Numbers
A `Number` is a sum of powers of ε, such as `2ε^-1 + 3 - (1/2)ε^(1/2) + O(ε^4)`. Its coefficients
and exponents are exact fractions of any size, and its *ordinary part* is the fraction that it's
infinitely close to, if there is one.

`O(ε^4)` says that nothing is known of the terms from ε^4 on. A number with no `O` is *exact*. A
number that's only an `O`, such as O(1), is a *bare O*. Its size is limited, but its sign is
unknown.

Arithmetic keeps 16 leading terms. To choose another *count*, call `keeping` before you calculate.
A result inherits the count that an operand chose, or the larger if both did.

| To | Call |
|-|-|
| Make a number | `Number(3)`, `Number(1, 3)`, `Number.from_fraction(f)`, `Number.epsilon()`, `Number.omega()` for 1/ε, `Number.term(coefficient, exponent)`, `Number.unknown(exponent)` for a bare O |
| State a strict bound | `Number.just_above(f)`, `Number.just_below(f)` |
| Calculate | `add`, `sub`, `neg`, `mul`, `div`, `powi(n)`, `pow(f)`, `sqrt`, `abs`, `min`, `max`, `floor`, `ceil`, `exp`, `ln`, `sin`, `cos`, `tan`, `atan` |
| Choose or read the count | `keeping(count)`, `max_terms()` |
| Compare | `compare` and `sign` return `:less`, `:equal`, `:greater` or `:undecided`. `is_less` returns a Bool, and fails if that's undecided. `==` doesn't compile, since it couldn't say undecided |
| Read a number | `ordinary_part()`, `coefficient(exponent)`, `terms()`, `unknown_from()`, `is_exact()`, `"{number}"` |
| Take a limit | `limit(approach, function, max_terms: 16)`. The approach is `:near(f)`, `:above(f)`, `:below(f)`, `:infinity` or `:negative_infinity`, and the result is `:finite(f)`, `:infinity` or `:negative_infinity` |
| Work with a `Fraction`, which is each `f` above | `Fraction(1, 3)`, `Fraction.from_integer(big_integer)`, `add`, `sub`, `neg`, `mul`, `div`, `pow`, `abs`, `==`, `compare`, `sign`, `is_zero`, `is_whole`, `numerator`, `denominator`, `to_float` |

A call never guesses. If it has no answer, it fails with a `Problem`.

| Problem | Example |
|-|-|
| `:undecided` | Dividing by O(ε), or the ordinary part of O(1). Keeping more terms may help |
| `:division_by_zero` | Dividing by an exact 0 |
| `:infinite` | The ordinary part of 1/ε |
| `:not_real` | The square root of -ε, or ln 0 |
| `:irrational` | The square root of 2 + ε, or sin 1, whose coefficients aren't fractions |
| `:no_series` | exp(1/ε) or tan(1/ε), which can't be written in powers of ε |
| `:too_large` | 2 to a power beyond ±2^56 |
| `:sides_differ` | The limit of 1/x near 0 |
| `:not_ordinary` | The limit of x + ε near 0 |

`exp`, `sin`, `cos`, `tan` and `atan` give a Taylor series if their argument's ordinary part is 0,
and `ln` does if it's 1. Angles are in radians. Other arguments are refused, except for these, which
give a bare O. That's enough to find that x × ln x tends to 0 at 0. Here n is the argument's count.

| Call | Argument | Result |
|-|-|-|
| `sin`, `cos` | Infinitely large, or with an ordinary part that's undecided | O(1) |
| `exp` | Negative and infinitely large | O(ε^n) |
| `ln` | Positive, and infinitely small or infinitely large | O(ε^(-1/n)) |

## What may surprise you
- **`min` and `max` can lose a count that you chose,** since they return one operand with its own
  count. If ε keeps 40 terms, min(ε, 1)/(1 - ε) has 40, but max(ε, 1)/(1 - ε) has only 16.
- **Equal values can compare as undecided.** (2 + ε)/(3 + ε) is undecided against (4 + 2ε)/(6 + 2ε),
  since both are cut off. Multiply across instead, and they compare equal.
- **A floor or a ceiling isn't always exact,** so test `is_exact()` before you use one. The floor of
  5 + O(ε) could be 4 or 5, so it's O(1). The floor of 1/ε is `ε^-1 + O(1)`.
- **A power's size has no cap.** `Number(2).powi(n)` runs out of time or memory long before it's
  `:too_large`, so limit an exponent that comes from outside.
- **`Number(1, 0)` and `Fraction(1, 0)` panic.** If a denominator could be zero, use `div`.

Limits have surprises of their own:
- **A function that takes `:undecided` for "no" can get a wrong limit.** At infinity, "1 if
  `compare` finds 0 less than exp(-x), else 0" is given the limit 0, though it's always 1. With
  `is_less`, it fails as `:undecided` instead.
- **A function's constants have to be *ordinary*,** which means exactly a fraction. `limit` moves
  its argument by ε, and an ε in a constant would move with it. It fails with `:not_ordinary` if the
  function returns a constant that isn't ordinary, or a value in which one met the argument.
- **An outer limit's argument is a constant to an inner one,** so a second derivative is refused as
  a limit of limits. Take the one limit of (f(x + h) - 2f(x) + f(x - h))/h² near h = 0.
- **Only a function that just calculates is sure of a right limit.** One that reads a number's
  parts, as `ordinary_part` does, can get a wrong one with no warning. So can one that branches on a
  constant that isn't ordinary, or catches a failure that such a constant caused.
- **A bare O can leave a limit undecided.** At infinity, x²⁰ × exp(-x) needs a `max_terms` of 21,
  and no count settles ln x at 0. Write x/eˣ as x × exp(-x), since eˣ itself is refused at infinity.
- **The function is called twice on each side.** Don't save a number that came from its argument for
  a later call, since that may be refused.

NOTES.md has the finer rules, such as which refusal comes first.

## How long it takes
Exact coefficients grow long, and time grows with them. **`tan` takes about 3 s for 400 terms, and
40 s for 800.** All these times are for a built program on one core. bench/main.stet times more.

| Calculation | Time |
|-|-|
| The square of a sum of 600 powers of ε that are far apart, with all 179,558 terms | 0.1 s |
| Just above 1.00001, to the power 262,800 | 0.1 s |
| 1.0001^7300 + ε, to the power -1 | 0.3 s |
| 1.00001^525600, whose parts have 2.6 million digits, times itself | 0.1 s |
| The same, times an unrelated fraction as long | 3.5 s, and 15 s at 8 million digits |
| Multiplying by just above 1.0001, 7,300 times | 3 s, and 12 s for twice as many |
| The limit of a loan's payment, r/(1 - (1 + r)^-10950), near 1/7300 | 3.5 s, and 8 s for twice as many days |

A rate with more digits, such as 537/3650000, doubles the last two. Each has a far quicker route:
- **Use one `powi` in place of a loop.** A loop that also adds a deposit takes 30 s for ten years of
  days. For n deposits of d at the rate x, write d × (xⁿ - 1)/(x - 1).
- **Give a limit a lower `max_terms`.** The loan's payment over 1 + r takes 12 s, but 0.3 s with two
  terms. If the function only calculates, fewer terms can get it refused, but never a wrong answer.

## What's proved
These hold for every call that returns, whatever finite sum of terms each `O` stands for. Results
are judged against the definitions in src/math/, which share no code with the package.

- **Arithmetic is exact.** Every term that's shown is right, and none is missing before knowledge
  ends. That covers `add`, `sub`, `neg`, `mul`, `div`, `pow`, `powi`, `sqrt`, `abs`, `min`, `max`
  and `keeping`. A quotient or a power may have no end, so it's judged by multiplying back.
  Fractions are added, subtracted, multiplied, divided, raised and compared exactly.
- **Knowledge doesn't end early.** A sum, a product or a quotient has all the terms that it may
  keep, or knows as much as any right answer could. So does a power, if its base has a known term.
  This takes two operands' unknown terms to be unrelated, even in x/x.
- **Counts are inherited** by every call under Calculate, other than `min` and `max`.
- **Refusals are limited.** A division is refused just when the divisor has no known term. A power
  of a number with a known term is refused only if that of its first coefficient is, and never for a
  whole exponent up to ±2^56.
- **The order is right.** ε is above zero and below every positive fraction. An answer of less,
  equal or greater is true, and so is an ordinary part or a coefficient. A comparison says equal
  just of exact numbers with the same terms, and undecided just when all the known terms cancel and
  either number isn't exact. The order is transitive and antisymmetric, and is the usual one on
  fractions.
- **The Taylor series are right.** An argument whose ordinary part is 0, or 1 for `ln`, is never
  refused. The result agrees with any series that has the function's value there and obeys its
  differential equation, and `tan` agrees with the sine over the cosine. It has all the terms that
  it may keep, or is known at least as far as its argument. Any other argument gets the bare O in
  the table above, or the refusal that NOTES.md lists.
- **Rounding is right.** An exact floor is a whole number that isn't above its argument, an exact
  ceiling isn't below it, and neither is as much as 1 away. They're exact just when NOTES.md says,
  and otherwise show only the argument's infinitely large terms. The ceiling of x is -floor(-x).
- **Strict bounds are exact.** `just_above(f)` is f + ε, and `just_below(f)` is f - ε.
- **Three steps of `limit` are right.** It picks the arguments f + ε, f - ε or ±1/ε. It reads the
  right limit from the function's value, if it reads any. And each calculation records whether its
  result came from the argument, and whether that met a constant that isn't ordinary.

The proofs rest on a few rules that are checked on every call, such as that terms arrive in order
and that reducing a fraction leaves no remainder. If one were broken, the call would panic. A
fraction's root is found by an unproved search, and raised back before it's accepted.

## What's only tested
- That `limit` puts its steps together rightly, is that of the real function, and is refused just
  when it should be. The tests try 20,000 random formulas, with limits up to four deep.
- That a bare O holds of the real function, such as sin(1/x), and that a function which never
  settles is given no limit.
- That the Taylor series have the textbook coefficients, end just at the first term that they drop,
  and are exact only at 0, or at 1 for `ln`.
- That a fraction's root is found whenever it has one, and the reason given when a power is refused.
- That fractions are in lowest terms. Their `==` relies on that, and so does telling an even root
  from an odd one, or one side's limit from the other's.
- That a call ends and doesn't panic. test/timed/ also limits the time that the calculations in the
  table take, and others like them, and 200 terms of each Taylor series.
- That the count is 16 if nobody chose, and which count `min` and `max` return.
- That `==` and `<=` on Numbers don't compile, and that printing and `to_float` are right.
