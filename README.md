# infinitesimal
A Stet package of ordered numbers with infinitely small and infinitely large parts. Use it to break
ties, state strict bounds and take limits, without choosing a tiny or a huge constant.

A `Number` is a sum of powers of the infinitesimal ε, such as `2ε^-1 + 3 - (1/2)ε^(1/2) + O(ε^4)`.
Its coefficients and exponents are exact fractions of any size. `O(ε^4)` marks where knowledge ends:
nothing is known of the terms from ε^4 on. A number with no `O` is exact.

## Using it
Add this folder to your project with `stet add DIR local/infinitesimal`.

```stet
import local/infinitesimal { Fraction, Number, limit }

fn main() {
  one = Number(1)
  epsilon = Number.epsilon()
  Console.print("{epsilon.compare(Number(1, 1_000_000_000))}")  // less

  series = one.keeping(3).div(one.sub(epsilon))
  Console.print("{series}")  // 1 + ε + ε^2 + O(ε^3)
  Console.print("{series.ordinary_part()}")  // 1
  Console.print("{series.mul(one.sub(epsilon)).compare(one)}")  // undecided

  // At x = 1, (x³ - 1) / (x - 1) would be zero over zero.
  Console.print("{limit(:near(Fraction(1)), x => x.powi(3).sub(one).div(x.sub(one)))}")  // 3

  // So would sin x / x at x = 0.
  Console.print("{limit(:near(Fraction(0)), x => x.sin().div(x))}")  // 1
}
```

There's more in demo/main.stet. To build and run it:
`stet build demo/main.stet -o tmp/demo && tmp/demo`. bench/main.stet times large inputs.

| To | Call |
|-|-|
| Make a number | `Number(3)`, `Number(1, 3)`, `Number.from_fraction(f)`, `Number.epsilon()`, `Number.omega()` for 1/ε, `Number.term(coefficient, exponent)`, `Number.unknown(exponent)` for O(ε^exponent) |
| State a strict bound | `Number.just_above(f)`, `Number.just_below(f)` |
| Calculate | `add`, `sub`, `neg`, `mul`, `div`, `powi(n)`, `pow(f)`, `sqrt`, `abs`, `min`, `max`, `floor`, `ceil`, `exp`, `ln`, `sin`, `cos`, `tan`, `atan` |
| Choose how many terms are kept | `keeping(count)`, and `max_terms()` to read it |
| Compare | `compare` and `sign` return `:less`, `:equal`, `:greater` or `:undecided`. `is_less` returns a Bool, and fails if that's undecided |
| Read a number | `ordinary_part()`, `coefficient(exponent)`, `terms()`, `unknown_from()`, `is_exact()`, `"{number}"` |
| Take a limit | `limit(approach, function, max_terms: 16)`. The approach is `:near(f)`, `:above(f)`, `:below(f)`, `:infinity` or `:negative_infinity`, and the result is `:finite(f)`, `:infinity` or `:negative_infinity` |
| Work with a `Fraction`, which is each `f` above | `Fraction(1, 3)`, `Fraction.from_integer(big_integer)`, `add`, `sub`, `neg`, `mul`, `div`, `pow`, `abs`, `==`, `compare`, `sign`, `is_zero`, `is_whole`, `numerator`, `denominator`, `to_float` |

- **Arithmetic keeps 16 leading terms,** unless an operand came from `keeping`. Then it keeps that
  count, or the larger of two. Choose before you calculate, since a dropped term doesn't come back.
  `min` and `max` return one operand with its own count.
- **`==` on Numbers doesn't compile,** because it couldn't say undecided. Use `compare`.
- **A limit's constants have to be ordinary numbers,** as the next section explains.
- **Exact coefficients can be huge,** as in `Number(2).powi(n)`, so limit an exponent that comes from
  outside. Time and memory run out long before `:too_large`.
- **`Number(1, 0)` and `Fraction(1, 0)` panic.** If a denominator could be zero, use `div`.

A call that has neither an exact answer nor a bound fails with a `Problem`:

| Problem | Example |
|-|-|
| `:undecided` | Dividing by O(ε), or the ordinary part of O(1). Keeping more terms may help |
| `:division_by_zero` | Dividing by an exact 0 |
| `:infinite` | The ordinary part of 1/ε |
| `:not_real` | The square root of -ε, or ln 0 |
| `:irrational` | The square root of 2 + ε, or sin 1 |
| `:no_series` | exp(1/ε) or tan(1/ε), which can't be written in powers of ε |
| `:too_large` | 2 to a power above 2^56 |
| `:sides_differ` | The limit of 1/x near 0 |
| `:not_ordinary` | The limit of x + ε near 0 |

## Rounding to a whole number
`floor` gives the greatest whole number that isn't above its argument, and `ceil` the least that isn't
below it. Infinitely small parts count, so they give the count under a strict bound:

```stet
// If n < 5, the most that n can be is 4. If n > 5, the least is 6.
Console.print("{Number.just_below(Fraction(5)).floor()}")  // 4
Console.print("{Number.just_above(Fraction(5)).ceil()}")  // 6
```

Neither call fails. The result keeps its argument's count of terms, and is exact except in two cases:
- **The known terms don't settle it.** The floor of 5 + O(ε) could be 4 or 5, so it's the bound O(1).
  Keeping more terms may help. Test `is_exact()` before you use a result as a count.
- **The argument is infinitely large.** Its infinitely large terms stay, and nothing is known beyond
  them, so the floor of 1/ε is `ε^-1 + O(1)`. That gives x × floor(1/x) the limit 1 near 0, and leaves
  x - floor(x) undecided at infinity, where it has no limit.

## Exponentials, logarithms and trigonometry
Angles are in radians. Each of `exp`, `ln`, `sin`, `cos`, `tan` and `atan` has a *centre*, which is 1
for `ln` and 0 for the others. If the argument's ordinary part is the centre, the result is the Taylor
series, with as many terms as the argument keeps. It's exact only at the centre itself.

```stet
Console.print("{Number.epsilon().keeping(3).sin()}")  // ε - (1/6)ε^3 + (1/120)ε^5 + O(ε^7)
```

Any other ordinary part is refused, as is `atan` of an infinitely large number, since the result
would need a coefficient such as e or π/2. These have no series, but their size is enough for many
limits. Each gives a *bound*, which is a number with no known terms, so its sign is undecided. Here n
is the argument's count of terms.

| Call | Argument | Bound |
|-|-|-|
| `sin`, `cos` | Infinitely large, or with an ordinary part that's undecided | O(1) |
| `exp` | Negative and infinitely large | O(ε^n) |
| `ln` | Positive, and infinitely small or infinitely large | O(ε^(-1/n)) |

```stet
Console.print("{limit(:above(Fraction(0)), x => x.mul(x.ln()))}")  // 0
Console.print("{limit(:infinity, x => x.mul(x.neg().exp()))}")  // 0
```

- **A bound can leave a limit undecided, however many terms are kept.** That happens to ln x at 0,
  though it tends to -∞. Other limits only need a tighter bound: x²⁰ × exp(-x) at infinity takes a
  `max_terms` of 21.
- **Write x/eˣ at infinity as x × exp(-x),** since eˣ itself fails with `:no_series` there.

## A limit's constants
`limit` moves its argument by ε, so a constant that held an ε would move along with it.
- A *constant* is any number that wasn't computed from that limit's own argument. So the argument of
  an enclosing limit, at any depth, is a constant to the inner one.
- It's *ordinary* if it's exact and has no term but that in ε^0, as (3 + ε) - ε is.
- A limit fails with `:not_ordinary` if its function returns a constant that isn't ordinary, or if
  its value comes from *mixing*. That's any call under Calculate in which such a constant met the
  argument, or a number computed from it. It counts even if the terms then cancel, and what came from
  mixing in an enclosing limit is never ordinary.

So a second derivative is refused as a limit of limits. Take it with one, as the limit near h = 0 of
(f(x + h) - 2f(x) + f(x - h)) / h². That's the second derivative wherever f has one. For x² at 3:

```stet
x = Number(3)
second = limit(:near(Fraction(0)), h => {
  x.add(h).powi(2).sub(x.powi(2).mul(Number(2))).add(x.sub(h).powi(2)).div(h.powi(2))
})

Console.print("{second}")  // 2
```

**A function can still mislead `limit`,** with no warning, by reading a number's parts, as
`ordinary_part` does, or by choosing a branch from a comparison with a constant that isn't ordinary.
Catching a failure that such a constant caused is a branch of that kind. So is taking `:undecided`
for "no", whatever the constants are.

`limit` calls its function twice on each side, so each level of nesting doubles the work. Don't save
a number that came from the argument for a later call, as a cache would, since that may be refused.

## How long it takes
Exact coefficients grow long, and time grows a little faster than their length. These times are for a
built program, on one core.

| Calculation | Time |
|-|-|
| The square of a sum of 600 powers of ε that are far apart, with all 179,558 terms | 0.1 s |
| Just above 1.00001, to the power 262,800 | 0.1 s |
| 1.0001^7300 + ε, to the power -1 | 0.3 s |
| 1.00001^525600, whose parts have 2.6 million digits, times itself | 0.1 s |
| The same, times an unrelated fraction as long | 3.5 s, and 15 s at 8 million digits |
| Multiplying by just above 1.0001, 7,300 times | 3 s, and 12 s for twice as many |
| The limit of a loan's payment, r/(1 - (1 + r)^-10950), near 1/7300 | 3.5 s, and 8 s for twice as many days |

A rate with more digits makes every coefficient longer. At 537/3650000 a day, the last two take about
twice as long. Two kinds of calculation have a far quicker route:
- **A loop at a strict bound.** One `powi` takes a moment. That matters most if each pass also adds
  something, such as a deposit: five years of days then take 4 s, and ten take 30 s. For n deposits
  of d at the rate x, write d × (xⁿ - 1)/(x - 1).
- **A limit with long coefficients.** It works out all 16 terms, since its function may compare them.
  Dividing that loan's payment by 1 + r, inside the limit, makes it take 12 s. With `max_terms: 2` it
  takes 0.3 s. If the function only calculates, fewer terms can get it refused, but never answered
  wrongly.

## What's proved
These hold for every call that returns. A *true value* of a number is one that it could stand for:
its known terms, plus any finite sum of terms from its `O` on. So 1 + 7ε^2 is a true value of
`1 + O(ε^2)`. The proofs speak only of such finite sums. That a bound or a limit is right for the
real function, such as sin(1/x), is only tested.

**Arithmetic** (src/exactness.stet, src/sharpness.stet, and the claims on each operation)
- Every term reported is exact, and none is missing before the point where knowledge ends, for every
  true value of the operands. That covers `add`, `sub`, `neg`, `mul`, `div`, `pow`, `powi`, `sqrt`,
  `keeping`, `abs`, `min` and `max`. A quotient or a power may have no end, so it's judged by
  multiplying back: a quotient's terms times the divisor give the dividend, and the qth power of
  x^(p/q) gives x^p, as far as those terms could show. An even root is the positive one.
- A sum, difference, product, quotient or power ends its knowledge where its operands' unknown terms
  could first reach it. If it runs out of room before that, it has all the terms that it may keep,
  and its knowledge ends at the first that it drops.
- A sum, product or quotient with fewer terms than it may keep knows as much as any right answer
  could. So does a power of a number that has a known term. This takes two operands' unknown terms to
  be unrelated, even in x/x.
- Those results, and a negation, have the count of terms that an operand chose, or the larger of two.
- A division is refused exactly when the divisor has no known term.
- A number that has a known term can be raised to any whole exponent up to ±2^56. Any other power of
  it is refused only if that of its first coefficient is. That a fraction's root is found whenever it
  has one is only tested.
- A number's terms are in order, not zero, before the point where knowledge ends, and no more than
  its count.

**Exponentials, logarithms and trigonometry** (the claims in src/elementary.stet)
- An argument whose ordinary part is the centre is never refused. Every term of the result is the true
  one, and none is missing before knowledge ends, for every true value of the argument. These series
  have no end, so each is judged against any series that has the right value at the centre and obeys
  the function's differential equation. The tangent is judged as the sine over the cosine.
- The result's knowledge ends where the argument's does. For `cos` it goes further, by the exponent at
  which the argument starts. It ends sooner only if the result has all the terms that it may keep.
- Every other argument gets the bound in the table above, or the refusal that NOTES.md lists. Every
  result has its argument's count of terms.

**Rounding** (src/rounding.stet and src/rounding_lemmas.stet)
- A floor or a ceiling is an exact whole number, unless its argument is infinitely large, has an
  undecided ordinary part, or is just a whole number plus an `O`, as 5 + O(ε) is.
- An exact floor isn't above any true value of the argument, and an exact ceiling isn't below one.
  Neither is as much as 1 away.
- Any other result has just the argument's known, infinitely large terms, and its knowledge ends at
  ε^0, or where the argument's does if that's sooner. Those terms are right, since moving a value by
  less than 1 can't change them.
- No comparison finds a floor above its argument, or a ceiling below it.
- The ceiling of x has the terms of -floor(-x), and its knowledge ends in the same place. Both calls
  keep their argument's count of terms.

**Order and ordinary parts** (proved.stet and src/answers.stet)
- ε is above zero and below every positive fraction, and 1/ε is above every fraction.
- An answer of less, equal or greater is right for all true values, where the largest term in which
  two values differ decides. So is a coefficient, an ordinary part, or a refusal as `:infinite`.
- A comparison says equal exactly when both numbers are exact and have the same terms. It says
  undecided exactly when all the known terms cancel and either number isn't exact.
- The order is transitive and antisymmetric, and on fractions it's the usual one.

**Strict bounds and limits** (src/sums.stet, src/limits.stet and src/origin.stet)
- `just_above(f)` is exactly f + ε, and `just_below(f)` is f - ε.
- Three steps of `limit` are proved. That it puts them together rightly for your function is only
  tested.
  1. The arguments that it picks are f + ε from above, f - ε from below, and ±1/ε at the infinities.
  2. The limit that it reads from the function's result is right for every true value of that result.
     The reading is undecided only if the result has no known term, and may be more than infinitesimal.
  3. Every call under Calculate, and `keeping`, records whether its result came from the argument. It
     records mixing exactly when such a number meets a constant that isn't ordinary, or an operand
     came from mixing.

**Fractions** are added, subtracted, multiplied, divided and compared exactly, and a power that's
given is exact.

The definitions that results are judged against are in src/math/. They share no code with the
package, and aren't compiled.

## What's checked on every call
A call would panic, and not answer wrongly, if a result's terms arrived out of order, if the queue of
products were read when it's empty, or if reducing a fraction left a remainder. The proofs rest on
those checks. A root of a fraction is found by an unproved search, and raised back before it's
accepted.

## What's only tested
- That a call ends, and doesn't panic. Tests run the arithmetic on generated numbers, beside a slow
  model (tests/model.tests), and test/large.stet tries long series and huge coefficients.
  test/timed/ limits the time that long fractions, their floors, roots of high degree and 200
  terms of each Taylor series take. It does so too for the calculations in the table of times, and
  for drawn ones like them.
- That the series of `exp`, `ln`, `sin`, `cos`, `tan` and `atan` have the textbook coefficients, that a
  full one ends just at the first term that it drops, and that it's exact only at the centre.
  tests/taylor_model.tests adds up each Taylor series power by power.
- That a bound holds of the real function, and that a limit which rests on one is right.
  tests/elementary_limits.tests judges those limits by what calculus says.
- That the limit of a step function is that of the real function, and that one which never settles is
  given none (tests/rounding_limits.tests).
- That a root of a fraction is found whenever there is one, and the reason given when a power is
  refused.
- That fractions are in lowest terms. Their `==` relies on that, and so does telling an even root
  from an odd one, or one side's limit from the other's. The gcd of long numbers is tested against
  big's (src/gcd.tests), and long coefficients against the slow model (tests/long_coefficients.tests).
- `limit` as a whole: that it gives an answer when it should, passes `max_terms` on, makes both sides
  agree and gives no answer from mixing. The last three are proved only for the functions that this
  package's own programs give it.
- That a limit is right if its function only calculates and takes limits, and that it fails with
  `:not_ordinary` just when the rule says, which includes telling its own argument from an enclosing
  one. tests/limit_models.tests tries both on 20,000 random formulas, with limits up to four deep.
- That the count is 16 if nobody chose, and which count `abs`, `min` and `max` return.
- That `==` and `<=` on Numbers don't compile in a user's project (test/misuse.sh).
- Printing, and `to_float`.
