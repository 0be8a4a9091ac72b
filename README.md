# infinitesimal
A Stet package of ordered numbers with infinitely small and infinitely large parts. Use it to break
ties, state strict bounds and take limits, without choosing a tiny or a huge constant.

A `Number` is a sum of powers of the infinitesimal ε, such as `2ε^-1 + 3 - (1/2)ε^(1/2) + O(ε^4)`.
Its coefficients and exponents are exact fractions of any size. `O(ε^4)` marks where knowledge ends:
nothing is known of the terms from ε^4 on. A number with no `O` is exact.

## Using it
Add this folder to your project with `stet add DIR local/infinitesimal`.

```stet
import local/infinitesimal { Fraction, Number, limit }

fn main() {
  one = Number(1)
  epsilon = Number.epsilon()
  Console.print("{epsilon.compare(Number(1, 1_000_000_000))}")  // less

  series = one.keeping(3).div(one.sub(epsilon))
  Console.print("{series}")  // 1 + ε + ε^2 + O(ε^3)
  Console.print("{series.ordinary_part()}")  // 1
  Console.print("{series.mul(one.sub(epsilon)).compare(one)}")  // undecided

  // At x = 1, (x³ - 1) / (x - 1) would be zero over zero.
  Console.print("{limit(:near(Fraction(1)), x => x.powi(3).sub(one).div(x.sub(one)))}")  // 3
}
```

There's more in demo/main.stet. To build and run it:
`stet build demo/main.stet -o tmp/demo && tmp/demo`. bench/main.stet times large inputs.

| To | Call |
|-|-|
| Make a number | `Number(3)`, `Number(1, 3)`, `Number.from_fraction(f)`, `Number.epsilon()`, `Number.omega()` for 1/ε, `Number.term(coefficient, exponent)`, `Number.unknown(exponent)` for O(ε^exponent) |
| State a strict bound | `Number.just_above(f)`, `Number.just_below(f)` |
| Calculate | `add`, `sub`, `neg`, `mul`, `div`, `powi(n)`, `pow(f)`, `sqrt`, `abs`, `min`, `max` |
| Choose how many terms are kept | `keeping(count)`, and `max_terms()` to read it |
| Compare | `compare` and `sign` return `:less`, `:equal`, `:greater` or `:undecided`. `is_less` returns a Bool, and fails if that's undecided |
| Read a number | `ordinary_part()`, `coefficient(exponent)`, `terms()`, `unknown_from()`, `is_exact()`, `"{number}"` |
| Take a limit | `limit(approach, function, max_terms: 16)`. The approach is `:near(f)`, `:above(f)`, `:below(f)`, `:infinity` or `:negative_infinity`, and the result is `:finite(f)`, `:infinity` or `:negative_infinity` |
| Work with a `Fraction`, which is each `f` above | `Fraction(1, 3)`, `Fraction.from_integer(big_integer)`, `add`, `sub`, `neg`, `mul`, `div`, `pow`, `abs`, `==`, `compare`, `sign`, `is_zero`, `is_whole`, `numerator`, `denominator`, `to_float` |

- **Arithmetic keeps 16 leading terms,** unless an operand came from `keeping`. Then it keeps that
  count, or the larger of two. Choose before you calculate, since a dropped term doesn't come back.
- **`==` on Numbers doesn't compile,** because it couldn't say undecided. Use `compare`.
- **Keep ε out of the constants of a function that you give to `limit`.** It moves the argument by
  that same ε.
- **Exact coefficients can be huge,** as in `Number(2).powi(n)`, so limit an exponent that comes from
  outside.

A call with no exact answer fails with a `Problem`:

| Problem | Example |
|-|-|
| `:undecided` | Dividing by O(ε), or the ordinary part of O(1). Keeping more terms may help |
| `:division_by_zero` | Dividing by an exact 0 |
| `:infinite` | The ordinary part of 1/ε |
| `:not_real` | The square root of -ε |
| `:irrational` | The square root of 2 + ε |
| `:too_large` | 2 to a power above 2^56 |
| `:sides_differ` | The limit of 1/x near 0 |

## What's proved
For every call that returns (proved.stet, and the claims in src/):
- ε is above zero and below every positive fraction, and 1/ε is above every fraction.
- A comparison says equal exactly when both numbers are exact and have the same terms. If all the
  known terms cancel and either number isn't exact, it says undecided. Of two exact numbers, it
  never does.
- An answer of less or greater, or an ordinary part, stays the same whatever terms are put in place
  of the unknown ones.
- The order is transitive and antisymmetric, and on fractions it's the usual one.
- A number's terms are in order, not zero, before the point where knowledge ends, and no more than
  its count. The step that adds a term to a result ends knowledge at any that it has no room for.
- Fractions are added, subtracted, multiplied, divided and compared exactly.

Two of those rest on checks that run on every call: that a result's terms arrive in order, and that
reducing a fraction leaves no remainder.

## What's only tested
- That the terms of a sum, product, quotient or power are the right ones, and that its knowledge
  ends in the right place. Generated numbers, with some of their terms hidden, are compared with a
  slow model that has them all (tests/model.tests). So are `min`, `max`, `abs` and the value of an
  ordinary part.
- Limits, strict bounds, printing, powers of fractions, and that fractions are in lowest terms.
