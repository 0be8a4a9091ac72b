# Reviews

## 2027-01-08, of dc695e5
I found two bugs, both of them slow powers. No calculation gave a wrong answer or panicked.

### What I tried
All of it ran in a built program, in a separate project that adds the package.
- About 30,000 random expressions and 28,000 random limits that got an answer, judged by 9,000-digit
  numerics. They mixed arithmetic, roots, `min`, `max`, rounding and the six series, with fractional
  exponents, unknown terms and counts from 1 to 16. Refusals weren't judged.
- 40,000 floors and ceilings, many at or just beside ±2^63, ±2^64 and ±2^128, and 5,000 calls of
  `to_float`, many near a float's limits. Exact fractions judged those.
- The largest count of terms, exponents such as 10^12, 1/10^9 and 2^56 + 1, and the gaps that
  README.md and NOTES.md name.
- The same result by two routes, to compare answers and times.

### Bugs
1. **A high power of a strict bound takes minutes.** This is 30 years of hourly growth, at a rate
   just above 1.00001:
   ```stet
   Number.just_above(Fraction(100_001, 100_000)).powi(262_800)
   ```
   - It should take well under a second. The package gives the same 16 terms in 0.1 s if it's written
     as 1.00001^262800 × (1 + ε/1.00001)^262800. The power of the plain rate is as quick.
   - It took 126 s, and the answer was right. The exponent 87,600 took 14 s.
2. **Squaring a number whose exponents are far apart takes minutes.** Such numbers come from breaking
   ties, where each item has its own power of ε and every term is kept:
   ```stet
   var x = Number(0).keeping(1_000_000)
   for i in 1..=600 { x = x.add(Number.epsilon().powi(i * i * i)) }
   x.powi(2)
   ```
   - It should take about as long as `x.mul(x)`, which gives the same 179,558 terms in 0.11 s.
   - It took 172 s, and the answer was right. With 200 items it took 2 s, and with 400, 38 s.

### For the owner to decide
1. **A function that branches, or reads a number's parts, can get a wrong limit with no warning.**
   README.md warns of the first three. It doesn't warn of the last, where the function has only
   ordinary constants, but takes `:undecided` for "no". With `is_less`, that one would fail instead.

   | Limit | Right | Given |
   |-|-|-|
   | As x → 0 from above, of the limit as y → 0 from above of "1 if `y.is_less(x)`, else 0" | 1 | 0 |
   | Near 3, of (x - 3)/(x - 3), with the first x passed through `ordinary_part` | 1 | 0 |
   | From above 0, of 1/(x - ε), with a failure caught and replaced by 7 | Refused | 7 |
   | At infinity, of "1 if `x.neg().exp().sign() is :greater`, else 0" | 1 | 0 |
2. **A floor can lose its whole value without failing** (NOTES.md's second question).
   5/(1 - ε) × (1 - ε) is `5 + O(ε^16)`. Its floor is `O(1)`, which is undecided even against 100.
3. **`min` and `max` can drop a count that was chosen.** With ε keeping 40 terms, max(ε, 1)/(1 - ε)
   has 16. NOTES.md allows that, but README.md says that arithmetic keeps an operand's count.
4. **`tan` is slow well beyond the 200 terms that were asked for.** Of ε, 400 terms took 3 s, and
   1,600 took over 6 minutes.

## 2027-01-08, second review, of 94410fb
I found three more bugs, all of them minutes of work on long fractions. Nothing gave a wrong answer or
a wrong refusal, or panicked. The code hasn't changed, so the two bugs above are still open.

### What I tried
I looked where the first review didn't, from a separate project that adds the package.
- 120,000 random expressions and 120,000 random limits, judged by an exact model in Python. It judged
  the printed text, where knowledge ends, the count of terms, and the reason for each of about 112,000
  refusals. 68,000 of the limits were nested, up to four deep, some around a floor of an outer argument.
- 30,000 sums, products, quotients, comparisons and roots of long fractions, with shared factors, runs
  of 0 or 1 bits, and numbers beside a perfect power.
- Ways around the ban on `==` and `<`, through records, variants, tuples, `Box`, `Frozen` and sort keys.
  None compiles.
- A function's own failure whose case has a `Problem`'s name, 5,000 limits in tasks that share a number,
  a sort of 200,000 tied numbers, a sort that fails as undecided, and the demo.
- Loans and compound interest, each by two routes, to compare answers and times. Up to four programs
  ran at once, on four cores.

### Bugs
1. **The limit of a loan's payment takes 8 minutes.** This is 30 years of daily payments, as the rate
   nears 5% a year:
   ```stet
   one = Number(1)
   limit(:near(Fraction(1, 7_300)), r => r.div(one.sub(one.add(r).powi(-10_950))))
   ```
   - It should take under a second. With `max_terms: 1` it gives the same answer in 4 ms, but README.md
     only ever suggests raising `max_terms`.
   - It took 491 s, and the answer was right. Ten years took 60 s.
2. **Multiplying by a strict bound in a loop takes minutes.** This is the "20 years of daily interest"
   of test/speed.stet, at a rate just above its own:
   ```stet
   rate = Number.just_above(Fraction(10_001, 10_000))
   var balance = Number(1)
   for _ in 0..7_300 { balance = balance.mul(rate) }
   ```
   - It should take seconds. With the plain rate the loop takes 0.1 s, for one term where this has 16,
     and `rate.powi(7_300)` gives the same 16 terms in 0.1 s.
   - It took 317 s, and the answer was right. Ten years took 54 s, and I stopped 30 years after 9 minutes.
3. **One product of two long fractions takes minutes,** with no ε at all. This is 60 years of hourly
   growth, twice over:
   ```stet
   x = Number(100_001, 100_000).powi(525_600)
   x.mul(x)
   ```
   - It should take seconds at most, since `x.powi(2)` gives the same number in 0.3 s.
   - It took 158 s, and the answer was right. With the exponent 262,800 it took 37 s, and there
     `x.add(x)` and x/(x - 1) took 20 s each, though 1/(1 - 1/x) took under 0.1 s.

Here's another input for whoever fixes the first review's slow powers. For x = 1.0001^7300 + ε,
`x.powi(-1)` took 20 s, and `Number(1).div(x)` took 0.75 s.

I have nothing to add to the list for the owner.
