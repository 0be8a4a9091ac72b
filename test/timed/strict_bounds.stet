// Long products and high powers of a number that's just beside a fraction.

import infinitesimal { Fraction, Number, Problem }
import random { Rng }
import ./timing {
  confirm_as_quick, confirm_soon, draw_growth, is_about, is_same, long_limit, quick_limit,
}

pub fn confirm(edit rng: Rng) {
  confirm_examples()
  confirm_drawn(edit rng)
}

fn confirm_examples() {
  (daily, hourly) = (Fraction(10_001, 10_000), Fraction(100_001, 100_000))
  confirm_soon("30 years of hourly growth at a strict bound", () => {
    growth = Number.just_above(hourly).powi(262_800)
    has_16_terms(growth, k => binomial_term(hourly, 262_800, k))
      and is_about(growth.ordinary_part(), 13.8458681567)
  }, quick_limit)

  confirm_soon("a long strict bound to the power -1", () => {
    c = daily.pow(Fraction(7_300))
    has_16_terms(Number.just_above(c).powi(-1), k => c.neg().pow(Fraction(-k - 1)).neg())
  }, quick_limit)

  confirm_soon("20 years of daily interest at a strict bound", () => {
    var balance = Number(1)
    for _ in 0..7_300 { balance = balance.mul(Number.just_above(daily)) }
    has_16_terms(balance, k => binomial_term(daily, 7_300, k))
      and is_about(balance.ordinary_part(), 2.07500487366)
  }, long_limit)
}

fn confirm_drawn(edit rng: Rng) {
  (one, growth) = (Number(1), draw_growth(edit rng, 365))
  offset = Number.term(Fraction(2 * rng.below(2) - 1), Fraction(1, rng.between(1, 3)))
  bound = growth.add(offset)
  (days, count) = (rng.between(5_000, 7_300), rng.between(200_000, 300_000))
  start = Number(rng.between(1, 1_000_000), 100).add(offset)
  confirm_soon("multiplying {start} by {bound}, {days} times", () => {
    var balance = start
    for _ in 0..days { balance = balance.mul(bound) }
    is_same(balance, start.mul(bound.powi(days)))
  }, long_limit)

  for n in [count, -count] {
    confirm_as_quick(
      "({bound})^{n}",
      () => bound.powi(n),
      () => { growth.powi(n).mul(one.add(offset.div(growth)).powi(n)) },
    )
  }

  long = growth.powi(days).add(start)
  confirm_as_quick("(({growth})^{days} + {start})^-1", () => long.powi(-1), () => one.div(long))
}

// Whether the number has these coefficients up to ε^15, and its knowledge ends at ε^16.
fn has_16_terms(number: Number, coefficient: fn(Int) -> Fraction fails Problem) -> Bool
    fails Problem {
  for k in 0..16 {
    if number.coefficient(Fraction(k)) != coefficient(k) { return false }
  }

  number.terms().size == 16 and number.unknown_from() == Fraction(16)
}

// The coefficient of ε^k in (rate + ε)^n.
fn binomial_term(rate: Fraction, n: Int, k: Int) -> Fraction fails Problem {
  var ways = Fraction(1)
  for i in 0..k { ways = ways.mul(Fraction(n - i, i + 1)) }
  ways.mul(rate.pow(Fraction(n - k)))
}
