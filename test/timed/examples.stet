// Checks the answers and the times of large calculations that users have made.

import infinitesimal { Fraction, Limit, Number, Problem, limit }
import ./timing { confirm_soon, long_limit }

fn is_about(fraction: Fraction, expected: F64) -> Bool {
  fraction.to_float() is some(found) and (found / expected - 1.0).abs() < 1e-11
}

fn confirm_two_long_fractions() {
  (one, rate) = (Number(1), Number(100_001, 100_000))
  confirm_soon("60 years of hourly growth, times itself", () => {
    x = rate.powi(525_600)
    square = x.mul(x)
    square.compare(x.powi(2)) is :equal and is_about(square.ordinary_part(), 36_751.9821908)
  }, long_limit)

  x = rate.powi(262_800)
  confirm_soon("x + x", () => x.add(x).compare(Number(2).mul(x)) is :equal)
  confirm_soon("x/(x - 1)", () => {
    x.div(x.sub(one)).compare(one.div(one.sub(one.div(x)))) is :equal
  }, long_limit / 3)
}

// Whether the number has these coefficients up to ε^15, and its knowledge ends at ε^16.
fn has_16_terms(number: Number, coefficient: fn(Int) -> Fraction fails Problem) -> Bool
    fails Problem {
  for k in 0..16 {
    if number.coefficient(Fraction(k)) != coefficient(k) { return false }
  }

  number.terms().size == 16 and number.unknown_from() == Fraction(16)
}

// The coefficient of ε^k in (rate + ε)^n.
fn binomial_term(rate: Fraction, n: Int, k: Int) -> Fraction fails Problem {
  var ways = Fraction(1)
  for i in 0..k { ways = ways.mul(Fraction(n - i, i + 1)) }
  ways.mul(rate.pow(Fraction(n - k)))
}

fn confirm_strict_bounds() {
  (daily, hourly) = (Fraction(10_001, 10_000), Fraction(100_001, 100_000))
  confirm_soon("30 years of hourly growth at a strict bound", () => {
    growth = Number.just_above(hourly).powi(262_800)
    has_16_terms(growth, k => binomial_term(hourly, 262_800, k))
      and is_about(growth.ordinary_part(), 13.8458681567)
  })

  confirm_soon("a long strict bound to the power -1", () => {
    c = daily.pow(Fraction(7_300))
    has_16_terms(Number.just_above(c).powi(-1), k => c.neg().pow(Fraction(-k - 1)).neg())
  })

  confirm_soon("20 years of daily interest at a strict bound", () => {
    var balance = Number(1)
    for _ in 0..7_300 { balance = balance.mul(Number.just_above(daily)) }
    has_16_terms(balance, k => binomial_term(daily, 7_300, k))
      and is_about(balance.ordinary_part(), 2.07500487366)
  }, long_limit)
}

fn payment(rate: Number, days: Int) -> Number fails Problem {
  rate.div(Number(1).sub(Number(1).add(rate).powi(-days)))
}

fn confirm_loans() {
  rate = Fraction(1, 7_300)
  for (days, rounded) in [(10_950, 0.000176336287718), (3_650, 0.000348168253069)] {
    confirm_soon("the limit of a loan's payment over {days} days", () => {
      exact = payment(Number.from_fraction(rate), days).ordinary_part()
      limit(:near(rate), r => payment(r, days)) == Limit.finite(exact) and is_about(exact, rounded)
    }, long_limit)
  }
}

// The sum of ε^(i³), for i from 1 to `items`.
fn tie_breakers(items: Int) -> Number {
  var sum = Number(0).keeping(1_000_000)
  for i in 1..=items { sum = sum.add(Number.term(Fraction(1), Fraction(i * i * i))) }
  sum
}

fn confirm_tie_breakers() {
  confirm_soon("the square of 600 tie-breakers", () => {
    sum = tie_breakers(600)
    square = sum.powi(2)
    square.is_exact()
      and square.terms().size == 179_558
      and square.compare(sum.mul(sum)) is :equal
      and "{square.keeping(4)}".starts_with("ε^2 + 2ε^9 + ε^16 + 2ε^28 + ")
      and square.coefficient(Fraction(1_729)) == Fraction(4)
  })

  confirm_soon("the cube of 60 tie-breakers", () => {
    cube = tie_breakers(60).powi(3)
    cube.is_exact() and cube.terms().size == 33_895
  })
}

fn main() {
  confirm_two_long_fractions()
  confirm_strict_bounds()
  confirm_loans()
  confirm_tie_breakers()
}
