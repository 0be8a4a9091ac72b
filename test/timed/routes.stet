// Checks that it doesn't matter much which way a large calculation is written. Each job draws its
// numbers, and has to reach in good time the answer that a quick route gives.

import infinitesimal { Fraction, Limit, Number, Problem, limit }
import random { Rng }
import ./timing { confirm_soon, long_limit }

// The interest or loss for one period, at a yearly rate of up to 10%, in steps of a quarter.
fn draw_rate(edit rng: Rng, periods_a_year: Int) -> Fraction {
  Fraction(rng.between(1, 40) * if rng.chance(0.75) { 1 } else { -1 }, 400 * periods_a_year)
}

fn draw_growth(edit rng: Rng, periods_a_year: Int) -> Number {
  Number(1).add(Number.from_fraction(draw_rate(edit rng, periods_a_year)))
}

// `==` on the terms also shows that they're in lowest terms alike.
fn is_same(a: Number, b: Number) -> Bool {
  a.terms() == b.terms() and a.unknown_from() == b.unknown_from()
}

// Each operation meets two long fractions. Both parts of x are powers, and neither part of z is.
fn confirm_long_operands(edit rng: Rng) {
  (a, b) = (draw_growth(edit rng, 8_760), draw_growth(edit rng, 8_784))
  count = rng.between(150_000, 200_000)
  (one, x, y) = (Number(1), a.powi(count), b.powi(count))
  z = one.add(Number(2).div(x.sub(one)))
  job = "({a})^{count} and ({b})^{count}"
  confirm_soon("multiplying {job}", () => is_same(x.mul(y), a.mul(b).powi(count)), long_limit / 3)
  confirm_soon("dividing {job}", () => is_same(x.add(one).div(x.sub(one)), z), long_limit / 3)
  confirm_soon("adding {job}", () => {
    is_same(z.add(z.add(one)), z.mul(Number(2)).add(one))
  }, long_limit / 3)
}

// A route may take a few times as long as the quick one.
fn confirm_as_quick(
  job: Str,
  route: fn() -> Number fails Problem,
  quick: fn() -> Number fails Problem,
) {
  start = Clock.monotonic()
  expected = quick()
  confirm_soon(job, () => is_same(route(), expected), (Clock.monotonic() - start) * 4 + 1s)
}

fn confirm_strict_bounds(edit rng: Rng) {
  (one, growth) = (Number(1), draw_growth(edit rng, 365))
  offset = Number.term(Fraction(2 * rng.below(2) - 1), Fraction(1, rng.between(1, 3)))
  bound = growth.add(offset)
  (days, count) = (rng.between(5_000, 7_300), rng.between(200_000, 300_000))
  start = Number(rng.between(1, 1_000_000), 100).add(offset)
  confirm_soon("multiplying {start} by {bound}, {days} times", () => {
    var balance = start
    for _ in 0..days { balance = balance.mul(bound) }
    is_same(balance, start.mul(bound.powi(days)))
  }, long_limit)

  for n in [count, -count] {
    confirm_as_quick(
      "({bound})^{n}",
      () => bound.powi(n),
      () => { growth.powi(n).mul(one.add(offset.div(growth)).powi(n)) },
    )
  }

  long = growth.powi(days).add(start)
  confirm_as_quick("(({growth})^{days} + {start})^-1", () => long.powi(-1), () => one.div(long))
}

// Two ways to write a loan's payment.
fn payment(rate: Number, days: Int, is_discounted: Bool) -> Number fails Problem {
  one = Number(1)
  if is_discounted { return rate.div(one.sub(one.add(rate).powi(-days))) }

  growth = one.add(rate).powi(days)
  rate.mul(growth).div(growth.sub(one))
}

fn confirm_limits(edit rng: Rng) {
  for is_discounted in [true, false] {
    (rate, days) = (draw_rate(edit rng, 365), rng.between(7_300, 10_950))
    expected = Limit.finite(payment(Number.from_fraction(rate), days, true).ordinary_part())
    confirm_soon("the limit of the payment over {days} days, from above {rate}", () => {
      limit(:above(rate), r => payment(r, days, is_discounted)) == expected
    }, long_limit)
  }
}

// The exponents are far apart. A power may keep fewer terms than it has, or its base may leave some
// unknown.
fn confirm_small_powers(edit rng: Rng) {
  for (n, items) in [(1, 3_000), (2, 600), (3, 90), (4, 40), (6, 18)] {
    var base = Number(0).keeping(if rng.chance(0.5) { 1_000_000 } else { 50_000 })
    (span, unit) = (1 << rng.between(20, 40), rng.between(1, 3))
    if rng.chance(0.5) { base = base.add(Number.unknown(Fraction(3 * span, unit))) }
    for _ in 0..items {
      coefficient = Fraction(2 * rng.between(-2, 1) + 1, rng.between(1, 2))
      base = base.add(Number.term(coefficient, Fraction(rng.between(-span, span), unit)))
    }

    confirm_as_quick(
      "{items} terms to the power {n}",
      () => base.powi(n),
      () => {
        var product = base
        for _ in 1..n { product = base.mul(product) }
        product
      },
    )
  }
}

// To try other numbers, pass a seed.
fn main() {
  seed = (Env.args().first() else "1").to_u64() else panic("a seed is a whole number")
  var rng = random.new(seed)
  confirm_long_operands(edit rng)
  confirm_strict_bounds(edit rng)
  confirm_limits(edit rng)
  confirm_small_powers(edit rng)
}
