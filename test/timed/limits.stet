// Limits whose series have long coefficients.

import infinitesimal { Fraction, Limit, Number, Problem, limit }
import random { Rng }
import ./timing { confirm_soon, draw_rate, is_about, long_limit }

pub fn confirm(edit rng: Rng) {
  confirm_examples()
  confirm_drawn(edit rng)
}

fn confirm_examples() {
  rate = Fraction(1, 7_300)
  for (days, rounded) in [(10_950, 0.000176336287718), (3_650, 0.000348168253069)] {
    confirm_soon("the limit of a loan's payment over {days} days", () => {
      exact = payment(Number.from_fraction(rate), days).ordinary_part()
      limit(:near(rate), r => payment(r, days)) == Limit.finite(exact) and is_about(exact, rounded)
    }, long_limit)
  }
}

fn confirm_drawn(edit rng: Rng) {
  for is_discounted in [true, false] {
    (rate, days) = (draw_rate(edit rng, 365), rng.between(7_300, 10_950))
    expected = Limit.finite(payment(Number.from_fraction(rate), days).ordinary_part())
    confirm_soon("the limit of the payment over {days} days, from above {rate}", () => {
      limit(:above(rate), r => payment(r, days, is_discounted)) == expected
    }, long_limit)
  }
}

// Two ways to write a loan's payment.
fn payment(rate: Number, days: Int, is_discounted: Bool = true) -> Number fails Problem {
  one = Number(1)
  if is_discounted { return rate.div(one.sub(one.add(rate).powi(-days))) }

  growth = one.add(rate).powi(days)
  rate.mul(growth).div(growth.sub(one))
}
