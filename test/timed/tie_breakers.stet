// Small powers of many terms whose exponents are far apart.

import infinitesimal { Fraction, Number }
import random { Rng }
import ./timing { confirm_as_quick, confirm_soon }

pub fn confirm(edit rng: Rng) {
  confirm_examples()
  confirm_drawn(edit rng)
}

fn confirm_examples() {
  confirm_soon("the square of 600 tie-breakers", () => {
    sum = tie_breakers(600)
    square = sum.powi(2)
    square.is_exact()
      and square.terms().size == 179_558
      and square.compare(sum.mul(sum)) is :equal
      and "{square.keeping(4)}".starts_with("ε^2 + 2ε^9 + ε^16 + 2ε^28 + ")
      and square.coefficient(Fraction(1_729)) == Fraction(4)
  })

  confirm_soon("the cube of 60 tie-breakers", () => {
    cube = tie_breakers(60).powi(3)
    cube.is_exact() and cube.terms().size == 33_895
  })
}

// The exponents are far apart. A power may keep fewer terms than it has, or its base may leave some
// unknown.
fn confirm_drawn(edit rng: Rng) {
  for (n, items) in [(1, 3_000), (2, 600), (3, 90), (4, 40), (6, 18)] {
    var base = Number(0).keeping(if rng.chance(0.5) { 1_000_000 } else { 50_000 })
    (span, unit) = (1 << rng.between(20, 40), rng.between(1, 3))
    if rng.chance(0.5) { base = base.add(Number.unknown(Fraction(3 * span, unit))) }
    for _ in 0..items {
      coefficient = Fraction(2 * rng.between(-2, 1) + 1, rng.between(1, 2))
      base = base.add(Number.term(coefficient, Fraction(rng.between(-span, span), unit)))
    }

    confirm_as_quick(
      "{items} terms to the power {n}",
      () => base.powi(n),
      () => {
        var product = base
        for _ in 1..n { product = base.mul(product) }
        product
      },
    )
  }
}

// The sum of ε^(i³), for i from 1 to `items`.
fn tie_breakers(items: Int) -> Number {
  var sum = Number(0).keeping(1_000_000)
  for i in 1..=items { sum = sum.add(Number.term(Fraction(1), Fraction(i * i * i))) }
  sum
}
