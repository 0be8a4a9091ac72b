// Powers and roots.

part of number

// Returns the real power. An even root is the positive one, and anything to the power 0 is 1.
// It fails with :irrational if the leading coefficient's power isn't a fraction. That power grows
// with the exponent, so limit an exponent that comes from outside.
pub fn Number.pow(self, exponent: Fraction) -> Number fails Problem {
  if exponent.is_zero() { return Number { ..Number(1), chosen_terms: @chosen_terms } }
  leading = @known.first() else return @pow_without_terms(exponent)

  // The number is leading × (1 + u), where u is infinitesimal.
  inverse = leading.inverse()
  u = @known[1..].map(term => term.mul(inverse))
  proof multiply_each(@known[1..], inverse, u)
  start = Term {
    coefficient: leading.coefficient.pow(exponent),
    exponent: leading.exponent.mul(exponent),
  }

  var power = Number.blank(@horizon.shifted(start.exponent.sub(leading.exponent)), @chosen_terms)

  // This is Miller's recurrence. Let D multiply each term by its own exponent. Then y = (1 + u)^a
  // satisfies Dy = y × a × Du - Dy × u, where each term on the left depends only on earlier ones of
  // y. So the queue holds Dy, and a root that's exact leaves it empty.
  a_du = u.map(term => term.scaled(term.exponent.mul(exponent)))
  var dy = ProductQueue()
  dy.add(start, a_du)
  power.append(start)
  while dy.pop(power.horizon) is some(weighted) {
    term = weighted.scaled(Fraction(1).div(weighted.exponent.sub(start.exponent)))
    dy.add(term, a_du)
    dy.add(weighted.neg(), u)
    power.append(term)
  }

  power
}

pub fn Number.powi(self, exponent: Int) -> Number fails Problem { @pow(Fraction(exponent)) }

pub fn Number.sqrt(self) -> Number fails Problem { @pow(Fraction(1, 2)) }

// A power of zero, or of a number that may be zero or have either sign.
fn Number.pow_without_terms(self, exponent: Fraction) -> Number fails Problem {
  if exponent.sign() < 0 { fail @problem_as_divisor() }
  :at(end) = @horizon else return self
  if not exponent.denominator().magnitude.is_odd() { fail :undecided }
  Number.blank(:at(end.mul(exponent)), @chosen_terms)
}
