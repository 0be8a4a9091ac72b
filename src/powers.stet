// Powers and roots. This file picks the method: recurrence.stet has the usual one, and
// small_powers.stet the other.

part of number

// Returns the real power. An even root is the positive one, and anything to the power 0 is 1.
// It fails with :irrational if the leading coefficient's power isn't a fraction. That power grows
// with the exponent, so limit an exponent that comes from outside.
pub fn Number.pow(self, exponent: Fraction) -> Number fails Problem {
  claim if succeeds {
    result.is_power_of(self, exponent) and result.comes_from(self)
  }

  claim if exponent.p() == 0 { succeeds }
  claim if @known.first() is some(leading) and fails problem {
    leading.coefficient.pow(exponent) fails problem
  }

  if exponent.is_zero() { return @exact_result(Fraction(1)) }

  if @known.is_empty() { return @pow_without_terms(exponent) }

  recurrence = Recurrence(self, exponent)
  match recurrence.run() {
    :finished(power) => power
    :outgrown(n) => {
      proof starts_with_its_first_term(self)
      product = @multiplied_out(n, recurrence.horizon())
      proof cut_is_power(product, self, exponent, n)
      product
    }
  }
}

// Whether the number is base^exponent, with its knowledge ending in the right place. A power is
// known as far behind its first term as its base is.
internal spec fn Number.is_power_of(self, base: Number, exponent: Fraction) -> Bool {
  (a, p, q) = (exponent.value(), exponent.p(), exponent.q())
  if p == 0 { return @is_exactly(Series.one()) }
  :at(first) = base.series().start() else {
    return p > 0
      and (q % 2 == 1 or base.is_exact())
      and @series() == Series.zero()
      and @end() == if base.end() is :at(end) { :at(end.times(a)) } else { :endless }
  }

  @series().start() == :at(a.times(first))
    and @series().leading().is_power_of(base.series().leading(), p, q)
    and (q % 2 == 1 or Ratio.zero().below(@series().leading()))
    and @stops_at(
      @series().first_error_as_power(base.series(), p, q),
      base.end().shifted(a.times(first).minus(first)),
    )
}

pub fn Number.powi(self, exponent: Int) -> Number fails Problem {
  claim if succeeds {
    result.is_power_of(self, Fraction(exponent)) and result.comes_from(self)
  }

  claim if fails problem { @pow(Fraction(exponent)) fails problem }

  @pow(Fraction(exponent))
}

pub fn Number.sqrt(self) -> Number fails Problem {
  claim if succeeds {
    result.is_power_of(self, Fraction(1, 2)) and result.comes_from(self)
  }

  claim if fails problem { @pow(Fraction(1, 2)) fails problem }

  @pow(Fraction(1, 2))
}

// A power of zero, or of a number that may be zero or have either sign.
fn Number.pow_without_terms(self, exponent: Fraction) -> Number fails Problem {
  proved require @known.is_empty() and exponent.p() != 0
  claim if succeeds {
    result.is_power_of(self, exponent) and result.comes_from(self)
  }

  claim fails == (exponent.p() < 0 or (exponent.q() % 2 == 0 and not @is_exact()))

  proof starts_with_its_first_term(self)
  if exponent.sign() < 0 { fail @problem_as_divisor() }
  :at(end) = @horizon else return self
  if not exponent.denominator().magnitude.is_odd() { fail :undecided }
  @unknown_result(end.mul(exponent))
}
