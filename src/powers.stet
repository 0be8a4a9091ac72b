// Powers and roots.

part of number

// Returns the real power. An even root is the positive one, and anything to the power 0 is 1.
// It fails with :irrational if the leading coefficient's power isn't a fraction. That power grows
// with the exponent, so limit an exponent that comes from outside.
pub fn Number.pow(self, exponent: Fraction) -> Number fails Problem {
  claim if succeeds {
    result.is_power_of(self, exponent) and result.comes_from(self)
  }

  claim if exponent.p() == 0 { succeeds }
  claim if @known.first() is some(leading) and fails problem {
    leading.coefficient.pow(exponent) fails problem
  }

  if exponent.is_zero() { return @exact_result(Fraction(1)) }

  leading = @known.first() else return @pow_without_terms(exponent)

  // The number is leading × (1 + u), where u is infinitesimal.
  inverse = leading.inverse()
  u = times_each(@known[1..], inverse)
  start = Term {
    coefficient: leading.coefficient.pow(exponent),
    exponent: leading.exponent.mul(exponent),
  }

  horizon = @horizon.shifted(start.exponent.sub(leading.exponent))
  var power = @blank_result(horizon)

  // This is Miller's recurrence. Let D multiply each term by its own exponent. Then y = (1 + u)^a
  // satisfies Dy = y × a × Du - Dy × u, where each term on the left depends only on earlier ones of
  // y. So the queue holds Dy, and a root that's exact leaves it empty.
  a_du = u.map(term => term.scaled(term.exponent.mul(exponent)))
  spec plan = Recurrence { base: self, exponent, inverse, start, u: sum_of(u) }
  proof {
    weight_each(u, exponent.value(), a_du)
    prove plan.is_set_up()
  }

  var dy = ProductQueue()
  dy.add(start, a_du)
  spec blank = power
  power.append(start)
  proof plan.begin(blank, power)
  while dy.pop(power.horizon) is some(weighted) {
    invariant power.comes_from(self) and plan.has_reached(power, dy.total())

    spec (before, rest) = (power, dy.total())
    proof plan.moves_on(before, weighted, rest)
    weight = weighted.exponent.sub(start.exponent)
    if exponent.to_int() is some(n)
        and n >= 1
        and should_multiply_out(u, n, power.known.size, weight) {
      proof starts_with_its_first_term(self)
      product = @multiplied_out(n, horizon)
      proof cut_is_power(product, self, exponent, n)
      return product
    }

    factor = Fraction(1).div(weight)
    term = weighted.scaled(factor)
    spec found = term
    proof ratio.times_associates(weighted.coefficient.value(), factor.value(), weight.value())
    dy.add(term, a_du)
    dy.add(weighted.neg(), u)
    power.append(term)
    proof plan.step(before, power, weighted, found, rest)
  }

  proof plan.finish(power, dy.total())
  power
}

// Whether the number is base^exponent, with its knowledge ending in the right place. A power is
// known as far behind its first term as its base is.
internal spec fn Number.is_power_of(self, base: Number, exponent: Fraction) -> Bool {
  (a, p, q) = (exponent.value(), exponent.p(), exponent.q())
  if p == 0 { return @is_exactly(Series.one()) }
  :at(first) = base.series().start() else {
    return p > 0
      and (q % 2 == 1 or base.is_exact())
      and @series() == Series.zero()
      and @end() == if base.end() is :at(end) { :at(end.times(a)) } else { :endless }
  }

  @series().start() == :at(a.times(first))
    and @series().leading().is_power_of(base.series().leading(), p, q)
    and (q % 2 == 1 or Ratio.zero().below(@series().leading()))
    and @stops_at(
      @series().first_error_as_power(base.series(), p, q),
      base.end().shifted(a.times(first).minus(first)),
    )
}

pub fn Number.powi(self, exponent: Int) -> Number fails Problem {
  claim if succeeds {
    result.is_power_of(self, Fraction(exponent)) and result.comes_from(self)
  }

  claim if fails problem { @pow(Fraction(exponent)) fails problem }

  @pow(Fraction(exponent))
}

pub fn Number.sqrt(self) -> Number fails Problem {
  claim if succeeds {
    result.is_power_of(self, Fraction(1, 2)) and result.comes_from(self)
  }

  claim if fails problem { @pow(Fraction(1, 2)) fails problem }

  @pow(Fraction(1, 2))
}

// A power of zero, or of a number that may be zero or have either sign.
fn Number.pow_without_terms(self, exponent: Fraction) -> Number fails Problem {
  proved require @known.is_empty() and exponent.p() != 0
  claim if succeeds {
    result.is_power_of(self, exponent) and result.comes_from(self)
  }

  claim fails == (exponent.p() < 0 or (exponent.q() % 2 == 0 and not @is_exact()))

  proof starts_with_its_first_term(self)
  if exponent.sign() < 0 { fail @problem_as_divisor() }
  :at(end) = @horizon else return self
  if not exponent.denominator().magnitude.is_odd() { fail :undecided }
  @unknown_result(end.mul(exponent))
}
