// Multiplying and dividing.

part of number

// Each operand's unknown terms are multiplied by the other operand, so a product is known up to the
// largest term that they could make.
pub fn Number.mul(self, other: Number) -> Number {
  spec exact = @series().times(other.series())
  spec limit = @end().plus(other.start()).nearer(other.end().plus(@start()))

  claim result.is_cut_from(exact, limit)
  claim result.comes_from_both(self, other)

  horizon = other.scale(@horizon).nearer(@scale(other.horizon))
  var product = @joint_blank_result(other, horizon)
  var pending = ProductQueue()
  for at, term in @known {
    invariant pending.total() == sum_of(@known[..at]).times(other.series())

    pending.add(term, other.known)
    proof {
      split_last(@known[..at], term)
      series.times_distributes(other.series(), sum_of(@known[..at]), term.value())
    }
  }

  while pending.pop(product.horizon) is some(term) {
    invariant product.is_building(exact, limit, pending.total())

    spec (before, given) = (product, term)
    product.append(term)
    proof append_next(before, product, exact, limit, given, pending.total())
  }

  product
}

// Returns the quotient, which is exact if both numbers are and the division comes out even within
// the terms that are kept. It fails with :undecided if the divisor may be zero.
pub fn Number.div(self, divisor: Number) -> Number fails Problem {
  spec shift = divisor.start().point().neg()
  spec limit = @end().shifted(shift).nearer(divisor.end().shifted(shift.plus(shift)).plus(@start()))

  claim fails == divisor.terms().is_empty()
  claim if fails problem {
    problem == if divisor.is_exact() { :division_by_zero } else { :undecided }
  }

  // The quotient's first wrong or missing term would be the remainder's first, over the divisor's.
  claim if succeeds {
    result.stops_at(
      @series().minus(result.series().times(divisor.series())).start().shifted(shift),
      limit,
    )
  }

  claim if succeeds { result.comes_from_both(self, divisor) }

  leading = divisor.known.first() else fail divisor.problem_as_divisor()
  inverse = leading.inverse()
  proof {
    starts_with_its_first_term(divisor)
    ratio.doubling(shift)
  }

  // If b is off by d, then 1/b is off by about d/b².
  inverse_horizon = divisor.horizon.shifted(inverse.exponent.mul(Fraction(2)))
  horizon = @horizon.shifted(inverse.exponent).nearer(@scale(inverse_horizon))
  var quotient = @joint_blank_result(divisor, horizon)

  // This is long division, with the remainder kept divided by the divisor's leading term.
  tail = times_each(divisor.known[1..], inverse.neg())
  dividend = Multiple(@known, copy inverse)
  var remainder = ProductQueue()
  remainder.add(dividend.factor, dividend.terms())
  while remainder.pop(quotient.horizon) is some(term) {
    invariant quotient.awaits(
      scaled_remainder(self, divisor, inverse, quotient.series()),
      limit,
      remainder.total(),
    )

    spec (before, given, rest) = (quotient, term, remainder.total())
    remainder.add(term, tail)
    quotient.append(term)
    proof division_step(self, divisor, inverse, limit, before, quotient, given, rest)
  }

  proof series.start_of_product(
    inverse.value(),
    @series().minus(quotient.series().times(divisor.series())),
  )
  prove inverse.value().start() == :at(shift)
  quotient
}

spec fn scaled_remainder(a: Number, b: Number, inverse: Term, quotient: Series) -> Series {
  inverse.value().times(a.series().minus(quotient.times(b.series())))
}

proof fn division_step(
  a: Number,
  b: Number,
  inverse: Term,
  limit: Bound,
  before: Number,
  after: Number,
  term: Term,
  rest: Series,
) {
  require not b.known.is_empty(), inverse.value().times(b.known[0].value()) == Series.one()
  require inverse.exponent.value() == b.known[0].exponent.value().neg()
  require before.awaits(
    scaled_remainder(a, b, inverse, before.series()),
    limit,
    term.value().plus(rest),
  )
  require term.coefficient.value() != Ratio.zero(), after.follows(before, term)
  require before.end().covers(term.exponent.value()), rest.start().covers(term.exponent.value())

  spec feedback = term.value().times(sum_of(b.known[1..]).times(inverse.value().neg()))
  claim after.awaits(scaled_remainder(a, b, inverse, after.series()), limit, rest.plus(feedback))

  (t, i, q) = (term.value(), inverse.value(), before.series())
  (first, tail) = (b.known[0].value(), sum_of(b.known[1..]))
  (lacked, lacking) =
    (scaled_remainder(a, b, inverse, q), scaled_remainder(a, b, inverse, after.series()))
  split_first(b.known)
  prove feedback == t.times(i).neg().times(tail) by {
    series.times_associates(t, i.neg(), tail)
    series.times_neg(t, i)
  }

  prove feedback.start().covers(term.exponent.value()) by {
    series.product_starts_after(t, :at(term.exponent.value()), i, :at(inverse.exponent.value()))
    series.product_starts_after(
      t.times(i).neg(),
      :at(term.exponent.value().plus(inverse.exponent.value())),
      tail,
      tail.start(),
    )
    in_common_units([term.exponent.value(), b.known[0].exponent.value(), tail.start().point()])
  }

  prove i.times(t.times(b.series())) == t.minus(feedback) by {
    series.times_associates(i, t, b.series())
    series.times_distributes(t.times(i), first, tail)
    series.times_associates(t, i, first)
    series.times_neg(tail, t.times(i))
  }

  prove scaled_remainder(a, b, inverse, q.plus(t)) == lacked.minus(t).plus(feedback) by {
    (qb, tb) = (q.times(b.series()), t.times(b.series()))
    series.times_distributes(b.series(), q, t)
    series.minus_sum(a.series(), qb, tb)
    series.times_difference(i, a.series().minus(qb), tb)
    series.minus_sum(lacked, t, feedback.neg())
  }

  append_with_feedback(before, after, term, limit, lacked, lacking, t, rest, feedback)
}

// Why a number with no known terms can't be divided by.
fn Number.problem_as_divisor(self) -> Problem {
  if @is_exact() { :division_by_zero } else { :undecided }
}

// Returns where knowledge ends once the terms beyond a horizon are multiplied by this number.
fn Number.scale(self, horizon: Horizon) -> Horizon {
  claim result.value() == horizon.value().plus(@start()) by { starts_with_its_first_term(self) }

  if @known.first() is some(leading) { return horizon.shifted(leading.exponent) }
  match @horizon {
    :at(end) => horizon.shifted(end)
    :endless => :endless  // Zero times anything is exactly zero.
  }
}
