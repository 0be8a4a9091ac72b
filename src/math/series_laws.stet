// Series obey the laws of a ring, and a product starts where its factors' starts add up to.

part of series

// If two series differ, they do so where their difference starts.
pub proof fn equal_where_they_would_differ(left: Series, right: Series) {
  spec e = left.minus(right).start().point()
  claim if left.at(e) == right.at(e) { left == right }

  if left.at(e) == right.at(e) {
    prove every k: Ratio { left.at(k) == right.at(k) } by {
      prove left.minus(right).at(k) == Ratio.zero()
      in_common_units([left.at(k), right.at(k)])
    }

    equal_by_terms(left, right)
  }
}

// Reads one coefficient of a series as a count of units, so that sums become sums of Ints.
pub spec type Gauge { exponent: Ratio, unit: ratio.Unit }

pub spec fn Gauge.measures(self, a: Series) -> Bool {
  opaque
  @unit.measures(a.at(@exponent))
}

pub spec fn Gauge.count(self, a: Series) -> Int {
  opaque
  @unit.count(a.at(@exponent))
}

pub proof fn gauges_add(gauge: Gauge, a: Series, b: Series) {
  about gauge.measures(a), a.plus(b)
  claim if gauge.measures(a) and gauge.measures(b) {
    gauge.measures(a.plus(b)) and gauge.count(a.plus(b)) == gauge.count(a) + gauge.count(b)
  }
}

pub proof fn gauges_negate(gauge: Gauge, a: Series) {
  about gauge.measures(a), a.neg()
  claim if gauge.measures(a) {
    gauge.measures(a.neg()) and gauge.count(a.neg()) == -gauge.count(a)
  }
}

pub spec fn gauge_for(left: Series, right: Series, parts: [Series]) -> Gauge {
  opaque
  exponent = left.minus(right).start().point()
  Gauge { exponent, unit: ratio.common_unit(parts.map(part => part.at(exponent))) }
}

// Lets the prover see that two sums of these parts are equal, however they're grouped.
pub proof fn regroup(left: Series, right: Series, parts: [Series]) {
  spec gauge = gauge_for(left, right, parts)
  claim every part in parts { gauge.measures(part) }
  claim gauge.measures(Series.zero()) and gauge.count(Series.zero()) == 0
  claim if gauge.measures(left)
      and gauge.measures(right)
      and gauge.count(left) == gauge.count(right) {
    left == right
  }

  coefficients = parts.map(part => part.at(gauge.exponent))
  in_common_units(coefficients)
  prove every i in 0..parts.size { gauge.unit.measures(coefficients[i]) }
  equal_where_they_would_differ(left, right)
  ratio.counts_compare(gauge.unit, left.at(gauge.exponent), right.at(gauge.exponent))
}

pub proof fn plus_commutes(a: Series, b: Series) {
  about a.plus(b)
  claim a.plus(b) == b.plus(a)
  claim if b == Series.zero() { a.plus(b) == a }

  regroup(a.plus(b), b.plus(a), [a, b])
}

pub proof fn plus_associates(a: Series, b: Series, c: Series) {
  claim a.plus(b).plus(c) == a.plus(b.plus(c))

  regroup(a.plus(b).plus(c), a.plus(b.plus(c)), [a, b, c])
}

pub proof fn minus_sum(a: Series, b: Series, c: Series) {
  claim a.minus(b.plus(c)) == a.minus(b).minus(c)

  regroup(a.minus(b.plus(c)), a.minus(b).minus(c), [a, b, c])
}

pub proof fn start_of_sum(a: Series, b: Series) {
  about a.plus(b).start()
  claim a.start().nearer(b.start()).at_most(a.plus(b).start())
  claim if a.start() != b.start() { a.plus(b).start() == a.start().nearer(b.start()) }
}

pub proof fn start_of_negation(a: Series) {
  about a.neg()
  claim a.neg().start() == a.start() and a.neg().neg() == a

  regroup(a.neg().neg(), a, [a])
}

pub proof fn zero_difference(a: Series, b: Series) {
  about a.plus(b.neg()).start()
  claim (a.minus(b) == Series.zero()) == (a == b)

  equal_where_they_would_differ(a, b)
  regroup(a, b, [a, b])
}

// Two series agree until their difference starts.
pub proof fn agreement(a: Series, b: Series, bound: Bound) {
  about a.agrees_with(b, bound)
  claim a.agrees_with(b, bound) == bound.at_most(a.minus(b).start())

  first = a.minus(b).start().point()
  prove a.minus(b).leading() == a.at(first).minus(b.at(first))
  if bound.at_most(a.minus(b).start()) {
    prove every e: Ratio {
      if bound.covers(e) { a.at(e) == b.at(e) }
    } by {
      prove a.minus(b).at(e) == Ratio.zero()
      in_common_units([a.at(e), b.at(e)])
    }
  }
}

proof fn scaled_at(a: Series, c: Ratio, k: Ratio, e: Ratio) {
  about a.scaled(c, k).at(e)
  claim a.scaled(c, k).at(e) == c.times(a.at(e.minus(k)))

  if a.lead is some(lead) {
    scaled_at(lead.rest, c, k, e)
    in_common_units([e, k, lead.exponent])
    prove (e == k.plus(lead.exponent)) == (e.minus(k) == lead.exponent)
  }
}

proof fn splits_at_its_lead(a: Series) {
  claim if a.lead is some(lead) {
    a == Series.term(lead.coefficient, lead.exponent).plus(lead.rest)
  }
}

proof fn scaling_distributes(a: Series, b: Series, c: Ratio, k: Ratio) {
  spec (left, right) = (a.plus(b).scaled(c, k), a.scaled(c, k).plus(b.scaled(c, k)))
  claim left == right

  prove every e: Ratio { left.at(e) == right.at(e) } by {
    ratio.times_distributes(c, a.at(e.minus(k)), b.at(e.minus(k)))
  }

  equal_by_terms(left, right)
}

pub proof fn times_distributes(a: Series, b: Series, c: Series) {
  claim a.times(b.plus(c)) == a.times(b).plus(a.times(c))

  if a.lead is some(Lead { coefficient, exponent, rest }) {
    times_distributes(rest, b, c)
    scaling_distributes(b, c, coefficient, exponent)
    prove a.times(b) == b.scaled(coefficient, exponent).plus(rest.times(b))

    // The other product splits in the same way.
    prove a.times(c) == c.scaled(coefficient, exponent).plus(rest.times(c))
    regroup(a.times(b.plus(c)), a.times(b).plus(a.times(c)), [
      b.scaled(coefficient, exponent),
      c.scaled(coefficient, exponent),
      rest.times(b),
      rest.times(c),
    ])
  }
}

proof fn scaled_term(c: Ratio, k: Ratio, d: Ratio, l: Ratio) {
  claim Series.term(d, l).scaled(c, k) == Series.term(c.times(d), k.plus(l))
}

proof fn times_term(a: Series, c: Ratio, k: Ratio) {
  claim a.times(Series.term(c, k)) == a.scaled(c, k)

  if a.lead is some(Lead { coefficient, exponent, rest }) {
    times_term(rest, c, k)
    scaled_term(coefficient, exponent, c, k)
    equal_where_they_would_differ(a.times(Series.term(c, k)), a.scaled(c, k))
  }
}

pub proof fn product_of_terms(c: Ratio, k: Ratio, d: Ratio, l: Ratio) {
  claim Series.term(c, k).times(Series.term(d, l)) == Series.term(c.times(d), k.plus(l))

  times_term(Series.term(c, k), d, l)
}

proof fn times_zero(a: Series) {
  claim a.times(Series.zero()) == Series.zero()

  if a.lead is some(lead) { times_zero(lead.rest) }
}

proof fn commutes_by_induction(a: Series, b: Series) {
  claim a.times(b) == b.times(a)

  times_zero(b)
  if a.lead is some(Lead { coefficient, exponent, rest }) {
    commutes_by_induction(rest, b)
    splits_at_its_lead(a)
    times_distributes(b, Series.term(coefficient, exponent), rest)
    times_term(b, coefficient, exponent)
  }
}

pub proof fn times_commutes(a: Series, b: Series) {
  about a.times(b)
  claim a.times(b) == b.times(a)
  claim if b == Series.zero() { a.times(b) == b }
  claim if b == Series.one() { a.times(b) == a }

  commutes_by_induction(a, b)
  times_term(a, Ratio.one(), Ratio.zero())
  equal_where_they_would_differ(a.scaled(Ratio.one(), Ratio.zero()), a)
}

proof fn scalings_commute(a: Series, c: Ratio, k: Ratio, d: Ratio, l: Ratio) {
  spec (left, right) = (a.scaled(c, k).scaled(d, l), a.scaled(d, l).scaled(c, k))
  claim left == right

  prove every e: Ratio { left.at(e) == right.at(e) } by {
    in_common_units([e, k, l])
    prove e.minus(k).minus(l) == e.minus(l).minus(k)
    ratio.times_associates(c, d, a.at(e.minus(k).minus(l)))
    ratio.times_associates(d, c, a.at(e.minus(k).minus(l)))
  }

  equal_by_terms(left, right)
}

proof fn scaled_product(a: Series, b: Series, c: Ratio, k: Ratio) {
  claim a.times(b).scaled(c, k) == a.times(b.scaled(c, k))

  if a.lead is some(Lead { coefficient, exponent, rest }) {
    scaled_product(rest, b, c, k)
    scaling_distributes(b.scaled(coefficient, exponent), rest.times(b), c, k)
    scalings_commute(b, coefficient, exponent, c, k)
  }
}

pub proof fn times_associates(a: Series, b: Series, c: Series) {
  claim a.times(b).times(c) == a.times(b.times(c))

  if a.lead is some(Lead { coefficient, exponent, rest }) {
    times_associates(rest, b, c)
    times_distributes(c, b.scaled(coefficient, exponent), rest.times(b))
    scaled_product(c, b, coefficient, exponent)
  }
}

pub proof fn times_swaps(a: Series, b: Series, c: Series) {
  claim a.times(b.times(c)) == b.times(a.times(c))

  times_associates(a, b, c)
}

pub proof fn terms_add(c: Ratio, d: Ratio, e: Ratio) {
  claim Series.term(c.plus(d), e) == Series.term(c, e).plus(Series.term(d, e))

  equal_where_they_would_differ(
    Series.term(c.plus(d), e),
    Series.term(c, e).plus(Series.term(d, e)),
  )
}

proof fn terms_subtract(c: Ratio, d: Ratio, e: Ratio) {
  claim Series.term(c.minus(d), e) == Series.term(c, e).minus(Series.term(d, e))

  equal_where_they_would_differ(
    Series.term(c.minus(d), e),
    Series.term(c, e).minus(Series.term(d, e)),
  )
}

pub proof fn smaller_terms_leave_the_first(a: Series, smaller: Series) {
  require a.start().below(smaller.start())
  claim a.plus(smaller).start() == a.start() and a.plus(smaller).leading() == a.leading()
}

pub proof fn times_neg(a: Series, b: Series) {
  claim a.times(b.neg()) == a.times(b).neg()

  times_distributes(a, b, b.neg())
  regroup(a.times(b.neg()), a.times(b).neg(), [a.times(b), a.times(b.neg())])
}

pub proof fn times_difference(a: Series, b: Series, c: Series) {
  claim a.times(b.minus(c)) == a.times(b).minus(a.times(c))

  times_distributes(a, b, c.neg())
  times_neg(a, c)
}

proof fn start_of_scaled(a: Series, c: Ratio, k: Ratio) {
  require c != Ratio.zero()
  claim a.scaled(c, k).start() == a.start().shifted(k)
  claim a.scaled(c, k).leading() == c.times(a.leading())

  (before, after) = (a.start().point(), a.scaled(c, k).start().point())
  in_common_units([before, after, k])
  prove a.scaled(c, k).at(before.plus(k)) == c.times(a.leading())
}

pub proof fn start_of_product(a: Series, b: Series) {
  claim a.times(b).start() == a.start().plus(b.start())
  claim a.times(b).leading() == a.leading().times(b.leading())

  if b != Series.zero() and a.lead is some(Lead { coefficient, exponent, rest }) {
    start_of_product(rest, b)
    start_of_scaled(b, coefficient, exponent)
    in_common_units([exponent, rest.start().point(), b.start().point()])
    prove b.scaled(coefficient, exponent).start().below(rest.times(b).start())
    prove a.times(b) == b.scaled(coefficient, exponent).plus(rest.times(b))
    prove a.times(b).leading() == b.scaled(coefficient, exponent).leading()
  }
}

pub proof fn product_starts_after(a: Series, a_bound: Bound, b: Series, b_bound: Bound) {
  require a_bound.at_most(a.start()), b_bound.at_most(b.start())
  claim a_bound.plus(b_bound).at_most(a.times(b).start())

  start_of_product(a, b)
  in_common_units([a_bound.point(), b_bound.point(), a.start().point(), b.start().point()])
}

// Agreement is transitive, whichever way round it's given.
pub proof fn agreement_chains(a: Series, b: Series, c: Series, bound: Bound) {
  require a.agrees_with(b, bound) or b.agrees_with(a, bound)
  require b.agrees_with(c, bound) or c.agrees_with(b, bound)
  claim a.agrees_with(c, bound)

  prove every e: Ratio {
    if bound.covers(e) { a.at(e) == b.at(e) }
  }
}

pub proof fn factor_cancels(a: Series, b: Series, factor: Series, product: Series, bound: Bound) {
  require factor != Series.zero()
  require product.agrees_with(a.times(factor), bound.plus(factor.start()))
  require product.agrees_with(b.times(factor), bound.plus(factor.start()))
  claim a.agrees_with(b, bound)

  agreement_chains(a.times(factor), product, b.times(factor), bound.plus(factor.start()))
  times_difference(factor, a, b)
  start_of_product(factor, a.minus(b))
  in_common_units([bound.point(), factor.start().point(), a.minus(b).start().point()])
}

pub proof fn infinitesimal_factor(a: Series, exponent: Ratio, factor: Series) {
  require Bound.at(exponent).at_most(a.start()), factor.start().covers(Ratio.zero())
  claim a.times(factor).start().covers(exponent)

  product_starts_after(a, :at(exponent), factor, factor.start())
  in_common_units([exponent, factor.start().point()])
}

pub proof fn agreeing_starts(a: Series, b: Series, bound: Bound) {
  require a.agrees_with(b, bound)
  claim a.start().nearer(bound) == b.start().nearer(bound)
  claim if a.start().below(bound) { a.leading() == b.leading() }
}

pub proof fn order_is_total(a: Series, b: Series) {
  claim a.below(b) == (a != b and not b.below(a))

  difference = a.minus(b)
  regroup(b.minus(a), difference.neg(), [a, b])
  zero_difference(a, b)
  prove b.minus(a).leading() == difference.leading().neg()
}

pub proof fn negatives_add(a: Series, b: Series) {
  require a.leading().below(Ratio.zero()), b.leading().below(Ratio.zero())
  claim a.plus(b).start() == a.start().nearer(b.start()) and a.plus(b).leading().below(Ratio.zero())

  first = a.start().nearer(b.start()).point()
  start_of_sum(a, b)
  in_common_units([a.at(first), b.at(first)])
  prove a.plus(b).at(first).below(Ratio.zero())
}
