// Every term reported is exact. An operand's unknown terms could be anything, so each proof here
// takes any true values that the operands could stand for, and judges the result by those.

part of number

// What it means to describe a true value: each term that's listed is one of its terms, and none of
// its terms is missing before the point where knowledge ends.
internal proof fn described_terms_are_exact(number: Number, truth: Series, exponent: Ratio) {
  require number.describes(truth)

  claim every term in number.terms() { truth.at(term.exponent.value()) == term.coefficient.value() }
  claim if truth.at(exponent) != Ratio.zero() and number.end().covers(exponent) {
    any term in number.terms() { term.exponent.value() == exponent }
  }

  coefficients_of_sum(number.known, exponent)
  prove every term in number.terms() {
    truth.at(term.exponent.value()) == term.coefficient.value()
  } by {
    coefficients_of_sum(number.known, term.exponent.value())
  }
}

// There's always such a value, so none of these proofs is empty.
internal proof fn a_number_describes_its_known_terms(number: Number) {
  claim number.describes(number.series())
}

internal proof fn keeping_is_exact(a: Number, x: Series, count: TermCount) {
  require a.describes(x)

  claim if a.keeping(count) returns kept { kept.describes(x) }

  if a.keeping(count) returns kept { cut_describes(kept, a.series(), a.end(), x) }
}

internal proof fn sums_are_exact(a: Number, b: Number, x: Series, y: Series) {
  require a.describes(x), b.describes(y)

  claim if a.neg() returns negated { negated.describes(x.neg()) }
  claim if a.add(b) returns sum { sum.describes(x.plus(y)) }
  claim if a.sub(b) returns difference { difference.describes(x.minus(y)) }

  limit = a.end().nearer(b.end())
  if a.add(b) returns sum {
    cut_describes(sum, a.series().plus(b.series()), limit, x.plus(y))
  }

  if a.sub(b) returns difference {
    cut_describes(difference, a.series().minus(b.series()), limit, x.minus(y))
  }
}

internal proof fn products_are_exact(a: Number, b: Number, x: Series, y: Series) {
  require a.describes(x), b.describes(y)

  claim if a.mul(b) returns product { product.describes(x.times(y)) }

  if a.mul(b) returns product {
    limit = a.end().plus(b.start()).nearer(b.end().plus(a.start()))
    products_agree(a, b, x, y)
    cut_describes(product, a.series().times(b.series()), limit, x.times(y))
  }
}

// The true quotient may have no end, so it's given by any series that's long enough: one whose
// product with the divisor is the dividend as far as the quotient's known terms could show.
internal proof fn quotients_are_exact(a: Number, b: Number, x: Series, y: Series, truth: Series) {
  require a.describes(x), b.describes(y)

  claim if a.div(b) returns quotient {
    reach = quotient.end().plus(y.start())
    y != Series.zero()
      and x.agrees_with(quotient.series().times(y), reach)
      and (quotient.describes(truth) or not x.agrees_with(truth.times(y), reach))
  }

  if a.div(b) returns quotient {
    true_value_starts_late(b, y)
    starts_with_its_first_term(b)
    quotient_multiplies_back(a, b, x, y, quotient)
    if x.agrees_with(truth.times(y), quotient.end().plus(y.start())) {
      series.factor_cancels(quotient.series(), truth, y, x, quotient.end())
    }
  }
}

// A power may have no end either, so its known terms are raised back and compared with the base.
internal proof fn powers_are_exact(a: Number, x: Series, exponent: Fraction) {
  spec (p, q) = (exponent.p(), exponent.q())

  require a.describes(x), not a.terms().is_empty(), p != 0

  claim if a.pow(exponent) returns power {
    series.starts_as_power(power.series(), x, exponent.value(), p, q)
      and power.end().at_most(power.series().first_error_as_power(x, p, q))
  }

  if a.pow(exponent) returns power { power_holds_of_truth(a, x, exponent, power) }
}

// Where the true power does have an end, it's compared directly. That covers a base with no terms.
internal proof fn finite_powers_are_exact(a: Number, x: Series, exponent: Fraction, truth: Series) {
  require a.describes(x), exponent.p() != 0, truth.is_power_of(x, exponent.p(), exponent.q())
  require exponent.q() % 2 == 1 or not truth.leading().below(Ratio.zero())

  claim if a.pow(exponent) returns power { power.describes(truth) }

  if a.pow(exponent) returns power { power_describes(a, x, exponent, power, truth) }
}

internal proof fn whole_powers_are_exact(a: Number, x: Series, count: Size) {
  require a.describes(x)

  claim if a.powi(count) returns power { power.describes(x.power(count)) }

  if a.powi(count) returns power and Fraction(count) returns exponent {
    if count > 0 {
      prove x.power(count).power(1) == x.power(count)
      power_describes(a, x, exponent, power, x.power(count))
    }
  }
}

proof fn power_holds_of_truth(a: Number, x: Series, exponent: Fraction, power: Number) {
  spec (p, q) = (exponent.p(), exponent.q())

  require a.describes(x), not a.known.is_empty(), p != 0, power.is_power_of(a, exponent)

  claim series.starts_as_power(power.series(), x, exponent.value(), p, q)
  claim power.end().at_most(power.series().first_error_as_power(x, p, q))

  starts_with_its_first_term(a)
  true_value_starts_late(a, x)
  series.power_of_nearby_base(
    power.series(),
    a.series(),
    x,
    exponent.value(),
    p,
    q,
    a.end(),
    power.end(),
  )
}

proof fn power_describes(a: Number, x: Series, exponent: Fraction, power: Number, truth: Series) {
  spec (p, q) = (exponent.p(), exponent.q())

  require a.describes(x), p != 0, power.is_power_of(a, exponent), truth.is_power_of(x, p, q)
  require q % 2 == 1 or not truth.leading().below(Ratio.zero())

  claim power.describes(truth)

  starts_with_its_first_term(a)
  series.even_power(truth, x, exponent.value(), p, q)
  if a.known.is_empty() {
    ratio.positive_factor_keeps_order(x.start().point(), a.end().point(), exponent.value())
  } else {
    power_holds_of_truth(a, x, exponent, power)
    series.powers_are_unique(power.series(), truth, x, exponent.value(), p, q, power.end())
  }
}

// x - Qy is (A - QB) - (A - x) + Q(B - y), and each of those starts late enough.
proof fn quotient_multiplies_back(a: Number, b: Number, x: Series, y: Series, quotient: Number) {
  spec (v, q) = (b.start().point(), quotient.series())
  spec remainder = a.series().minus(q.times(b.series()))

  require a.describes(x), b.describes(y), not b.known.is_empty()
  require quotient.stops_at(
    remainder.start().shifted(v.neg()),
    a.end().shifted(v.neg()).nearer(b.end().shifted(v.neg().plus(v.neg())).plus(a.start())),
  )

  claim x.agrees_with(q.times(y), quotient.end().shifted(v))

  reach = quotient.end().shifted(v)
  starts_with_its_first_term(b)
  starts_with_its_first_term(quotient)
  prove reach.at_most(remainder.start()) by {
    bound.shift_back(quotient.end(), remainder.start(), v)
  }

  prove reach.at_most(a.end()) by { bound.shift_back(quotient.end(), a.end(), v) }
  if q != Series.zero() {
    series.start_of_product(q, b.series())
    prove q.times(b.series()).start().below(reach) by {
      in_common_units([q.start().point(), quotient.end().point(), v])
    }

    prove a.start() == q.start().shifted(v)
    prove reach.at_most(q.start().plus(b.end())) by {
      scaled_end = b.end().shifted(v.neg().plus(v.neg())).plus(q.start().shifted(v))
      prove scaled_end == q.start().plus(b.end()).shifted(v.neg()) by {
        (k, l) = (b.end().point(), q.start().point())
        ratio.plus_swaps(k, v.neg().plus(v.neg()), l, v)
      }

      bound.shift_back(quotient.end(), q.start().plus(b.end()), v)
    }

    series.product_starts_after(q, q.start(), b.series().minus(y), b.end())
  }

  series.times_difference(q, b.series(), y)
  prove reach.at_most(q.times(b.series().minus(y)).start()) by {
    series.agreement(b.series(), y, b.end())
  }

  series.agreement_chains(a.series(), q.times(b.series()), q.times(y), reach)
}

// AB - xy is B(A - x) + x(B - y), and each of those starts at the limit or after it.
proof fn products_agree(a: Number, b: Number, x: Series, y: Series) {
  require a.describes(x), b.describes(y)

  spec (known_a, known_b) = (a.series(), b.series())
  claim known_a.times(known_b)
    .agrees_with(x.times(y), a.end().plus(b.start()).nearer(b.end().plus(a.start())))

  (first, second) = (known_b.times(known_a.minus(x)), x.times(known_b.minus(y)))
  series.product_starts_after(known_b, b.start(), known_a.minus(x), a.end())
  series.product_starts_after(x, a.start(), known_b.minus(y), b.end())
  prove known_a.times(known_b).minus(x.times(y)) == first.plus(second) by {
    series.times_difference(known_b, known_a, x)
    series.times_difference(x, known_b, y)
    regroup(known_a.times(known_b).minus(x.times(y)), first.plus(second), [
      known_a.times(known_b),
      x.times(known_b),
      x.times(y),
    ])
  }
}

proof fn true_value_starts_late(number: Number, truth: Series) {
  require number.describes(truth)
  claim number.start().at_most(truth.start())
  claim if not number.known.is_empty() {
    truth.start() == number.series().start() and truth.leading() == number.series().leading()
  }

  starts_with_its_first_term(number)
}

proof fn cut_describes(number: Number, exact: Series, limit: Bound, truth: Series) {
  require number.is_cut_from(exact, limit), exact.agrees_with(truth, limit)
  claim number.describes(truth)

  prove exact.agrees_with(number.series(), number.end())
}

proof fn coefficients_of_sum(terms: [Term], exponent: Ratio) {
  require in_order(terms)
  claim every term in terms {
    if term.exponent.value() == exponent { sum_of(terms).at(exponent) == term.coefficient.value() }
  }

  claim sum_of(terms).at(exponent) == Ratio.zero()
    or any term in terms { term.exponent.value() == exponent }

  split_first(terms)
  if not terms.is_empty() { coefficients_of_sum(terms[1..], exponent) }
}
