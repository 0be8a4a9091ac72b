// Knowledge never ends too early. Unless a result has all the terms that it may keep, no answer
// that's right for every true value could know more than it does.
//
// Each proof takes such an answer, `rival`, and tries it on two true values that differ only in an
// operand's first unknown term.

part of number

spec fn Number.is_full(self) -> Bool { @known.size == @max_terms() }

internal proof fn sums_know_all_they_can(a: Number, b: Number, rival: Series, end: Bound) {
  require every x: Series {
    every y: Series {
      if a.describes(x) and b.describes(y) { rival.agrees_with(x.plus(y), end) }
    }
  }

  claim if a.add(b) returns sum { sum.is_full() or end.at_most(sum.end()) }

  (x, y) = (a.series(), b.series())
  has_two_true_values(a)
  has_two_true_values(b)
  series.plus_associates(y, x, a.first_unknown())
  series.plus_associates(x, y, b.first_unknown())

  // The rival fits the sum of the known terms,
  prove rival.agrees_with(x.plus(y), end)

  // and that sum with either operand's first unknown term.
  prove rival.agrees_with(x.plus(a.first_unknown()).plus(y), end)
    and rival.agrees_with(x.plus(y.plus(b.first_unknown())), end)
  change_goes_unseen(rival, x.plus(y), a.first_unknown(), end)
  change_goes_unseen(rival, x.plus(y), b.first_unknown(), end)
}

internal proof fn products_know_all_they_can(a: Number, b: Number, rival: Series, end: Bound) {
  require every x: Series {
    every y: Series {
      if a.describes(x) and b.describes(y) { rival.agrees_with(x.times(y), end) }
    }
  }

  claim if a.mul(b) returns product { product.is_full() or end.at_most(product.end()) }

  has_two_true_values(a)
  has_two_true_values(b)
  (x, y) = (a.largest_truth(), b.largest_truth())
  prove rival.agrees_with(a.series().times(y), end)
  prove rival.agrees_with(a.series().plus(a.first_unknown()).times(y), end)
  prove rival.agrees_with(x.times(b.series()), end)
  changed_factor_goes_unseen(rival, y, a.series(), a.first_unknown(), end)
  changed_factor_goes_unseen(rival, x, b.series(), b.first_unknown(), end)
}

internal proof fn quotients_know_all_they_can(a: Number, b: Number, rival: Series, end: Bound) {
  require every x: Series {
    every y: Series {
      if a.describes(x) and b.describes(y) { x.agrees_with(rival.times(y), end.plus(b.start())) }
    }
  }

  claim if a.div(b) returns quotient { quotient.is_full() or end.at_most(quotient.end()) }

  if not b.known.is_empty() {
    (v, x, back) = (b.start().point(), a.largest_truth(), rival.times(b.series()))
    reach = end.shifted(v)
    has_two_true_values(a)
    has_two_true_values(b)
    starts_with_its_first_term(b)
    prove a.series().agrees_with(back, reach)
      and a.series().plus(a.first_unknown()).agrees_with(back, reach)
    prove x.agrees_with(back, reach)
      and x.agrees_with(rival.times(b.series().plus(b.first_unknown())), reach)
    change_goes_unseen(back, a.series(), a.first_unknown(), reach)
    bound.shift_back(end, a.end(), v)
    changed_factor_goes_unseen(x, rival, b.series(), b.first_unknown(), reach)
    series.start_of_product(rival, b.series())
    divisor_limits_quotient(end, a.start(), rival.start(), v, b.end())
  }
}

internal proof fn powers_know_all_they_can(
  a: Number,
  exponent: Fraction,
  rival: Series,
  end: Bound,
) {
  spec (p, q) = (exponent.p(), exponent.q())

  require not a.terms().is_empty(), p != 0
  require every x: Series {
    if a.describes(x) {
      series.starts_as_power(rival, x, exponent.value(), p, q)
        and end.at_most(rival.first_error_as_power(x, p, q))
    }
  }

  claim if a.pow(exponent) returns power { power.is_full() or end.at_most(power.end()) }

  has_two_true_values(a)
  starts_with_its_first_term(a)
  if a.end() is :at(k) {
    series.changed_base_shows(rival, a.series(), k, exponent.value(), p, q, end)
  }
}

// A term that the number could have where its knowledge ends, or zero if it's exact.
spec fn Number.first_unknown(self) -> Series {
  if @end() is :at(end) { Series.term(Ratio.one(), end) } else { Series.zero() }
}

// A true value whose first term is as large as it could be.
spec fn Number.largest_truth(self) -> Series { @series().plus(@first_unknown()) }

proof fn has_two_true_values(number: Number) {
  claim number.describes(number.series()) and number.describes(number.largest_truth())
  claim number.first_unknown().start() == number.end()
  claim number.largest_truth().start() == number.start()

  starts_with_its_first_term(number)
}

proof fn change_goes_unseen(answer: Series, before: Series, change: Series, end: Bound) {
  require answer.agrees_with(before, end) or before.agrees_with(answer, end)
  require answer.agrees_with(before.plus(change), end)
    or before.plus(change).agrees_with(answer, end)
  claim end.at_most(change.start())
}

proof fn changed_factor_goes_unseen(
  answer: Series,
  fixed: Series,
  before: Series,
  change: Series,
  end: Bound,
) {
  require answer.agrees_with(fixed.times(before), end)
  require answer.agrees_with(fixed.times(before.plus(change)), end)
  claim end.at_most(change.start().plus(fixed.start()))

  series.times_distributes(fixed, before, change)
  change_goes_unseen(answer, fixed.times(before), fixed.times(change), end)
  series.start_of_product(change, fixed)
}

proof fn divisor_limits_quotient(
  end: Bound,
  dividend: Bound,
  quotient: Bound,
  v: Ratio,
  divisor_end: Bound,
) {
  require divisor_end.covers(v), end.shifted(v).at_most(divisor_end.plus(quotient))
  require dividend.nearer(end.shifted(v)) == quotient.shifted(v).nearer(end.shifted(v))
  claim end.at_most(divisor_end.shifted(v.neg().plus(v.neg())).plus(dividend))

  in_common_units([end.point(), dividend.point(), quotient.point(), v, divisor_end.point()])
}
