// Every term reported is exact. An operand's unknown terms could be anything, so each proof here
// takes any true values that the operands could stand for, and judges the result by those.

part of number

// What it means to describe a true value: each term that's listed is one of its terms, and none of
// its terms is missing before the point where knowledge ends.
internal proof fn described_terms_are_exact(number: Number, truth: Series, exponent: Ratio) {
  require number.describes(truth)

  claim every term in number.terms() { truth.at(term.exponent.value()) == term.coefficient.value() }
  claim if truth.at(exponent) != Ratio.zero() and number.end().covers(exponent) {
    any term in number.terms() { term.exponent.value() == exponent }
  }

  coefficients_of_sum(number.known, exponent)
  prove every term in number.terms() {
    truth.at(term.exponent.value()) == term.coefficient.value()
  } by {
    coefficients_of_sum(number.known, term.exponent.value())
  }
}

// There's always such a value, so none of these proofs is empty.
internal proof fn a_number_describes_its_known_terms(number: Number) {
  claim number.describes(number.series())
}

internal proof fn keeping_is_exact(a: Number, x: Series, count: TermCount) {
  require a.describes(x)

  claim if a.keeping(count) returns kept { kept.describes(x) }

  if a.keeping(count) returns kept { cut_describes(kept, a.series(), a.end(), x) }
}

internal proof fn sums_are_exact(a: Number, b: Number, x: Series, y: Series) {
  require a.describes(x), b.describes(y)

  claim if a.neg() returns negated { negated.describes(x.neg()) }
  claim if a.add(b) returns sum { sum.describes(x.plus(y)) }
  claim if a.sub(b) returns difference { difference.describes(x.minus(y)) }

  limit = a.end().nearer(b.end())
  if a.add(b) returns sum {
    cut_describes(sum, a.series().plus(b.series()), limit, x.plus(y))
  }

  if a.sub(b) returns difference {
    cut_describes(difference, a.series().minus(b.series()), limit, x.minus(y))
  }
}

internal proof fn products_are_exact(a: Number, b: Number, x: Series, y: Series) {
  require a.describes(x), b.describes(y)

  claim if a.mul(b) returns product { product.describes(x.times(y)) }

  if a.mul(b) returns product {
    limit = a.end().plus(b.start()).nearer(b.end().plus(a.start()))
    products_agree(a, b, x, y)
    cut_describes(product, a.series().times(b.series()), limit, x.times(y))
  }
}

// AB - xy is B(A - x) + x(B - y), and each of those starts at the limit or after it.
proof fn products_agree(a: Number, b: Number, x: Series, y: Series) {
  require a.describes(x), b.describes(y)

  spec (known_a, known_b) = (a.series(), b.series())
  claim known_a.times(known_b)
    .agrees_with(x.times(y), a.end().plus(b.start()).nearer(b.end().plus(a.start())))

  (first, second) = (known_b.times(known_a.minus(x)), x.times(known_b.minus(y)))
  true_value_starts_late(a, x)
  series.product_starts_after(known_b, b.start(), known_a.minus(x), a.end())
  series.product_starts_after(x, a.start(), known_b.minus(y), b.end())
  prove known_a.times(known_b).minus(x.times(y)) == first.plus(second) by {
    series.times_difference(known_b, known_a, x)
    series.times_difference(x, known_b, y)
    regroup(known_a.times(known_b).minus(x.times(y)), first.plus(second), [
      known_a.times(known_b),
      x.times(known_b),
      x.times(y),
    ])
  }
}

proof fn true_value_starts_late(number: Number, truth: Series) {
  require number.describes(truth)
  claim number.start().at_most(truth.start())
  claim if not number.known.is_empty() {
    truth.start() == number.series().start() and truth.leading() == number.series().leading()
  }

  starts_with_its_first_term(number)
  prove if number.end().covers(truth.start().point()) {
    number.series().at(truth.start().point()) == truth.leading()
  }

  prove if not number.known.is_empty() {
    truth.at(number.series().start().point()) == number.series().leading()
  }
}

proof fn cut_describes(number: Number, exact: Series, limit: Bound, truth: Series) {
  require number.is_cut_from(exact, limit), exact.agrees_with(truth, limit)
  claim number.describes(truth)

  prove exact.agrees_with(number.series(), number.end())
}

proof fn coefficients_of_sum(terms: [Term], exponent: Ratio) {
  require in_order(terms)
  claim every term in terms {
    if term.exponent.value() == exponent { sum_of(terms).at(exponent) == term.coefficient.value() }
  }

  claim sum_of(terms).at(exponent) == Ratio.zero()
    or any term in terms { term.exponent.value() == exponent }

  split_first(terms)
  if not terms.is_empty() { coefficients_of_sum(terms[1..], exponent) }
}
