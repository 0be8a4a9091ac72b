// The two things that a number is made of: its terms, and the point where they stop being known.

part multiples

import ./fraction { Fraction }
import ./math/bound { Bound }
import ./math/ratio { Ratio }
import ./math/series { Series, regroup }
import ./problem { Problem }

// coefficient × ε^exponent. The larger the exponent, the smaller the term.
pub data Term { coefficient: Fraction, exponent: Fraction }

pub spec fn Term.matches(self, other: Term) -> Bool {
  @exponent.matches(other.exponent) and @coefficient.matches(other.coefficient)
}

internal spec fn Term.value(self) -> Series { Series.term(@coefficient.value(), @exponent.value()) }

pub fn Term.is_same_as(self, other: Term) -> Bool {
  claim result == @matches(other)

  @exponent.compare(other.exponent) == 0 and @coefficient.compare(other.coefficient) == 0
}

pub fn Term.neg(self) -> Term {
  claim result.value() == @value().neg() by {
    series.equal_where_they_would_differ(result.value(), @value().neg())
  }

  Term { coefficient: @coefficient.neg(), exponent: @exponent }
}

pub fn Term.mul(self, other: Term) -> Term {
  claim result.value() == @value().times(other.value()) by {
    series.product_of_terms(
      @coefficient.value(),
      @exponent.value(),
      other.coefficient.value(),
      other.exponent.value(),
    )
  }

  claim result.exponent.value() == @exponent.value().plus(other.exponent.value())

  Term { coefficient: @coefficient.mul(other.coefficient), exponent: @exponent.add(other.exponent) }
}

pub fn Term.scaled(self, factor: Fraction) -> Term {
  claim result.coefficient.value() == @coefficient.value().times(factor.value())
  claim identical(result.exponent, @exponent)

  Term { coefficient: @coefficient.mul(factor), exponent: @exponent }
}

// Multiplies the term by its own exponent.
internal fn Term.weighted(self) -> Term {
  claim result.value() == @value().weighted() by {
    series.weighted_term(@coefficient.value(), @exponent.value())
  }

  claim identical(result.exponent, @exponent)
  claim (result.coefficient.p() == 0) == (@coefficient.p() == 0 or @exponent.p() == 0)

  @scaled(@exponent)
}

// Divides the term by its own exponent, which undoes `weighted`.
internal fn Term.unweighted(self) -> Term fails Problem {
  claim fails == (@exponent.p() == 0)
  claim if succeeds { result.value().weighted() == @value() } by {
    series.weighted_term(result.coefficient.value(), @exponent.value())
  }

  claim if succeeds {
    identical(result.exponent, @exponent)
      and (result.coefficient.p() == 0) == (@coefficient.p() == 0)
  }

  Term { coefficient: @coefficient.div(@exponent), exponent: @exponent }
}

pub fn Term.inverse(self) -> Term fails Problem {
  claim fails == (@coefficient.p() == 0)
  claim if succeeds { result.exponent.value() == @exponent.value().neg() }
  claim if succeeds { result.value().times(@value()) == Series.one() } by {
    series.product_of_terms(
      result.coefficient.value(),
      result.exponent.value(),
      @coefficient.value(),
      @exponent.value(),
    )
  }

  Term { coefficient: Fraction(1).div(@coefficient), exponent: @exponent.neg() }
}

internal spec fn sum_of(terms: [Term]) -> Series {
  opaque
  if terms.is_empty() { Series.zero() } else { terms[0].value().plus(sum_of(terms[1..])) }
}

// Whether the terms go from the largest to the smallest.
internal spec fn in_order(terms: [Term]) -> Bool {
  every j in 0..terms.size {
    every i in 0..j { terms[i].exponent.below(terms[j].exponent) }
  }
}

// The exponent of the first term.
internal inline spec fn start_of(terms: [Term]) -> Bound {
  if terms.is_empty() { :endless } else { :at(terms[0].exponent.value()) }
}

internal proof fn split_first(terms: [Term]) {
  require in_order(terms)
  claim start_of(terms).at_most(sum_of(terms).start())
  claim if terms.is_empty() {
    sum_of(terms) == Series.zero()
  } else {
    sum_of(terms) == terms[0].value().plus(sum_of(terms[1..]))
      and in_order(terms[1..])
      and start_of(terms).below(sum_of(terms[1..]).start())
  }

  if not terms.is_empty() { split_first(terms[1..]) }
}

internal proof fn split_last(terms: [Term], last: Term) {
  claim sum_of(terms + [last]) == sum_of(terms).plus(last.value())

  if not terms.is_empty() {
    split_last(terms[1..], last)
    prove sum_of(terms + [last]) == terms[0].value().plus(sum_of(terms[1..] + [last]))
    regroup(sum_of(terms + [last]), sum_of(terms).plus(last.value()), [
      terms[0].value(),
      sum_of(terms[1..]),
      last.value(),
    ])
  }
}

internal proof fn negate_each(terms: [Term], negated: [Term]) {
  require negated.size == terms.size
  require every i in 0..terms.size { negated[i].value() == terms[i].value().neg() }
  claim sum_of(negated) == sum_of(terms).neg()

  if not terms.is_empty() { negate_each(terms[1..], negated[1..]) }
  if not terms.is_empty() {
    prove sum_of(terms) == terms[0].value().plus(sum_of(terms[1..]))

    // The negated terms split in the same way.
    prove sum_of(negated) == negated[0].value().plus(sum_of(negated[1..]))
    regroup(sum_of(negated), sum_of(terms).neg(), [terms[0].value(), sum_of(terms[1..])])
  }
}

// Multiplying each term by `a` times its own exponent does the same to their sum.
internal proof fn weight_each(terms: [Term], a: Ratio, weighted: [Term]) {
  require in_order(terms), weighted.size == terms.size
  require every i in 0..terms.size {
    identical(weighted[i].exponent, terms[i].exponent)
      and weighted[i].coefficient.value()
        == terms[i].coefficient.value().times(terms[i].exponent.value().times(a))
  }

  claim in_order(weighted)
  claim sum_of(weighted) == Series.constant(a).times(sum_of(terms).weighted())

  split_first(terms)
  split_first(weighted)
  if not terms.is_empty() {
    (c, e) = (terms[0].coefficient.value(), terms[0].exponent.value())
    weight_each(terms[1..], a, weighted[1..])
    series.weighted_sum(terms[0].value(), sum_of(terms[1..]))
    series.times_distributes(
      Series.constant(a),
      terms[0].value().weighted(),
      sum_of(terms[1..]).weighted(),
    )
    series.weighted_term(c, e)
    series.product_of_terms(a, Ratio.zero(), e.times(c), e)
    ratio.times_associates(c, e, a)
  }
}

// Where knowledge ends. `:at(k)` says that nothing is known about the terms whose exponent is k or
// more, and is written O(ε^k).
pub type Horizon = at(Fraction) | endless

pub spec fn Horizon.knows(self, exponent: Fraction) -> Bool {
  match self {
    :at(end) => exponent.below(end)
    :endless => true
  }
}

internal spec fn Horizon.value(self) -> Bound {
  if self is :at(end) { :at(end.value()) } else { :endless }
}

// Whether the term with this exponent is known.
pub fn Horizon.covers(self, exponent: Fraction) -> Bool {
  claim result == @knows(exponent)
  claim result == @value().covers(exponent.value())

  match self {
    :at(end) => exponent.compare(end) < 0
    :endless => true
  }
}

// Returns the horizon that knows only what both of these do.
pub fn Horizon.nearer(self, other: Horizon) -> Horizon {
  claim result.value() == @value().nearer(other.value())

  if other is :at(end) and @covers(end) { other } else { self }
}

// Returns where knowledge ends after a multiplication by ε^exponent.
pub fn Horizon.shifted(self, exponent: Fraction) -> Horizon {
  claim result.value() == @value().shifted(exponent.value())

  match self {
    :at(end) => :at(end.add(exponent))
    :endless => :endless
  }
}
