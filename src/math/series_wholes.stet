// Whole numbers among the series, and what it is to be less than 1 away from one.

part of series

pub spec fn Series.whole(n: Int) -> Series { Series.constant(Ratio.whole(n)) }

// Whether the series is an ordinary whole number.
pub spec fn Series.is_whole(self) -> Bool { self == Series.whole(@at(Ratio.zero()).p()) }

// Whether the series is at most the other, and less than 1 away from it.
pub spec fn Series.is_just_under(self, other: Series) -> Bool {
  opaque
  not other.below(self) and other.below(@plus(Series.one()))
}

spec fn Series.is_finite(self) -> Bool { Bound.at(Ratio.zero()).at_most(@start()) }

proof fn ordinary_parts_decide(a: Series, b: Series) {
  require a.is_finite(), b.is_finite(), a.at(Ratio.zero()).below(b.at(Ratio.zero()))
  claim a.below(b) and not b.below(a)

  in_common_units([a.at(Ratio.zero()), b.at(Ratio.zero())])
  prove a.minus(b).at(Ratio.zero()).below(Ratio.zero())
  order_is_total(a, b)
}

// If n is the floor of a series' ordinary part, the series' own is n or n - 1.
pub proof fn floor_by_ordinary_part(x: Series, n: Int) {
  spec part = x.at(Ratio.zero())

  require x.is_finite(), not part.below(Ratio.whole(n)), part.below(Ratio.whole(n + 1))

  claim Series.whole(if x.below(Series.whole(n)) { n - 1 } else { n }).is_just_under(x)

  one_more(n)
  one_more(n - 1)
  ordinary_parts_decide(x, Series.whole(n + 1))
  ordinary_parts_decide(Series.whole(n - 1), x)
}

proof fn one_more(n: Int) {
  claim Series.whole(n).plus(Series.one()) == Series.whole(n + 1)

  ratio.wholes_add(n, 1)
  terms_add(Ratio.whole(n), Ratio.one(), Ratio.zero())
}

// Series that are less than 1 apart have the same infinitely large terms.
pub proof fn close_series_agree(low: Series, high: Series) {
  claim if low.is_just_under(high) {
    high.agrees_with(low, :at(Ratio.zero())) and low.agrees_with(high, :at(Ratio.zero()))
  }

  gap = high.minus(low)
  minus_sum(high, low, Series.one())
  if not gap.is_finite() {
    smaller_terms_leave_the_first(gap, Series.one().neg())

    // Adding 1 can't close an infinitely large gap.
    prove high.below(low) == high.below(low.plus(Series.one()))
  } else {
    agreement(high, low, :at(Ratio.zero()))
  }
}

pub proof fn just_under_mirrors(low: Series, high: Series) {
  claim low.is_just_under(high) == high.neg().is_just_under(low.neg())

  // Both comparisons are of the same differences after the negation.
  one = Series.one()
  regroup(low.neg().minus(high.neg().plus(one)), high.minus(low.plus(one)), [low, high, one])
  prove low.neg().minus(high.neg().plus(one)) == high.minus(low.plus(one))
}

pub proof fn negation_keeps_whole(a: Series) {
  claim if a.is_whole() { a.neg().is_whole() }

  n = a.at(Ratio.zero()).p()
  ratio.wholes_subtract(0, n)
  equal_where_they_would_differ(Series.whole(n).neg(), Series.whole(-n))
  prove Series.whole(n).neg() == Series.whole(-n)
}
