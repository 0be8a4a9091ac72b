// A place among the exponents, for claims: where a series starts, or where knowledge ends.

import ./ratio { Ratio, in_common_units }

// `:endless` is beyond every exponent.
pub spec type Bound = at(Ratio) | endless

pub inline spec fn Bound.below(self, other: Bound) -> Bool {
  self is :at(mine) and (other is not :at(theirs) or mine.below(theirs))
}

pub inline spec fn Bound.at_most(self, other: Bound) -> Bool { not other.below(self) }

// Whether the exponent comes before the bound.
pub inline spec fn Bound.covers(self, exponent: Ratio) -> Bool { Bound.at(exponent).below(self) }

pub inline spec fn Bound.nearer(self, other: Bound) -> Bound {
  if other.below(self) { other } else { self }
}

pub inline spec fn Bound.plus(self, other: Bound) -> Bound {
  if self is :at(mine) and other is :at(theirs) { :at(mine.plus(theirs)) } else { :endless }
}

pub inline spec fn Bound.shifted(self, exponent: Ratio) -> Bound { @plus(:at(exponent)) }

// The exponent that a bound is at, to pass to `in_common_units`.
pub inline spec fn Bound.point(self) -> Ratio {
  if self is :at(point) { point } else { Ratio.zero() }
}

pub proof fn shift_back(a: Bound, b: Bound, shift: Ratio) {
  claim a.shifted(shift).at_most(b) == a.at_most(b.shifted(shift.neg()))

  in_common_units([a.point(), b.point(), shift])
}

pub proof fn moves_across(a: Bound, b: Bound, s: Ratio, v: Ratio, t: Ratio) {
  require a.shifted(v).shifted(s) == b.shifted(t)
  claim a.shifted(s.minus(t)) == b.shifted(v.neg())

  in_common_units([a.point(), b.point(), s, v, t])
}

pub proof fn shifts_add(a: Bound, first: Ratio, second: Ratio) {
  claim a.shifted(first).shifted(second) == a.shifted(first.plus(second))

  ratio.plus_associates(a.point(), first, second)
}

pub proof fn sums_keep_order(a: Bound, b: Bound, later_a: Bound, later_b: Bound) {
  require a.at_most(later_a), b.at_most(later_b)
  claim a.plus(b).at_most(later_a.plus(later_b))

  in_common_units([a.point(), b.point(), later_a.point(), later_b.point()])
}
