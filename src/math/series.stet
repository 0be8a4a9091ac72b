// Finite sums of powers of ε, for claims. A Series has any number of terms, and knows them all, so
// it's what the package's results are judged against. None of this is compiled.

part series_laws, series_powers, series_wholes

import ./bound { Bound }
import ./ratio { Ratio, in_common_units }

// Each series has only one form, so `==` compares values.
pub spec type Series { lead: Lead? }

spec type Lead { coefficient: Ratio, exponent: Ratio, rest: Series }
  claim @coefficient != Ratio.zero()
  claim if @rest.lead is some(next) { @exponent.below(next.exponent) }

// The coefficient of ε^exponent.
pub spec fn Series.at(self, exponent: Ratio) -> Ratio {
  opaque
  lead = @lead else return Ratio.zero()
  if lead.exponent == exponent { lead.coefficient } else { lead.rest.at(exponent) }
}

// The exponent of the largest term. For zero, which has none, it's :endless.
pub spec fn Series.start(self) -> Bound {
  opaque
  if @lead is some(lead) { :at(lead.exponent) } else { :endless }
}

pub spec fn Series.zero() -> Series { Series { lead: none } }

pub proof fn starts_with_a_term(a: Series) {
  about a.start()
  claim if a.start() is :at(first) { a.at(first) != Ratio.zero() }
  claim (a.start() is :endless) == (a == Series.zero())
}

pub proof fn has_nothing_before_its_start(a: Series, e: Ratio) {
  about a.at(e)
  claim if a.start().covers(e) { a.at(e) == Ratio.zero() }

  if a.lead is some(lead) { has_nothing_before_its_start(lead.rest, e) }
}

pub proof fn equal_by_terms(a: Series, b: Series) {
  require every e: Ratio { a.at(e) == b.at(e) }
  claim a == b

  prove a.at(a.start().point()) == b.at(a.start().point())
  prove a.at(b.start().point()) == b.at(b.start().point())

  if a.lead is some(x) and b.lead is some(y) { equal_by_terms(x.rest, y.rest) }
}

proof fn read_at(a: Series, e: Ratio) {
  claim if a.lead is some(lead) {
    a.at(e) == (if e == lead.exponent { lead.coefficient } else { lead.rest.at(e) })
      and lead.rest.at(lead.exponent) == Ratio.zero()
  } else {
    a.at(e) == Ratio.zero()
  }

  if a.lead is some(lead) { has_nothing_before_its_start(lead.rest, lead.exponent) }
}

// Returns the series plus coefficient × ε^exponent.
spec fn Series.with_term(self, coefficient: Ratio, exponent: Ratio) -> Series {
  opaque

  claim @start().nearer(:at(exponent)).at_most(result.start())
  claim every e: Ratio {
    result.at(e) == if e == exponent { @at(e).plus(coefficient) } else { @at(e) }
  } by {
    read_at(self, e)
    read_at(result, e)
  }

  if coefficient == Ratio.zero() { return self }
  if @lead is some(lead) and not exponent.below(lead.exponent) {
    if exponent != lead.exponent {
      return Series { lead: Lead { ..lead, rest: lead.rest.with_term(coefficient, exponent) } }
    }

    total = lead.coefficient.plus(coefficient)
    return if total == Ratio.zero() {
      lead.rest
    } else {
      Series { lead: Lead { ..lead, coefficient: total } }
    }
  }

  Series { lead: Lead { coefficient, exponent, rest: self } }
}

// Returns coefficient × ε^exponent.
pub spec fn Series.term(coefficient: Ratio, exponent: Ratio) -> Series {
  opaque

  claim every e: Ratio {
    result.at(e) == if e == exponent { coefficient } else { Ratio.zero() }
  }

  claim result.start() == if coefficient == Ratio.zero() { :endless } else { :at(exponent) }

  Series.zero().with_term(coefficient, exponent)
}

pub spec fn Series.constant(value: Ratio) -> Series { Series.term(value, Ratio.zero()) }
pub spec fn Series.one() -> Series { Series.constant(Ratio.one()) }
pub spec fn Series.epsilon() -> Series { Series.term(Ratio.one(), Ratio.one()) }

// The coefficient of the largest term.
pub inline spec fn Series.leading(self) -> Ratio { @at(@start().point()) }

// Whether the series is infinitely close to a whole number.
pub spec fn Series.is_near(self, value: Int) -> Bool {
  Bound.at(Ratio.zero()).at_most(@start()) and @at(Ratio.zero()) == Ratio.whole(value)
}

// Whether this series is the smaller. The largest term in which they differ decides.
pub spec fn Series.below(self, other: Series) -> Bool {
  @minus(other).leading().below(Ratio.zero())
}

// Whether two series have the same terms before the bound.
pub spec fn Series.agrees_with(self, other: Series, bound: Bound) -> Bool {
  opaque
  every e: Ratio {
    if bound.covers(e) { @at(e) == other.at(e) }
  }
}

pub spec fn Series.plus(self, other: Series) -> Series {
  opaque

  claim every e: Ratio { result.at(e) == @at(e).plus(other.at(e)) } by { read_at(self, e) }

  lead = @lead else return other
  lead.rest.plus(other).with_term(lead.coefficient, lead.exponent)
}

pub spec fn Series.neg(self) -> Series {
  opaque

  claim every e: Ratio { result.at(e) == @at(e).neg() } by { read_at(self, e) }

  lead = @lead else return self
  lead.rest.neg().with_term(lead.coefficient.neg(), lead.exponent)
}

pub inline spec fn Series.minus(self, other: Series) -> Series { @plus(other.neg()) }

// Multiplies each term by coefficient × ε^exponent.
spec fn Series.scaled(self, coefficient: Ratio, exponent: Ratio) -> Series {
  opaque
  lead = @lead else return self
  lead.rest.scaled(coefficient, exponent)
    .with_term(coefficient.times(lead.coefficient), exponent.plus(lead.exponent))
}

// Multiplies every term of one series by every term of the other, and adds those up.
pub spec fn Series.times(self, other: Series) -> Series {
  opaque
  lead = @lead else return self
  other.scaled(lead.coefficient, lead.exponent).plus(lead.rest.times(other))
}

pub spec fn Series.power(self, count: Int) -> Series {
  opaque
  if count <= 0 { Series.one() } else { @times(@power(count - 1)) }
}

// Whether this is base^(p/q), up to its sign.
pub spec fn Series.is_power_of(self, base: Series, p: Int, q: Int) -> Bool {
  @power(q).times(base.power(max(-p, 0))) == base.power(max(p, 0))
}

// Where this series stops being base^(p/q), if its first term is right. That power may have no end,
// so this compares self^q with base^p, or for a negative p, self^q × base^-p with 1. An error is as
// far behind the first term there as it is in the series itself.
pub spec fn Series.first_error_as_power(self, base: Series, p: Int, q: Int) -> Bound {
  opaque
  (left, right) = (@power(q).times(base.power(max(-p, 0))), base.power(max(p, 0)))
  left.minus(right).start().shifted(@start().point().minus(right.start().point()))
}
