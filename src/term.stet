// The two things that a number is made of: its terms, and the point where they stop being known.

import ./fraction { Fraction }
import ./problem { Problem }

// coefficient × ε^exponent. The larger the exponent, the smaller the term.
pub data Term { coefficient: Fraction, exponent: Fraction }

pub spec fn Term.matches(self, other: Term) -> Bool {
  @exponent.matches(other.exponent) and @coefficient.matches(other.coefficient)
}

pub fn Term.is_same_as(self, other: Term) -> Bool {
  claim result == @matches(other)

  @exponent.compare(other.exponent) == 0 and @coefficient.compare(other.coefficient) == 0
}

pub fn Term.neg(self) -> Term {
  Term { coefficient: @coefficient.neg(), exponent: @exponent }
}

pub fn Term.mul(self, other: Term) -> Term {
  Term { coefficient: @coefficient.mul(other.coefficient), exponent: @exponent.add(other.exponent) }
}

pub fn Term.scaled(self, factor: Fraction) -> Term {
  Term { coefficient: @coefficient.mul(factor), exponent: @exponent }
}

pub fn Term.inverse(self) -> Term fails Problem {
  Term { coefficient: Fraction(1).div(@coefficient), exponent: @exponent.neg() }
}

// Where knowledge ends. `:at(k)` says that nothing is known about the terms whose exponent is k or
// more, and is written O(ε^k).
pub type Horizon = at(Fraction) | endless

pub spec fn Horizon.knows(self, exponent: Fraction) -> Bool {
  match self {
    :at(end) => exponent.below(end)
    :endless => true
  }
}

// Whether the term with this exponent is known.
pub fn Horizon.covers(self, exponent: Fraction) -> Bool {
  claim result == @knows(exponent)

  match self {
    :at(end) => exponent.compare(end) < 0
    :endless => true
  }
}

// Returns the horizon that knows only what both of these do.
pub fn Horizon.nearer(self, other: Horizon) -> Horizon {
  if other is :at(end) and @covers(end) { other } else { self }
}

// Returns where knowledge ends after a multiplication by ε^exponent.
pub fn Horizon.shifted(self, exponent: Fraction) -> Horizon {
  match self {
    :at(end) => :at(end.add(exponent))
    :endless => :endless
  }
}
