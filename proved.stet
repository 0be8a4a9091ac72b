// The laws of the order. This file is only here for its proofs, and users can't import it.
// src/answers.stet proves that an order or an ordinary part is right for every true value.

import ./src/fraction { Fraction }
import ./src/number { Number }

const epsilon_is_positive: Bool = Number.epsilon().compare(Number(0)) is :greater

pub proof fn epsilon_is_infinitely_small(positive: Fraction) {
  require positive.p() > 0

  claim epsilon_is_positive
  claim Number.epsilon().compare(Number.from_fraction(positive)) is :less
}

pub proof fn omega_is_infinitely_large(fraction: Fraction) {
  claim Number.omega().compare(Number.from_fraction(fraction)) is :greater
}

pub proof fn fractions_keep_their_order(a: Fraction, b: Fraction) {
  claim (Number.from_fraction(a).compare(Number.from_fraction(b)) is :less) == a.below(b)
}

// Whether the known terms of `longer` begin with all those of `shorter`.
spec fn begins_with(longer: Number, shorter: Number) -> Bool {
  shorter.terms().size <= longer.terms().size
    and every i in 0..shorter.terms().size { shorter.terms()[i].matches(longer.terms()[i]) }
}

pub proof fn only_exact_twins_are_equal(a: Number, b: Number) {
  claim (a.compare(b) is :equal)
    == (a.is_exact() and b.is_exact() and begins_with(a, b) and begins_with(b, a))
}

pub proof fn exact_numbers_are_decided(a: Number, b: Number) {
  require a.is_exact(), b.is_exact()

  claim a.compare(b) is not :undecided
}

// Whether `b` has each term of `a` that it knows enough to have.
spec fn cancels(a: Number, b: Number) -> Bool {
  every i, term in a.terms() {
    if b.knows(term.exponent) { i < b.terms().size and term.matches(b.terms()[i]) }
  }
}

pub proof fn total_cancellation_is_undecided(a: Number, b: Number) {
  require cancels(a, b), cancels(b, a), not (a.is_exact() and b.is_exact())

  claim a.compare(b) is :undecided
}

pub proof fn order_is_antisymmetric(a: Number, b: Number) {
  claim (a.compare(b) is :less) == (b.compare(a) is :greater)
}

pub proof fn order_is_transitive(a: Number, b: Number, c: Number) {
  require a.compare(b) is :less, b.compare(c) is :less

  claim a.compare(c) is :less

  // Without this the search is long, and an unrelated edit can lose it.
  number.less_chains(a, b, c)
}
