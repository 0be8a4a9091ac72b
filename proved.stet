// The laws of the order. This file is only here for its proofs, and users can't import it.

import ./src/fraction { Fraction }
import ./src/number { Number }

const epsilon_is_positive: Bool = Number.epsilon().compare(Number(0)) is :greater

pub proof fn epsilon_is_infinitely_small(positive: Fraction) {
  require positive.p() > 0

  claim epsilon_is_positive
  claim Number.epsilon().compare(Number.from_fraction(positive)) is :less
}

pub proof fn omega_is_infinitely_large(fraction: Fraction) {
  claim Number.omega().compare(Number.from_fraction(fraction)) is :greater
}

pub proof fn fractions_keep_their_order(a: Fraction, b: Fraction) {
  claim (Number.from_fraction(a).compare(Number.from_fraction(b)) is :less) == a.below(b)
}

// Whether the known terms of `longer` begin with all those of `shorter`.
spec fn begins_with(longer: Number, shorter: Number) -> Bool {
  shorter.terms().size <= longer.terms().size
    and every i in 0..shorter.terms().size { shorter.terms()[i].matches(longer.terms()[i]) }
}

pub proof fn only_exact_twins_are_equal(a: Number, b: Number) {
  claim (a.compare(b) is :equal)
    == (a.is_exact() and b.is_exact() and begins_with(a, b) and begins_with(b, a))
}

pub proof fn exact_numbers_are_decided(a: Number, b: Number) {
  require a.is_exact(), b.is_exact()

  claim a.compare(b) is not :undecided
}

// Whether `b` has each term of `a` that it knows enough to have.
spec fn cancels(a: Number, b: Number) -> Bool {
  every i, term in a.terms() {
    if b.knows(term.exponent) { i < b.terms().size and term.matches(b.terms()[i]) }
  }
}

pub proof fn total_cancellation_is_undecided(a: Number, b: Number) {
  require cancels(a, b), cancels(b, a), not (a.is_exact() and b.is_exact())

  claim a.compare(b) is :undecided
}

pub proof fn order_is_antisymmetric(a: Number, b: Number) {
  claim (a.compare(b) is :less) == (b.compare(a) is :greater)
}

pub proof fn order_is_transitive(a: Number, b: Number, c: Number) {
  require a.compare(b) is :less, b.compare(c) is :less

  claim a.compare(c) is :less

  // Without this the search is long, and an unrelated edit can lose it.
  number.less_chains(a, b, c)
}

// Whether `truth` is an exact number that `rough` could stand for.
spec fn could_be(rough: Number, truth: Number) -> Bool {
  truth.is_exact()
    and begins_with(truth, rough)
    and every i in rough.terms().size..truth.terms().size {
      not rough.knows(truth.terms()[i].exponent)
    }
}

pub proof fn unknown_terms_never_change_an_order(
  a: Number,
  b: Number,
  true_a: Number,
  true_b: Number,
) {
  require could_be(a, true_a), could_be(b, true_b)

  // That covers :greater too, since the order is antisymmetric.
  claim if a.compare(b) is :less { true_a.compare(true_b) is :less }

  prove if a.compare(b) is :less {
    any at in 0..=a.terms().size { loses_at(a, b, at) }
  }

  prove every at in 0..=a.terms().size {
    if loses_at(a, b, at) { loses_at(true_a, true_b, at) }
  } by {
    loss_survives(a, b, true_a, true_b, at)
  }
}

// Whether `a` has a term at this position that's of a lower exponent than anything left of `b`.
spec fn leads_at(a: Number, b: Number, at: Int) -> Bool {
  0 <= at < a.terms().size
    and b.knows(a.terms()[at].exponent)
    and (at >= b.terms().size or a.terms()[at].exponent.below(b.terms()[at].exponent))
}

// Whether the terms at this position are the first that differ, and make `a` the smaller number.
spec fn loses_at(a: Number, b: Number, at: Int) -> Bool {
  (mine, theirs) = (a.terms(), b.terms())
  0 <= at <= min(mine.size, theirs.size)
    and every i in 0..at { mine[i].matches(theirs[i]) }
    and ((leads_at(a, b, at) and mine[at].coefficient.p() < 0)
      or (leads_at(b, a, at) and theirs[at].coefficient.p() > 0)
      or (at < min(mine.size, theirs.size)
        and mine[at].exponent.matches(theirs[at].exponent)
        and mine[at].coefficient.below(theirs[at].coefficient)))
}

proof fn loss_survives(a: Number, b: Number, true_a: Number, true_b: Number, at: Int) {
  require could_be(a, true_a), could_be(b, true_b)

  claim if loses_at(a, b, at) { loses_at(true_a, true_b, at) }

  prove if loses_at(a, b, at) { loses_at(true_a, b, at) }
  prove if loses_at(true_a, b, at) { loses_at(true_a, true_b, at) }
}

pub proof fn unknown_terms_never_change_an_ordinary_part(rough: Number, truth: Number) {
  require could_be(rough, truth)

  claim if rough.ordinary_part() returns part { truth.ordinary_part().matches(part) }
}
