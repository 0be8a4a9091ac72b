// The number type, and the ways to make one and to read its terms.

part answers
part elementary
part exactness
part inheritance
part meaning
part notation
part order
part origin
part power_lemmas
part powers
part products
part recurrence
part rounding
part rounding_lemmas
part sharpness
part small_powers
part spare_terms
part sums
part taylor
part taylor_lemmas

import ./fraction { Fraction }
import ./math/bound { Bound, sums_keep_order }
import ./math/equations { Function, Solution, has_reciprocal_slope, has_slope }
import ./math/ratio { Ratio, in_common_units }
import ./math/series { Series, regroup }
import ./problem { Problem }
import ./product_queue { ProductQueue }
import ./term {
  Horizon, Multiple, Term, in_order, negate_each, split_first, split_last, start_of, sum_of,
  times_each, weight_each,
}

pub type TermCount = Int where it >= 1

// How many leading terms arithmetic keeps, unless `keeping` chose another count.
pub const default_max_terms = 16

// A sum of powers of ε, such as 3 - 2ε^(1/2) + O(ε^4).
//
// The fields are private and the type isn't Equal, so that other packages can't use `==`. It would
// call two numbers equal when only their known terms are.
pub type Number { known: List<Term>, horizon: Horizon, chosen_terms: TermCount?, origin: Origin }
  claim @known.size <= (@chosen_terms else default_max_terms)
  claim every term in @known { term.coefficient.p() != 0 and @horizon.knows(term.exponent) }
  claim every j in 0..@known.size {
    every i in 0..j { @known[i].exponent.below(@known[j].exponent) }
  }

// Whether the term with this exponent is known, for claims.
pub spec fn Number.knows(self, exponent: Fraction) -> Bool { @horizon.knows(exponent) }

// Write `Number(3)` or `Number(1, 3)` for an ordinary number.
pub fn Number.new(numerator: Int, denominator: Int = 1) -> Number {
  require denominator != 0
  claim result.is_exactly(Series.constant(Fraction(numerator, denominator).value()))

  Number.from_fraction(Fraction(numerator, denominator))
}

pub fn Number.from_fraction(value: Fraction) -> Number {
  claim result.is_exactly(Series.constant(value.value())) and result.chosen_terms is none

  Number.term(value, Fraction(0))
}

// The infinitesimal, ε.
pub fn Number.epsilon() -> Number { Number.term(Fraction(1), Fraction(1)) }

// 1/ε, which is above every fraction.
pub fn Number.omega() -> Number { Number.term(Fraction(1), Fraction(-1)) }

// Returns coefficient × ε^exponent.
pub fn Number.term(coefficient: Fraction, exponent: Fraction) -> Number {
  claim result.is_exactly(Series.term(coefficient.value(), exponent.value()))
  claim result.chosen_terms is none and result.origin == Origin {}

  known: List<Term> = if coefficient.is_zero() { [] } else { [Term { coefficient, exponent }] }
  Number { known, horizon: :endless, chosen_terms: none, origin: Origin {} }
}

// Returns O(ε^exponent), of which all that's known is that it has no term with a lower exponent.
pub fn Number.unknown(exponent: Fraction) -> Number {
  claim result.terms().is_empty() and result.end() == :at(exponent.value())
  claim result.origin == Origin {}

  Number.blank(:at(exponent), none, Origin {})
}

// Returns this number with at most `count` leading terms. What's computed from it keeps that many
// too, and if both operands have a count of their own, the larger one.
pub fn Number.keeping(self, count: TermCount) -> Number {
  claim result.is_cut_from(@series(), @end())
  claim result.chosen_terms == count and result.origin == @origin
  claim result.known.size == min(count, @known.size)
  claim if count < @known.size { result.end().below(@end()) }

  var kept = Number.blank(@horizon, count, @origin)
  for at, term in @known {
    // What's kept lacks only the terms to come, until one is dropped.
    invariant kept.is_building(@series(), @end(), sum_of(@known[at..]))
    invariant kept.known.size == min(count, at)
    invariant if at > count { kept.end().below(@end()) } else { kept.end() == @end() }

    spec before = kept
    kept.append(term)
    proof append_from(before, kept, @series(), @end(), @known, at)
  }

  kept
}

// How many leading terms arithmetic on this number keeps.
pub fn Number.max_terms(self) -> TermCount { @chosen_terms else default_max_terms }

// The known terms, largest first. None of them is zero.
pub fn Number.terms(self) -> [Term] { @known }

// The lowest exponent whose term isn't known, or none if the number is exact.
pub fn Number.unknown_from(self) -> Fraction? {
  claim @end() == if result is some(end) { :at(end.value()) } else { :endless }

  if @horizon is :at(end) { end } else { none }
}

// Whether the known terms are the whole number.
pub fn Number.is_exact(self) -> Bool {
  claim result == (@end() is :endless)

  @horizon is :endless
}

// Returns the coefficient of ε^exponent, or fails with :undecided if it isn't known.
pub fn Number.coefficient(self, exponent: Fraction) -> Fraction fails Problem {
  if not @horizon.covers(exponent) { fail :undecided }
  @known.first_where(term => term.exponent.compare(exponent) == 0)?.coefficient else Fraction(0)
}

// A result starts with no terms, and gets them from `append`.
fn Number.blank(take horizon: Horizon, chosen_terms: TermCount?, origin: Origin) -> Number {
  claim result.series() == Series.zero() and result.end() == horizon.value()
  claim result.chosen_terms == chosen_terms and result.origin == origin

  Number { known: [], horizon, chosen_terms, origin }
}

// Adds a result's next term. If there's no room for it, that's where knowledge ends.
fn Number.append(edit self, take term: Term) {
  spec is_due = (old term).coefficient.p() != 0 and (old self).knows((old term).exponent)
  spec has_room = old @known.size < (old self).max_terms()

  claim @known == if is_due and has_room { old @known + [old term] } else { old @known }
  claim @horizon == if is_due and not has_room { :at((old term).exponent) } else { old @horizon }
  claim @origin == old @origin
  claim @follows(old self, term) by { split_last(old @known, term) }

  if @known.last() is some(last) and last.exponent.compare(term.exponent) >= 0 {
    panic("terms are worked out from the largest to the smallest")
  }

  if term.coefficient.is_zero() or not @horizon.covers(term.exponent) { return }
  if @known.size < @max_terms() { @known.push(term) } else { @horizon = :at(term.exponent) }
}
