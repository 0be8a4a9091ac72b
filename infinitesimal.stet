// An ordered number type with infinitely small and infinitely large parts.

pub module

import ./src/fraction
import ./src/limits
import ./src/number
import ./src/problem
import ./src/term

pub type Number = number.Number
pub type Order = number.Order
pub type TermCount = number.TermCount
pub type Term = term.Term
pub type Fraction = fraction.Fraction
pub type Problem = problem.Problem
pub type Approach = limits.Approach
pub type Limit = limits.Limit

// Returns the limit of `f`. If it fails with :undecided, a larger `max_terms` may settle it.
//
// The argument is ε away from the point, so the constants in `f` have to be ordinary numbers. One
// that held an ε would move along with the argument.
pub fn limit<E>(
  approach: Approach,
  f: fn(Number) -> Number fails E,
  max_terms: TermCount = number.default_max_terms,
) -> Limit fails Problem | E {
  limits.find(approach, f, max_terms)
}
