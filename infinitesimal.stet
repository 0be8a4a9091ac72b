// An ordered number type with infinitely small and infinitely large parts.

pub module

import ./src/fraction
import ./src/limits
import ./src/number
import ./src/problem
import ./src/term

pub type Number = number.Number
pub type Order = number.Order
pub type TermCount = number.TermCount
pub type Term = term.Term
pub type Fraction = fraction.Fraction
pub type Problem = problem.Problem
pub type Approach = limits.Approach
pub type Limit = limits.Limit

// Returns the limit of `f`. If it fails with :undecided, a larger `max_terms` may settle it.
//
// The argument is ε away from the point, so a constant in `f` that held an ε would move along with
// it. The limit fails with :not_ordinary if its value rests on a constant that isn't exactly a
// fraction, such as the argument of an enclosing limit. To tell, it calls `f` twice on each side.
pub fn limit<E>(
  approach: Approach,
  f: fn(Number) -> Number fails Problem | E,
  max_terms: TermCount = number.default_max_terms,
) -> Limit fails Problem | E {
  limits.find(approach, f, max_terms)
}
