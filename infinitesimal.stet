// An ordered number type with infinitely small and infinitely large parts.

pub module

part src/limits

import ./src/fraction
import ./src/number
import ./src/problem
import ./src/term

pub type Number = number.Number
pub type Order = number.Order
pub type TermCount = number.TermCount
pub type Term = term.Term
pub type Fraction = fraction.Fraction
pub type Problem = problem.Problem
