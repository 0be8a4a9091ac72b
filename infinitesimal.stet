// An ordered number type with infinitely small and infinitely large parts.

pub module

import ./src/fraction
import ./src/problem

pub type Fraction = fraction.Fraction
pub type Problem = problem.Problem
