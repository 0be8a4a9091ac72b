// Numbers and functions that several files of tests use.

import infinitesimal { Approach, Fraction, Number }

pub const one: Number = Number(1)
pub const epsilon: Number = Number.epsilon()
pub const omega: Number = Number.omega()

pub const near_zero: Approach = :near(Fraction(0))
pub const above_zero: Approach = :above(Fraction(0))

// A failure of a function's own, which isn't a Problem.
pub data OutOfDomain {}

// ε^(top/bottom)
pub fn power(top: Int, bottom: Int = 1) -> Number {
  Number.term(Fraction(1), Fraction(top, bottom))
}

// O(ε^exponent)
pub fn unknown(exponent: Int) -> Number { Number.unknown(Fraction(exponent)) }

// The first coefficient, plus the second times ε, and so on.
pub fn polynomial(coefficients: [Int]) -> Number {
  var sum = Number(0)
  for n, coefficient in coefficients {
    sum = sum.add(Number.term(Fraction(coefficient), Fraction(n)))
  }

  sum
}

// (1/(1 - x) - 1 - x - … - x^(n-1)) / x^n, in which the first n terms cancel.
pub fn after_cancelling(x: Number, n: Int) -> Number {
  var rest = one.div(one.sub(x))
  for i in 0..n { rest = rest.sub(x.powi(i)) }
  rest.div(x.powi(n))
}
