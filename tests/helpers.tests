import infinitesimal { Fraction, Number }

// ε^(top/bottom)
pub fn power(top: Int, bottom: Int = 1) -> Number {
  Number.term(Fraction(1), Fraction(top, bottom))
}

// O(ε^exponent)
pub fn unknown(exponent: Int) -> Number { Number.unknown(Fraction(exponent)) }

// The first coefficient, plus the second times ε, and so on.
pub fn polynomial(coefficients: [Int]) -> Number {
  var sum = Number(0)
  for n, coefficient in coefficients {
    sum = sum.add(Number.term(Fraction(coefficient), Fraction(n)))
  }

  sum
}
