// A slow model of the numbers, which never drops a term, and generated numbers to try it on.
//
// A Sample is a number together with a true value that it could stand for, unknown terms included.
// Whatever the package says about the numbers has to hold of those true values.

import infinitesimal { Fraction, Number, Order, TermCount }

// Each coefficient that isn't zero, by its exponent in sixths.
pub data Series { coefficients: Map<Int, Fraction> = Map() }

pub fn Series.put(edit self, sixths: Int, coefficient: Fraction) {
  @coefficients[sixths] = @at(sixths).add(coefficient)
  if @at(sixths).is_zero() { _ = @coefficients.swap_remove(sixths) }
}

pub fn Series.at(self, sixths: Int) -> Fraction { @coefficients.get(sixths) else Fraction(0) }

pub fn Series.plus(self, other: Series) -> Series {
  var sum = self
  for sixths, coefficient in other.coefficients { sum.put(sixths, coefficient) }
  sum
}

pub fn Series.minus(self, other: Series) -> Series {
  var difference = self
  for sixths, coefficient in other.coefficients { difference.put(sixths, coefficient.neg()) }
  difference
}

pub fn Series.times(self, other: Series) -> Series {
  var product = Series {}
  for i, a in @coefficients {
    for j, b in other.coefficients { product.put(i + j, a.mul(b)) }
  }

  product
}

pub fn Series.to_the(self, count: Size) -> Series {
  var product = Series { coefficients: Map.of_pairs([(0, Fraction(1))]) }
  for _ in 0..count { product = product.times(self) }
  product
}

// Schoolbook long division by a series that isn't zero, which stops after `count` terms.
pub fn Series.over(self, divisor: Series, count: Int) -> Series {
  first = divisor.coefficients.keys().min() else panic("the divisor is zero")
  var quotient = Series {}, remainder = self
  for _ in 0..count {
    next = remainder.coefficients.keys().min() else break
    var step = Series {}
    step.put(next - first, remainder.at(next).div(divisor.at(first)))
    quotient = quotient.plus(step)
    remainder = remainder.minus(step.times(divisor))
  }

  quotient
}

pub fn Series.sign(self) -> Order {
  leading = @coefficients.keys().min() else return :equal
  if @at(leading).sign() < 0 { :less } else { :greater }
}

// The series as a number that keeps `count` terms.
pub fn Series.number(self, count: TermCount) -> Number {
  var sum = Number(0).keeping(count)
  for sixths, coefficient in @coefficients {
    sum = sum.add(Number.term(coefficient, Fraction(sixths, 6)))
  }

  sum
}

pub fn known_terms(number: Number) -> Series {
  var series = Series {}
  for term in number.terms() { series.put(in_sixths(term.exponent), term.coefficient) }
  series
}

pub fn in_sixths(exponent: Fraction) -> Int {
  sixths = exponent.mul(Fraction(6))
  expect sixths.is_whole()
  sixths.numerator().to_int() else panic("exponents are small")
}

// Whether the number lists exactly the terms that the true value has before its knowledge ends.
pub fn describes(number: Number, truth: Series) -> Bool {
  end = number.unknown_from()
  expected = truth.coefficients.keys()
    .sorted()
    .filter(sixths => if end is some(exponent) {
      Fraction(sixths, 6).compare(exponent) < 0
    } else {
      true
    })
    .map(sixths => (truth.at(sixths), Fraction(sixths, 6)))
  number.terms().map(term => (term.coefficient, term.exponent)) == expected
}

// There are few exponents and coefficients, so that terms often meet and cancel.
const exponents_in_sixths = [0, 6, 3, 12, -6, 2, 9, 18, -3]

pub type ExponentIndex = Int where 0 <= it < 9
pub type SmallInt = Int where -3 <= it <= 3
pub type SmallCount = Int where 1 <= it <= 6
pub data SampleTerm { halves: SmallInt, exponent: ExponentIndex }
pub type SampleTerms = List<SampleTerm> where it.size <= 8
pub data Sample { terms: SampleTerms, hidden_from: ExponentIndex?, count: SmallCount? }

pub fn Sample.truth(self) -> Series {
  var series = Series {}
  for term in @terms {
    series.put(exponents_in_sixths[term.exponent], Fraction(term.halves, 2))
  }

  series
}

pub fn Sample.number(self) -> Number {
  var number = Number(0)
  for term in @terms {
    number = number.add(Number.term(Fraction(term.halves, 2), exponent_at(term.exponent)))
  }

  if @hidden_from is some(index) { number = number.add(Number.unknown(exponent_at(index))) }
  if @count is some(count) { number.keeping(count) } else { number }
}

fn exponent_at(index: ExponentIndex) -> Fraction { Fraction(exponents_in_sixths[index], 6) }
