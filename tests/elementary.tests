// Examples of exponentials, logarithms and trigonometry. taylor_model.tests tries generated ones.

import infinitesimal { Fraction, Number, Problem }
import ./helpers { epsilon, omega, polynomial, power, unknown }

test "a series keeps as many terms as its argument, and ends at the first that it drops" {
  x = epsilon.keeping(3)
  expect "{x.exp()}" == "1 + ε + (1/2)ε^2 + O(ε^3)"
  expect "{x.sin()}" == "ε - (1/6)ε^3 + (1/120)ε^5 + O(ε^7)"
  expect "{x.cos()}" == "1 - (1/2)ε^2 + (1/24)ε^4 + O(ε^6)"
  expect "{x.tan()}" == "ε + (1/3)ε^3 + (2/15)ε^5 + O(ε^7)"
  expect "{x.atan()}" == "ε - (1/3)ε^3 + (1/5)ε^5 + O(ε^7)"
}

test "exponents can be fractions" {
  expect "{Number(1).add(power(1, 2)).keeping(3).ln()}"
    == "ε^(1/2) - (1/2)ε + (1/3)ε^(3/2) + O(ε^2)"
}

test "a term that cancels isn't counted" {
  expect "{epsilon.sub(power(2).div(Number(2))).keeping(3).exp()}" == "1 + ε - (1/3)ε^3 + O(ε^4)"
}

test "exponents that are far apart cost no more than the terms that are kept" {
  x = power(1, 1_000_000_000).add(power(1_000_000_000)).keeping(2)
  expect "{x.cos()}" == "1 - (1/2)ε^(1/500000000) + O(ε^(1/250000000))"
}

test "a result is exact at the centre" {
  zero = Number(0)
  for result in [zero.exp(), zero.cos()] { expect result.compare(Number(1)) == :equal }
  for result in [zero.sin(), zero.tan(), zero.atan(), Number(1).ln()] {
    expect result.compare(zero) == :equal
  }
}

test "a series can be compared" {
  expect epsilon.sin().compare(epsilon) == :less
  expect epsilon.tan().compare(epsilon) == :greater
}

test "undoing a logarithm doesn't claim to be exact" {
  back = polynomial([1, 1]).ln().exp()
  expect "{back}" == "1 + ε + O(ε^17)"
  expect back.compare(polynomial([1, 1])) == :undecided
}

test "a series knows as much as its argument allows" {
  rough = epsilon.add(unknown(3))
  expect "{rough.exp()}" == "1 + ε + (1/2)ε^2 + O(ε^3)"
  expect "{rough.cos()}" == "1 - (1/2)ε^2 + O(ε^4)"
  expect "{unknown(1).cos()}" == "1 + O(ε^2)"
  expect "{Number(1).add(unknown(1)).ln()}" == "O(ε)"
}

test "the largest count of terms is allowed" {
  x = epsilon.add(unknown(4)).keeping(Int.max_value())
  expect "{x.tan()}" == "ε + (1/3)ε^3 + O(ε^4)"
  expect "{x.atan()}" == "ε - (1/3)ε^3 + O(ε^4)"
  expect "{x.ln()}" == "O(ε^(-1/{Int.max_value()}))"
}

test "a sine or a cosine is O(1) if its angle is infinitely large, or too little is known of it" {
  angle = each(omega, omega.neg().add(Number(1)), unknown(0), unknown(-3))
  expect "{angle.sin()}" == "O(1)"
  expect "{angle.cos()}" == "O(1)"
}

test "the exponential of a negative, infinitely large number is bounded by the count of terms" {
  expect "{omega.neg().exp()}" == "O(ε^16)"
  expect "{power(-1, 99).neg().add(unknown(0)).keeping(3).exp()}" == "O(ε^3)"
}

test "the logarithm of an infinitely small or large number is bounded by the count of terms" {
  expect "{polynomial([0, 2]).ln()}" == "O(ε^(-1/16))"
  expect "{omega.keeping(4).ln()}" == "O(ε^(-1/4))"
}

test "a bare O is never taken for an exact number" {
  bare = each(omega.sin(), omega.cos(), omega.neg().exp(), epsilon.ln())
  expect bare.terms().is_empty() and not bare.is_exact()
  expect bare.sign() == :undecided and bare.compare(bare) == :undecided
  expect Number(1).div(bare) fails :undecided
}

test "a logarithm that isn't real is refused, whatever else is wrong with it" {
  expect each(Number(0), epsilon.neg(), Number(-1), Number(-2), omega.neg()).ln() fails :not_real
}

test "an argument that isn't known well enough is refused" {
  expect each(unknown(1), unknown(0), unknown(-1)).ln() fails :undecided
  x = each(unknown(0), unknown(-1))
  expect x.exp() fails :undecided
  expect x.tan() fails :undecided
  expect x.atan() fails :undecided
}

test "a result that no power of ε bounds is refused" {
  expect omega.exp() fails :no_series
  expect each(omega, omega.neg()).tan() fails :no_series
}

test "an ordinary part that isn't the centre is refused" {
  x = each(Number(1), polynomial([1, 1]), Number(-1, 2).add(unknown(1)))
  expect x.exp() fails :irrational
  expect x.sin() fails :irrational
  expect x.cos() fails :irrational
  expect x.tan() fails :irrational
  expect x.atan() fails :irrational
  expect x.add(Number(1)).ln() fails :irrational
}

test "the arctangent of an infinitely large number is refused, since it's close to π/2" {
  expect each(omega, omega.neg()).atan() fails :irrational
}

test "the refusals say what's wrong, for roots too" {
  expect "{Problem.no_series}" == "the result can't be written in powers of ε"
  expect "{Problem.not_real}" == "the result isn't a real number"
  expect "{Problem.irrational}"
    == "the result needs a coefficient that isn't a fraction, so it can't be exact"
}
