import infinitesimal { Fraction, Number }
import ./helpers { one, polynomial, power, unknown }
import ./model { Sample, Series, SmallInt, describes, known_terms }

test "a root follows the binomial series" {
  expect "{polynomial([1, 1]).keeping(4).sqrt()}" == "1 + (1/2)ε - (1/8)ε^2 + (1/16)ε^3 + O(ε^4)"
  expect "{polynomial([0, 4, 4]).keeping(2).sqrt()}" == "2ε^(1/2) + ε^(3/2) + O(ε^(5/2))"
  expect "{polynomial([0, -8]).pow(Fraction(-1, 3))}" == "-(1/2)ε^(-1/3)"
}

test "a root that comes out even is exact" { expect "{polynomial([1, -2, 1]).sqrt()}" == "1 - ε" }

test "a huge exponent costs no more than the terms that are kept" {
  growth = polynomial([1, 1]).keeping(3).powi(1_000_000_000_000)
  expect "{growth}" == "1 + 1000000000000ε + 499999999999500000000000ε^2 + O(ε^3)"
}

test "a power knows as much as its base allows" {
  expect "{power(2).add(unknown(5)).sqrt()}" == "ε + O(ε^4)"
  expect "{unknown(2).powi(3)}" == "O(ε^6)"
  expect "{unknown(2).pow(Fraction(1, 3))}" == "O(ε^(2/3))"
  expect "{Number(0).sqrt()}" == "0"
  expect "{each(Number(0), unknown(-1)).powi(0)}" == "1"
  expect power(1).keeping(3).powi(each(0, 2)).max_terms() == 3
}

test "a power with no exact answer is refused" {
  expect polynomial([2, 1]).sqrt() fails :irrational
  expect power(1).neg().sqrt() fails :not_real
  expect Number(0).powi(-1) fails :division_by_zero
  expect unknown(2).powi(-1) fails :undecided
  expect unknown(2).sqrt() fails :undecided
}

test "whole powers agree with the model" (a: Sample, n: SmallInt) {
  if n >= 0 {
    expect describes(a.number().powi(n), a.truth().to_the(n))
  } else if not a.number().terms().is_empty() {
    inverse = a.number().powi(n)
    expect describes(inverse, known_terms(one).over(a.truth().to_the(-n), inverse.terms().size + 1))
  }
}

test "a small power of terms that are far apart agrees with the model" {
  (n, count) = (each(1..=5), each(70, 1_000))
  var truth = Series {}
  for i in 1..=[70, 20, 9, 7, 6][n - 1] { truth.put(i * i * i - 9, Fraction(2 * i - 5)) }

  (found, expected) = (truth.number(count).powi(n), truth.to_the(n))
  dropped = expected.coefficients.keys().sorted().get(count).map(sixths => Fraction(sixths, 6))
  expect describes(found, expected)
  expect found.unknown_from() == dropped and found.max_terms() == count
}

// The 8th power is the highest that's multiplied out.
test "a power of terms that are far apart is cut off alike by both methods" {
  var base = Number(0).keeping(100)
  for i in 1..=5 { base = base.add(power(i * i * i)) }

  (n, start, end) = each(
    (8, "ε^8 + 8ε^15 + 28ε^22 + ", " + 336ε^202 + O(ε^204)"),
    (9, "ε^9 + 9ε^16 + 36ε^23 + ", " + 1512ε^192 + O(ε^194)"),
  )
  found = base.powi(n)
  expect found.terms().size == 100 and "{found}".starts_with(start) and "{found}".ends_with(end)
}

test "a cube root undoes a cube" (a: Sample) {
  expect describes(a.number().powi(3).pow(Fraction(1, 3)), a.truth())
}

type Degree = Int where 2 <= it <= 4

test "a root's known terms multiply back to its base" (a: Sample, degree: Degree) {
  base = Number(1).add(a.number().mul(power(2)))
  truth = known_terms(one).plus(a.truth().times(known_terms(power(2))))
  root = base.pow(Fraction(1, degree))

  // The root leads with 1, so its first wrong or missing term is the first term of this error.
  error = known_terms(root).to_the(degree).minus(truth)
  expect describes(root.sub(root), error)
}
