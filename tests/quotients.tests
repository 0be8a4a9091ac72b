import infinitesimal { Fraction, Number }
import ./helpers { polynomial, power, unknown }
import ./model { Sample, describes }

test "a division that comes out even is exact" {
  expect "{polynomial([1, 0, -1]).keeping(2).div(polynomial([1, -1]))}" == "1 + ε"
  expect "{polynomial([3, 1]).div(power(1, 2))}" == "3ε^(-1/2) + ε^(1/2)"
  expect "{Number(0).div(Number(2).add(unknown(1)))}" == "0"
}

test "an endless quotient is cut off where its next term would be" {
  expect "{Number(1).keeping(3).div(polynomial([2, 0, 1]))}" == "1/2 - (1/4)ε^2 + (1/8)ε^4 + O(ε^6)"
}

test "undoing an endless quotient doesn't claim to be exact" {
  divisor = polynomial([1, -1])
  back = Number(1).div(divisor).mul(divisor)
  expect "{back}" == "1 + O(ε^16)"
  expect back.compare(Number(1)) == :undecided
}

test "equal endless quotients are undecided, though their cross products are equal" {
  (a, b, c, d) = (polynomial([2, 1]), polynomial([3, 1]), polynomial([4, 2]), polynomial([6, 2]))
  expect a.div(b).compare(c.div(d)) == :undecided
  expect a.mul(d).compare(b.mul(c)) == :equal
}

test "a quotient knows as much as its operands allow" {
  expect "{Number(1).div(polynomial([0, 1, 1]).add(unknown(3)))}" == "ε^-1 - 1 + O(ε)"
  expect "{unknown(3).div(power(1))}" == "O(ε^2)"
}

test "a divisor that is zero, or may be, is refused" {
  expect Number(each(0, 1)).div(Number(0)) fails :division_by_zero
  expect Number(each(0, 1)).div(unknown(5)) fails :undecided
}

test "coefficients grow as large as they need to" {
  fibonacci = power(1).keeping(200).div(polynomial([1, -1, -1]))
  expect "{fibonacci.coefficient(Fraction(200))}" == "280571172992510140037611932413038677189525"
}

test "quotients agree with the model" (a: Sample, b: Sample) {
  if b.number().terms().is_empty() {
    expect a.number().div(b.number()) fails :division_by_zero | :undecided
    return
  }

  // The model goes one term further, so a term that's missing at the end shows up too.
  quotient = a.number().div(b.number())
  expect describes(quotient, a.truth().over(b.truth(), quotient.terms().size + 1))
  if a.number().is_exact() and b.number().is_exact() {
    expect quotient.is_exact() or quotient.terms().size == quotient.max_terms()
  }
}

test "a refusal says why" {
  message = ("{Number(1).div(Number(0))}") catch problem { "{problem}" }
  expect message == "division by zero"
}
