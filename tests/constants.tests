// A limit's constants have to be ordinary numbers.

import infinitesimal { Approach, Fraction, Number, Problem, limit }
import ./formulas { as_number }
import ./helpers { unknown }

const epsilon: Number = Number.epsilon()
const above_zero: Approach = :above(Fraction(0))
const near_zero: Approach = :near(Fraction(0))

// The slope of x².
fn slope(x: Number) -> Number fails Problem {
  as_number(limit(near_zero, h => x.add(h).powi(2).sub(x.powi(2)).div(h)))
}

test "a second derivative is refused as a limit of limits" {
  three = Number(3)
  expect "{slope(three)}" == "6"
  expect limit(near_zero, k => slope(three.add(k)).sub(slope(three)).div(k)) fails :not_ordinary
}

test "a second derivative can be taken with one limit" {
  three = Number(3)
  second = limit(near_zero, h => {
    three.add(h).powi(2).sub(Number(18)).add(three.sub(h).powi(2)).div(h.powi(2))
  })

  expect second == :finite(Fraction(2))
}

test "an inner limit that uses the outer argument is refused" {
  expect limit(
    above_zero,
    x => as_number(limit(above_zero, y => x.div(x.add(y)))),
  ) fails :not_ordinary
  expect limit(above_zero, x => as_number(limit(above_zero, _ => x))) fails :not_ordinary
}

test "an inner limit that leaves the outer argument alone is answered" {
  one = Number(1)
  outer = limit(:near(Fraction(2)), x => {
    x.mul(as_number(limit(:near(Fraction(1)), y => y.powi(3).sub(one).div(y.sub(one)))))
  })

  expect outer == :finite(Fraction(6))
}

test "a limit whose argument meets ε is refused" {
  expect limit(above_zero, x => x.div(x.add(epsilon))) fails :not_ordinary
  expect limit(above_zero, x => x.max(epsilon.div(Number(2))).div(x)) fails :not_ordinary
  expect limit(above_zero, x => x.div(epsilon)) fails :not_ordinary
  expect limit(above_zero, x => x.sub(epsilon).div(x)) fails :not_ordinary
}

test "a constant that's inexact or infinite isn't ordinary either" {
  near_one = Approach.near(Fraction(1))
  expect limit(near_one, x => x.add(epsilon)) fails :not_ordinary
  expect limit(near_one, x => x.mul(Number(1).add(unknown(1)))) fails :not_ordinary
  expect limit(near_one, _ => Number.omega()) fails :not_ordinary
  expect limit(near_one, _ => Number(5)) == :finite(Fraction(5))
}

test "a constant can be ordinary though ε went into making it" {
  near_two = Approach.near(Fraction(2))
  expect limit(near_two, x => x.mul(Number(3).add(epsilon).sub(epsilon))) == :finite(Fraction(6))
  expect limit(near_two, x => x.mul(Number(1).max(epsilon))) == :finite(Fraction(2))
}

test "the refusal says what's wrong" {
  expect "{Problem.not_ordinary}" == "a limit's constants have to be ordinary numbers"
}
