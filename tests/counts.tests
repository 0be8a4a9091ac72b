// The count of terms has to reach every result, or a later step would keep the wrong number.

import infinitesimal { Approach, Fraction, Number, limit }
import ./formulas { Elementary }
import ./helpers { after_cancelling, epsilon, near_zero, omega, one, polynomial, unknown }

// One number of each kind that the arithmetic treats apart. Nobody has chosen its count.
fn of_each_kind() -> Number { each(Number(0), unknown(2), Number(8), polynomial([1, 1])) }

fn with_count(number: Number, count: Int?) -> Number {
  if count is some(chosen) { number.keeping(chosen) } else { number }
}

// A count of 16 that nobody chose gives way to any other, which `max_terms` alone can't show.
fn chosen_count(number: Number) -> Int? {
  if number.add(Number(0).keeping(1)).max_terms() == number.max_terms() {
    number.max_terms()
  } else {
    none
  }
}

test "a result of two operands has the chosen count, or the larger of two" {
  (mine, theirs, expected): (Int?, Int?, Int?) = each(
    (none, none, none),
    (3, none, 3),
    (none, 3, 3),
    (40, none, 40),
    (none, 40, 40),
    (3, 5, 5),
    (5, 3, 5),
  )
  (a, b) = (with_count(of_each_kind(), mine), with_count(of_each_kind(), theirs))
  expect chosen_count(a.add(b)) == expected
  expect chosen_count(a.sub(b)) == expected
  expect chosen_count(a.mul(b)) == expected
  if not b.terms().is_empty() { expect chosen_count(a.div(b)) == expected }
}

test "a result of one operand has that operand's count" {
  count: Int? = each(none, 3, 40)
  a = with_count(of_each_kind(), count)
  expect chosen_count(a.neg()) == count
  expect chosen_count(a.neg().abs()) == count
  expect chosen_count(a.floor()) == count and chosen_count(a.ceil()) == count
  expect chosen_count(a.powi(each(0, 1, 2))) == count
  expect chosen_count(a.pow(Fraction(1, 3))) == count
  if not a.terms().is_empty() { expect chosen_count(a.powi(-1)) == count }
}

test "an exponential, a logarithm or a trigonometric function has its argument's count" {
  count: Int? = each(none, 3, 40)
  near_one = polynomial([1, 1])
  a = each(Number(0), Number(1), epsilon, near_one, omega, omega.neg(), unknown(0))
  result = each(Elementary.all).apply(with_count(a, count)) catch _ { return }
  expect chosen_count(result) == count
}

test "a sum keeps 16 terms unless an operand chose, and records one that it drops" {
  expect one.add(one).max_terms() == 16
  expect "{one.keeping(1).add(epsilon)}" == "1 + O(ε)"
}

test "a product keeps as many terms as its second operand chose" {
  expect "{polynomial([1, 1]).mul(polynomial([1, 1]).keeping(2))}" == "1 + 2ε + O(ε^2)"
}

test "an endless result has 16 terms if nobody chose, and otherwise the chosen count" {
  count: Int? = each(none, 1, 3, 40)
  base = with_count(polynomial([1, -1]), count)
  for endless in [Number(1).div(base), base.powi(-1), base.sqrt(), base.powi(50)] {
    expect endless.terms().size == (count else 16)
    expect endless.unknown_from() == Fraction(count else 16)
  }
}

test "min and max return one operand with its own count" {
  (low, high) = (Number(1).keeping(3), Number(2).keeping(5))
  expect low.min(high).max_terms() == 3 and high.min(low).max_terms() == 3
  expect low.max(high).max_terms() == 5 and high.max(low).max_terms() == 5
}

test "min and max lose a chosen count if they return the other operand" {
  (chosen, divisor) = (epsilon.keeping(40), polynomial([1, -1]))
  (larger, smaller) = (chosen.max(Number(1)).div(divisor), chosen.min(Number(1)).div(divisor))
  expect larger.terms().size == 16 and larger.unknown_from() == Fraction(16)
  expect smaller.terms().size == 40 and smaller.unknown_from() == Fraction(41)
}

test "a limit keeps 16 terms unless it's told otherwise" {
  point = Fraction(2)
  approach = each(Approach.near(point), :above(point), :below(point), :infinity, :negative_infinity)
  expect limit(approach, x => Number(x.max_terms())) == :finite(Fraction(16))
  expect limit(approach, x => Number(x.max_terms()), max_terms: 40) == :finite(Fraction(40))
}

test "a limit survives the loss of 15 terms by default, but not of 16" {
  expect limit(near_zero, x => after_cancelling(x, 15)) == :finite(Fraction(1))
  expect limit(near_zero, x => after_cancelling(x, 16)) fails :undecided
}
