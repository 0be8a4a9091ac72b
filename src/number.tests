// 1 + ε + ε^2 + …, as far as there's room.
fn geometric(count: Int) -> Number {
  var number = Number.blank(:endless, none, Origin {})
  for n in 0..count {
    number.append(Term { coefficient: Fraction(1), exponent: Fraction(n) })
  }

  number
}

test "a number prints as a sum of powers" {
  expect "{Number(0)}" == "0"
  expect "{Number(-2, 4)}" == "-1/2"
  expect "{Number.epsilon()}" == "ε"
  expect "{Number.omega()}" == "ε^-1"
  expect "{Number.term(Fraction(-3, 4), Fraction(-1, 2))}" == "-(3/4)ε^(-1/2)"
  expect "{Number.term(Fraction(0), Fraction(5))}" == "0"
  expect "{Number.unknown(Fraction(0))}" == "O(1)"
}

test "knowledge ends at the first term that's dropped" {
  expect "{geometric(3).keeping(3)}" == "1 + ε + ε^2"
  expect "{geometric(9).keeping(2)}" == "1 + ε + O(ε^2)"
  expect "{geometric(9).keeping(2).keeping(5)}" == "1 + ε + O(ε^2)"
  expect geometric(16).is_exact() and geometric(16).unknown_from() is none
  expect geometric(17).terms().size == 16 and geometric(17).unknown_from() == Fraction(16)
}

test "an absent coefficient is zero only where terms are known" {
  number = geometric(9).keeping(2)
  expect number.coefficient(Fraction(1)) == Fraction(1)
  expect number.coefficient(Fraction(3, 2)) == Fraction(0)
  expect number.coefficient(Fraction(2)) fails :undecided
}

type Digit = Int where -2 <= it <= 2
type Digits = List<Digit> where it.size <= 8
type Few = Int where 1 <= it <= 8

// `powi` keeps to its recurrence for so few terms.
fn expect_same_power(digits: [Digit], end: Few?, count: Few, n: Few) {
  var base = Number(1)
  for at, digit in digits {
    base = base.add(Number.term(Fraction(digit), Fraction(at + 1)))
  }

  if end is some(exponent) { base = base.add(Number.unknown(Fraction(exponent))) }
  base = base.keeping(count).marked(:first)
  expect base.multiplied_out(n, base.horizon) == base.powi(n)
}

test "multiplying out gives just what the recurrence does" (
  digits: Digits,
  end: Few?,
  count: Few,
  n: Few,
) {
  expect_same_power(digits, end, count, n)
}

// Terms cancel in many of these powers, so that the lower ones need more room.
test "multiplying out knows as much as the recurrence when terms cancel" {
  (a, b, c) = (each(-2..=2), each(-2..=2), each(-2..=2))
  for count in 3..=6 {
    for n in 3..=5 { expect_same_power([a, b, c], none, count, n) }
  }
}
