type Nonzero = Int where it != 0
data Ratio { top: Int, bottom: Nonzero }

fn Ratio.fraction(self) -> Fraction { Fraction(@top, @bottom) }

test "a fraction is in lowest terms, with its sign on top" {
  expect "{Fraction(6, -4)}" == "-3/2"
  expect "{Fraction(-6, -3)}" == "2"
  expect Fraction(0, -7) == Fraction(0)
  expect "{Fraction(6, -4).numerator()} {Fraction(6, -4).denominator()}" == "-3 2"
}

test "arithmetic is exact" {
  expect Fraction(1, 10).add(Fraction(2, 10)) == Fraction(3, 10)
  expect Fraction(1, 2).sub(Fraction(2, 3)) == Fraction(-1, 6)
  expect Fraction(2, 3).mul(Fraction(9, 4)) == Fraction(3, 2)
  expect Fraction(2, 3).div(Fraction(-4, 9)) == Fraction(-3, 2)
  expect Fraction(1).div(Fraction(0)) fails :division_by_zero
}

test "a fraction can outgrow an Int" {
  lowest = Fraction(Int.min_value())
  expect "{lowest.abs()}" == "9223372036854775808"
  expect "{lowest.mul(lowest)}" == "85070591730234615865843651857942052864"
  expect Fraction(Int.min_value(), -1) == lowest.neg()
}

test "a float is the nearest one, if there is any" {
  expect Fraction(1, 3).to_float() == 1.0 / 3.0
  expect Fraction.from_integer(Integer.from_int(10).pow(400)).to_float() is none
}

test "equal values are ==, however they were reached" (first: Ratio, second: Ratio) {
  (a, b) = (first.fraction(), second.fraction())
  expect a.add(b).sub(b) == a
  expect a.compare(b) == a.sub(b).sign()
  if not b.is_zero() { expect a.mul(b).div(b) == a }
}
