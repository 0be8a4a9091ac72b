import infinitesimal { Approach, Fraction, Number, limit }
import ./helpers { OutOfDomain, after_cancelling, near_zero, one }

test "a ratio that would be zero over zero has a value" {
  expect limit(:near(Fraction(1)), x => x.powi(3).sub(one).div(x.sub(one))) == :finite(Fraction(3))
  expect "{limit(:near(Fraction(4)), x => x.sqrt().sub(Number(2)).div(x.sub(Number(4))))}" == "1/4"
}

test "an argument can go to either infinity" {
  expect limit(:infinity, x => x.mul(x).add(x).sqrt().sub(x)) == :finite(Fraction(1, 2))
  expect limit(:negative_infinity, x => x.mul(x).add(x).sqrt().div(x)) == :finite(Fraction(-1))
}

test "a limit that needs an irrational coefficient on the way is refused" {
  expect limit(:infinity, x => Number(4).mul(x).sqrt().div(x)) == :finite(Fraction(0))
  expect limit(:infinity, x => Number(2).mul(x).sqrt().div(x)) fails :irrational
}

test "each side has a limit of its own" {
  zero = Fraction(0)
  expect "{limit(:above(zero), x => x.powi(-1))}" == "∞"
  expect "{limit(:below(zero), x => x.powi(-1))}" == "-∞"
  expect limit(:near(zero), x => x.powi(-2)) == :infinity
  expect limit(:near(zero), x => x.abs().div(x)) fails :sides_differ
  expect limit(:near(zero), x => x.sqrt()) fails :not_real
  expect limit(:near(zero), x => x.abs()) == :finite(zero)
}

test "a limit is undecided until enough terms are kept" {
  expect limit(near_zero, x => after_cancelling(x, 2), max_terms: each(1, 2)) fails :undecided
  expect limit(near_zero, x => after_cancelling(x, 2), max_terms: 3) == :finite(Fraction(1))
}

test "the function's own failure is passed on" {
  expect limit(:infinity, x => if x.is_less(Number(9)) {
    x
  } else {
    fail OutOfDomain {}
  }) fails OutOfDomain {}
}

type Exponent = Int where -9 <= it <= 9
type Denominator = Int where it >= 1

test "the slope of a power is what calculus says" (point: Int, n: Exponent) {
  if point == 0 { return }
  a = Number(point)
  slope = limit(:near(Fraction(point)), x => x.powi(n).sub(a.powi(n)).div(x.sub(a)))
  expect slope == :finite(Fraction(n).mul(Fraction(point).pow(Fraction(n - 1))))
}

test "the limit of x is the point, from either side" (top: Int, bottom: Denominator) {
  point = Fraction(top, bottom)
  for approach in [Approach.above(point), :below(point), :near(point)] {
    expect limit(approach, x => x) == :finite(point)
  }
}

test "a one-sided limit comes from that side of its point" (top: Int, bottom: Denominator) {
  point = Fraction(top, bottom)
  a = Number.from_fraction(point)
  expect limit(:above(point), x => x.sub(a).powi(-1)) == :infinity
  expect limit(:below(point), x => x.sub(a).powi(-1)) == :negative_infinity
  expect limit(:near(point), x => x.sub(a).powi(-1)) fails :sides_differ
}

test "a jump has one limit from above and another from below" {
  two = Fraction(2)
  expect limit(:above(two), jump_at_two) == :finite(Fraction(3))
  expect limit(:below(two), jump_at_two) == :finite(Fraction(1))
  expect limit(:near(two), jump_at_two) fails :sides_differ
}

// x + 1 above 2, and x - 1 below it.
fn jump_at_two(x: Number) -> Number {
  offset = x.sub(Number(2))
  x.add(offset.abs().div(offset))
}

test "x itself goes to each infinity" {
  expect limit(:infinity, x => x) == :infinity
  expect limit(:negative_infinity, x => x) == :negative_infinity
}

test "a function's comparisons see all the terms that the limit keeps" {
  found = limit(:above(Fraction(0)), x => Number(if x.sin().compare(x) is :less { 1 } else { 0 }))
  expect found == :finite(Fraction(1))
}
