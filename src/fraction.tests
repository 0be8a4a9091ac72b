type Nonzero = Int where it != 0
data Parts { top: Int, bottom: Nonzero }

fn Parts.fraction(self) -> Fraction { Fraction(@top, @bottom) }

test "a fraction is in lowest terms, with its sign on top" {
  expect "{Fraction(6, -4)}" == "-3/2"
  expect "{Fraction(-6, -3)}" == "2"
  expect Fraction(0, -7) == Fraction(0)
  expect "{Fraction(6, -4).numerator()} {Fraction(6, -4).denominator()}" == "-3 2"
}

test "arithmetic is exact" {
  expect Fraction(1, 10).add(Fraction(2, 10)) == Fraction(3, 10)
  expect Fraction(1, 2).sub(Fraction(2, 3)) == Fraction(-1, 6)
  expect Fraction(2, 3).mul(Fraction(9, 4)) == Fraction(3, 2)
  expect Fraction(2, 3).div(Fraction(-4, 9)) == Fraction(-3, 2)
  expect Fraction(1).div(Fraction(0)) fails :division_by_zero
}

test "a fraction can outgrow an Int" {
  lowest = Fraction(Int.min_value())
  expect "{lowest.abs()}" == "9223372036854775808"
  expect "{lowest.mul(lowest)}" == "85070591730234615865843651857942052864"
  expect Fraction(Int.min_value(), -1) == lowest.neg()
}

test "a float is the nearest one, if there is any" {
  expect Fraction(1, 3).to_float() == 1.0 / 3.0
  expect Fraction.from_integer(Integer.from_int(10).pow(400)).to_float() is none
}

test "equal values are ==, however they were reached" (first: Parts, second: Parts) {
  (a, b) = (first.fraction(), second.fraction())
  expect a.add(b).sub(b) == a
  expect a.compare(b) == a.sub(b).sign()
  if not b.is_zero() { expect a.mul(b).div(b) == a }
}

fn Fraction.is_in_lowest_terms(self) -> Bool {
  @numerator().magnitude.gcd(@denominator().magnitude).to_u64() == 1
}

// Products of a few primes often share factors, whether or not they fit in an Int.
type Multiplicity = Int where -30 <= it <= 30
type Cofactor = Int where -7 <= it <= 7
data Smooth { cofactor: Cofactor, twos: Multiplicity, threes: Multiplicity, fives: Multiplicity }

fn Smooth.fraction(self) -> Fraction {
  Fraction(@cofactor)
    .mul(Fraction(2).pow(Fraction(@twos)))
    .mul(Fraction(3).pow(Fraction(@threes)))
    .mul(Fraction(5).pow(Fraction(@fives)))
}

fn expect_lowest_terms(a: Fraction, b: Fraction) {
  var results: List<Fraction> = [a, a.add(b), a.sub(b), a.add(b).sub(b), a.mul(b)]
  if not b.is_zero() { results.extend([a.div(b), b.pow(Fraction(-3))]) }
  for found in results { expect found.is_in_lowest_terms() }
}

test "every result of two small fractions is in lowest terms" {
  a = Fraction(each(-6..=6), each(1..=12))
  for top in -6..=6 {
    for bottom in 1..=12 { expect_lowest_terms(a, Fraction(top, bottom)) }
  }
}

test "results are in lowest terms when their operands share factors" (a: Smooth, b: Smooth) {
  expect_lowest_terms(a.fraction(), b.fraction())
}

// Its parts have thousands of bits, unless the scale is 0. Without an offset, they're short
// multiples of another's of the same scale.
type Scale = Int where -1 <= it <= 3
data Long { short: Smooth, scale: Scale, offset: Cofactor? }

fn Long.fraction(self) -> Fraction {
  bulk = Fraction(77, 60).pow(Fraction(800 * @scale))
  @short.fraction().mul(bulk).add(Fraction(@offset else 0))
}

test "results are in lowest terms when long operands share their bulk" (a: Long, b: Long) {
  expect_lowest_terms(a.fraction(), b.fraction())
  expect_lowest_terms(a.fraction(), Long { ..b, scale: a.scale }.fraction())
}

type Factors = List<(Long, Long)> where it.size <= 6

fn expect_sum_of(products: [(Fraction, Fraction)]) {
  var sum = ProductSum(), expected = Fraction(0)
  for (left, right) in products {
    sum.add(left, right)
    expected = expected.add(left.mul(right))
  }

  expect sum.total() == expected
}

test "a sum of products is == to adding them one by one" (factors: Factors) {
  expect_sum_of(factors.map(((a, b)) => (a.fraction(), b.fraction())))

  // Here the right operands share their bulk, and then all but the first product cancel.
  alike = factors.map(((a, b)) => (a.fraction(), Long { ..b, scale: 1, offset: none }.fraction()))
  expect_sum_of(alike)
  if not alike.is_empty() {
    expect_sum_of(alike + alike[1..].map(((a, b)) => (a.neg(), b)))
  }
}

test "an unreduced sum ends in lowest terms" (terms: [(Smooth, Smooth)], scale: Smooth) {
  var sum = Unreduced(), expected = Fraction(0)
  for (a, b) in terms {
    sum.add(a.fraction(), b.fraction())
    expected = expected.add(a.fraction().mul(b.fraction()))
  }

  sum.scale(scale.fraction())
  expect sum.reduce() == expected.mul(scale.fraction())
}

test "a long factor that's on record once may cancel many times" {
  (step, count) = (Fraction(1, 60).pow(Fraction(800)), each(2..=5))
  var sum = Unreduced()
  for sign in [1, -1] {
    for n in 1..=count { sum.add(step.pow(Fraction(n)), Fraction(sign)) }
  }

  rest = step.mul(Fraction(each(0, 7, 30)))
  sum.add(rest, Fraction(1))
  expect sum.reduce() == rest
}

test "a power is given if it's a fraction" {
  expect Fraction(-2, 3).pow(Fraction(3)) == Fraction(-8, 27)
  expect Fraction(-8, 27).pow(Fraction(-2, 3)) == Fraction(9, 4)
  expect Fraction(each(0, 5)).pow(Fraction(0)) == Fraction(1)
  expect Fraction(0).pow(Fraction(1, 2)) == Fraction(0)
}

test "any other power is refused" {
  expect each(Fraction(2), Fraction(4, 3), Fraction(1, 8)).pow(Fraction(1, 2)) fails :irrational
  expect Fraction(-4).pow(Fraction(1, 2)) fails :not_real
  expect Fraction(0).pow(Fraction(-1)) fails :division_by_zero
}

test "an enormous exponent is answered at once" {
  enormous = each(Fraction(Int.max_value() - 1), Fraction(Int.min_value()).abs())
  expect Fraction(-1).pow(enormous) == Fraction(1)
  expect Fraction(-1).pow(enormous.add(Fraction(1))) == Fraction(-1)
  expect Fraction(2).pow(enormous) fails :too_large
  expect Fraction(2).pow(Fraction(1).div(enormous)) fails :irrational
}

test "the search finds the floor of every small root" {
  degree = each(1..=13)
  var root = 0
  for number in 0..5_000 {
    if (root + 1).pow(degree) == number { root += 1 }
    expect floor_root(Integer.from_int(number), degree).to_int() == root
  }
}

type Base = Int where it >= 2
type Degree = Int where 2 <= it <= 40

test "a perfect power has its root, and its neighbors have none" (base: Base, degree: Degree) {
  perfect = Fraction(base).pow(Fraction(degree))
  expect perfect.pow(Fraction(1, degree)) == Fraction(base)
  for offset in [-1, 1] {
    expect perfect.add(Fraction(offset)).pow(Fraction(1, degree)) fails :irrational
  }
}
