import infinitesimal { Fraction, Number }
import ./helpers { epsilon, omega, polynomial, power, unknown }
import ./model { Sample, Series, describes }

// The floor and the ceiling. One that isn't exact prints with an O.
fn rounded(number: Number) -> Text { "{number.floor()}, {number.ceil()}" }

test "a fraction is rounded down and up, and a whole number stays as it is" {
  expect rounded(Number(7, 2)) == "3, 4"
  expect rounded(Number(-7, 2)) == "-4, -3"
  expect rounded(Number(3)) == "3, 3"
  expect rounded(Number(0)) == "0, 0"
}

test "the whole number may be of any size" {
  half = Number(10).powi(30).add(Number(1)).div(Number(2))
  below = Number(5).mul(Number(10).powi(29))
  expect half.floor().compare(below) == :equal
  expect half.ceil().compare(below.add(Number(1))) == :equal
  expect half.neg().ceil().compare(below.neg()) == :equal
  expect "{Number.just_below(Fraction(Int.min_value())).floor()}" == "-9223372036854775809"
  expect "{Number.just_above(Fraction(Int.max_value())).ceil()}" == "9223372036854775808"
}

test "infinitely small parts count" {
  expect rounded(Number.just_below(Fraction(5))) == "4, 5"
  expect rounded(Number.just_above(Fraction(5))) == "5, 6"
  expect rounded(epsilon.neg()) == "-1, 0"
  expect rounded(Number.just_below(Fraction(7, 2))) == "3, 4"
}

test "the largest of the infinitely small parts decides" {
  expect rounded(polynomial([3, 1000]).sub(power(1, 2))) == "2, 3"
  expect rounded(polynomial([3, 1, -1000])) == "3, 4"
}

test "the whole number is exact, though the argument isn't" {
  quotient = Number(10).div(polynomial([2, 1]))
  expect quotient.floor().compare(Number(4)) == :equal
  expect quotient.ceil().compare(Number(5)) == :equal
  expect epsilon.cos().floor().sign() == :equal
  expect rounded(Number(7, 2).add(unknown(1))) == "3, 4"
}

test "the result carries the argument's count of terms" {
  three = Number(7, 2).add(epsilon).keeping(3).floor()
  expect "{three}" == "3" and three.max_terms() == 3
  expect "{three.div(polynomial([1, -1]))}" == "3 + 3ε + 3ε^2 + O(ε^3)"
  expect rounded(Number(7, 2).add(epsilon).keeping(1)) == "3, 4"
}

test "a whole number that the known terms don't settle isn't guessed" {
  expect rounded(Number(5).add(unknown(1))) == "O(1), O(1)"
  expect rounded(Number.just_below(Fraction(5)).keeping(1)) == "O(1), O(1)"
  expect rounded(unknown(each(0, 1))) == "O(1), O(1)"
  expect rounded(unknown(-2)) == "O(ε^-2), O(ε^-2)"
}

test "a floor can lose its whole value" {
  five = Number(5).div(polynomial([1, -1])).mul(polynomial([1, -1]))
  expect "{five}" == "5 + O(ε^16)" and "{five.floor()}" == "O(1)"
  expect five.floor().compare(Number(100)) == :undecided
}

test "infinitely large terms stay as they are, and nothing is known beyond them" {
  expect rounded(omega) == "ε^-1 + O(1), ε^-1 + O(1)"
  expect "{polynomial([7, 1]).sub(omega).div(Number(2)).floor()}" == "-(1/2)ε^-1 + O(1)"
  expect "{omega.add(power(-1, 2)).keeping(2).ceil()}" == "ε^-1 + ε^(-1/2) + O(1)"
  expect "{power(-2).add(unknown(-1)).floor()}" == "ε^-2 + O(ε^-1)"
}

fn constant(value: Fraction) -> Series {
  var series = Series {}
  series.put(0, value)
  series
}

// The slow model tries each whole number that a finite Sample could be near.
fn slow_floor_and_ceiling(x: Series) -> (Series, Series) {
  wholes = List.filled_by(41, i => constant(Fraction(i - 20)))
  floor = wholes.last_where(whole => whole.minus(x).sign() is not :greater) else panic("too low")
  ceiling = wholes.first_where(whole => whole.minus(x).sign() is not :less) else panic("too high")
  (floor, ceiling)
}

test "floors and ceilings agree with the model" (a: Sample) {
  (number, x) = (a.number(), a.truth())
  if x.coefficients.any((sixths, _) => sixths < 0) {
    // The whole numbers on either side could be at any distance below 1.
    for gap in [Fraction(0), Fraction(1, 3)] {
      expect describes(number.floor(), x.minus(constant(gap)))
      expect describes(number.ceil(), x.plus(constant(gap)))
    }
  } else {
    (floor, ceiling) = slow_floor_and_ceiling(x)
    expect describes(number.floor(), floor) and describes(number.ceil(), ceiling)
  }
}

test "a result is exact just if the number is finite, and ordered among the wholes" (a: Sample) {
  number = a.number()
  is_settled = number.compare(Number(-20)) is :greater
    and number.compare(Number(20)) is :less
    and List
      .filled_by(41, i => Number(i - 20))
      .all(whole => number.compare(whole) is not :undecided)
  expect number.floor().is_exact() == is_settled and number.ceil().is_exact() == is_settled
}

test "the ceiling of x is the negative of the floor of -x" (a: Sample) {
  expect "{a.number().ceil()}" == "{a.number().neg().floor().neg()}"
}
