// Arithmetic takes other routes once coefficients have thousands of bits.

import infinitesimal { Fraction, Number }
import ./helpers { polynomial, power }
import ./model { Series, SmallInt, describes }

// With c a long fraction, these are the coefficients of ε^0, ε^1 and so on. A divisor's are mostly
// multiples of c, as in a loan's payment.
data Coefficient { plain: SmallInt?, of_long: SmallInt }
type Coefficients = List<Coefficient> where it.size <= 5

fn truth(coefficients: [Coefficient]) -> Series {
  long = Fraction(21, 20).pow(Fraction(1_000))
  var series = Series {}
  for n, coefficient in coefficients {
    multiple = long.mul(Fraction(2 * coefficient.of_long + 1, n + 1))
    series.put(6 * n, multiple.add(Fraction(coefficient.plain else 0)))
  }

  series
}

fn expect_model(x: Series, y: Series) {
  (a, b) = (x.number(6), y.number(6))
  expect describes(a.mul(b), x.times(y))
  expect describes(a.powi(3), x.to_the(3))
  if b.terms().is_empty() { return }

  expect describes(a.div(b), x.over(y, 7))
  expect describes(a.div(b).mul(b), x)
  expect describes(b.powi(-1), y.to_the(0).over(y, 7))
}

test "long coefficients agree with the model" (a: Coefficients, b: Coefficients) {
  expect_model(truth(a), truth(b))
}

test "a quotient whose denominators are nearly powers agrees with the model" {
  multiples = [-1, 2, 0, -3].map(of_long => Coefficient { plain: none, of_long })
  expect_model(truth(multiples), truth([Coefficient { plain: 1, of_long: -1 }] + multiples))
}

test "a series and a root of long coefficients are exact" {
  c = Number(21, 20).powi(1_000)
  angle = c.mul(polynomial([0, 1, 1])).keeping(3)
  expected = angle.sub(c.powi(3).div(Number(3)).mul(power(3)))
  expect angle.atan().terms() == expected.terms() and angle.atan().unknown_from() == Fraction(4)

  root = c.mul(polynomial([1, 1])).add(power(2))
  expect root.powi(2).sqrt().compare(root) == :equal
}
