import infinitesimal { Fraction, Number }
import ./helpers { polynomial, power, unknown }
import ./model { Sample, Series, describes }

test "exponents add up" {
  expect "{Number.epsilon().mul(Number.omega())}" == "1"
  expect "{power(1, 2).add(power(-1)).mul(power(1, 3))}" == "ε^(-2/3) + ε^(5/6)"
}

test "terms that cancel take up no room" {
  expect "{polynomial([1, 1]).keeping(2).mul(polynomial([1, -1, 1, -1]))}" == "1 - ε^4"
  expect "{polynomial([1, 1]).keeping(2).mul(polynomial([1, 1]))}" == "1 + 2ε + O(ε^2)"
}

test "what's unknown is scaled by the other factor" {
  rough = Number(1).add(unknown(2))
  expect "{rough.mul(power(-1).add(Number(5)).add(power(1)))}" == "ε^-1 + 5 + O(ε)"
  expect "{unknown(2).mul(unknown(-5))}" == "O(ε^-3)"
  expect "{rough.mul(Number(0))}" == "0"
}

test "products agree with the model" (a: Sample, b: Sample) {
  product = a.number().mul(b.number())
  expect describes(product, a.truth().times(b.truth()))
  if a.number().is_exact() and b.number().is_exact() {
    expect product.is_exact() or product.terms().size == product.max_terms()
  }
}

test "long products with uneven exponents agree with the model" {
  var x = Series {}, y = Series {}
  for n in 1..=30 {
    x.put(n * n, Fraction(n))
    y.put(7 * n - 40, Fraction(1, n))
  }

  (a, b) = (x.number(900), y.number(900))
  product = a.mul(b)
  expect product.is_exact() and describes(product, x.times(y))
  expect product.div(b).compare(a) == :equal
}

test "like terms are combined when their exponents outgrow an Int" {
  tiny = power(Int.max_value(), 3).powi(Int.max_value())
  square = Number(1).add(tiny).mul(Number(1).sub(tiny))
  expect square.compare(Number(1).sub(tiny.mul(tiny))) == :equal
}
