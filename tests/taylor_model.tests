// A slow model of the Taylor series, which adds up its argument's powers one by one.

import infinitesimal { Fraction, Number }
import ./formulas { Elementary }
import ./helpers { one, power, unknown }
import ./model { Sample, Series, describes, in_sixths, known_terms }

fn one_over_factorial(n: Int) -> Fraction {
  if n == 0 { Fraction(1) } else { one_over_factorial(n - 1).div(Fraction(n)) }
}

fn alternating(n: Int) -> Fraction {
  Fraction(if n % 2 == 0 { 1 } else { -1 })
}

// Euler's zigzag number, from Seidel's triangle. For an odd n, it's the nth derivative of tan at 0.
fn zigzag(n: Int) -> Fraction {
  var row: List<Fraction> = [Fraction(1)]
  for _ in 0..n {
    var next: List<Fraction> = [Fraction(0)]
    for above in row.reversed() { next.push(next[next.size - 1].add(above)) }
    row = next
  }

  row[n]
}

// The coefficient of u^n, where u is how far the argument is from the centre.
fn taylor_coefficient(call: Elementary, n: Int) -> Fraction {
  match call {
    :exp => one_over_factorial(n)
    :ln if n > 0 => alternating(n + 1).div(Fraction(n))
    :sin if n % 2 == 1 => alternating(n / 2).mul(one_over_factorial(n))
    :cos if n % 2 == 0 => alternating(n / 2).mul(one_over_factorial(n))
    :atan if n % 2 == 1 => alternating(n / 2).div(Fraction(n))
    :ln | :sin | :cos | :atan => Fraction(0)
    :tan => zigzag(n).mul(one_over_factorial(n)).mul(Fraction(n % 2))
  }
}

// The series of an infinitesimal u, up to and including the exponent `last`, in sixths.
fn taylor(call: Elementary, u: Series, last: Int) -> Series {
  var sum = Series {}, raised = u.to_the(0)
  for n in 0..=last {
    if raised.coefficients.is_empty() { break }
    factor = taylor_coefficient(call, n)
    for sixths, coefficient in raised.coefficients { sum.put(sixths, coefficient.mul(factor)) }
    raised = raised.times(u)
    raised.coefficients.retain((sixths, _) => sixths <= last)
  }

  sum
}

// Where the unknown terms of u first reach the result.
fn reach(call: Elementary, u: Number) -> Fraction? {
  end = try u.unknown_from()
  if call is :cos { end.add(u.terms().first()?.exponent else end) } else { end }
}

// Checks a call on its centre plus an infinitesimal, one of whose true values is given.
fn check_series(call: Elementary, offset: Number, truth: Series) {
  centre = Number(if call is :ln { 1 } else { 0 })
  argument = centre.add(offset)
  result = call.apply(argument)

  // The centre may have taken the place of a term.
  u = argument.sub(centre)
  expect result.max_terms() == u.max_terms() and result.terms().size <= u.max_terms()
  expect result.is_exact() == (u.sign() is :equal)

  last = in_sixths(result.unknown_from() else Fraction(0))
  expected = taylor(call, truth, last)
  expect describes(result, expected)

  // If the unknown terms don't end it, it's full, and ends at a term that it had to drop.
  if result.unknown_from() != reach(call, u) {
    if reach(call, u) is some(end) { expect last < in_sixths(end) }
    expect result.terms().size == u.max_terms() and not expected.at(last).is_zero()
  }
}

// A sample's exponents start at -1, so a shift of more than 6 sixths makes it infinitesimal.
type Shift = Int where 7 <= it <= 12

test "each series agrees with the model" (a: Sample, shift: Shift) {
  step = power(shift, 6)
  for call in Elementary.all {
    check_series(call, a.number().mul(step), a.truth().times(known_terms(step)))
  }
}

// Each argument is the start of a series that the call undoes, so the result's next terms cancel.
test "a series agrees with the model where many of its terms cancel" {
  count = each(1..=7)
  x = power(1, each(1, 2)).keeping(count + 1)
  arcsine = x.div(one.sub(x.mul(x)).sqrt()).atan()
  for inner in [one.add(x).ln(), x.exp().sub(one), arcsine, x.tan(), x.atan()] {
    truth = known_terms(inner.keeping(count))
    u = truth.number(count)
    for call in Elementary.all {
      check_series(call, u, truth)
      check_series(call, u.add(unknown(12)), truth)
    }
  }
}
