// Limits that use exponentials, logarithms and trigonometry, judged by what calculus says of the
// real functions.

import infinitesimal { Approach, Fraction, Limit, Number, Problem, limit }
import ./helpers { above_zero, near_zero, one }

test "a series settles a ratio that would be zero over zero" {
  expect "{limit(near_zero, x => x.sin().div(x))}" == "1"
  expect "{limit(near_zero, x => x.exp().sub(one).sub(x).div(x.powi(2)))}" == "1/2"
  expect "{limit(near_zero, x => x.tan().sin().sub(x.sin().tan()).div(x.powi(7)))}" == "-1/30"
  expect "{limit(:near(Fraction(1)), x => x.div(x.sub(one)).sub(one.div(x.ln())))}" == "1/2"
  expect "{limit(:infinity, x => x.mul(one.add(one.div(x)).ln()))}" == "1"
}

test "a limit of e is refused" {
  expect limit(near_zero, x => one.add(x).ln().div(x).exp()) fails :irrational
}

test "a bare O settles a limit that only needs its size" {
  expect "{limit(near_zero, x => x.mul(one.div(x).sin()))}" == "0"
  expect "{limit(above_zero, x => x.mul(x.ln()))}" == "0"
  expect "{limit(above_zero, x => x.mul(x.ln()).exp())}" == "1"
}

test "a bare O can leave a limit undecided, however many terms are kept" {
  max_terms = each(1, 16, 1_000_000)
  expect limit(near_zero, x => one.div(x).sin(), max_terms) fails :undecided
  expect limit(above_zero, x => x.ln(), max_terms) fails :undecided
}

fn power_over_exponential(x: Number) -> Number { x.powi(20).mul(x.neg().exp()) }

test "keeping more terms tightens a bare O" {
  expect limit(:infinity, power_over_exponential) fails :undecided
  expect limit(:infinity, power_over_exponential, max_terms: 20) fails :undecided
  expect limit(:infinity, power_over_exponential, max_terms: 21) == :finite(Fraction(0))
}

test "a quotient by an exponential has to be written as a product" {
  expect limit(:infinity, x => x.div(x.exp())) fails :no_series
  expect limit(:infinity, x => x.mul(x.neg().exp())) == :finite(Fraction(0))
}

test "a branch on an undecided order fails with is_less, but can mislead with compare" {
  zero = Number(0)
  expect limit(:infinity, x => Number(Int(zero.is_less(x.neg().exp())))) fails :undecided

  // The true limit is 1.
  misled = limit(:infinity, x => Number(Int(zero.compare(x.neg().exp()) is :less)))
  expect misled == :finite(Fraction(0))
}

// Functions that the package can only bound as t goes to 0 from above.
type Bounded =
  | sine         // sin(1/t)
  | cosine       // cos(1/t)
  | nested_sine  // sin(cos(1/t))
  | slow_cosine  // cos(ln t)
  | logarithm    // ln t
  | log_squared  // ln(1/t)²
  | decay        // exp(-1/t)
  | rough_decay  // exp(sin(1/t) - 1/t)

fn Bounded.at(self, t: Number) -> Number fails Problem {
  large = one.div(t)
  match self {
    :sine => large.sin()
    :cosine => large.cos()
    :nested_sine => large.cos().sin()
    :slow_cosine => t.ln().cos()
    :logarithm => t.ln()
    :log_squared => large.ln().powi(2)
    :decay => large.neg().exp()
    :rough_decay => large.sin().sub(large).exp()
  }
}

// The true limit of the function times a power of t, or none if it has no limit.
fn Bounded.true_limit(self, power: Fraction) -> Limit? {
  zero = Limit.finite(Fraction(0))
  if power.sign() > 0 { return zero }
  match self {
    :sine | :cosine | :nested_sine | :slow_cosine => none
    :logarithm => :negative_infinity
    :log_squared => :infinity
    :decay | :rough_decay => zero
  }
}

test "a limit that rests on a bare O is that of the real function, if it has one" {
  bounded = each(Bounded.all)
  var given = 0
  for rate in [Fraction(1, 100), Fraction(1), Fraction(100)] {
    for power in [-100, -4, -1, 0, 1, 4, 100].map(n => Fraction(n, 4)) {
      for max_terms in [1, 2, 4, 16, 30] {
        found = limit(
          above_zero,
          x => bounded.at(x.pow(rate)).mul(x.pow(power)),
          max_terms,
        ) catch :undecided {
          continue
        }

        expect found == bounded.true_limit(power)
        given += 1
      }
    }
  }

  expect given > 20
}

// None of these has a limit at infinity, though each would if a bare O were a number that cancels
// with itself, or had a sign.
fn without_limit(which: Int, x: Number) -> Number fails Problem {
  (sine, cosine) = (x.sin(), x.cos())
  match which {
    0 => sine.sub(cosine)
    1 => sine.div(cosine)
    2 => sine.abs().div(sine)
    3 => sine.max(Number(0))
    4 => sine.min(cosine).powi(2)
    5 => sine.div(x).sqrt()
    6 => sine.div(x).ln()
    7 => x.add(x.mul(sine))
    8 => sine.div(x).exp().sub(one).mul(x)
    9 => sine.div(x).cos().sub(one).mul(x).mul(x)
    else => sine.div(x).tan().atan().mul(x)
  }
}

test "a function that has no limit is given none" {
  (which, max_terms) = (each(0..=10), each(1, 2, 16))
  expect limit(:infinity, x => without_limit(which, x), max_terms) fails :undecided
}
