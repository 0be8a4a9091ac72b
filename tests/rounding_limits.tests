// Limits of step functions, judged by what the real functions do.

import infinitesimal { Approach, Fraction, Number, limit }
import ./formulas { Unary }
import ./helpers { near_zero, one }

const two: Fraction = Fraction(2)

test "a step has a limit from each side" {
  expect "{limit(:above(two), x => x.floor())}" == "2"
  expect "{limit(:below(two), x => x.floor())}" == "1"
  expect limit(:near(two), x => x.floor()) fails :sides_differ
  expect "{limit(:near(Fraction(5, 2)), x => x.floor())}" == "2"
  expect "{limit(:near(two), x => x.floor().add(x.neg().floor()))}" == "-1"
}

test "a function that comes to a step from one side stays on that side" {
  expect "{limit(near_zero, x => x.sin().div(x).floor())}" == "0"
  expect "{limit(near_zero, x => x.powi(2).ceil())}" == "1"
}

test "too few terms leave the side of a step undecided" {
  expect limit(near_zero, x => x.cos().floor(), max_terms: 1) fails :undecided
  expect "{limit(near_zero, x => x.cos().floor(), max_terms: 2)}" == "0"
}

test "rounding an infinitely large number keeps its size" {
  (call, max_terms) = (each(Unary.floor, :ceil), each(1, 16))
  expect "{limit(near_zero, x => x.mul(call.apply(one.div(x))), max_terms)}" == "1"
  expect "{limit(:infinity, x => call.apply(x), max_terms)}" == "∞"
  expect "{limit(:negative_infinity, x => call.apply(x), max_terms)}" == "-∞"
  expect "{limit(:infinity, x => call.apply(x.sqrt()).powi(2).div(x), max_terms)}" == "1"
}

test "rounding a bare O keeps its size" {
  call = each(Unary.floor, :ceil)
  expect "{limit(:infinity, x => call.apply(x.sin()).div(x))}" == "0"
  expect "{limit(:infinity, x => call.apply(x.ln()).div(x))}" == "0"
}

// None of these has a limit at either infinity, though each would if 1/ε were taken for a whole
// number, or an unknown term for zero.
fn without_limit(which: Int, x: Number) -> Number {
  match which {
    0 => x.sub(x.floor())
    1 => x.ceil().sub(x)
    2 => x.ceil().sub(x.floor())
    3 => x.floor().add(x.neg().floor())
    4 => x.add(Number(1, 2)).floor().sub(x.floor())
    5 => x.floor().sub(x.div(Number(2)).floor().mul(Number(2)))
    6 => x.sub(x.floor()).mul(x)
    7 => x.sin().floor()
    else => x.sin().div(x).ceil()
  }
}

test "a step function that never settles is given no limit" {
  (which, max_terms) = (each(0..=8), each(1, 2, 16))
  approach = each(Approach.infinity, :negative_infinity)
  expect limit(approach, x => without_limit(which, x), max_terms) fails :undecided
}
