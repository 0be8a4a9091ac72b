// A limit's constants have to be ordinary numbers.

import infinitesimal { Approach, Fraction, Limit, Number, Problem, limit }
import ./formulas { Binary, Elementary, Unary, as_number }
import ./helpers { OutOfDomain, above_zero, epsilon, near_zero, one, unknown }

// The slope of x².
fn slope(x: Number) -> Number fails Problem {
  as_number(limit(near_zero, h => x.add(h).powi(2).sub(x.powi(2)).div(h)))
}

test "a second derivative is refused as a limit of limits" {
  three = Number(3)
  expect "{slope(three)}" == "6"
  expect limit(near_zero, k => slope(three.add(k)).sub(slope(three)).div(k)) fails :not_ordinary
}

test "a second derivative can be taken with one limit" {
  three = Number(3)
  second = limit(near_zero, h => {
    three.add(h).powi(2).sub(Number(18)).add(three.sub(h).powi(2)).div(h.powi(2))
  })

  expect second == :finite(Fraction(2))
}

test "an inner limit that uses the outer argument is refused" {
  expect limit(
    above_zero,
    x => as_number(limit(above_zero, y => x.div(x.add(y)))),
  ) fails :not_ordinary
  expect limit(above_zero, x => as_number(limit(above_zero, _ => x))) fails :not_ordinary
}

test "an inner limit that leaves the outer argument alone is answered" {
  outer = limit(:near(Fraction(2)), x => {
    x.mul(as_number(limit(:near(Fraction(1)), y => y.powi(3).sub(one).div(y.sub(one)))))
  })

  expect outer == :finite(Fraction(6))
}

test "a limit whose argument meets ε is refused" {
  expect limit(above_zero, x => x.div(x.add(epsilon))) fails :not_ordinary
  expect limit(above_zero, x => x.max(epsilon.div(Number(2))).div(x)) fails :not_ordinary
  expect limit(above_zero, x => x.div(epsilon)) fails :not_ordinary
  expect limit(above_zero, x => x.sub(epsilon).div(x)) fails :not_ordinary
}

test "a constant that's inexact or infinite isn't ordinary either" {
  near_one = Approach.near(Fraction(1))
  expect limit(near_one, x => x.add(epsilon)) fails :not_ordinary
  expect limit(near_one, x => x.mul(Number(1).add(unknown(1)))) fails :not_ordinary
  expect limit(near_one, _ => Number.omega()) fails :not_ordinary
  expect limit(near_one, _ => Number(5)) == :finite(Fraction(5))
}

test "a constant can be ordinary though ε went into making it" {
  near_two = Approach.near(Fraction(2))
  expect limit(near_two, x => x.mul(Number(3).add(epsilon).sub(epsilon))) == :finite(Fraction(6))
  expect limit(near_two, x => x.mul(Number(1).max(epsilon))) == :finite(Fraction(2))
}

test "the refusal says what's wrong" {
  expect "{Problem.not_ordinary}" == "a limit's constants have to be ordinary numbers"
}

test "each call of two operands is refused, in either order, even if its result is then canceled" {
  call = each(Binary.all)
  constant = each(epsilon, Number.omega(), Number(1).add(unknown(1)))
  zero = Number(0)
  expect limit(above_zero, x => call.apply(x, constant).mul(zero)) fails :not_ordinary
  expect limit(above_zero, x => call.apply(constant, x).mul(zero)) fails :not_ordinary
}

test "no call of one operand hides where its operand came from" {
  call = each(
    Unary.neg,
    :abs,
    :floor,
    :ceil,
    :sqrt,
    :powi(0),
    :powi(3),
    :pow(Fraction(1, 3)),
    :keeping(1),
  )
  expect limit(above_zero, x => call.apply(x.div(epsilon))) fails :not_ordinary
  expect limit(above_zero, x => call.apply(x.sub(epsilon))) fails :not_ordinary
  expect limit(above_zero, x => call.apply(x.sub(x)).add(epsilon).sub(epsilon)) fails :not_ordinary
}

test "exponentials, logarithms and trigonometry follow the same rule about constants" {
  expect limit(near_zero, x => x.add(epsilon).sin()) fails :not_ordinary
  expect limit(near_zero, x => x.mul(epsilon.cos())) fails :not_ordinary
  expect limit(:near(Fraction(2)), x => x.mul(Number(0).exp())) == :finite(Fraction(2))
}

test "no series hides where its argument came from, even at the centre" {
  call = each(Elementary.all)
  centre = Number(if call is :ln { 1 } else { 0 })
  expect limit(above_zero, x => call.apply(centre.add(x).add(epsilon))) fails :not_ordinary
  expect limit(above_zero, x => call.apply(centre.add(x).sub(epsilon))) fails :not_ordinary
  expect limit(above_zero, x => {
    call.apply(centre.add(x).sub(x)).add(epsilon).sub(epsilon)
  }) fails :not_ordinary
}

test "a bare O counts as computed from the argument only if it was" {
  (call, sign) = each(
    (Elementary.sin, Number(1)),
    (Elementary.cos, Number(1)),
    (Elementary.ln, Number(1)),
    (Elementary.exp, Number(-1)),
  )
  expect limit(above_zero, x => x.mul(call.apply(sign.div(x)))) == :finite(Fraction(0))
  expect limit(above_zero, x => x.mul(call.apply(sign.div(epsilon)))) fails :not_ordinary
  expect limit(above_zero, x => x.mul(call.apply(sign.div(x.add(epsilon))))) fails :not_ordinary
}

test "a floor or a ceiling counts as computed from the argument only if it was" {
  call = each(Unary.floor, :ceil)
  expect limit(above_zero, x => x.mul(call.apply(one.div(x)))) == :finite(Fraction(1))
  expect limit(above_zero, x => x.mul(call.apply(one.div(epsilon)))) fails :not_ordinary
  expect limit(above_zero, x => x.mul(call.apply(one.div(x.add(epsilon))))) fails :not_ordinary
}

test "a constant is ordinary once it's rounded to a whole number" {
  below_five = Number.just_below(Fraction(5))
  expect limit(:near(Fraction(2)), x => x.mul(below_five.floor())) == :finite(Fraction(8))
  expect "{from_above(x => from_above(y => y.add(x.ceil())))}" == "1"
}

test "min and max come from both operands, whichever they return" {
  expect limit(above_zero, x => x.max(Number(5)).add(epsilon).sub(epsilon)) fails :not_ordinary
  expect limit(above_zero, x => Number(-5).min(x).add(epsilon).sub(epsilon)) fails :not_ordinary
}

test "a value that would have been undecided is refused as :not_ordinary" {
  expect limit(near_zero, x => x.add(unknown(0))) fails :not_ordinary
  expect limit(near_zero, x => x.powi(-1).add(unknown(-1)).powi(3)) fails :not_ordinary
  expect limit(near_zero, _ => unknown(0)) fails :not_ordinary
}

test "mixing that the value doesn't come from is harmless" {
  found = limit(near_zero, x => {
    _ = x.add(epsilon)
    x
  })

  expect found == :finite(Fraction(0))
}

test "the function's own failure is passed on, even after mixing" {
  expect limit(above_zero, x => Number(1).div(x.sub(epsilon))) fails :division_by_zero
  expect limit(near_zero, x => x.sqrt().add(epsilon)) fails :not_real
  expect limit(near_zero, x => if x.add(epsilon).sign() is :greater {
    x.add(epsilon)
  } else {
    fail OutOfDomain {}
  }) fails OutOfDomain {}
}

// With one term, this is O(1) near 0.
fn all_cancels(x: Number) -> Number { x.add(Number(1)).sub(Number(1)).div(x) }

test "an undecided side comes before a failure on the next, but not before a refusal" {
  expect limit(near_zero, x => all_cancels(x).add(x.sqrt()), max_terms: 1) fails :undecided
  expect limit(
    near_zero,
    x => if x.sign() is :greater { all_cancels(x) } else { epsilon },
    max_terms: 1,
  ) fails :not_ordinary
}

test "a side that's refused isn't undecided, so a failure on the next is passed on" {
  expect limit(near_zero, x => x.sqrt().add(unknown(0))) fails :not_real
}

test "what's computed from the argument alone needn't be exact" {
  expect limit(near_zero, x => all_cancels(x).powi(3).mul(x), max_terms: 1) == :finite(Fraction(0))
}

// The limit as the argument goes to 0 from above.
fn from_above(f: fn(Number) -> Number fails Problem) -> Number fails Problem {
  as_number(limit(above_zero, f))
}

test "the argument of a limit at any depth is a constant to those inside it" {
  expect from_above(x => from_above(_ => from_above(z => z.div(x)))) fails :not_ordinary
  expect from_above(_ => from_above(y => from_above(z => z.div(y)))) fails :not_ordinary
  expect from_above(x => from_above(_ => from_above(_ => from_above(_ => x)))) fails :not_ordinary
}

test "an inner limit is refused on every call of the outer function" {
  var answered = 0
  _ = from_above(x => {
    for constant in [x, Number(1).add(x).sqrt(), x.div(epsilon)] {
      _ = from_above(y => y.add(constant)) catch :not_ordinary { continue }
      answered += 1
    }

    x
  })

  expect answered == 0
}

// Nests this many limits, each of which adds its own argument as that goes to 1.
fn nested(depth: Size, innermost: Number) -> Number fails Problem {
  if depth == 0 { return copy innermost }
  as_number(limit(:above(Fraction(1)), x => x.add(nested(depth - 1, innermost))))
}

test "limits can be nested deeply" {
  expect "{nested(12, Number(0))}" == "12"
  expect limit(:infinity, x => nested(12, x)) fails :not_ordinary
}

test "what's computed from an enclosing argument is ordinary if its value is" {
  expect "{from_above(x => from_above(y => y.add(x.div(x))))}" == "1"
  expect "{from_above(x => from_above(y => y.sub(y).add(x.max(Number(5)))))}" == "5"
  expect "{from_above(x => from_above(y => from_above(z => z.add(x.div(x).add(y.div(y))))))}" == "2"
}

test "what came from mixing in an enclosing limit is never ordinary" {
  expect from_above(x => from_above(_ => x.div(epsilon))) fails :not_ordinary
  expect from_above(x => from_above(y => y.add(x.sub(epsilon)))) fails :not_ordinary
  expect from_above(x => from_above(y => from_above(_ => x.div(y)))) fails :not_ordinary
}

// If x/y were taken for 1, the innermost limit would be ∞, and the one around it would fail.
test "a refusal three deep isn't hidden by a failure that a wrong answer would cause" {
  expect from_above(x => from_above(y => from_above(z => x.div(y).div(z)))) fails :not_ordinary
}

test "a refusal can be caught, though the function may fail with a Problem too" {
  found = limit(above_zero, x => x.div(epsilon)) catch :not_ordinary { Limit.infinity }
  expect found == :infinity
}

test "a limit calls its function twice on each side" {
  var calls = 0
  _ = limit(near_zero, x => {
    calls += 1
    x
  })

  expect calls == 4
}
