// Exact fractions of any size, which are the coefficients and the exponents of terms.

part fraction_powers

import big { Integer }
import ./problem { Problem }
import ./whole { Whole }

// A fraction is kept in lowest terms, so `==` compares values.
pub type Fraction { top: Whole, bottom: Whole }
  claim @bottom.value() > 0

Fraction is Equal

// The numerator and the denominator, for claims.
pub spec fn Fraction.p(self) -> Int { @top.value() }
pub spec fn Fraction.q(self) -> Int { @bottom.value() }

// Whether the fraction has the value p/q.
pub spec fn Fraction.is_ratio(self, p: Int, q: Int) -> Bool { @p() * q == p * @q() }

pub spec fn Fraction.below(self, other: Fraction) -> Bool {
  opaque
  @p() * other.q() < other.p() * @q()
}

pub spec fn Fraction.matches(self, other: Fraction) -> Bool {
  not @below(other) and not other.below(self)
}

// Any third fraction is above the lower of two, or below the higher. That makes the order
// transitive.
proof fn third_falls_on_one_side(low: Fraction, high: Fraction, third: Fraction) {
  about low.below(high), low.below(third)
  claim if low.below(high) { low.below(third) or third.below(high) }
}

proof fn order_is_asymmetric(a: Fraction, b: Fraction) {
  about a.below(b)
  claim not (a.below(b) and b.below(a))
}

// Write `Fraction(3)` or `Fraction(1, 3)`. If the denominator could be zero, use `div`.
pub fn Fraction.new(numerator: Int, denominator: Int = 1) -> Fraction {
  require denominator != 0
  claim result.is_ratio(numerator, denominator)

  reduced(:small(numerator), :small(denominator))
}

pub fn Fraction.from_integer(integer: Integer) -> Fraction {
  claim result.is_ratio(integer.value(), 1)

  Fraction { top: Whole.from_integer(copy integer), bottom: :small(1) }
}

pub fn Fraction.numerator(self) -> Integer { @top.integer() }

// The denominator is always positive.
pub fn Fraction.denominator(self) -> Integer { @bottom.integer() }

// Returns the nearest float, or none if the fraction is too large for one.
pub fn Fraction.to_float(self) -> F64? { @numerator().divide_to_float(@denominator()) }

// Returns -1, 0 or 1.
pub fn Fraction.sign(self) -> Int {
  claim result == if @p() < 0 { -1 } else if @p() == 0 { 0 } else { 1 }

  @top.sign()
}

pub fn Fraction.is_zero(self) -> Bool {
  claim result == (@p() == 0)

  @sign() == 0
}

pub fn Fraction.is_whole(self) -> Bool { @bottom is :small(1) }

// Returns -1, 0 or 1, as this fraction is less than, equal to or greater than the other.
pub fn Fraction.compare(self, other: Fraction) -> Int {
  claim result == if @below(other) { -1 } else if other.below(self) { 1 } else { 0 }

  @top.mul(other.bottom).compare(other.top.mul(@bottom))
}

pub fn Fraction.neg(self) -> Fraction {
  claim result.p() == -@p() and result.q() == @q()

  Fraction { top: @top.neg(), bottom: @bottom }
}

pub fn Fraction.abs(self) -> Fraction {
  if @sign() < 0 { @neg() } else { self }
}

pub fn Fraction.add(self, other: Fraction) -> Fraction {
  claim result.is_ratio(@p() * other.q() + other.p() * @q(), @q() * other.q())

  reduced(@top.mul(other.bottom).add(other.top.mul(@bottom)), @bottom.mul(other.bottom))
}

pub fn Fraction.sub(self, other: Fraction) -> Fraction {
  claim result.is_ratio(@p() * other.q() - other.p() * @q(), @q() * other.q())

  @add(other.neg())
}

pub fn Fraction.mul(self, other: Fraction) -> Fraction {
  claim result.is_ratio(@p() * other.p(), @q() * other.q())

  reduced(@top.mul(other.top), @bottom.mul(other.bottom))
}

pub fn Fraction.div(self, other: Fraction) -> Fraction fails Problem {
  claim fails == (other.p() == 0)
  claim if succeeds { result.is_ratio(@p() * other.q(), @q() * other.p()) }

  if other.is_zero() { fail :division_by_zero }
  reduced(@top.mul(other.bottom), @bottom.mul(other.top))
}

pub Fraction is Shown {
  fn text(self) -> Text {
    if @is_whole() { "{@numerator()}" } else { "{@numerator()}/{@denominator()}" }
  }
}

fn reduced(top: Whole, bottom: Whole) -> Fraction {
  proved require bottom.value() != 0
  claim result.is_ratio(top.value(), bottom.value())

  // The divisor has the denominator's sign, which leaves the denominator positive.
  common = top.gcd(bottom)
  divisor = if bottom.sign() < 0 { common.neg() } else { common }
  Fraction { top: top.exact_quotient(divisor), bottom: bottom.exact_quotient(divisor) }
}
