// Integers of any size that don't allocate while they fit in an Int, as most coefficients and
// nearly all exponents do.

import big { Integer }
import ./gcd

// Only a value that doesn't fit in an Int is :large, so `==` compares values.
pub type Whole = small(Int) | large(Frozen<Integer>)

pub spec fn Whole.value(self) -> Int {
  match self {
    :small(n) => n
    :large(integer) => integer.value()
  }
}

pub fn Whole.from_integer(take integer: Integer) -> Whole {
  claim result.value() == (old integer).value()

  if integer.to_int() is some(n) { :small(n) } else { :large(Frozen.of(integer)) }
}

pub fn Whole.integer(self) -> Integer {
  claim result.value() == @value()

  @frozen()
}

// The same, without copying a large number.
fn Whole.frozen(self) -> Frozen<Integer> {
  claim result.value() == @value()

  match self {
    :small(n) => Frozen.of(Integer.from_int(n))
    :large(integer) => integer
  }
}

pub fn Whole.sign(self) -> Int {
  claim result == if @value() < 0 { -1 } else if @value() == 0 { 0 } else { 1 }

  match self {
    :small(n) => n.sign()
    :large(integer) => integer.sign()
  }
}

// How many bits the number's magnitude has.
pub inline fn Whole.bit_length(self) -> Size {
  match self {
    :small(n) => if n == Int.min_value() { 64 } else { n.abs().bit_width() }
    :large(integer) => integer.magnitude.bit_length()
  }
}

pub fn Whole.compare(self, other: Whole) -> Int {
  claim result
    == if @value() < other.value() { -1 } else if @value() == other.value() { 0 } else { 1 }

  if self is :small(a) and other is :small(b) {
    return if a < b { -1 } else if a == b { 0 } else { 1 }
  }

  @frozen().compare(other.frozen())
}

pub fn Whole.neg(self) -> Whole {
  claim result.value() == -@value()

  @mul(:small(-1))
}

pub fn Whole.add(self, other: Whole) -> Whole {
  claim result.value() == @value() + other.value()

  if self is :small(a) and other is :small(b) and a.checked_add(b) is some(n) { return :small(n) }
  Whole.from_integer(@frozen().add(other.frozen()))
}

pub fn Whole.mul(self, other: Whole) -> Whole {
  claim result.value() == @value() * other.value()

  if self is :small(a) and other is :small(b) and a.checked_mul(b) is some(n) { return :small(n) }
  if other is :small(1) { return self }
  Whole.from_integer(@frozen().mul(other.frozen()))
}

// The greatest common divisor. No proof relies on it, since `exact_quotient` checks each use.
pub fn Whole.gcd(self, other: Whole) -> Whole {
  claim result.value() >= 0

  if self is :small(1) or other is :small(1) { return :small(1) }
  if self is :small(a) and other is :small(b) and min(a, b) > Int.min_value() {
    return :small(a.gcd(b))
  }

  Whole.from_integer(gcd.of(@frozen().magnitude, other.frozen().magnitude).to_integer())
}

// Returns what's left of two positive numbers without their gcd. If the other is nearly a multiple
// of this one, that takes one long division, where `gcd` and `exact_quotient` would each take one.
pub fn Whole.cofactors(self, other: Whole) -> (Whole, Whole) {
  proved require @value() > 0
  claim result.0.value() > 0 and result.0.value() * other.value() == result.1.value() * @value()

  division = other.frozen().div_rem_floor(@frozen()) else panic("the divisor is positive")
  (times, rest) = (Whole.from_integer(division.quotient), Whole.from_integer(division.remainder))
  common = @gcd(rest)
  mine = @exact_quotient(common)
  (mine, times.mul(mine).add(rest.exact_quotient(common)))
}

// Divides by a positive number, and rounds down.
pub fn Whole.floor_div(self, divisor: Whole) -> Whole {
  proved require divisor.value() > 0
  claim 0 <= @value() - result.value() * divisor.value() < divisor.value()

  if self is :small(a) and divisor is :small(b) { return :small(a.floor_div(b)) }

  division = @frozen().div_rem_floor(divisor.frozen()) else panic("the divisor is positive")
  Whole.from_integer(division.quotient)
}

// Divides by a number that's known to be a factor.
pub fn Whole.exact_quotient(self, factor: Whole) -> Whole {
  claim result.value() * factor.value() == @value()

  if factor is :small(1) { return self }
  if self is :small(a) and factor is :small(b) and b > 0 and a % b == 0 { return :small(a / b) }

  division = @frozen().div_rem_floor(factor.frozen()) else panic("a factor isn't zero")
  if not division.remainder.is_zero() { panic("a factor leaves no remainder") }
  Whole.from_integer(division.quotient)
}
