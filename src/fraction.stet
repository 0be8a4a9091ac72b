// Exact fractions of any size, which are the coefficients and the exponents of terms.

part fraction_powers
part long_fractions
part product_sums
part unreduced

import big { Integer }
import ./gcd
import ./math/ratio { Ratio, in_common_units }
import ./math/series { Series }
import ./math/totals { Summand }
import ./problem { Problem }
import ./whole { Whole }

// Every Fraction is in lowest terms, so `==` compares values. A sum that isn't yet is an Unreduced.
//
// The gcd of two long numbers is slow, so arithmetic doesn't reduce its whole result. Its operands
// are in lowest terms, and it cancels only where that leaves room for a common factor.
// long_fractions.stet explains the other shortcuts.
pub type Fraction { top: Whole, bottom: Whole }
  claim @bottom.value() > 0

Fraction is Equal

// The numerator and the denominator, for claims.
pub spec fn Fraction.p(self) -> Int { @top.value() }
pub spec fn Fraction.q(self) -> Int { @bottom.value() }

// Whether the fraction has the value p/q.
pub spec fn Fraction.is_ratio(self, p: Int, q: Int) -> Bool { @p() * q == p * @q() }

pub spec fn Fraction.below(self, other: Fraction) -> Bool {
  opaque
  @p() * other.q() < other.p() * @q()
}

pub spec fn Fraction.matches(self, other: Fraction) -> Bool {
  not @below(other) and not other.below(self)
}

// Any third fraction is above the lower of two, or below the higher. That makes the order
// transitive.
proof fn third_falls_on_one_side(low: Fraction, high: Fraction, third: Fraction) {
  about low.below(high), low.below(third)
  claim if low.below(high) { low.below(third) or third.below(high) }
}

proof fn order_is_asymmetric(a: Fraction, b: Fraction) {
  about a.below(b)
  claim not (a.below(b) and b.below(a))
}

// The rational number that the fraction stands for.
internal spec fn Fraction.value(self) -> Ratio {
  opaque
  Ratio.of(@p(), @q())
}

proof fn parts_of_values(a: Fraction, b: Fraction) {
  claim a.value().is_ratio(a.p(), a.q()) and b.value().is_ratio(b.p(), b.q())
  claim a.value().plus(b.value()).is_ratio(a.p() * b.q() + b.p() * a.q(), a.q() * b.q())
  claim a.value().times(b.value()).is_ratio(a.p() * b.p(), a.q() * b.q())
  claim a.value().neg().is_ratio(-a.p(), a.q())
  claim a.value().below(b.value()) == a.below(b)

  ratio.operations_by_parts(a.value(), a.p(), a.q(), b.value(), b.p(), b.q())
}

internal proof fn Fraction.has_value(self, value: Ratio, p: Int, q: Int) {
  require q != 0, @is_ratio(p, q), value.is_ratio(p, q)
  claim @value() == value

  ratio.equal_by_parts(@value(), value, p, q)
}

proof fn Fraction.is_sum_of(self, a: Fraction, b: Fraction) {
  spec (p, q) = (a.p() * b.q() + b.p() * a.q(), a.q() * b.q())

  require @is_ratio(p, q)

  claim @value() == a.value().plus(b.value())

  parts_of_values(a, b)
  @has_value(a.value().plus(b.value()), p, q)
}

proof fn values_keep_order(a: Fraction, b: Fraction) {
  about a.below(b), a.value()
  claim a.below(b) == a.value().below(b.value())

  parts_of_values(a, b)
}

proof fn values_keep_sign(a: Fraction) {
  about a.value()
  claim (a.p() == 0) == (a.value() == Ratio.zero())
  claim (a.p() < 0) == a.value().below(Ratio.zero())
}

// Write `Fraction(3)` or `Fraction(1, 3)`. If the denominator could be zero, use `div`.
pub fn Fraction.new(numerator: Int, denominator: Int = 1) -> Fraction {
  require denominator != 0
  claim result.is_ratio(numerator, denominator)
  claim if denominator == 1 { result.value() == Ratio.whole(numerator) and result.q() == 1 }

  if denominator == 1 {
    return Fraction { top: :small(numerator), bottom: :small(1) }
  }

  reduced(:small(numerator), :small(denominator))
}

pub fn Fraction.from_integer(integer: Integer) -> Fraction {
  claim result.is_ratio(integer.value(), 1)

  Fraction { top: Whole.from_integer(copy integer), bottom: :small(1) }
}

pub fn Fraction.numerator(self) -> Integer { @top.integer() }

// The denominator is always positive.
pub fn Fraction.denominator(self) -> Integer { @bottom.integer() }

// Returns the nearest float, or none if the fraction is too large for one.
pub fn Fraction.to_float(self) -> F64? { @numerator().divide_to_float(@denominator()) }

// Returns -1, 0 or 1.
pub fn Fraction.sign(self) -> Int {
  claim result == if @p() < 0 { -1 } else if @p() == 0 { 0 } else { 1 }

  @top.sign()
}

pub fn Fraction.is_zero(self) -> Bool {
  claim result == (@p() == 0)

  @sign() == 0
}

pub fn Fraction.is_whole(self) -> Bool { @bottom is :small(1) }

// Returns the fraction as an Int, if it is one.
internal fn Fraction.to_int(self) -> Int? {
  claim if result is some(n) { @p() == n and @q() == 1 and @value() == Ratio.whole(n) }

  if @is_whole() and @top is :small(n) { n } else { none }
}

// Returns -1, 0 or 1, as this fraction is less than, equal to or greater than the other.
pub fn Fraction.compare(self, other: Fraction) -> Int {
  claim result == if @below(other) { -1 } else if other.below(self) { 1 } else { 0 }

  if @is_whole() and other.is_whole() { return @top.compare(other.top) }
  @top.mul(other.bottom).compare(other.top.mul(@bottom))
}

pub fn Fraction.neg(self) -> Fraction {
  claim result.p() == -@p() and result.q() == @q()
  claim result.value() == @value().neg() by {
    parts_of_values(self, self)
    result.has_value(@value().neg(), -@p(), @q())
  }

  Fraction { top: @top.neg(), bottom: @bottom }
}

pub fn Fraction.abs(self) -> Fraction {
  if @sign() < 0 { @neg() } else { self }
}

// Returns the greatest whole number that isn't above this fraction.
internal fn Fraction.floor(self) -> Fraction {
  claim result.value() == Ratio.whole(result.p()) by {
    result.has_value(Ratio.whole(result.p()), result.p(), 1)
  }

  claim not @value().below(Ratio.whole(result.p()))
      and @value().below(Ratio.whole(result.p() + 1)) by {
    ratio.operations_by_parts(@value(), @p(), @q(), Ratio.whole(result.p()), result.p(), 1)
    ratio.operations_by_parts(@value(), @p(), @q(), Ratio.whole(result.p() + 1), result.p() + 1, 1)
  }

  Fraction { top: @top.floor_div(@bottom), bottom: :small(1) }
}

pub fn Fraction.add(self, other: Fraction) -> Fraction {
  claim result.is_ratio(@p() * other.q() + other.p() * @q(), @q() * other.q())
  claim result.value() == @value().plus(other.value()) by { result.is_sum_of(self, other) }

  if @is_whole() and other.is_whole() { return Fraction { ..self, top: @top.add(other.top) } }
  if @is_zero() { return other }

  // Only a factor that the denominators share can cancel.
  common = @bottom.gcd(other.bottom)
  (mine, theirs) = (@bottom.exact_quotient(common), other.bottom.exact_quotient(common))

  // The numerators' bulk can't, so it's left out of a long gcd with that factor.
  var bulk = Whole.small(1)
  if is_long(common) { bulk = shared_bulk(@top, other.top, common.bit_length()) }
  (left, right) = (@top.exact_quotient(bulk), other.top.exact_quotient(bulk))
  sum = reduced(left.mul(theirs).add(right.mul(mine)), common)
  Fraction { top: sum.top.mul(bulk), bottom: sum.bottom.mul(mine).mul(theirs) }
}

pub fn Fraction.sub(self, other: Fraction) -> Fraction {
  claim result.is_ratio(@p() * other.q() - other.p() * @q(), @q() * other.q())
  claim result.value() == @value().minus(other.value())

  @add(other.neg())
}

pub fn Fraction.mul(self, other: Fraction) -> Fraction {
  claim result.is_ratio(@p() * other.p(), @q() * other.q())
  claim result.value() == @value().times(other.value()) by {
    parts_of_values(self, other)
    result.has_value(@value().times(other.value()), @p() * other.p(), @q() * other.q())
  }

  // Each numerator can only cancel with the other's denominator, and not if that's also its own.
  if @bottom == other.bottom { return @mul_coprime(other) }
  reduced(@top, other.bottom).mul_coprime(reduced(other.top, @bottom))
}

// Multiplies two fractions that have nothing to cancel, so the product is in lowest terms too.
inline fn Fraction.mul_coprime(self, other: Fraction) -> Fraction {
  claim result.p() == @p() * other.p() and result.q() == @q() * other.q()

  Fraction { top: @top.mul(other.top), bottom: @bottom.mul(other.bottom) }
}

pub fn Fraction.div(self, other: Fraction) -> Fraction fails Problem {
  claim fails == (other.p() == 0)
  claim if succeeds { result.is_ratio(@p() * other.q(), @q() * other.p()) }
  claim if succeeds { result.value().times(other.value()) == @value() } by {
    parts_of_values(result, other)
    @has_value(result.value().times(other.value()), result.p() * other.p(), result.q() * other.q())
  }

  @mul(other.reciprocal())
}

fn Fraction.reciprocal(self) -> Fraction fails Problem {
  claim fails == (@p() == 0)
  claim if succeeds { result.is_ratio(@q(), @p()) }

  match @sign() {
    0 => fail :division_by_zero
    1 => Fraction { top: @bottom, bottom: @top }
    else => Fraction { top: @bottom.neg(), bottom: @top.neg() }
  }
}

pub Fraction is Shown {
  fn text(self) -> Text {
    if @is_whole() { "{@numerator()}" } else { "{@numerator()}/{@denominator()}" }
  }
}

fn reduced(top: Whole, bottom: Whole) -> Fraction {
  proved require bottom.value() != 0
  claim result.is_ratio(top.value(), bottom.value())
  claim if bottom.value() == 1 { result.q() == 1 }

  // The divisor has the denominator's sign, which leaves the denominator positive.
  common = top.gcd(bottom)
  if common is :small(1) and bottom.sign() > 0 { return Fraction { top, bottom } }
  divisor = if bottom.sign() < 0 { common.neg() } else { common }
  Fraction { top: top.exact_quotient(divisor), bottom: bottom.exact_quotient(divisor) }
}
