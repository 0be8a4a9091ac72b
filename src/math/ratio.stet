// The rational numbers, for claims. Each has only one form, so `==` compares values and a proof can
// put one in place of another. None of this is compiled.

part ratio_laws

pub spec type Ratio { top: Int, bottom: Int }
  claim @bottom > 0 and is_lowest(@top, @bottom)

pub spec fn Ratio.p(self) -> Int { @top }

pub spec fn Ratio.q(self) -> Int {
  claim result > 0

  @bottom
}

// Whether the ratio has the value p/q.
pub inline spec fn Ratio.is_ratio(self, p: Int, q: Int) -> Bool { @p() * q == p * @q() }

// Returns p/q.
pub spec fn Ratio.of(p: Int, q: Int) -> Ratio {
  opaque

  require q > 0
  claim result.is_ratio(p, q)

  bottom = least_denominator(p, q, 1)
  top = p * bottom / q
  prove top * q == p * bottom
  prove every d in 1..bottom { top * d % bottom != 0 } by {
    same_denominators(top, bottom, p, q, d)
  }

  Ratio { top, bottom }
}

// Whether p/q can be written with the denominator d.
spec fn has_denominator(p: Int, q: Int, d: Int) -> Bool { q > 0 and p * d % q == 0 }

spec fn is_lowest(p: Int, q: Int) -> Bool {
  opaque
  every d in 1..q { not has_denominator(p, q, d) }
}

spec fn least_denominator(p: Int, q: Int, from: Int) -> Int {
  require 1 <= from <= q
  decreases q - from
  claim from <= result <= q and has_denominator(p, q, result)
  claim every d in from..result { not has_denominator(p, q, d) }

  if from == q or has_denominator(p, q, from) { from } else { least_denominator(p, q, from + 1) }
}

proof fn same_denominators(p: Int, q: Int, other_p: Int, other_q: Int, d: Int) {
  require q > 0, other_q > 0, p * other_q == other_p * q
  claim if has_denominator(p, q, d) { has_denominator(other_p, other_q, d) }

  if has_denominator(p, q, d) {
    top = p * d / q
    prove top * q == p * d
  }
}

pub proof fn equal_by_value(a: Ratio, b: Ratio) {
  claim (a == b) == a.is_ratio(b.p(), b.q())

  if a.is_ratio(b.p(), b.q()) {
    same_denominators(a.top, a.bottom, b.top, b.bottom, a.bottom)
    same_denominators(b.top, b.bottom, a.top, a.bottom, b.bottom)
  }
}

pub spec fn Ratio.whole(n: Int) -> Ratio {
  opaque

  claim result.p() == n and result.q() == 1

  Ratio { top: n, bottom: 1 }
}

pub spec fn Ratio.zero() -> Ratio { Ratio.whole(0) }
pub spec fn Ratio.one() -> Ratio { Ratio.whole(1) }

pub spec fn Ratio.plus(self, other: Ratio) -> Ratio {
  opaque
  Ratio.of(@p() * other.q() + other.p() * @q(), @q() * other.q())
}

pub inline spec fn Ratio.minus(self, other: Ratio) -> Ratio { @plus(other.neg()) }

pub spec fn Ratio.times(self, other: Ratio) -> Ratio {
  opaque
  Ratio.of(@p() * other.p(), @q() * other.q())
}

pub spec fn Ratio.neg(self) -> Ratio {
  opaque
  Ratio.of(-@p(), @q())
}

pub spec fn Ratio.below(self, other: Ratio) -> Bool {
  opaque
  @p() * other.q() < other.p() * @q()
}

pub spec fn Ratio.power(self, count: Int) -> Ratio {
  opaque
  if count <= 0 { Ratio.one() } else { @times(@power(count - 1)) }
}

// Whether this is base^(p/q), up to its sign.
pub spec fn Ratio.is_power_of(self, base: Ratio, p: Int, q: Int) -> Bool {
  @power(q).times(base.power(max(-p, 0))) == base.power(max(p, 0))
}
