// The laws of an ordered field.

part of ratio

// Each operation gives the schoolbook answer, whatever form its operands are written in.
pub proof fn operations_by_parts(a: Ratio, p: Int, q: Int, b: Ratio, r: Int, s: Int) {
  require q > 0, s > 0, a.is_ratio(p, q), b.is_ratio(r, s)

  claim a.plus(b).is_ratio(p * s + r * q, q * s)
  claim a.times(b).is_ratio(p * r, q * s)
  claim a.neg().is_ratio(-p, q)
  claim a.below(b) == (p * s < r * q)
  claim (a == b) == (p * s == r * q)

  equal_by_value(a, b)
  scaling_keeps_order(p * s, r * q, a.q() * b.q())
  same_ratio(a.plus(b), a.p() * b.q() + b.p() * a.q(), a.q() * b.q(), p * s + r * q, q * s)
  same_ratio(a.times(b), a.p() * b.p(), a.q() * b.q(), p * r, q * s)
  same_ratio(a.neg(), -a.p(), a.q(), -p, q)
}

proof fn scaling_keeps_order(m: Int, n: Int, factor: Int) {
  require factor > 0
  claim (m * factor < n * factor) == (m < n)
}

pub proof fn same_ratio(a: Ratio, p: Int, q: Int, r: Int, s: Int) {
  require q != 0, a.is_ratio(p, q), p * s == r * q
  claim a.is_ratio(r, s)
}

pub proof fn equal_by_parts(a: Ratio, b: Ratio, p: Int, q: Int) {
  require q != 0, a.is_ratio(p, q), b.is_ratio(p, q)
  claim a == b

  same_ratio(a, p, q, b.p(), b.q())
  equal_by_value(a, b)
}

proof fn on_parts(a: Ratio, b: Ratio) {
  claim a.plus(b).is_ratio(a.p() * b.q() + b.p() * a.q(), a.q() * b.q())
  claim a.times(b).is_ratio(a.p() * b.p(), a.q() * b.q())
}

pub proof fn times_commutes(a: Ratio, b: Ratio) {
  about a.times(b)
  claim a.times(b) == b.times(a)
  claim if a == Ratio.one() { a.times(b) == b }
  claim (a.times(b) == Ratio.zero()) == (a == Ratio.zero() or b == Ratio.zero())

  on_parts(a, b)
  equal_by_value(a.times(b), b)
  equal_by_value(a.times(b), Ratio.zero())
  equal_by_value(a, Ratio.zero())
  equal_by_value(b, Ratio.zero())
}

pub proof fn times_associates(a: Ratio, b: Ratio, c: Ratio) {
  claim a.times(b).times(c) == a.times(b.times(c))

  on_parts(b, c)
  operations_by_parts(a.times(b), a.p() * b.p(), a.q() * b.q(), c, c.p(), c.q())
  operations_by_parts(a, a.p(), a.q(), b.times(c), b.p() * c.p(), b.q() * c.q())
  equal_by_parts(
    a.times(b).times(c),
    a.times(b.times(c)),
    a.p() * b.p() * c.p(),
    a.q() * b.q() * c.q(),
  )
}

pub proof fn times_distributes(a: Ratio, b: Ratio, c: Ratio) {
  claim a.times(b.plus(c)) == a.times(b).plus(a.times(c))

  (left, right) = (a.times(b.plus(c)), a.times(b).plus(a.times(c)))
  (top, bottom) = (b.p() * c.q() + c.p() * b.q(), b.q() * c.q())
  on_parts(a, b)
  on_parts(a, c)
  operations_by_parts(a, a.p(), a.q(), b.plus(c), top, bottom)
  operations_by_parts(
    a.times(b),
    a.p() * b.p(),
    a.q() * b.q(),
    a.times(c),
    a.p() * c.p(),
    a.q() * c.q(),
  )
  equal_by_parts(left, right, a.p() * top, a.q() * bottom)
}

// Sums and comparisons are reasoned about in Ints, which the prover handles by itself. Once
// `in_common_units` has named some ratios, each sum of them is a whole count of one small unit.

// The unit is 1/`per_one`.
pub spec type Unit { per_one: Int }
  claim @per_one > 0

pub spec fn Unit.count(self, a: Ratio) -> Int {
  opaque
  a.p() * @per_one / a.q()
}

pub spec fn Unit.measures(self, a: Ratio) -> Bool {
  opaque
  a.is_ratio(@count(a), @per_one)
}

proof fn Unit.measure(self, a: Ratio, count: Int) {
  require a.is_ratio(count, @per_one)
  claim @measures(a) and @count(a) == count
}

pub proof fn counts_add(unit: Unit, a: Ratio, b: Ratio) {
  about unit.measures(a), a.plus(b)
  claim if unit.measures(a) and unit.measures(b) {
    unit.measures(a.plus(b)) and unit.count(a.plus(b)) == unit.count(a) + unit.count(b)
  }

  if unit.measures(a) and unit.measures(b) {
    (m, n, d) = (unit.count(a), unit.count(b), unit.per_one)
    operations_by_parts(a, m, d, b, n, d)
    unit.measure(a.plus(b), m + n)
  }
}

pub proof fn counts_negate(unit: Unit, a: Ratio) {
  about unit.measures(a), a.neg()
  claim if unit.measures(a) {
    unit.measures(a.neg()) and unit.count(a.neg()) == -unit.count(a)
  }

  if unit.measures(a) {
    operations_by_parts(a, unit.count(a), unit.per_one, a, a.p(), a.q())
  }
}

pub proof fn counts_compare(unit: Unit, a: Ratio, b: Ratio) {
  about unit.measures(a), unit.measures(b)
  claim if unit.measures(a) and unit.measures(b) {
    a.below(b) == (unit.count(a) < unit.count(b)) and (a == b) == (unit.count(a) == unit.count(b))
  }

  if unit.measures(a) and unit.measures(b) {
    operations_by_parts(a, unit.count(a), unit.per_one, b, unit.count(b), unit.per_one)
  }
}

pub spec fn common_unit(ratios: [Ratio]) -> Unit {
  opaque
  first = ratios.first() else return Unit { per_one: 1 }
  Unit { per_one: first.q() * common_unit(ratios[1..]).per_one }
}

// Lets the prover add, negate and compare these ratios as it does Ints.
pub proof fn in_common_units(ratios: [Ratio]) {
  spec unit = common_unit(ratios)
  claim every a in ratios { unit.measures(a) }
  claim unit.measures(Ratio.zero()) and unit.count(Ratio.zero()) == 0

  if ratios.first() is some(first) {
    coarser = common_unit(ratios[1..])
    in_common_units(ratios[1..])
    prove unit.per_one == first.q() * coarser.per_one
    unit.measure(first, first.p() * coarser.per_one)
    prove every a in ratios[1..] { unit.measures(a) } by {
      unit.measure(a, coarser.count(a) * first.q())
    }
  }
}

pub proof fn plus_commutes(a: Ratio, b: Ratio) {
  about a.plus(b)
  claim a.plus(b) == b.plus(a)
  claim (a.plus(b) == a) == (b == Ratio.zero())

  in_common_units([a, b])
}

pub proof fn plus_associates(a: Ratio, b: Ratio, c: Ratio) {
  claim a.plus(b).plus(c) == a.plus(b.plus(c))

  in_common_units([a, b, c])
}

pub proof fn plus_swaps(a: Ratio, b: Ratio, c: Ratio, d: Ratio) {
  claim a.plus(b).plus(c.plus(d)) == a.plus(c).plus(b.plus(d))

  in_common_units([a, b, c, d])
}

pub proof fn neg_cancels(a: Ratio) {
  about a.neg()
  claim a.plus(a.neg()) == Ratio.zero() and a.neg().neg() == a
  claim (a.neg() == Ratio.zero()) == (a == Ratio.zero())

  in_common_units([a])
}

pub proof fn order_is_total(a: Ratio, b: Ratio) {
  about a.below(b)
  claim a.below(b) == (a != b and not b.below(a))

  in_common_units([a, b])
}

pub proof fn order_is_transitive(a: Ratio, b: Ratio, c: Ratio) {
  about a.below(b), b.below(c)
  claim if a.below(b) and b.below(c) { a.below(c) }
}

pub proof fn times_neg(a: Ratio, b: Ratio) {
  claim a.times(b.neg()) == a.times(b).neg()

  times_distributes(a, b, b.neg())
  in_common_units([a.times(b), a.times(b.neg())])
}

pub proof fn wholes_add(m: Int, n: Int) {
  claim Ratio.whole(m).plus(Ratio.whole(n)) == Ratio.whole(m + n)
}

pub proof fn wholes_subtract(m: Int, n: Int) {
  claim Ratio.whole(m).minus(Ratio.whole(n)) == Ratio.whole(m - n)

  wholes_add(m - n, n)
  in_common_units([Ratio.whole(m - n), Ratio.whole(n)])
}

pub proof fn doubling(a: Ratio) {
  claim a.times(Ratio.whole(2)) == a.plus(a)

  wholes_add(1, 1)
  times_distributes(a, Ratio.one(), Ratio.one())
}

pub proof fn power_by_parts(a: Ratio, p: Int, q: Int, count: Int) {
  require q > 0, a.is_ratio(p, q), count >= 0
  decreases count
  claim q.power(count) > 0 and a.power(count).is_ratio(p.power(count), q.power(count))

  if count > 0 {
    power_by_parts(a, p, q, count - 1)
    operations_by_parts(a, p, q, a.power(count - 1), p.power(count - 1), q.power(count - 1))
  }
}

pub proof fn one_more_multiple(a: Ratio, count: Int) {
  claim Ratio.whole(count + 1).times(a) == Ratio.whole(count).times(a).plus(a)

  wholes_add(count, 1)
  times_distributes(a, Ratio.whole(count), Ratio.one())
}

pub proof fn times_difference(a: Ratio, b: Ratio, c: Ratio) {
  claim a.times(b.minus(c)) == a.times(b).minus(a.times(c))

  times_distributes(a, b, c.neg())
  times_neg(a, c)
}

pub proof fn times_swaps(a: Ratio, b: Ratio, c: Ratio) {
  claim a.times(b.times(c)) == b.times(a.times(c))

  times_associates(a, b, c)
}

// q × p/q + max(-p, 0) is max(p, 0).
pub proof fn clears_denominator(a: Ratio, p: Int, q: Int) {
  require q > 0, a.is_ratio(p, q)
  claim Ratio.whole(q).times(a).plus(Ratio.whole(max(-p, 0))) == Ratio.whole(max(p, 0))

  operations_by_parts(Ratio.whole(q), q, 1, a, p, q)
  equal_by_parts(Ratio.whole(q).times(a), Ratio.whole(p), q * p, q)
  wholes_add(p, max(-p, 0))
}

pub proof fn power_is_not_zero(power: Ratio, base: Ratio, p: Int, q: Int) {
  require power.is_power_of(base, p, q), q > 0, base != Ratio.zero()
  claim power != Ratio.zero()
}

proof fn factor_cancels(a: Ratio, b: Ratio, factor: Ratio) {
  require factor != Ratio.zero(), factor.times(a) == factor.times(b)
  claim a == b

  times_difference(factor, a, b)
  in_common_units([a, b])
}

pub proof fn solve_for_exponent(s: Ratio, v: Ratio, a: Ratio, p: Int, q: Int) {
  spec (m, n, k) = (Ratio.whole(max(p, 0)), Ratio.whole(max(-p, 0)), Ratio.whole(q))

  require q > 0, a.is_ratio(p, q), k.times(s).plus(n.times(v)) == m.times(v)

  claim s == a.times(v)

  clears_denominator(a, p, q)
  times_associates(k, a, v)
  times_distributes(v, k.times(a), n)
  prove k.times(s) == k.times(a.times(v)) by {
    in_common_units([k.times(s), k.times(a.times(v)), n.times(v)])
  }

  factor_cancels(s, a.times(v), k)
}

pub proof fn positive_factor_keeps_order(a: Ratio, b: Ratio, factor: Ratio) {
  require Ratio.zero().below(factor)
  claim factor.times(a).below(factor.times(b)) == a.below(b)

  operations_by_parts(Ratio.zero(), 0, 1, factor, factor.p(), factor.q())
  operations_by_parts(
    factor.times(a),
    factor.p() * a.p(),
    factor.q() * a.q(),
    factor.times(b),
    factor.p() * b.p(),
    factor.q() * b.q(),
  )
}

pub proof fn roots_are_unique(a: Ratio, b: Ratio, base: Ratio, p: Int, q: Int) {
  require q > 0, base != Ratio.zero(), a.is_power_of(base, p, q), b.is_power_of(base, p, q)
  require q % 2 == 1 or (Ratio.zero().below(a) and Ratio.zero().below(b))
  claim a == b

  factor_cancels(a.power(q), b.power(q), base.power(max(-p, 0)))
  power_by_parts(a, a.p(), a.q(), q)
  power_by_parts(b, b.p(), b.q(), q)
  power_of_product(a.p(), b.q(), q)
  whole_roots_are_unique(a.p() * b.q(), b.p() * a.q(), q)
  equal_by_value(a, b)
}

proof fn whole_roots_are_unique(a: Int, b: Int, count: Int) {
  require count > 0, count % 2 == 1 or (a >= 0 and b >= 0), a.power(count) == b.power(count)
  claim a == b

  powers_rise(max(a, -a), max(b, -b), count)
  powers_rise(max(b, -b), max(a, -a), count)
  powers_keep_sign(max(a, -a), count)
  powers_keep_sign(max(b, -b), count)
}

proof fn powers_rise(low: Int, high: Int, count: Int) {
  require count > 0
  decreases count
  claim if 0 <= low < high { 0 <= low.power(count) < high.power(count) }

  if count > 1 { powers_rise(low, high, count - 1) }
}

pub proof fn powers_keep_sign(base: Int, count: Int) {
  require count >= 0
  decreases count
  claim if base >= 0 { base.power(count) >= 0 }
  claim (-base).power(count) == if count % 2 == 0 { base.power(count) } else { -base.power(count) }
  claim if count > 0 and 0 <= base <= 1 { base.power(count) == base }

  if count > 0 { powers_keep_sign(base, count - 1) }
}
