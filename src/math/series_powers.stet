// Why Miller's recurrence gives a power.
//
// Let D multiply each term by its own exponent. If y is x^a, then x Dy = a y Dx, and the recurrence
// solves that equation one term at a time. The *defect* of y is the difference of the two sides.
// These lemmas show that it starts where y stops being the power, times x's first term.

part of series

// This is D.
pub spec fn Series.weighted(self) -> Series {
  opaque

  claim every e: Ratio { result.at(e) == e.times(@at(e)) } by { read_at(self, e) }

  lead = @lead else return self
  lead.rest.weighted().with_term(lead.exponent.times(lead.coefficient), lead.exponent)
}

pub spec fn defect(x: Series, a: Ratio, y: Series) -> Series {
  opaque
  x.times(y.weighted()).minus(Series.constant(a).times(y.times(x.weighted())))
}

pub proof fn weighted_term(c: Ratio, e: Ratio) {
  claim Series.term(c, e).weighted() == Series.term(e.times(c), e)
  claim Series.term(c, e).weighted() == Series.constant(e).times(Series.term(c, e))

  equal_where_they_would_differ(Series.term(c, e).weighted(), Series.term(e.times(c), e))
  product_of_terms(e, Ratio.zero(), c, e)
}

pub proof fn weighted_sum(a: Series, b: Series) {
  spec (left, right) = (a.plus(b).weighted(), a.weighted().plus(b.weighted()))
  claim left == right

  e = left.minus(right).start().point()
  ratio.times_distributes(e, a.at(e), b.at(e))
  equal_where_they_would_differ(left, right)
}

pub proof fn start_of_weighted(a: Series) { claim a.start().at_most(a.weighted().start()) }

proof fn weighted_multiple(b: Series, c: Ratio, k: Ratio) {
  spec t = Series.term(c, k)
  claim t.times(b).weighted() == t.weighted().times(b).plus(t.times(b.weighted()))

  (left, right) =
    (b.scaled(c, k).weighted(), b.scaled(k.times(c), k).plus(b.weighted().scaled(c, k)))
  e = left.minus(right).start().point()
  d = b.at(e.minus(k))
  prove left.at(e) == e.times(c.times(d))
  prove right.at(e) == k.times(c.times(d)).plus(e.minus(k).times(c.times(d))) by {
    ratio.times_associates(k, c, d)
    ratio.times_swaps(c, e.minus(k), d)
  }

  prove k.plus(e.minus(k)) == e by { in_common_units([k, e]) }
  ratio.times_distributes(c.times(d), k, e.minus(k))
  equal_where_they_would_differ(left, right)
  weighted_term(c, k)
  times_term(b, c, k)
  times_term(b, k.times(c), k)
  times_term(b.weighted(), c, k)
}

proof fn product_rule(a: Series, b: Series) {
  claim a.times(b).weighted() == a.weighted().times(b).plus(a.times(b.weighted()))

  if a.lead is some(Lead { coefficient, exponent, rest }) {
    t = Series.term(coefficient, exponent)
    splits_at_its_lead(a)
    product_rule(rest, b)
    weighted_multiple(b, coefficient, exponent)
    weighted_sum(t, rest)
    weighted_sum(t.times(b), rest.times(b))
    times_distributes(b, t, rest)
    times_distributes(b, t.weighted(), rest.weighted())
    times_distributes(b.weighted(), t, rest)
    plus_swaps(
      t.weighted().times(b),
      t.times(b.weighted()),
      rest.weighted().times(b),
      rest.times(b.weighted()),
    )
  }
}

proof fn plus_swaps(a: Series, b: Series, c: Series, d: Series) {
  claim a.plus(b).plus(c.plus(d)) == a.plus(c).plus(b.plus(d))

  regroup(a.plus(b).plus(c.plus(d)), a.plus(c).plus(b.plus(d)), [a, b, c, d])
}

proof fn minus_swaps(a: Series, b: Series, c: Series, d: Series) {
  claim a.plus(b).minus(c.plus(d)) == a.minus(c).plus(b.minus(d))

  regroup(a.plus(b).minus(c.plus(d)), a.minus(c).plus(b.minus(d)), [a, b, c, d])
}

pub proof fn defect_of_sum(x: Series, a: Ratio, y: Series, z: Series) {
  claim defect(x, a, y.plus(z)) == defect(x, a, y).plus(defect(x, a, z))

  (k, dx) = (Series.constant(a), x.weighted())
  weighted_sum(y, z)
  times_distributes(x, y.weighted(), z.weighted())
  times_distributes(dx, y, z)
  times_distributes(k, y.times(dx), z.times(dx))
  minus_swaps(
    x.times(y.weighted()),
    x.times(z.weighted()),
    k.times(y.times(dx)),
    k.times(z.times(dx)),
  )
}

proof fn defect_in_sum(x: Series, w: Series, a: Ratio, y: Series) {
  claim defect(x.plus(w), a, y) == defect(x, a, y).plus(defect(w, a, y))

  (k, dy) = (Series.constant(a), y.weighted())
  weighted_sum(x, w)
  times_distributes(dy, x, w)
  times_distributes(y, x.weighted(), w.weighted())
  times_distributes(k, y.times(x.weighted()), y.times(w.weighted()))
  minus_swaps(
    x.times(dy),
    w.times(dy),
    k.times(y.times(x.weighted())),
    k.times(y.times(w.weighted())),
  )
}

proof fn defect_times(x: Series, a: Ratio, y: Series, z: Series) {
  claim z.times(defect(x, a, y)) == x.times(z.times(y.weighted()))
    .minus(Series.constant(a).times(y.times(z).times(x.weighted())))

  times_difference(z, x.times(y.weighted()), Series.constant(a).times(y.times(x.weighted())))
  times_swaps(z, x, y.weighted())
  times_swaps(z, Series.constant(a), y.times(x.weighted()))
  times_associates(z, y, x.weighted())
}

proof fn defect_of_product(x: Series, a: Ratio, y: Series, b: Ratio, z: Series) {
  claim defect(x, a.plus(b), y.times(z)) == z.times(defect(x, a, y)).plus(y.times(defect(x, b, z)))

  w = y.times(z).times(x.weighted())
  defect_times(x, a, y, z)
  defect_times(x, b, z, y)
  product_rule(y, z)
  terms_add(a, b, Ratio.zero())
  times_distributes(x, z.times(y.weighted()), y.times(z.weighted()))
  times_distributes(w, Series.constant(a), Series.constant(b))
  minus_swaps(
    x.times(z.times(y.weighted())),
    x.times(y.times(z.weighted())),
    Series.constant(a).times(w),
    Series.constant(b).times(w),
  )
}

proof fn defect_of_power(x: Series, a: Ratio, y: Series, count: Int) {
  require count >= 0
  decreases count

  spec n = Ratio.whole(count)
  claim y.times(defect(x, n.times(a), y.power(count)))
    == Series.constant(n).times(y.power(count).times(defect(x, a, y)))

  if count == 0 {
    weighted_term(Ratio.one(), Ratio.zero())
  } else {
    (m, lower) = (Ratio.whole(count - 1), y.power(count - 1))
    (d, whole) = (defect(x, a, y), y.power(count).times(defect(x, a, y)))
    defect_of_power(x, a, y, count - 1)
    ratio.one_more_multiple(a, count - 1)
    defect_of_product(x, m.times(a), lower, a, y)
    times_distributes(y, Series.constant(m).times(lower.times(d)), lower.times(d))
    times_swaps(y, Series.constant(m), lower.times(d))
    times_associates(y, lower, d)
    ratio.wholes_add(count - 1, 1)
    terms_add(m, Ratio.one(), Ratio.zero())
    times_distributes(whole, Series.constant(m), Series.one())
  }
}

proof fn whole_powers_have_no_defect(x: Series, count: Int) {
  require count >= 0, x != Series.zero()
  claim defect(x, Ratio.whole(count), x.power(count)) == Series.zero()

  prove defect(x, Ratio.one(), x) == Series.zero()

  defect_of_power(x, Ratio.one(), x, count)
  start_of_product(x, defect(x, Ratio.whole(count), x.power(count)))
}

pub proof fn start_of_power(x: Series, count: Int) {
  require count >= 0, x != Series.zero()
  decreases count
  claim x.power(count).start() == :at(Ratio.whole(count).times(x.start().point()))
  claim x.power(count).leading() == x.leading().power(count)

  if count > 0 {
    start_of_power(x, count - 1)
    start_of_product(x, x.power(count - 1))
    ratio.one_more_multiple(x.start().point(), count - 1)
  }
}

// A product has nothing before its factors' bounds add up, and there it has just one product.
proof fn first_of_product(a: Series, k: Ratio, b: Series, l: Ratio) {
  require Bound.at(k).at_most(a.start()), Bound.at(l).at_most(b.start())
  claim Bound.at(k.plus(l)).at_most(a.times(b).start())
  claim a.times(b).at(k.plus(l)) == a.at(k).times(b.at(l))

  start_of_product(a, b)
  in_common_units([k, l, a.start().point(), b.start().point()])
  cases a.start() == :at(k) and b.start() == :at(l)
}

proof fn first_of_defect(x: Series, v: Ratio, a: Ratio, y: Series, k: Ratio) {
  require Bound.at(v).at_most(x.start()), Bound.at(k).at_most(y.start())
  claim Bound.at(v.plus(k)).at_most(defect(x, a, y).start())
  claim defect(x, a, y).at(v.plus(k)) == x.at(v).times(y.at(k)).times(k.minus(a.times(v)))

  both = x.at(v).times(y.at(k))
  (left, right) = (x.times(y.weighted()), Series.constant(a).times(y.times(x.weighted())))
  start_of_weighted(x)
  first_of_product(x, v, y.weighted(), k)
  first_of_product(y, k, x.weighted(), v)
  first_of_product(Series.constant(a), Ratio.zero(), y.times(x.weighted()), v.plus(k))
  prove defect(x, a, y) == left.minus(right)
  prove left.at(v.plus(k)) == k.times(both)
  prove right.at(v.plus(k)) == a.times(v).times(both) by {
    ratio.times_swaps(y.at(k), v, x.at(v))
    ratio.times_associates(a, v, both)
  }

  ratio.times_difference(both, k, a.times(v))
}

// The equation leaves only the power's first term free, so any other error shows in the defect.
proof fn start_of_defect(x: Series, a: Ratio, error: Series) {
  require x != Series.zero(), error.at(a.times(x.start().point())) == Ratio.zero()
  claim defect(x, a, error).start() == x.start().plus(error.start())

  (v, k) = (x.start().point(), error.start().point())
  if error != Series.zero() {
    first_of_defect(x, v, a, error, k)
    prove k.minus(a.times(v)) != Ratio.zero() by { in_common_units([k, a.times(v)]) }
  }
}

proof fn adds_back(a: Series, b: Series) {
  claim a.minus(b).plus(b) == a

  regroup(a.minus(b).plus(b), a, [a, b])
}

// Whether y's first term is that of x^a, where a is p/q.
pub spec fn starts_as_power(y: Series, x: Series, a: Ratio, p: Int, q: Int) -> Bool {
  q > 0
    and a.is_ratio(p, q)
    and x != Series.zero()
    and y.start() == :at(a.times(x.start().point()))
    and y.leading().is_power_of(x.leading(), p, q)
}

pub proof fn defect_shows_first_error(y: Series, x: Series, a: Ratio, p: Int, q: Int) {
  require starts_as_power(y, x, a, p, q)
  claim y.first_error_as_power(x, p, q) == defect(x, a, y).start().shifted(x.start().point().neg())

  (m, n) = (max(p, 0), max(-p, 0))
  (v, s, top) = (x.start().point(), y.start().point(), Ratio.whole(m).times(x.start().point()))
  (left, right) = (y.power(q).times(x.power(n)), x.power(m))
  both_sides_start_alike(y, x, a, p, q)
  defect_of_left_side(y, x, a, p, q)
  prove defect(x, Ratio.whole(m), left) == defect(x, Ratio.whole(m), left.minus(right)) by {
    whole_powers_have_no_defect(x, m)
    adds_back(left, right)
    defect_of_sum(x, Ratio.whole(m), left.minus(right), right)
  }

  start_of_defect(x, Ratio.whole(m), left.minus(right))
  bound.moves_across(left.minus(right).start(), defect(x, a, y).start(), s, v, top)
}

proof fn both_sides_start_alike(y: Series, x: Series, a: Ratio, p: Int, q: Int) {
  require starts_as_power(y, x, a, p, q)

  spec (left, right) = (y.power(q).times(x.power(max(-p, 0))), x.power(max(p, 0)))
  claim right.start() == :at(Ratio.whole(max(p, 0)).times(x.start().point()))
  claim left.start() == right.start() and left.leading() == right.leading()

  v = x.start().point()
  start_of_power(y, q)
  start_of_power(x, max(-p, 0))
  start_of_power(x, max(p, 0))
  start_of_product(y.power(q), x.power(max(-p, 0)))
  ratio.clears_denominator(a, p, q)
  ratio.times_associates(Ratio.whole(q), a, v)
  ratio.times_distributes(v, Ratio.whole(q).times(a), Ratio.whole(max(-p, 0)))
}

proof fn defect_of_left_side(y: Series, x: Series, a: Ratio, p: Int, q: Int) {
  require starts_as_power(y, x, a, p, q)

  spec left = y.power(q).times(x.power(max(-p, 0)))
  claim y.start().plus(defect(x, Ratio.whole(max(p, 0)), left).start())
    == left.start().plus(defect(x, a, y).start())

  (n, k, d) = (max(-p, 0), Series.constant(Ratio.whole(q)), defect(x, a, y))
  (whole, part) =
    (defect(x, Ratio.whole(max(p, 0)), left), defect(x, Ratio.whole(q).times(a), y.power(q)))
  prove whole == x.power(n).times(part) by {
    ratio.clears_denominator(a, p, q)
    whole_powers_have_no_defect(x, n)
    defect_of_product(x, Ratio.whole(q).times(a), y.power(q), Ratio.whole(n), x.power(n))
  }

  prove y.times(whole) == k.times(left.times(d)) by {
    defect_of_power(x, a, y, q)
    times_swaps(y, x.power(n), part)
    times_swaps(x.power(n), k, y.power(q).times(d))
    times_associates(x.power(n), y.power(q), d)
  }

  prove k.start() == :at(Ratio.zero())
  start_of_product(y, whole)
  start_of_product(k, left.times(d))
  start_of_product(left, d)
}

// What one term of y adds to the defect, where x is first × (1 + u).
pub proof fn defect_of_term(x0: Ratio, v: Ratio, u: Series, a: Ratio, c: Ratio, e: Ratio) {
  spec (first, t) = (Series.term(x0, v), Series.term(c, e))
  spec w = Series.term(c.times(e.minus(a.times(v))), e)
  claim defect(first.plus(first.times(u)), a, t)
    == first.times(w.plus(w.times(u)).minus(t.times(Series.constant(a).times(u.weighted()))))

  (x, k, s) = (first.plus(first.times(u)), Series.constant(a), Series.constant(v))
  (steady, varying) = (k.times(s).times(t), t.times(k.times(u.weighted())))
  prove x.weighted() == s.times(x).plus(first.times(u.weighted())) by {
    weighted_sum(first, first.times(u))
    product_rule(first, u)
    weighted_term(x0, v)
    times_associates(s, first, u)
    times_distributes(s, first, first.times(u))
    plus_associates(s.times(first), s.times(first.times(u)), first.times(u.weighted()))
  }

  prove k.times(t.times(x.weighted())) == x.times(steady).plus(first.times(varying)) by {
    times_associates(k, t, x.weighted())
    times_distributes(k.times(t), s.times(x), first.times(u.weighted()))
    prove k.times(t).times(s.times(x)) == steady.times(x) by {
      times_associates(k.times(t), s, x)
      times_associates(s, k, t)
    }

    prove k.times(t).times(first.times(u.weighted())) == first.times(varying) by {
      times_swaps(k.times(t), first, u.weighted())
      times_associates(t, k, u.weighted())
    }
  }

  prove t.weighted().minus(steady) == w by {
    weighted_term(c, e)
    product_of_terms(a, Ratio.zero(), v, Ratio.zero())
    product_of_terms(a.times(v), Ratio.zero(), c, e)
    ratio.times_difference(c, e, a.times(v))
    terms_subtract(c.times(e), c.times(a.times(v)), e)
  }

  prove x.times(w) == first.times(w.plus(w.times(u))) by {
    times_distributes(w, first, first.times(u))
    times_swaps(w, first, u)
    times_distributes(first, w, w.times(u))
  }

  prove defect(x, a, t) == x.times(t.weighted()).minus(k.times(t.times(x.weighted())))
  minus_sum(x.times(t.weighted()), x.times(steady), first.times(varying))
  times_difference(x, t.weighted(), steady)
  times_difference(first, w.plus(w.times(u)), varying)
}

// A change to the base makes no difference to a power until as far behind its first term.
pub proof fn power_of_nearby_base(
  y: Series,
  x: Series,
  nearby: Series,
  a: Ratio,
  p: Int,
  q: Int,
  base_end: Bound,
  end: Bound,
) {
  spec (v, s) = (x.start().point(), y.start().point())

  require starts_as_power(y, x, a, p, q),
    starts_as_power(y, nearby, a, p, q),
    nearby.start() == x.start()
  require x.agrees_with(nearby, base_end), end.at_most(base_end.shifted(s.minus(v)))
  require end.at_most(y.first_error_as_power(x, p, q))

  claim end.at_most(y.first_error_as_power(nearby, p, q))

  (change, reach) = (x.minus(nearby), end.shifted(v))
  defect_shows_first_error(y, x, a, p, q)
  defect_shows_first_error(y, nearby, a, p, q)
  bound.shift_back(end, defect(nearby, a, y).start(), v)
  prove reach.at_most(defect(change, a, y).start()) by {
    defect_starts_late(change, base_end, a, y)
    bound.shifts_add(base_end, s, v.neg())
    bound.shift_back(end, base_end.shifted(s), v)
  }

  adds_back(x, nearby)
  defect_in_sum(change, nearby, a, y)
}

proof fn defect_starts_late(x: Series, x_bound: Bound, a: Ratio, y: Series) {
  require x_bound.at_most(x.start()), y != Series.zero()
  claim x_bound.plus(y.start()).at_most(defect(x, a, y).start())

  if x_bound is :at(v) { first_of_defect(x, v, a, y, y.start().point()) }
}

// Two series that start as the same power agree until one of them stops being that power.
pub proof fn powers_are_unique(
  y: Series,
  z: Series,
  x: Series,
  a: Ratio,
  p: Int,
  q: Int,
  end: Bound,
) {
  require starts_as_power(y, x, a, p, q), starts_as_power(z, x, a, p, q)
  require q % 2 == 1 or (Ratio.zero().below(y.leading()) and Ratio.zero().below(z.leading()))
  require end.at_most(y.first_error_as_power(x, p, q)), end.at_most(z.first_error_as_power(x, p, q))
  claim y.agrees_with(z, end)

  (v, error) = (x.start().point(), y.minus(z))
  ratio.roots_are_unique(y.leading(), z.leading(), x.leading(), p, q)
  defect_shows_first_error(y, x, a, p, q)
  defect_shows_first_error(z, x, a, p, q)
  bound.shift_back(end, defect(x, a, y).start(), v)
  bound.shift_back(end, defect(x, a, z).start(), v)
  prove end.shifted(v).at_most(defect(x, a, error).start()) by {
    adds_back(y, z)
    defect_of_sum(x, a, error, z)
  }

  start_of_defect(x, a, error)
  prove end.at_most(error.start()) by { in_common_units([end.point(), v, error.start().point()]) }
}

// A power that comes out even starts as one, and has no error.
pub proof fn even_power(y: Series, x: Series, a: Ratio, p: Int, q: Int) {
  require q > 0, p != 0, a.is_ratio(p, q), y.is_power_of(x, p, q)
  claim if x == Series.zero() {
    y == Series.zero()
  } else {
    starts_as_power(y, x, a, p, q) and y.first_error_as_power(x, p, q) is :endless
  }

  (m, n) = (max(p, 0), max(-p, 0))
  start_of_product(y.power(q), x.power(n))
  if x == Series.zero() {
    if y != Series.zero() { start_of_power(y, q) }
  } else {
    start_of_power(x, m)
    start_of_power(x, n)
    start_of_power(y, q)
    ratio.solve_for_exponent(y.start().point(), x.start().point(), a, p, q)
  }
}

// A term that's added to the base changes the power, just as far behind its first term.
pub proof fn changed_base_shows(
  y: Series,
  x: Series,
  k: Ratio,
  a: Ratio,
  p: Int,
  q: Int,
  end: Bound,
) {
  spec (v, change) = (x.start().point(), Series.term(Ratio.one(), k))

  require a != Ratio.zero(), v.below(k), x.plus(change).start() == x.start()
  require starts_as_power(y, x, a, p, q), end.at_most(y.first_error_as_power(x, p, q))
  require starts_as_power(y, x.plus(change), a, p, q),
    end.at_most(y.first_error_as_power(x.plus(change), p, q))

  claim end.at_most(:at(k.plus(a.times(v).minus(v))))

  s = a.times(v)
  defect_shows_first_error(y, x, a, p, q)
  defect_shows_first_error(y, x.plus(change), a, p, q)
  bound.shift_back(end, defect(x, a, y).start(), v)
  bound.shift_back(end, defect(x.plus(change), a, y).start(), v)
  prove end.shifted(v).at_most(defect(change, a, y).start()) by { defect_in_sum(x, change, a, y) }

  prove defect(change, a, y).start() == :at(k.plus(s)) by {
    first_of_defect(change, k, a, y, s)
    ratio.times_difference(a, v, k)
    prove v.minus(k) != Ratio.zero() by { in_common_units([v, k]) }
    prove defect(change, a, y).at(k.plus(s)) != Ratio.zero()
  }

  bound.shift_back(end, :at(k.plus(s)), v)
  ratio.plus_associates(k, s, v.neg())
}
