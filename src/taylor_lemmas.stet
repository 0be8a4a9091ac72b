// The proofs that taylor.stet works out the series that math/equations.stet defines.

part of number

// Whether the number has the terms of the function, for every true value of the argument.
spec fn Number.is_series_of(self, function: Function, argument: Number) -> Bool {
  opaque
  every truth: Solution {
    if argument.describes(truth.x) and truth.solves(function) { @agrees_with(truth) }
  }
}

spec fn Number.agrees_with(self, truth: Solution) -> Bool {
  @series().agrees_with(truth.y, @end().nearer(truth.bound))
}

// Whether knowledge ends where the argument's unknown terms reach, or sooner with all the terms
// that the number may keep.
spec fn Number.ends_by(self, reach: Bound) -> Bool {
  @end() == reach or (@end().below(reach) and @known.size == @max_terms())
}

spec fn Curve.function(self) -> Function {
  match self {
    :exp => :exp
    :sin => :sin
    :cos => :cos
  }
}

spec fn Composite.function(self) -> Function {
  match self {
    :tan => :tan
    :atan => :atan
  }
}

// Whether the first number is D of the second.
spec fn is_weighted(dx: Number, x: Number) -> Bool {
  dx.series() == x.series().weighted() and dx.end() == x.end()
}

// The second derivative, where the function is y.
spec fn Curve.bent(self, y: Series) -> Series {
  if @is_wave { y.neg() } else { y }
}

// Where an argument's unknown terms reach.
spec fn Curve.reach(self, x: Number) -> Bound {
  if self is :cos { x.end().plus(x.start()) } else { x.end() }
}

// All the terms that `curve_series` has found of the function and of its slope, even those dropped.
spec data Found { y: Series, z: Series }

// What a queue holds, if the terms of y have been taken from it and those of its slope fed to it.
spec fn queued(y: Series, x: Series, slope: Series) -> Series {
  opaque
  slope.times(x.weighted()).minus(y.weighted())
}

spec fn Found.is_queued(self, curve: Curve, x: Series, dy: Series, dz: Series) -> Bool {
  @y.is_near(curve.value)
    and @z.is_near(curve.slope)
    and dy == queued(@y, x, @z)
    and dz == queued(@z, x, curve.bent(@y))
}

// Whether the number has the terms that were found, or as many as it keeps.
spec fn Number.has_kept(self, found: Series, curve: Curve, x: Number) -> Bool {
  @describes(found) and @end().covers(Ratio.zero()) and @ends_by(curve.reach(x))
}

proof fn queue_starts(x: Series, value: Term, slope: Series) {
  require value.exponent.value() == Ratio.zero()
  claim queued(value.value(), x, slope) == slope.times(x.weighted())

  series.weighted_term(value.coefficient.value(), Ratio.zero())
}

proof fn queue_holds_infinitesimals(
  y: Series,
  x: Series,
  slope: Series,
  popped: Term,
  rest: Series,
) {
  require x.is_near(0), Bound.at(Ratio.zero()).at_most(y.start().nearer(slope.start()))
  require queued(y, x, slope) == popped.value().plus(rest)
  require popped.coefficient.p() != 0, rest.start().covers(popped.exponent.value())
  claim Ratio.zero().below(popped.exponent.value())

  series.start_of_weighted(y)
  series.infinitesimal_factor(slope, Ratio.zero(), x.weighted())
}

proof fn queue_gives(y: Series, x: Series, slope: Series, term: Series, rest: Series) {
  require queued(y, x, slope) == term.weighted().plus(rest)
  claim queued(y.plus(term), x, slope) == rest

  series.weighted_sum(y, term)
  series.minus_sum(slope.times(x.weighted()), y.weighted(), term.weighted())
  regroup(term.weighted().plus(rest).minus(term.weighted()), rest, [term.weighted(), rest])
}

proof fn queue_takes(y: Series, x: Series, slope: Series, term: Series) {
  claim queued(y, x, slope.plus(term)) == queued(y, x, slope).plus(term.times(x.weighted()))

  (before, added) = (slope.times(x.weighted()), term.times(x.weighted()))
  series.times_distributes(x.weighted(), slope, term)
  regroup(before.plus(added).minus(y.weighted()), before.minus(y.weighted()).plus(added), [
    before,
    added,
    y.weighted(),
  ])
}

proof fn queue_is_empty(y: Series, x: Series, slope: Series, bound: Bound) {
  require bound.at_most(queued(y, x, slope).start())
  claim has_slope(y, x, slope, bound)

  prove slope.times(x.weighted()).agrees_with(y.weighted(), bound)
}

proof fn stays_near(y: Series, value: Int, term: Term) {
  require y.is_near(value), Ratio.zero().below(term.exponent.value())
  claim y.plus(term.value()).is_near(value)
}

proof fn Found.begins(self, curve: Curve, x: Series, value: Term, slope: Term) {
  require @y == value.value(), @z == slope.value()
  require value.exponent.value() == Ratio.zero(),
    value.coefficient.value() == Ratio.whole(curve.value)
  require slope.exponent.value() == Ratio.zero(),
    slope.coefficient.value() == Ratio.whole(curve.slope)
  claim @is_queued(curve, x, @z.times(x.weighted()), curve.bent(@y).times(x.weighted()))

  queue_starts(x, value, @z)
  queue_starts(x, slope, curve.bent(@y))
}

// The queue of Dz has given a term, and that of Dy has been fed.
proof fn Found.finds_slope(self, curve: Curve, x: Series, dy: Series, dz: Series, term: Term) {
  require @is_queued(curve, x, dy, term.value().weighted().plus(dz))
  require Ratio.zero().below(term.exponent.value())
  claim Found { y: @y, z: @z.plus(term.value()) }.is_queued(
    curve,
    x,
    dy.plus(term.value().times(x.weighted())),
    dz,
  )

  stays_near(@z, curve.slope, term)
  queue_gives(@z, x, curve.bent(@y), term.value(), dz)
  queue_takes(@y, x, @z, term.value())
}

// The queue of Dy has given a term, and that of Dz has been fed.
proof fn Found.finds_value(self, curve: Curve, x: Series, dy: Series, dz: Series, term: Term) {
  require @is_queued(curve, x, term.value().weighted().plus(dy), dz)
  require Ratio.zero().below(term.exponent.value())
  claim Found { y: @y.plus(term.value()), z: @z }.is_queued(
    curve,
    x,
    dy,
    dz.plus(curve.bent(term.value()).times(x.weighted())),
  )

  stays_near(@y, curve.value, term)
  queue_gives(@y, x, @z, term.value(), dy)
  queue_takes(@z, x, curve.bent(@y), curve.bent(term.value()))
  series.minus_sum(Series.zero(), @y, term.value())
}

proof fn keeps_term(before: Number, after: Number, found: Series, term: Term) {
  require before.describes(found), after.follows(before, term)
  claim after.describes(found.plus(term.value()))

  prove every e: Ratio {
    if after.end().covers(e) { after.series().at(e) == found.plus(term.value()).at(e) }
  }
}

proof fn keeps_later_term(
  before: Number,
  after: Number,
  found: Series,
  term: Term,
  curve: Curve,
  x: Number,
) {
  require before.has_kept(found, curve, x), after.follows(before, term)
  require Ratio.zero().below(term.exponent.value())
  claim after.has_kept(found.plus(term.value()), curve, x)

  keeps_term(before, after, found, term)
}

proof fn Found.finishes(self, curve: Curve, a: Number, y: Number, dy: Series, dz: Series) {
  require a.is_near(0), @is_queued(curve, a.series(), dy, dz), y.has_kept(@y, curve, a)
  require y.end().at_most(dy.start()), y.end().at_most(dz.start())
  claim y.is_near(curve.value) and y.is_series_of(curve.function(), a)

  series.agreeing_starts(y.series(), @y, y.end())
  prove every truth: Solution {
    if a.describes(truth.x) and truth.solves(curve.function()) { y.agrees_with(truth) }
  } by {
    bound = y.end().nearer(truth.bound)
    slope = match curve {
      :exp => truth.y
      :sin => truth.cosine
      :cos => truth.sine.neg()
    }

    // Neither queue has a term left before the bound, so both equations hold that far.
    prove @obeys(curve, a.series(), bound) by {
      queue_is_empty(@y, a.series(), @z, bound)

      // The slope's equation holds for the same reason.
      queue_is_empty(@z, a.series(), curve.bent(@y), bound)
    }

    prove Found { y: truth.y, z: slope }.obeys(curve, truth.x, bound) by {
      if curve is :cos {
        equations.negated_slope(truth.sine, truth.x, truth.cosine, truth.bound)
      }
    }

    @is_unique(Found { y: truth.y, z: slope }, curve, a, truth.x, bound)
  }
}

spec fn Found.obeys(self, curve: Curve, x: Series, bound: Bound) -> Bool {
  @y.is_near(curve.value)
    and @z.is_near(curve.slope)
    and has_slope(@y, x, @z, bound)
    and has_slope(@z, x, curve.bent(@y), bound)
}

// An error in y would have to come after one in z, and that after one in y or in the argument.
proof fn Found.is_unique(self, truth: Found, curve: Curve, a: Number, x: Series, bound: Bound) {
  require a.is_near(0), a.describes(x), bound.at_most(curve.reach(a))
  require @obeys(curve, a.series(), bound), truth.obeys(curve, x, bound)
  claim @y.agrees_with(truth.y, bound)

  (u, bent, true_bent) = (a.series(), curve.bent(@y), curve.bent(truth.y))
  (y_error, z_error, x_error) =
    (@y.minus(truth.y).start(), @z.minus(truth.z).start(), u.minus(x).start())
  true_value_starts_late(a, x)
  prove a.start().covers(Ratio.zero()) and a.end().at_most(x_error)
  prove bent.minus(true_bent).start() == y_error by {
    series.minus_sum(Series.zero(), @y, truth.y.neg())
  }

  equations.error_follows_slope(@y, u, @z, truth.y, x, truth.z, curve.value, bound)
  equations.error_follows_slope(@z, u, bent, truth.z, x, true_bent, curve.slope, bound)
  if curve is :cos {
    equations.starts_after_its_argument(truth.z, x, true_bent, bound)
  }

  prove bound.at_most(truth.z.start().plus(x_error)) by {
    if curve is :cos {
      sums_keep_order(bound.nearer(a.start()), a.end(), truth.z.start(), x_error)
      sums_keep_order(bound, :at(Ratio.zero()), bound, a.end())
    }
  }

  prove bound.at_most(a.end().plus(u.start())) by {
    sums_keep_order(a.end(), a.start(), a.end(), u.start())
    sums_keep_order(a.end(), :at(Ratio.zero()), a.end(), u.start())
  }

  sums_keep_order(:at(Ratio.zero()), a.end(), true_bent.start(), x_error)
  errors_stay_late(y_error, z_error, a.end(), u.start(), bound)
}

proof fn errors_stay_late(y_error: Bound, z_error: Bound, end: Bound, step: Bound, bound: Bound) {
  require step.covers(Ratio.zero()), bound.at_most(end.plus(step))
  require bound.nearer(z_error.plus(step)).at_most(y_error)
  require bound.nearer(y_error.plus(step)).nearer(end).at_most(z_error)
  claim bound.at_most(y_error)

  in_common_units([y_error.point(), z_error.point(), end.point(), step.point(), bound.point()])
}

proof fn ordinary_part_has_no_weight(terms: [Term]) {
  claim if terms.first() is some(first) and first.exponent.p() == 0 {
    sum_of(terms).weighted() == sum_of(terms[1..]).weighted()
  }

  if terms.first() is some(first) {
    series.weighted_sum(first.value(), sum_of(terms[1..]))
    series.weighted_term(first.coefficient.value(), first.exponent.value())
  }
}

proof fn cut_stays_near(cut: Number, exact: Series, limit: Bound, value: Int) {
  require exact.is_near(value), limit.covers(Ratio.zero()), cut.is_cut_from(exact, limit)
  claim cut.is_near(value)

  cut_describes(cut, exact, limit, exact)
  starts_with_its_first_term(cut)
}

proof fn weighted_is_infinitesimal(a: Number, dx: Number, value: Int) {
  require a.is_near(value), is_weighted(dx, a)
  claim dx.is_near(0) and (value == 0 or not a.known.is_empty())

  series.start_of_weighted(a.series())
}

// What `div` claims of a quotient, if the divisor is near 1.
spec fn is_quotient(quotient: Number, a: Number, b: Number) -> Bool {
  quotient.stops_at(
    a.series().minus(quotient.series().times(b.series())).start(),
    a.end().nearer(b.end().plus(a.start())),
  )
}

proof fn quotient_is_infinitesimal(a: Number, b: Number, quotient: Number) {
  require a.is_near(0), b.is_near(1), is_quotient(quotient, a, b)
  claim quotient.is_near(0) and b.end().at_most(b.end().plus(a.start()))

  sums_keep_order(b.end(), :at(Ratio.zero()), b.end(), a.start())
  starts_with_its_first_term(quotient)
  series.start_of_product(quotient.series(), b.series())
}

// The operands only have to be right as far as the bound.
proof fn quotient_agrees(
  a: Number,
  b: Number,
  quotient: Number,
  x: Series,
  y: Series,
  truth: Series,
  bound: Bound,
) {
  require b.is_near(1), is_quotient(quotient, a, b), x.agrees_with(truth.times(y), bound)
  require a.series().agrees_with(x, a.end().nearer(bound))
  require b.series().agrees_with(y, b.end().nearer(bound))
  require Bound.at(Ratio.zero()).at_most(quotient.series().start()), y.is_near(1)
  claim quotient.series().agrees_with(truth, quotient.end().nearer(bound))

  (q, reach) = (quotient.series(), quotient.end().nearer(bound))
  dividend = if a.end().at_most(bound) { x } else { a.series() }
  divisor = if b.end().at_most(bound) { y } else { b.series() }
  starts_with_its_first_term(b)
  prove b.start() == :at(Ratio.zero()) and y.start() == :at(Ratio.zero())
  quotient_multiplies_back(a, b, dividend, divisor, quotient)
  prove q.times(divisor).agrees_with(q.times(y), reach) by {
    series.times_difference(q, divisor, y)
    series.product_starts_after(q, :at(Ratio.zero()), divisor.minus(y), bound)
  }

  series.agreement_chains(x, dividend, q.times(divisor), reach)
  series.factor_cancels(q, truth, y, x, reach)
}

// The step that ln and atan share, where y comes from Dy = Dx / b.
proof fn reciprocal_slope_agrees(
  a: Number,
  dx: Number,
  b: Number,
  dy: Number,
  y: Number,
  truth: Solution,
  divisor: Series,
) {
  require is_weighted(dx, a), b.is_near(1), is_quotient(dy, dx, b), dy.is_near(0)
  require is_weighted(dy, y), y.is_near(0), a.describes(truth.x), b.describes(divisor)
  require truth.y.is_near(0), has_reciprocal_slope(truth.y, truth.x, divisor, truth.bound)
  claim y.agrees_with(truth)

  prove dx.describes(truth.x.weighted()) by {
    equations.weighted_difference(a.series(), truth.x)
    series.start_of_weighted(a.series().minus(truth.x))
  }

  prove divisor.is_near(1) by { series.agreeing_starts(b.series(), divisor, b.end()) }

  quotient_agrees(dx, b, dy, truth.x.weighted(), divisor, truth.y.weighted(), truth.bound)
  equations.slopes_decide(y.series(), truth.y, 0)
}

proof fn logarithm_is_found(a: Number, dx: Number, dy: Number, y: Number) {
  require a.is_near(1), is_weighted(dx, a), is_quotient(dy, dx, a), dy.is_near(0)
  require is_weighted(dy, y), y.is_near(0)
  claim y.is_series_of(:ln, a)

  prove every truth: Solution {
    if a.describes(truth.x) and truth.solves(:ln) { y.agrees_with(truth) }
  } by {
    reciprocal_slope_agrees(a, dx, a, dy, y, truth, truth.x)
  }
}

// Whether b is 1 + a², for every true value of a.
spec fn is_one_plus_square(b: Number, a: Number) -> Bool {
  every x: Series {
    if a.describes(x) { b.describes(Series.one().plus(x.times(x))) }
  }
}

proof fn divisor_is_near_one(a: Number, square: Number, b: Number) {
  spec (u, limit) = (a.series(), a.end().plus(a.start()))

  require a.is_near(0), square.is_cut_from(u.times(u), limit)
  require b.is_cut_from(Series.one().plus(square.series()), square.end())

  claim b.is_near(1) and not b.known.is_empty() and is_one_plus_square(b, a)

  sums_keep_order(a.end(), :at(Ratio.zero()), a.end(), a.start())
  series.infinitesimal_factor(u, Ratio.zero(), u)
  cut_stays_near(square, u.times(u), limit, 0)
  cut_stays_near(b, Series.one().plus(square.series()), square.end(), 1)
  starts_with_its_first_term(b)
  prove every x: Series {
    if a.describes(x) { b.describes(Series.one().plus(x.times(x))) }
  } by {
    products_agree(a, a, x, x)
    cut_describes(square, u.times(u), limit, x.times(x))
    cut_describes(
      b,
      Series.one().plus(square.series()),
      square.end(),
      Series.one().plus(x.times(x)),
    )
  }
}

proof fn arctangent_is_found(a: Number, dx: Number, b: Number, dy: Number, y: Number) {
  require is_weighted(dx, a), b.is_near(1), is_one_plus_square(b, a), is_quotient(dy, dx, b)
  require dy.is_near(0), is_weighted(dy, y), y.is_near(0)
  claim y.is_series_of(:atan, a)

  prove every truth: Solution {
    if a.describes(truth.x) and truth.solves(:atan) { y.agrees_with(truth) }
  } by {
    reciprocal_slope_agrees(a, dx, b, dy, y, truth, Series.one().plus(truth.x.times(truth.x)))
  }
}

proof fn Number.agrees_with_each(self, function: Function, argument: Number, truth: Solution) {
  require @is_series_of(function, argument), argument.describes(truth.x), truth.solves(function)
  claim @agrees_with(truth)
}

proof fn tangent_is_found(a: Number, sine: Number, cosine: Number, y: Number) {
  require sine.is_near(0),
    sine.is_series_of(:sin, a),
    cosine.is_near(1),
    cosine.is_series_of(:cos, a)
  require is_quotient(y, sine, cosine)
  claim y.is_series_of(:tan, a)

  quotient_is_infinitesimal(sine, cosine, y)
  prove every truth: Solution {
    if a.describes(truth.x) and truth.solves(:tan) { y.agrees_with(truth) }
  } by {
    sine.agrees_with_each(:sin, a, Solution { ..truth, y: truth.sine })
    cosine.agrees_with_each(:cos, a, Solution { ..truth, y: truth.cosine })
    quotient_agrees(sine, cosine, y, truth.sine, truth.cosine, truth.y, truth.bound)
  }
}

// x and `kept` are a and y with other counts of terms.
proof fn cuts_keep_the_series(function: Function, a: Number, x: Number, y: Number, kept: Number) {
  require x.series() == a.series(), x.end() == a.end(), y.is_series_of(function, x)
  require kept.is_cut_from(y.series(), y.end())
  claim kept.is_series_of(function, a)

  prove every truth: Solution {
    if a.describes(truth.x) and truth.solves(function) { kept.agrees_with(truth) }
  } by {
    series.agreement_chains(kept.series(), y.series(), truth.y, kept.end().nearer(truth.bound))
  }
}
