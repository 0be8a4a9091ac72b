// The proofs that taylor.stet works out the series that math/equations.stet defines.

part of number

// Whether the number has the terms of the function, for every true value of the argument.
spec fn Number.is_series_of(self, function: Function, argument: Number) -> Bool {
  opaque
  every truth: Solution {
    if argument.describes(truth.x) and truth.solves(function) { @agrees_with(truth) }
  }
}

spec fn Number.agrees_with(self, truth: Solution) -> Bool {
  @series().agrees_with(truth.y, @end().nearer(truth.bound))
}

// Whether knowledge ends where the argument's unknown terms reach, or sooner with all the terms
// that the number may keep.
spec fn Number.ends_by(self, reach: Bound) -> Bool {
  @end() == reach or (@end().below(reach) and @known.size == @max_terms())
}

spec fn Curve.function(self) -> Function {
  match self {
    :exp => :exp
    :sin => :sin
    :cos => :cos
  }
}

// The second derivative, where the function is y.
spec fn Curve.bent(self, y: Series) -> Series {
  if @is_wave { y.neg() } else { y }
}

// Where an argument's unknown terms reach.
spec fn Curve.reach(self, x: Number) -> Bound {
  if self is :cos { x.end().plus(x.start()) } else { x.end() }
}

// All the terms that `curve_series` has found of the function and of its slope, even those dropped.
spec data Found { y: Series, z: Series }

// What a queue holds, if the terms of y have been taken from it and those of its slope fed to it.
spec fn queued(y: Series, x: Series, slope: Series) -> Series {
  opaque
  slope.times(x.weighted()).minus(y.weighted())
}

spec fn Found.is_queued(self, curve: Curve, x: Series, dy: Series, dz: Series) -> Bool {
  @y.is_near(curve.value)
    and @z.is_near(curve.slope)
    and dy == queued(@y, x, @z)
    and dz == queued(@z, x, curve.bent(@y))
}

// Whether the number has the terms that were found, or as many as it keeps.
spec fn Number.has_kept(self, found: Series, curve: Curve, x: Number) -> Bool {
  @describes(found) and @end().covers(Ratio.zero()) and @ends_by(curve.reach(x))
}

proof fn queue_starts(x: Series, value: Term, slope: Series) {
  require value.exponent.value() == Ratio.zero()
  claim queued(value.value(), x, slope) == slope.times(x.weighted())

  series.weighted_term(value.coefficient.value(), Ratio.zero())
  prove value.value().weighted() == Series.zero() and Series.zero().neg() == Series.zero()
}

proof fn queue_holds_infinitesimals(
  y: Series,
  x: Series,
  slope: Series,
  popped: Term,
  rest: Series,
) {
  require x.is_near(0), Bound.at(Ratio.zero()).at_most(y.start().nearer(slope.start()))
  require queued(y, x, slope) == popped.value().plus(rest)
  require popped.coefficient.p() != 0, rest.start().covers(popped.exponent.value())
  claim Ratio.zero().below(popped.exponent.value())

  series.start_of_weighted(x)
  series.start_of_weighted(y)
  prove x.start().covers(Ratio.zero())
  series.infinitesimal_factor(slope, Ratio.zero(), x.weighted())
  prove y.weighted().at(Ratio.zero()) == Ratio.zero()
  prove y.weighted().start().covers(Ratio.zero())
  prove queued(y, x, slope).start().covers(Ratio.zero())
}

proof fn queue_gives(y: Series, x: Series, slope: Series, term: Series, rest: Series) {
  require queued(y, x, slope) == term.weighted().plus(rest)
  claim queued(y.plus(term), x, slope) == rest

  series.weighted_sum(y, term)
  series.minus_sum(slope.times(x.weighted()), y.weighted(), term.weighted())
  regroup(term.weighted().plus(rest).minus(term.weighted()), rest, [term.weighted(), rest])
}

proof fn queue_takes(y: Series, x: Series, slope: Series, term: Series) {
  claim queued(y, x, slope.plus(term)) == queued(y, x, slope).plus(term.times(x.weighted()))

  (before, added) = (slope.times(x.weighted()), term.times(x.weighted()))
  series.times_distributes(x.weighted(), slope, term)
  regroup(before.plus(added).minus(y.weighted()), before.minus(y.weighted()).plus(added), [
    before,
    added,
    y.weighted(),
  ])
}

proof fn queue_is_empty(y: Series, x: Series, slope: Series, bound: Bound) {
  require bound.at_most(queued(y, x, slope).start())
  claim has_slope(y, x, slope, bound)

  prove slope.times(x.weighted()).agrees_with(y.weighted(), bound)
}

proof fn stays_near(y: Series, value: Int, term: Term) {
  require y.is_near(value), Ratio.zero().below(term.exponent.value())
  claim y.plus(term.value()).is_near(value)
}

proof fn Found.begins(self, curve: Curve, x: Series, value: Term, slope: Term) {
  require @y == value.value(), @z == slope.value()
  require value.exponent.value() == Ratio.zero(),
    value.coefficient.value() == Ratio.whole(curve.value)
  require slope.exponent.value() == Ratio.zero(),
    slope.coefficient.value() == Ratio.whole(curve.slope)
  claim @is_queued(curve, x, @z.times(x.weighted()), curve.bent(@y).times(x.weighted()))

  queue_starts(x, value, @z)
  queue_starts(x, slope, curve.bent(@y))
}

// The queue of Dz has given a term, and that of Dy has been fed.
proof fn Found.finds_slope(self, curve: Curve, x: Series, dy: Series, dz: Series, term: Term) {
  require @is_queued(curve, x, dy, term.value().weighted().plus(dz))
  require Ratio.zero().below(term.exponent.value())
  claim Found { y: @y, z: @z.plus(term.value()) }.is_queued(
    curve,
    x,
    dy.plus(term.value().times(x.weighted())),
    dz,
  )

  stays_near(@z, curve.slope, term)
  queue_gives(@z, x, curve.bent(@y), term.value(), dz)
  queue_takes(@y, x, @z, term.value())
}

// The queue of Dy has given a term, and that of Dz has been fed.
proof fn Found.finds_value(self, curve: Curve, x: Series, dy: Series, dz: Series, term: Term) {
  require @is_queued(curve, x, term.value().weighted().plus(dy), dz)
  require Ratio.zero().below(term.exponent.value())
  claim Found { y: @y.plus(term.value()), z: @z }.is_queued(
    curve,
    x,
    dy,
    dz.plus(curve.bent(term.value()).times(x.weighted())),
  )

  stays_near(@y, curve.value, term)
  queue_gives(@y, x, @z, term.value(), dy)
  queue_takes(@z, x, curve.bent(@y), curve.bent(term.value()))
  series.minus_sum(Series.zero(), @y, term.value())
}

proof fn keeps_term(before: Number, after: Number, found: Series, term: Term) {
  require before.describes(found), after.follows(before, term)
  claim after.describes(found.plus(term.value()))

  prove every e: Ratio {
    if after.end().covers(e) { after.series().at(e) == found.plus(term.value()).at(e) }
  } by {
    prove before.series().at(e) == found.at(e)
  }
}

proof fn Found.finishes(self, curve: Curve, a: Number, y: Number, dy: Series, dz: Series) {
  require a.is_near(0), @is_queued(curve, a.series(), dy, dz), y.has_kept(@y, curve, a)
  require y.end().at_most(dy.start()), y.end().at_most(dz.start())
  claim y.is_near(curve.value) and y.is_series_of(curve.function(), a)

  series.agreeing_starts(y.series(), @y, y.end())
  prove every truth: Solution {
    if a.describes(truth.x) and truth.solves(curve.function()) { y.agrees_with(truth) }
  } by {
    bound = y.end().nearer(truth.bound)
    slope = match curve {
      :exp => truth.y
      :sin => truth.cosine
      :cos => truth.sine.neg()
    }

    prove @obeys(curve, a.series(), bound) by {
      queue_is_empty(@y, a.series(), @z, bound)
      queue_is_empty(@z, a.series(), curve.bent(@y), bound)
    }

    prove Found { y: truth.y, z: slope }.obeys(curve, truth.x, bound) by {
      if curve is :cos {
        equations.negated_slope(truth.sine, truth.x, truth.cosine, truth.bound)
      }
    }

    @is_unique(Found { y: truth.y, z: slope }, curve, a, truth.x, bound)
    series.agreement_chains(y.series(), @y, truth.y, bound)
  }
}

spec fn Found.obeys(self, curve: Curve, x: Series, bound: Bound) -> Bool {
  @y.is_near(curve.value)
    and @z.is_near(curve.slope)
    and has_slope(@y, x, @z, bound)
    and has_slope(@z, x, curve.bent(@y), bound)
}

// An error in y would have to come after one in z, and that after one in y or in the argument.
proof fn Found.is_unique(self, truth: Found, curve: Curve, a: Number, x: Series, bound: Bound) {
  require a.is_near(0), a.describes(x), bound.at_most(curve.reach(a))
  require @obeys(curve, a.series(), bound), truth.obeys(curve, x, bound)
  claim @y.agrees_with(truth.y, bound)

  (u, bent, true_bent) = (a.series(), curve.bent(@y), curve.bent(truth.y))
  (y_error, z_error, x_error) =
    (@y.minus(truth.y).start(), @z.minus(truth.z).start(), u.minus(x).start())
  true_value_starts_late(a, x)
  prove a.start().covers(Ratio.zero()) and a.end().at_most(x_error)
  prove bent.minus(true_bent).start() == y_error by {
    series.minus_sum(Series.zero(), @y, truth.y.neg())
  }

  equations.error_follows_slope(@y, u, @z, truth.y, x, truth.z, curve.value, bound)
  equations.error_follows_slope(@z, u, bent, truth.z, x, true_bent, curve.slope, bound)
  if curve is :cos {
    equations.starts_after_its_argument(truth.z, x, true_bent, bound)
  }

  prove bound.at_most(truth.z.start().plus(x_error)) by {
    if curve is :cos {
      sums_keep_order(bound.nearer(a.start()), a.end(), truth.z.start(), x_error)
      sums_keep_order(bound, :at(Ratio.zero()), bound, a.end())
    } else {
      sums_keep_order(:at(Ratio.zero()), a.end(), truth.z.start(), x_error)
    }
  }

  prove bound.at_most(a.end().plus(u.start())) by {
    sums_keep_order(a.end(), a.start(), a.end(), u.start())
    sums_keep_order(a.end(), :at(Ratio.zero()), a.end(), u.start())
  }

  sums_keep_order(:at(Ratio.zero()), a.end(), true_bent.start(), x_error)
  errors_stay_late(y_error, z_error, a.end(), u.start(), bound)
}

proof fn errors_stay_late(y_error: Bound, z_error: Bound, end: Bound, step: Bound, bound: Bound) {
  require step.covers(Ratio.zero()), bound.at_most(end.plus(step))
  require bound.nearer(z_error.plus(step)).at_most(y_error)
  require bound.nearer(y_error.plus(step)).nearer(end).at_most(z_error)
  claim bound.at_most(y_error)

  in_common_units([y_error.point(), z_error.point(), end.point(), step.point(), bound.point()])
}

proof fn weight_all(terms: [Term], weighted: [Term]) {
  require weighted.size == terms.size
  require every i in 0..terms.size { weighted[i].value() == terms[i].value().weighted() }
  claim sum_of(weighted) == sum_of(terms).weighted()

  if not terms.is_empty() {
    weight_all(terms[1..], weighted[1..])
    prove sum_of(terms) == terms[0].value().plus(sum_of(terms[1..]))
    prove sum_of(weighted) == weighted[0].value().plus(sum_of(weighted[1..]))
    series.weighted_sum(terms[0].value(), sum_of(terms[1..]))
  }
}

proof fn ordinary_part_has_no_weight(terms: [Term]) {
  claim if terms.first() is some(first) and first.exponent.p() == 0 {
    sum_of(terms).weighted() == sum_of(terms[1..]).weighted()
  }

  if terms.first() is some(first) {
    prove sum_of(terms) == first.value().plus(sum_of(terms[1..]))
    series.weighted_sum(first.value(), sum_of(terms[1..]))
    series.weighted_term(first.coefficient.value(), first.exponent.value())
  }
}
