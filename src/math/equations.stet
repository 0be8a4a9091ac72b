// What exponentials, logarithms and trigonometry mean, for claims. None of this is compiled.
//
// Their series have no end, so each is defined by its value at the centre and its differential
// equation, in which D multiplies each term by its own exponent. A series that obeys the equation
// up to some bound has the terms of the Taylor series up to that bound.

import ./bound { Bound }
import ./ratio { Ratio, in_common_units }
import ./series { Series, regroup }

pub spec type Function = exp | ln | sin | cos | tan | atan

// A true argument x, and a series y that may be a function of it as far as the bound. The sine and
// the cosine define each other, so both are given.
pub spec data Solution { x: Series, y: Series, sine: Series, cosine: Series, bound: Bound }

pub spec fn Solution.solves(self, function: Function) -> Bool {
  has_waves = @sine.is_near(0)
    and @cosine.is_near(1)
    and has_slope(@sine, @x, @cosine, @bound)
    and has_slope(@cosine, @x, @sine.neg(), @bound)
  match function {
    :exp => @y.is_near(1) and has_slope(@y, @x, @y, @bound)
    :ln => @y.is_near(0) and has_reciprocal_slope(@y, @x, @x, @bound)
    :sin => has_waves and @y == @sine
    :cos => has_waves and @y == @cosine
    :tan => has_waves and @sine.agrees_with(@y.times(@cosine), @bound)
    :atan => @y.is_near(0) and has_reciprocal_slope(@y, @x, Series.one().plus(@x.times(@x)), @bound)
  }
}

// Whether dy/dx is the slope, as far as the bound.
pub spec fn has_slope(y: Series, x: Series, slope: Series, bound: Bound) -> Bool {
  y.weighted().agrees_with(slope.times(x.weighted()), bound)
}

// Whether dy/dx is 1 over the divisor, as far as the bound.
pub spec fn has_reciprocal_slope(y: Series, x: Series, divisor: Series, bound: Bound) -> Bool {
  x.weighted().agrees_with(y.weighted().times(divisor), bound)
}

pub proof fn weighted_difference(a: Series, b: Series) {
  spec (left, right) = (a.minus(b).weighted(), a.weighted().minus(b.weighted()))
  claim left == right

  e = left.minus(right).start().point()
  ratio.times_difference(e, a.at(e), b.at(e))
  series.equal_where_they_would_differ(left, right)
}

// D only loses the ordinary part, so two series with the same one agree as far as D of them does.
pub proof fn slopes_decide(a: Series, b: Series, value: Int) {
  require a.is_near(value), b.is_near(value)
  claim a.minus(b).start() == a.weighted().minus(b.weighted()).start()

  difference = a.minus(b)
  weighted_difference(a, b)
  series.start_of_weighted(difference)
  prove difference.at(Ratio.zero()) == Ratio.zero()
}

// Two solutions can only differ where their slopes or their arguments have come to.
pub proof fn error_follows_slope(
  y: Series,
  x: Series,
  slope: Series,
  true_y: Series,
  true_x: Series,
  true_slope: Series,
  value: Int,
  bound: Bound,
) {
  require y.is_near(value), true_y.is_near(value)
  require has_slope(y, x, slope, bound), has_slope(true_y, true_x, true_slope, bound)
  claim bound
    .nearer(slope.minus(true_slope).start().plus(x.start()))
    .nearer(true_slope.start().plus(x.minus(true_x).start()))
    .at_most(y.minus(true_y).start())

  (dx, true_dx) = (x.weighted(), true_x.weighted())
  (first, second) = (
    slope.minus(true_slope).start().plus(x.start()),
    true_slope.start().plus(x.minus(true_x).start()),
  )
  reach = bound.nearer(first).nearer(second)
  prove slope.times(dx).agrees_with(true_slope.times(dx), reach) by {
    series.start_of_weighted(x)
    series.times_difference(dx, slope, true_slope)
    series.product_starts_after(
      slope.minus(true_slope),
      slope.minus(true_slope).start(),
      dx,
      x.start(),
    )
  }

  prove true_slope.times(dx).agrees_with(true_slope.times(true_dx), reach) by {
    weighted_difference(x, true_x)
    series.times_difference(true_slope, dx, true_dx)
    series.product_starts_after(
      true_slope,
      true_slope.start(),
      dx.minus(true_dx),
      x.minus(true_x).start(),
    )
  }

  series.agreement_chains(y.weighted(), slope.times(dx), true_slope.times(dx), reach)
  series.agreement_chains(y.weighted(), true_slope.times(dx), true_slope.times(true_dx), reach)
  series.agreement_chains(y.weighted(), true_slope.times(true_dx), true_y.weighted(), reach)
  slopes_decide(y, true_y, value)
}

// A function that starts at 0 is no larger than its argument.
pub proof fn starts_after_its_argument(y: Series, x: Series, slope: Series, bound: Bound) {
  require y.is_near(0), Bound.at(Ratio.zero()).at_most(slope.start()), has_slope(y, x, slope, bound)
  claim bound.nearer(x.start()).at_most(y.start())

  series.product_starts_after(slope, :at(Ratio.zero()), x.weighted(), x.start())
}

pub proof fn negated_slope(y: Series, x: Series, slope: Series, bound: Bound) {
  require has_slope(y, x, slope, bound)
  claim has_slope(y.neg(), x, slope.neg(), bound)

  weighted_difference(Series.zero(), y)
  series.times_neg(x.weighted(), slope)
  series.minus_sum(Series.zero(), y.weighted(), slope.times(x.weighted()).neg())
}
