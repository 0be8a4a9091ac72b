// The Taylor series of the calls in elementary.stet, for an argument infinitely close to the
// centre.
//
// Adding up the argument's powers would take cubic time, so each series comes from its function's
// differential equation. Let D multiply each term by its own exponent. It obeys the chain rule, so
// y = f(x) has Dy = f'(x) × Dx, whether or not the exponents are whole.

part of number

// The functions that are their own second derivative, or for a wave its negation, with their value
// and slope at 0.
table Curve | value: Int | slope: Int | is_wave: Bool {
  exp       | 1          | 1          | false
  sin       | 0          | 1          | true
  cos       | 1          | 0          | true
}

// What a term of the function adds to its second derivative.
fn Curve.bend(self, term: Term) -> Term {
  claim result.value() == @bent(term.value())

  if @is_wave { term.neg() } else { term }
}

// With y = f(x) and z = f'(x), this solves Dy = z × Dx and Dz = ±y × Dx. Each term on the left
// depends only on earlier ones on the right, so two queues hold Dy and Dz, and feed each other.
fn Number.curve_series(self, curve: Curve) -> Number fails Problem {
  proved require @is_near(0)
  claim succeeds and result.comes_from(self) and result.is_near(curve.value)
  claim succeeds
    and result.is_series_of(curve.function(), self)
    and result.ends_by(curve.reach(self))

  dx = @weighted()
  value = Term { coefficient: Fraction(curve.value), exponent: Fraction(0) }
  slope = Term { coefficient: Fraction(curve.slope), exponent: Fraction(0) }
  spec (x, first) = (@series(), value)
  spec var found = Found { y: value.value(), z: slope.value() }
  proof found.begins(curve, x, value, slope)
  var dy = ProductQueue(), dz = ProductQueue()
  dy.add(slope, dx.known)
  dz.add(curve.bend(value), dx.known)

  // Where a curve is level, a change of d in x only moves it by about x × d.
  horizon = if curve.slope == 0 { @scale(@horizon) } else { @horizon }
  var y = @blank_result(horizon)
  spec blank = y
  y.append(value)
  proof {
    prove horizon.value().covers(Ratio.zero()) by {
      in_common_units([@end().point(), @start().point()])
    }

    keeps_term(blank, y, Series.zero(), first)
  }

  loop {
    invariant y.has_kept(found.y, curve, self)
    invariant found.is_queued(curve, x, dy.total(), dz.total())

    next = dy.next_exponent().nearer(dz.next_exponent())
    if next is not :at(exponent) or not y.horizon.covers(exponent) {
      proof found.finishes(curve, self, y, dy.total(), dz.total())
      return y
    }

    // What's still to be queued has another factor of Dx, so both queues are complete up to here.
    settled = @scale(next).nearer(y.horizon)
    if dz.pop(settled) is some(weighted) {
      proof queue_holds_infinitesimals(found.z, x, curve.bent(found.y), weighted, dz.total())
      term = weighted.unweighted()
      proof found.finds_slope(curve, x, dy.total(), dz.total(), term)
      spec found = Found { y: found.y, z: found.z.plus(term.value()) }
      dy.add(term, dx.known)
    }

    prove found.is_queued(curve, x, dy.total(), dz.total())
    if dy.pop(settled) is some(weighted) {
      proof queue_holds_infinitesimals(found.y, x, found.z, weighted, dy.total())
      term = weighted.unweighted()
      proof found.finds_value(curve, x, dy.total(), dz.total(), term)
      spec (before, given) = (y, term)
      dz.add(curve.bend(term), dx.known)
      y.append(term)
      proof keeps_later_term(before, y, found.y, given, curve, self)
      spec found = Found { y: found.y.plus(given.value()), z: found.z }
    }
  }
}

// This solves Dy = Dx / x.
fn Number.ln_series(self) -> Number fails Problem {
  proved require @is_near(1)
  claim succeeds and result.comes_from(self)
  claim succeeds and result.is_series_of(:ln, self) and result.ends_by(@end())

  dx = @weighted()
  proof weighted_is_infinitesimal(self, dx, 1)
  dy = dx.div(self)
  proof quotient_is_infinitesimal(dx, self, dy)
  y = dy.unweighted()
  proof logarithm_is_found(self, dx, dy, y)
  y
}

// The functions that take several steps of arithmetic.
type Composite = tan | atan

// The search for enough room has to end, since only the series of an exact 0 has a last term.
fn Number.composite_series(self, composite: Composite) -> Number fails Problem {
  proved require @is_near(0)
  claim succeeds and result.comes_from(self)
  claim succeeds and result.is_series_of(composite.function(), self) and result.ends_by(@end())

  spec var roomy = self
  spec var longer = self
  kept = @with_spare_terms(@horizon, :spare, x => {
    y = match composite {
      :tan => x.tan_steps()
      :atan => x.atan_steps()
    }

    spec roomy = x
    spec longer = y
    y
  })

  proof cuts_keep_the_series(composite.function(), self, roomy, longer, kept)
  kept
}

fn Number.tan_steps(self) -> Number fails Problem {
  proved require @is_near(0)
  claim succeeds and result.origin == @origin
  claim succeeds and result.is_series_of(:tan, self) and result.end().at_most(@end())

  (sine, cosine) = (@curve_series(:sin), @curve_series(:cos))
  proof starts_with_its_first_term(cosine)
  tangent = sine.div(cosine)
  proof tangent_is_found(self, sine, cosine, tangent)
  tangent
}

// This solves Dy = Dx / (1 + x²).
fn Number.atan_steps(self) -> Number fails Problem {
  proved require @is_near(0)
  claim succeeds and result.origin == @origin
  claim succeeds and result.is_series_of(:atan, self) and result.end().at_most(@end())

  (one, square, dx) = (Number(1), @mul(self), @weighted())
  divisor = one.add(square)
  proof {
    weighted_is_infinitesimal(self, dx, 0)
    divisor_is_near_one(self, square, divisor)
  }

  dy = dx.div(divisor)
  proof {
    keeps_origin(divisor, one, square)
    keeps_origin(dy, dx, divisor)
    quotient_is_infinitesimal(dx, divisor, dy)
  }

  y = dy.unweighted()
  proof arctangent_is_found(self, dx, divisor, dy, y)
  y
}

// This is D. It drops the ordinary part, whose exponent is 0.
fn Number.weighted(self) -> Number {
  proved require not @is_infinite()
  claim result.comes_from(self) and is_weighted(result, self)

  proof starts_with_its_first_term(self)
  varying = if @known.first() is some(first) and first.exponent.is_zero() {
    @known[1..]
  } else {
    @known[..]
  }

  known = varying.map(term => term.weighted())
  proof {
    weight_each(varying, Ratio.one(), known)
    ordinary_part_has_no_weight(@known)
  }

  Number { ..self, known }
}

// Undoes D, for an infinitesimal.
fn Number.unweighted(self) -> Number fails Problem {
  proved require @is_near(0)
  claim succeeds and result.comes_from(self) and result.known.size == @known.size
  claim succeeds and result.is_near(0) and is_weighted(self, result)

  proof starts_with_its_first_term(self)
  y = Number { ..self, known: @known.map(term => term.unweighted()) }
  proof {
    weight_each(y.known, Ratio.one(), @known)
    starts_with_its_first_term(y)
  }

  y
}
