// The Taylor series of the calls in elementary.stet, for an argument infinitely close to the
// centre.
//
// Adding up the argument's powers would take cubic time, so each series comes from its function's
// differential equation. Let D multiply each term by its own exponent. It obeys the chain rule, so
// y = f(x) has Dy = f'(x) × Dx, whether or not the exponents are whole.

part of number

// The functions for which f'' = sign × f, with their value and slope at 0.
table Curve | value: Int | slope: Int | sign: Int {
  exp       | 1          | 1          | 1
  sin       | 0          | 1          | -1
  cos       | 1          | 0          | -1
}

// With y = f(x) and z = f'(x), this solves Dy = z × Dx and Dz = sign × y × Dx. Each term on the
// left depends only on earlier ones on the right, so two queues hold Dy and Dz, and feed each
// other.
fn Number.curve_series(self, curve: Curve) -> Number fails Problem {
  dx = @known.map(term => term.weighted())
  signed_dx = dx.map(term => term.scaled(Fraction(curve.sign)))

  // Where a curve is level, a change of d in x only moves it by about x × d.
  horizon = if curve.slope == 0 { @scale(@horizon) } else { @horizon }
  var y = Number.blank(horizon, @chosen_terms, @origin)
  var dy = ProductQueue(), dz = ProductQueue()
  value = Term { coefficient: Fraction(curve.value), exponent: Fraction(0) }
  dy.add(Term { coefficient: Fraction(curve.slope), exponent: Fraction(0) }, dx)
  dz.add(value, signed_dx)
  y.append(value)

  loop {
    next = dy.next_exponent().nearer(dz.next_exponent())
    if next is not :at(exponent) or not y.horizon.covers(exponent) { return y }

    // What's still to be queued has another factor of Dx, so both queues are complete up to here.
    settled = @scale(next).nearer(y.horizon)
    if dz.pop(settled) is some(weighted) { dy.add(weighted.unweighted(), dx) }
    if dy.pop(settled) is some(weighted) {
      term = weighted.unweighted()
      dz.add(term, signed_dx)
      y.append(term)
    }
  }
}

// This solves Dy = Dx / x.
fn Number.ln_series(self) -> Number fails Problem { @weighted().div(self).unweighted() }

// The functions that take several steps of arithmetic, each of which may drop terms.
type Composite = tan | atan

// If terms cancel, those that a step dropped can end a result's knowledge before it has all that it
// may keep. So this tries again with more, until the result has a term to drop or knows as much as
// its argument. One of those has to happen, since only the series of an exact 0 has an end.
fn Number.with_spare_terms(self, function: Composite) -> Number fails Problem {
  count = @max_terms()
  var spare = 1
  loop {
    // No number fills the largest count, so that one needs no spare terms.
    x = @keeping(count.saturating_add(spare))
    y = match function {
      :tan => x.curve_series(:sin).div(x.curve_series(:cos))
      :atan => x.weighted().div(Number(1).add(x.mul(x))).unweighted()
    }

    if y.known.size > count or y.horizon == @horizon {
      return Number { ..y.keeping(count), chosen_terms: @chosen_terms }
    }

    spare *= 2
  }
}

// This is D. It drops the ordinary part, whose exponent is 0.
fn Number.weighted(self) -> Number {
  varying = if @known.first() is some(first) and first.exponent.is_zero() {
    @known[1..]
  } else {
    @known[..]
  }

  Number { ..self, known: varying.map(term => term.weighted()) }
}

// Undoes D, for an infinitesimal.
fn Number.unweighted(self) -> Number fails Problem {
  Number { ..self, known: @known.map(term => term.unweighted()) }
}
