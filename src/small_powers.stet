// Small whole powers of numbers whose exponents are far apart.
//
// The recurrence multiplies each term of the power by each term of the base. If the
// power has far more terms than any lower one, it's quicker to multiply the base by itself. But
// terms may also meet or cancel, so `pow` starts on the recurrence, and changes over if they don't.

part of number

// Beyond this exponent, the recurrence is only a few times slower, and often far quicker.
const max_multiplied = 8

// With fewer terms than this, either way is quick.
const min_outgrown = 64

// Whether to change over, once an nth power's first `found` terms reach this far behind its start.
// The base is a term times 1 + u.
fn should_multiply_out(u: [Term], n: Int, found: Size, reach: Fraction) -> Bool {
  claim if result { n >= 1 }

  if n < 1 or n > max_multiplied or found < min_outgrown { return false }
  if n == 1 { return true }

  // Evenly spaced exponents would give at most n terms for each that the base has within that
  // reach. This asks whether there are over twice as many.
  needed = u.get(found / (2 * n)) else return true
  needed.exponent.compare(reach) > 0
}

// Returns the nth power, which the number's unknown terms leave known up to `limit`.
fn Number.multiplied_out(self, n: Int, limit: Horizon) -> Number {
  proved require n >= 1 and not @known.is_empty() and limit.value() == @limit_of_power(n)
  claim result.is_cut_from(@series().power(n), limit.value()) and result.comes_from(self)

  // At the latest, this ends once there's room for all of the power's terms.
  spec var longer = self
  kept = @with_spare_terms(limit, :whole, base => {
    power = base.product_of_copies(n)
    spec longer = power
    power
  })

  proof cut_again(kept, longer, @series().power(n), limit.value())
  kept
}

fn Number.product_of_copies(self, n: Int) -> Number {
  proved require n >= 1 and not @known.is_empty()
  claim result.describes(@series().power(n)) and result.end().at_most(@limit_of_power(n))

  var power = self
  for done in 1..n {
    // Each lower power is right, though the terms that it dropped may end its knowledge early.
    invariant power.describes(@series().power(done))

    // It never claims to know more than the base allows.
    invariant power.end().at_most(@limit_of_power(done))

    // The shorter operand goes first, since the queue has a row for each of its terms.
    next = @mul(power)
    proof one_more_copy(self, power, next, done)
    power = next
  }

  power
}

// Where the unknown terms of a number that has a known one first reach its nth power.
spec fn Number.limit_of_power(self, n: Int) -> Bound {
  first = @series().start().point()
  @end().shifted(Ratio.whole(n).times(first).minus(first))
}

proof fn one_more_copy(base: Number, power: Number, next: Number, n: Int) {
  spec x = base.series()
  spec limit = base.end().plus(power.start()).nearer(power.end().plus(base.start()))

  require n >= 1, not base.known.is_empty(), next.is_cut_from(x.times(power.series()), limit)
  require power.describes(x.power(n)), power.end().at_most(base.limit_of_power(n))

  claim next.describes(x.power(n + 1))
  claim next.end().at_most(base.limit_of_power(n + 1))

  first = x.start().point()
  starts_with_its_first_term(base)
  products_agree(base, power, x, x.power(n))
  cut_describes(next, x.times(power.series()), limit, x.times(x.power(n)))
  prove power.end().shifted(first).at_most(base.limit_of_power(n + 1)) by {
    ratio.one_more_multiple(first, n)
    in_common_units([first, Ratio.whole(n).times(first), base.end().point(), power.end().point()])
  }
}

// A number that has a term to drop, or that knows all it could, settles where a shorter one ends.
proof fn cut_again(kept: Number, longer: Number, exact: Series, limit: Bound) {
  require longer.describes(exact), longer.end().at_most(limit)
  require kept.is_cut_from(longer.series(), longer.end())
  require kept.end().below(longer.end()) or longer.end() == limit
  claim kept.is_cut_from(exact, limit)

  (lacking, dropped) = (exact.minus(kept.series()), longer.series().minus(kept.series()))
  series.agreeing_starts(dropped, lacking, longer.end())
}

proof fn cut_is_power(power: Number, base: Number, exponent: Fraction, n: Int) {
  spec x = base.series()

  require n >= 1, exponent.p() == n, exponent.q() == 1, exponent.value() == Ratio.whole(n)
  require not base.known.is_empty(), power.is_cut_from(x.power(n), base.limit_of_power(n))

  claim power.is_power_of(base, exponent)

  (y, first) = (power.series(), x.start().point())
  starts_with_its_first_term(base)
  starts_with_its_first_term(power)
  series.start_of_power(x, n)
  prove x.power(n).start().below(base.limit_of_power(n)) by {
    in_common_units([first, Ratio.whole(n).times(first), base.end().point()])
  }

  series.agreeing_starts(x.power(n), y, power.end())
  prove x.power(n).start().below(power.end())
  prove y.leading().is_power_of(x.leading(), n, 1)
  prove y.power(1).times(x.power(0)) == y
  prove y.minus(x.power(n)) == x.power(n).minus(y).neg() by {
    regroup(y.minus(x.power(n)), x.power(n).minus(y).neg(), [y, x.power(n)])
  }

  prove y.first_error_as_power(x, n, 1) == x.power(n).minus(y).start()
}
