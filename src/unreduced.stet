// A running sum that's only put in lowest terms at the end.

part of fraction

// Each prime of the denominator divides one of `factors`, so only those are searched for what
// cancels. If the denominator is nearly a power, they're together far shorter than it is.
//
// `sum` is the one Fraction that needn't be in lowest terms, so only `reduce` may give it out.
type Unreduced { sum: Fraction, factors: List<Whole> }

spec fn Unreduced.value(self) -> Ratio { @sum.value() }

fn Unreduced.new() -> Unreduced {
  claim result.value() == Ratio.zero()

  Unreduced { sum: Fraction(0), factors: [] }
}

// Adds left × right.
fn Unreduced.add(edit self, left: Fraction, right: Fraction) {
  claim @value() == (old self).value().plus(left.value().times(right.value()))

  product = left.mul_parts(right)
  (mine, theirs) = @sum.bottom.cofactors(product.bottom)
  sum = Fraction {
    top: @sum.top.mul(theirs).add(product.top.mul(mine)),
    bottom: product.bottom.mul(mine),
  }

  proof sum.is_sum_of(@sum, product)
  @sum = sum
  @note_factor(theirs)
}

fn Unreduced.scale(edit self, factor: Fraction) {
  claim @value() == (old self).value().times(factor.value())

  @sum = @sum.mul_parts(factor)
  @note_factor(factor.bottom)
}

// Records a new factor of the denominator, without any bulk that's on record already.
fn Unreduced.note_factor(edit self, take factor: Whole) {
  claim @value() == (old self).value()

  for known in @factors {
    factor = factor.exact_quotient(factor.shared_bulk(known, factor))
  }

  @factors.push(factor)
}

fn Unreduced.reduce(take self) -> Fraction {
  claim result.value() == (old self).value()

  for factor in @factors { @sum = @sum.cancel_primes_of(factor) }

  @sum
}

fn Fraction.cancel_primes_of(take self, take suspect: Whole) -> Fraction {
  claim result.value() == (old self).value()

  loop {
    common = @top.gcd(suspect).gcd(@bottom)
    if common is :small(1) { return self }
    lower = Fraction { top: @top.exact_quotient(common), bottom: @bottom.exact_quotient(common) }
    proof lower.has_value(@value(), @p(), @q())
    self = lower

    // A prime may cancel more often than it divides the factor.
    suspect = common.mul(common)
  }
}
