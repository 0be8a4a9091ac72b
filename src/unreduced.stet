// A running sum that's only put in lowest terms at the end.

part of fraction

// The sum is top/bottom. Those may share a factor, so they aren't a Fraction until `reduce`.
//
// Each prime of the denominator divides one of `factors`, so only those are searched for what
// cancels. If the denominator is nearly a power, they're together far shorter than it is.
type Unreduced { top: Whole, bottom: Whole, factors: List<Whole> }
  claim @bottom.value() > 0

spec fn Unreduced.p(self) -> Int { @top.value() }
spec fn Unreduced.q(self) -> Int { @bottom.value() }
spec fn Unreduced.value(self) -> Ratio { Ratio.of(@p(), @q()) }

fn Unreduced.new() -> Unreduced {
  claim result.value() == Ratio.zero()

  Unreduced { top: :small(0), bottom: :small(1), factors: [] }
}

// Adds left × right.
fn Unreduced.add(edit self, left: Fraction, right: Fraction) {
  spec before = (old self).value()
  spec product = left.value().times(right.value())
  spec p = left.p() * right.p()
  spec q = left.q() * right.q()

  claim @value() == before.plus(product) by {
    parts_of_values(left, right)
    ratio.operations_by_parts(before, (old self).p(), (old self).q(), product, p, q)
    @has_value(before.plus(product), (old self).p() * q + p * (old self).q(), (old self).q() * q)
  }

  (top, bottom) = (left.top.mul(right.top), left.bottom.mul(right.bottom))
  (mine, theirs) = @bottom.cofactors(bottom)
  @top = @top.mul(theirs).add(top.mul(mine))
  @bottom = bottom.mul(mine)
  @note_factor(theirs)
}

fn Unreduced.scale(edit self, factor: Fraction) {
  spec before = (old self).value()

  claim @value() == before.times(factor.value()) by {
    ratio.operations_by_parts(
      before,
      (old self).p(),
      (old self).q(),
      factor.value(),
      factor.p(),
      factor.q(),
    )
    @has_value(before.times(factor.value()), @p(), @q())
  }

  @top = @top.mul(factor.top)
  @bottom = @bottom.mul(factor.bottom)
  @note_factor(factor.bottom)
}

// Records a new factor of the denominator, without any bulk that's on record already.
fn Unreduced.note_factor(edit self, take factor: Whole) {
  claim @p() == (old self).p() and @q() == (old self).q()

  for known in @factors {
    factor = factor.exact_quotient(shared_bulk(factor, known, factor.bit_length()))
  }

  @factors.push(factor)
}

fn Unreduced.reduce(take self) -> Fraction {
  claim result.value() == (old self).value()

  for factor in copy @factors { @cancel_primes_of(factor) }

  Fraction { top: @top, bottom: @bottom }
}

fn Unreduced.cancel_primes_of(edit self, take suspect: Whole) {
  claim @value() == (old self).value()

  loop {
    common = @top.gcd(suspect).gcd(@bottom)
    if common is :small(1) { return }
    spec before = self
    @top = @top.exact_quotient(common)
    @bottom = @bottom.exact_quotient(common)
    proof @has_value(before.value(), before.p(), before.q())

    // A prime may cancel more often than it divides the factor.
    suspect = common.mul(common)
  }
}

proof fn Unreduced.has_value(self, value: Ratio, p: Int, q: Int) {
  require q != 0, @p() * q == p * @q(), value.is_ratio(p, q)
  claim @value() == value

  ratio.equal_by_parts(@value(), value, p, q)
}
