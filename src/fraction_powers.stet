// Exact powers and roots of fractions.

part of fraction

// Returns the real power, if it's a fraction. An even root is the positive one, and 0^0 is 1.
// The result's size grows with the exponent, so limit one that comes from outside.
pub fn Fraction.pow(self, exponent: Fraction) -> Fraction fails Problem {
  claim if succeeds {
    result.value().is_power_of(@value(), exponent.p(), exponent.q())
  }

  // That leaves only an even root's sign open.
  claim if succeeds and exponent.q() % 2 != 1 { @p() >= 0 and result.p() >= 0 }
  claim if exponent.q() == 1 and fails problem {
    problem is :too_large or (@p() == 0 and exponent.p() < 0)
  }

  claim if fails problem and problem is :too_large { exponent.p().abs() > 1 << 56 }

  degree = exponent.denominator()
  if @sign() < 0 and not degree.magnitude.is_odd() { fail :not_real }

  // In lowest terms, a fraction has a rational root only if both of its parts have whole ones.
  top = exact_root(@numerator(), degree) else fail :irrational
  bottom = exact_root(@denominator(), degree) else fail :irrational

  // The parts have no common factor, so neither do their powers.
  count = exponent.numerator().abs()
  raised = Fraction {
    top: Whole.from_integer(whole_power(top, count)),
    bottom: Whole.from_integer(whole_power(bottom, count)),
  }

  power = if exponent.sign() < 0 { raised.reciprocal() } else { raised }
  proof power_from_roots(self, power, top.value(), bottom.value(), exponent.p(), exponent.q())
  power
}

proof fn power_from_roots(base: Fraction, power: Fraction, top: Int, bottom: Int, p: Int, q: Int) {
  spec n = max(p, -p)

  require q > 0, top.power(q) == base.p(), bottom.power(q) == base.q()
  require if p < 0 {
    power.is_ratio(bottom.power(n), top.power(n))
  } else {
    power.is_ratio(top.power(n), bottom.power(n))
  }

  claim power.value().is_power_of(base.value(), p, q)

  (left, right) = (power.value().power(q), base.value().power(n))
  ratio.power_by_parts(power.value(), power.p(), power.q(), q)
  ratio.power_by_parts(base.value(), base.p(), base.q(), n)
  ratio.operations_by_parts(
    left,
    power.p().power(q),
    power.q().power(q),
    right,
    base.p().power(n),
    base.q().power(n),
  )
  if p < 0 {
    raise_both_sides(power.p(), top, power.q(), bottom, n, q)
    ratio.equal_by_parts(
      left.times(right),
      Ratio.one(),
      power.p().power(q) * base.p().power(n),
      power.q().power(q) * base.q().power(n),
    )
  } else {
    raise_both_sides(power.p(), bottom, power.q(), top, n, q)
    prove left == right
  }
}

proof fn raise_both_sides(a: Int, x: Int, b: Int, y: Int, n: Int, q: Int) {
  require n >= 0, q >= 0, a * x.power(n) == b * y.power(n)
  claim a.power(q) * x.power(q).power(n) == b.power(q) * y.power(q).power(n)

  power_of_product(a, x.power(n), q)
  power_of_product(b, y.power(n), q)
  power_of_power(x, n, q)
}

proof fn same_as_bigs_power(base: Int, count: Int) {
  decreases max(count, 0)
  claim big.power(base, count) == base.power(count)
}

fn whole_power(base: Integer, count: Integer) -> Integer fails Problem {
  proved require count.value() >= 0
  claim if succeeds { result.value() == base.value().power(count.value()) } by {
    same_as_bigs_power(base.value(), count.value())
    ratio.powers_keep_sign(base.value(), count.value())
    ratio.powers_keep_sign(-base.value(), count.value())
  }

  claim if fails problem { problem is :too_large and count.value() > 1 << 56 }

  if count.is_zero() { return Integer.from_int(1) }

  // The powers of -1, 0 and 1 don't grow, so for them any count will do.
  if base.magnitude.bit_length() <= 1 {
    return if count.magnitude.is_odd() { base } else { base.abs() }
  }

  small_count = count.to_int() else fail :too_large
  base.pow(Size.of(small_count) else fail :too_large)
}

// Returns the root, with the number's own sign, if it's a whole number.
fn exact_root(number: Integer, degree: Integer) -> Integer? {
  proved require degree.value() > 0 and (number.value() >= 0 or degree.value() % 2 == 1)
  claim if result is some(root) {
    root.value().power(degree.value()) == number.value()
      and (number.value() < 0 or root.value() >= 0)
  } by {
    if result is some(root) {
      ratio.powers_keep_sign(root.value(), degree.value())
      ratio.powers_keep_sign(-root.value(), degree.value())
    }
  }

  bits = number.magnitude.bit_length()
  if bits <= 1 or degree.to_int() == 1 { return number }

  // Any other root is at least 2, so its power has more bits than the degree.
  n = try degree.to_int()
  if n >= bits { return none }

  root = floor_root(number.abs(), n)
  proof same_as_bigs_power(root.value(), n)
  if root.pow(n) != number.abs() { return none }
  if number.negative { root.neg() } else { root }
}

// Newton's method, which starts above the root and falls until it reaches the root's floor.
fn floor_root(number: Integer, degree: Int) -> Integer {
  proved require number.value() >= 0 and degree > 0
  claim result.value() >= 0

  root_bits = number.magnitude.bit_length().ceil_div(degree)
  if root_bits <= 1 { return Integer.from_int(root_bits) }

  // A step takes at most 1/degree of the guess off it, so the first guess has to be about that
  // close. It comes from the root's leading bits, which are the root of the number's leading bits.
  low_bits = max(1, (root_bits - degree.bit_width()) / 2)

  // allow(may-not-terminate): each call has a shorter root to find, and there are about 60 at most.
  var guess = floor_root(number.shr(low_bits * degree), degree).add_int(1).shl(low_bits)
  loop {
    cofactor = floor_quotient(number, guess.pow(degree - 1))
    next = floor_quotient(guess.mul_int(degree - 1).add(cofactor), Integer.from_int(degree))
    if next.compare(guess) >= 0 { return guess }
    guess = next
  }
}

fn floor_quotient(number: Integer, divisor: Integer) -> Integer {
  claim if number.value() >= 0 and divisor.value() >= 0 { result.value() >= 0 }

  number.div_rem_floor(divisor)?.quotient else panic("a guess and a degree are both positive")
}
