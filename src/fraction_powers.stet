// Exact powers and roots of fractions.

part of fraction

// Returns the real power, if it's a fraction. An even root is the positive one, and 0^0 is 1.
// The result's size grows with the exponent, so limit one that comes from outside.
pub fn Fraction.pow(self, exponent: Fraction) -> Fraction fails Problem {
  degree = exponent.denominator()
  if @sign() < 0 and not degree.magnitude.is_odd() { fail :not_real }

  // In lowest terms, a fraction has a rational root only if both of its parts have whole ones.
  top = exact_root(@numerator(), degree) else fail :irrational
  bottom = exact_root(@denominator(), degree) else fail :irrational

  count = exponent.numerator().abs()
  upper = Fraction.from_integer(whole_power(top, count))
  lower = Fraction.from_integer(whole_power(bottom, count))
  if exponent.sign() < 0 { lower.div(upper) } else { upper.div(lower) }
}

fn whole_power(base: Integer, count: Integer) -> Integer fails Problem {
  if count.is_zero() { return Integer.from_int(1) }

  // The powers of -1, 0 and 1 don't grow, so for them any count will do.
  if base.magnitude.bit_length() <= 1 {
    return if count.magnitude.is_odd() { base } else { base.abs() }
  }

  small_count = count.to_int() else fail :too_large
  base.pow(Size.of(small_count) else fail :too_large)
}

// Returns the root, with the number's own sign, if it's a whole number.
fn exact_root(number: Integer, degree: Integer) -> Integer? {
  bits = number.magnitude.bit_length()
  if bits <= 1 or degree.to_int() == 1 { return number }

  // Any other root is at least 2, so its power has more bits than the degree.
  n = try degree.to_int()
  if n >= bits { return none }

  root = floor_root(number.abs(), n)
  if root.pow(n) != number.abs() { return none }
  if number.negative { root.neg() } else { root }
}

// Newton's method, which starts above the root and falls until it reaches the root's floor.
fn floor_root(number: Integer, degree: Int) -> Integer {
  var guess = Integer.from_int(1).shl(number.magnitude.bit_length().ceil_div(degree))
  loop {
    cofactor = floor_quotient(number, guess.pow(degree - 1))
    next = floor_quotient(guess.mul_int(degree - 1).add(cofactor), Integer.from_int(degree))
    if next.compare(guess) >= 0 { return guess }
    guess = next
  }
}

fn floor_quotient(number: Integer, divisor: Integer) -> Integer {
  number.div_rem_floor(divisor)?.quotient else panic("a guess and a degree are both positive")
}
