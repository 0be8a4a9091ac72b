// Exponentials, logarithms and trigonometry. This file decides whether a call gives a series, a
// bound or a refusal, and taylor.stet works out the series.

part of number

// Returns e to the power of an infinitesimal. For a negative, infinitely large number it returns
// the bound O(ε^n), where n is the count of terms.
pub fn Number.exp(self) -> Number fails Problem {
  part = @ordinary_part() catch :infinite {
    if @sign() is :greater { fail :no_series }
    return @bound_at(Fraction(@max_terms()))
  }

  if not part.is_zero() { fail :irrational }
  @curve_series(:exp)
}

// Returns the natural logarithm of a number that's infinitely close to 1. For a positive one that's
// infinitely small or large it returns the bound O(ε^(-1/n)), where n is the count of terms.
pub fn Number.ln(self) -> Number fails Problem {
  leading = @known.first() else fail if @is_exact() { :not_real } else { :undecided }
  if leading.coefficient.sign() < 0 { fail :not_real }
  if not leading.exponent.is_zero() { return @bound_at(Fraction(-1, @max_terms())) }
  if leading.coefficient.compare(Fraction(1)) != 0 { fail :irrational }
  @ln_series()
}

// Returns the sine of an infinitesimal angle, in radians. If the angle is infinitely large, or its
// ordinary part is undecided, it returns the bound O(1).
pub fn Number.sin(self) -> Number fails Problem { @wave(:sin) }

// Returns the cosine, of the same angles and with the same bound as `sin`.
pub fn Number.cos(self) -> Number fails Problem { @wave(:cos) }

// Returns the tangent of an infinitesimal angle, in radians.
pub fn Number.tan(self) -> Number fails Problem {
  part = @ordinary_part() catch :infinite { fail :no_series }
  if not part.is_zero() { fail :irrational }
  @with_spare_terms(:tan)
}

// Returns the angle, in radians, whose tangent is this infinitesimal.
pub fn Number.atan(self) -> Number fails Problem {
  part = @ordinary_part() catch :infinite { fail :irrational }
  if not part.is_zero() { fail :irrational }
  @with_spare_terms(:atan)
}

fn Number.wave(self, curve: Curve) -> Number fails Problem {
  part = @ordinary_part() catch :infinite | :undecided { return @bound_at(Fraction(0)) }
  if not part.is_zero() { fail :irrational }
  @curve_series(curve)
}

// Returns O(ε^exponent), as a result that was computed from this number.
fn Number.bound_at(self, exponent: Fraction) -> Number {
  Number.blank(:at(exponent), @chosen_terms, @origin)
}
