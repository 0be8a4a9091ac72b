// Exponentials, logarithms and trigonometry. This file decides whether a call gives a series, a
// bare O or a refusal, and taylor.stet works out the series.

part of number

// Returns e to the power of an infinitesimal. For a negative, infinitely large number it returns
// the bare O(ε^n), where n is the count of terms.
pub fn Number.exp(self) -> Number fails Problem {
  claim if succeeds { result.comes_from(self) }
  claim if @is_near(0) {
    succeeds and result.is_series_of(:exp, self) and result.ends_by(@end())
  } else if @is_infinite() and @is_negative() {
    succeeds and result.is_bare_o(Ratio.whole(@max_terms()))
  } else {
    fails problem and problem == @refusal(if_infinite: :no_series)
  }

  proof reads_its_ordinary_part(self)
  part = @ordinary_part() catch :infinite {
    if @sign() is :greater { fail :no_series }
    return @unknown_result(Fraction(@max_terms()))
  }

  if not part.is_zero() { fail :irrational }
  @curve_series(:exp)
}

// Returns the natural logarithm of a number that's infinitely close to 1. For a positive one that's
// infinitely small or large it returns the bare O(ε^(-1/n)), where n is the count of terms.
pub fn Number.ln(self) -> Number fails Problem {
  claim if succeeds { result.comes_from(self) }
  claim if @is_negative() or @is_exactly(Series.zero()) {
    fails :not_real
  } else if @series() == Series.zero() {
    fails :undecided
  } else if @series().start() != :at(Ratio.zero()) {
    succeeds and result.is_bare_o(Ratio.of(-1, @max_terms()))
  } else if @is_near(1) {
    succeeds and result.is_series_of(:ln, self) and result.ends_by(@end())
  } else {
    fails :irrational
  }

  proof starts_with_its_first_term(self)
  leading = @known.first() else fail if @is_exact() { :not_real } else { :undecided }
  if leading.coefficient.sign() < 0 { fail :not_real }
  if not leading.exponent.is_zero() {
    exponent = Fraction(-1, @max_terms())
    proof exponent.has_value(Ratio.of(-1, @max_terms()), -1, @max_terms())
    return @unknown_result(exponent)
  }

  if leading.coefficient.compare(Fraction(1)) != 0 { fail :irrational }
  @ln_series()
}

// Returns the sine of an infinitesimal angle, in radians. If the angle is infinitely large, or its
// ordinary part is undecided, it returns the bare O(1).
pub fn Number.sin(self) -> Number fails Problem {
  claim if succeeds { result.comes_from(self) }
  claim if @is_near(0) {
    succeeds and result.is_series_of(:sin, self) and result.ends_by(@end())
  } else if @is_infinite() or not @end().covers(Ratio.zero()) {
    succeeds and result.is_bare_o(Ratio.zero())
  } else {
    fails :irrational
  }

  @wave(:sin)
}

// Returns the cosine, of the same angles and with the same bare O as `sin`.
pub fn Number.cos(self) -> Number fails Problem {
  claim if succeeds { result.comes_from(self) }
  claim if @is_near(0) {
    succeeds and result.is_series_of(:cos, self) and result.ends_by(@end().plus(@start()))
  } else if @is_infinite() or not @end().covers(Ratio.zero()) {
    succeeds and result.is_bare_o(Ratio.zero())
  } else {
    fails :irrational
  }

  @wave(:cos)
}

// Returns the tangent of an infinitesimal angle, in radians.
pub fn Number.tan(self) -> Number fails Problem {
  claim if succeeds { result.comes_from(self) }
  claim if @is_near(0) {
    succeeds and result.is_series_of(:tan, self) and result.ends_by(@end())
  } else {
    fails problem and problem == @refusal(if_infinite: :no_series)
  }

  proof reads_its_ordinary_part(self)
  part = @ordinary_part() catch :infinite { fail :no_series }
  if not part.is_zero() { fail :irrational }
  @composite_series(:tan)
}

// Returns the angle, in radians, whose tangent is this infinitesimal.
pub fn Number.atan(self) -> Number fails Problem {
  claim if succeeds { result.comes_from(self) }
  claim if @is_near(0) {
    succeeds and result.is_series_of(:atan, self) and result.ends_by(@end())
  } else {
    fails problem and problem == @refusal(if_infinite: :irrational)
  }

  proof reads_its_ordinary_part(self)
  part = @ordinary_part() catch :infinite { fail :irrational }
  if not part.is_zero() { fail :irrational }
  @composite_series(:atan)
}

fn Number.wave(self, curve: Curve) -> Number fails Problem {
  proof reads_its_ordinary_part(self)
  part = @ordinary_part() catch :infinite | :undecided { return @unknown_result(Fraction(0)) }
  if not part.is_zero() { fail :irrational }
  @curve_series(curve)
}

// Why a call is refused for an argument that isn't known to be near its centre.
spec fn Number.refusal(self, if_infinite: Problem) -> Problem {
  if @is_infinite() {
    if_infinite
  } else if @end().covers(Ratio.zero()) {
    :irrational
  } else {
    :undecided
  }
}
