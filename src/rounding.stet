// Rounding down and up to a whole number.

part of number

// Returns the greatest whole number that isn't above this one, so the floor of 5 - ε is 4. If the
// number is infinitely large, or its known terms don't settle that, the result is its infinitely
// large terms plus O(1).
pub fn Number.floor(self) -> Number {
  claim result.comes_from(self)
  claim result.is_rounded_from(self)
  claim every x: Series {
    if @settles_rounding() and @describes(x) { result.series().is_just_under(x) }
  }

  proof reads_its_ordinary_part(self)
  part = @ordinary_part() catch _ { return @blurred() }
  whole = part.floor()
  order = @compare(Number.from_fraction(whole))
  proof compare_reads_the_difference(self, Number.from_fraction(whole))
  proof ordinary_parts_are_right(self, @series())
  proof order_picks_the_floor(self, Number.from_fraction(whole), whole.p(), order)
  match order {
    :equal | :greater => @exact_result(whole)
    :less => @exact_result(whole.sub(Fraction(1)))
    :undecided => @blurred()
  }
}

// Returns the least whole number that isn't below this one, so the ceiling of 5 + ε is 6. It's
// exact in the same way as `floor`.
pub fn Number.ceil(self) -> Number {
  claim result.series() == @neg().floor().series().neg() and result.end() == @neg().floor().end()
  claim result.comes_from(self)
  claim result.is_rounded_from(self) by { rounding_mirrors(self, @neg(), @neg().floor(), result) }
  claim every x: Series {
    if @settles_rounding() and @describes(x) { x.is_just_under(result.series()) }
  } by {
    prove if @describes(x) { @neg().describes(x.neg()) }
    series.just_under_mirrors(@neg().floor().series(), x.neg())
  }

  @neg().floor().neg()
}

// Returns this number plus O(1), which is all that's known once rounding has moved it.
//
// Nothing says how far 1/ε is from a whole number. In a limit it stands for every large x, so if it
// were taken for a whole one, x - floor(x) would seem to tend to 0.
fn Number.blurred(self) -> Number {
  claim result.is_blurred_from(self) and result.comes_from(self) by {
    prove every e: Ratio {
      if result.end().covers(e) { result.series().at(e) == @series().at(e) }
    } by {
      coefficients_of_sum(@known, e)
      coefficients_of_sum(result.known, e)
    }
  }

  Number {
    ..self,
    known: @known.filter(term => term.exponent.sign() < 0),
    horizon: @horizon.nearer(:at(Fraction(0))),
  }
}
