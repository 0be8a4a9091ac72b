// Rounding down and up to a whole number.

part of number

// Returns the greatest whole number that isn't above this one, so the floor of 5 - ε is 4. If the
// number is infinitely large, or its known terms don't settle that, the result is its infinitely
// large terms plus O(1).
pub fn Number.floor(self) -> Number {
  part = @ordinary_part() catch _ { return @blurred() }
  whole = part.floor()
  match @compare(Number.from_fraction(whole)) {
    :equal | :greater => @exact_result(whole)
    :less => @exact_result(whole.sub(Fraction(1)))
    :undecided => @blurred()
  }
}

// Returns the least whole number that isn't below this one, so the ceiling of 5 + ε is 6. It's
// exact in the same way as `floor`.
pub fn Number.ceil(self) -> Number { @neg().floor().neg() }

// Returns the fraction, as a result that was computed from this number.
fn Number.exact_result(self, value: Fraction) -> Number {
  Number { ..Number.from_fraction(value), chosen_terms: @chosen_terms, origin: @origin }
}

// Returns this number plus O(1), which is all that's known once rounding has moved it.
//
// Nothing says how far 1/ε is from a whole number. In a limit it stands for every large x, so if it
// were taken for a whole one, x - floor(x) would seem to tend to 0.
fn Number.blurred(self) -> Number {
  Number {
    ..self,
    known: @known.filter(term => term.exponent.sign() < 0),
    horizon: @horizon.nearer(:at(Fraction(0))),
  }
}
