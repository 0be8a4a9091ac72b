// What a result inherits from its operands: a count of terms, and an origin (see origin.stet).
//
// A result of one operand has both of that operand's. A result of two has the count that either
// chose, or the larger if both did, and their joint origin. The exceptions are `keeping`, which
// sets the count, and `min` and `max`, which have the count of the operand that they return.

part of number

// Starts a result of this number, which gets its terms from `append`.
fn Number.blank_result(self, take horizon: Horizon) -> Number {
  claim result.series() == Series.zero() and result.end() == horizon.value()
  claim result.comes_from(self)

  Number.blank(horizon, @chosen_terms, @origin)
}

// The same, for a result of two operands.
inline fn Number.joint_blank_result(self, other: Number, take horizon: Horizon) -> Number {
  claim result.series() == Series.zero() and result.end() == horizon.value()
  claim result.comes_from_both(self, other)

  Number.blank(horizon, @joint_choice(other), @joint_origin(other))
}

// Returns the fraction, as a result of this number.
fn Number.exact_result(self, value: Fraction) -> Number {
  claim result.is_exactly(Series.constant(value.value())) and result.comes_from(self)

  Number { ..Number.from_fraction(value), chosen_terms: @chosen_terms, origin: @origin }
}

// Returns O(ε^exponent), as a result of this number.
fn Number.unknown_result(self, exponent: Fraction) -> Number { @blank_result(:at(exponent)) }

// The count of terms that a result inherits from its two operands.
fn Number.joint_choice(self, other: Number) -> TermCount? {
  mine = @chosen_terms else return other.chosen_terms
  theirs = other.chosen_terms else return mine
  max(mine, theirs)
}

// Whether the number has the count and the origin of its one operand.
spec fn Number.comes_from(self, operand: Number) -> Bool {
  @chosen_terms == operand.chosen_terms and @origin == operand.origin
}

// Whether the number has the count and the origin that a result of two operands should.
spec fn Number.comes_from_both(self, a: Number, b: Number) -> Bool {
  @inherits_count(a, b) and stems_from(@origin, a, b)
}

// Whether the number has the count that an operand chose, or the larger if both did.
spec fn Number.inherits_count(self, a: Number, b: Number) -> Bool {
  if a.chosen_terms is some(mine) and b.chosen_terms is some(theirs) {
    @chosen_terms == max(mine, theirs)
  } else {
    @chosen_terms == (a.chosen_terms else b.chosen_terms)
  }
}
