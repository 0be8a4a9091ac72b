// What it means for a limit's argument to be mixed with a constant, in the words that the claims on
// each operation use.

part of number

// Whether the number is exact, and has no term but that in ε^0.
spec fn Number.is_a_fraction(self) -> Bool {
  @is_exactly(Series.constant(@series().at(Ratio.zero())))
}

spec fn Number.is_bad_constant(self, mark: Mark) -> Bool {
  @origin.role(mark) is :constant and not @is_a_fraction()
}

// Whether this is the right origin for a result of the two operands. It's a constant only if both
// are. Otherwise it's mixed exactly when either of them is, or is a constant that isn't ordinary.
spec fn stems_from(origin: Origin, a: Number, b: Number) -> Bool {
  every mark: Mark {
    if a.origin.role(mark) is :constant and b.origin.role(mark) is :constant {
      origin.role(mark) is :constant
    } else if a.origin.role(mark) is :mixed
        or b.origin.role(mark) is :mixed
        or a.is_bad_constant(mark)
        or b.is_bad_constant(mark) {
      origin.role(mark) is :mixed
    } else {
      origin.role(mark) is :varying
    }
  }
}

proof fn only_a_fraction_has_no_other_exponent(number: Number) {
  claim (number.series() == Series.constant(number.series().at(Ratio.zero())))
    == every term in number.known { term.exponent.p() == 0 }

  split_first(number.known)
  if not number.known.is_empty() { split_first(number.known[1..]) }
  described_terms_are_exact(number, number.series(), Ratio.zero())
}

// A number's origin doesn't change when it meets one of the same origin, or a plain fraction.
proof fn keeps_origin(joint: Number, a: Number, b: Number) {
  require stems_from(joint.origin, a, b)
  require a.origin == b.origin or (a.origin == Origin {} and a.is_a_fraction())
  claim joint.origin == b.origin
}
