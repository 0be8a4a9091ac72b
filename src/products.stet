// Multiplying and dividing.

part of number

// Each operand's unknown terms are multiplied by the other operand, so a product is known up to the
// largest term that they could make.
pub fn Number.mul(self, other: Number) -> Number {
  spec exact = @series().times(other.series())
  spec limit = @end().plus(other.start()).nearer(other.end().plus(@start()))

  claim result.is_cut_from(exact, limit)
  claim result.inherits_count(self, other)

  horizon = other.scale(@horizon).nearer(@scale(other.horizon))
  var product = Number.blank(horizon, @joint_choice(other))
  var pending = ProductQueue()
  for at, term in @known {
    invariant pending.total() == sum_of(@known[..at]).times(other.series())

    pending.add(term, other.known)
    proof {
      split_last(@known[..at], term)
      prove @known[..at + 1] == @known[..at] + [term]
      series.times_distributes(other.series(), sum_of(@known[..at]), term.value())
    }
  }

  prove @known[..@known.size] == @known
  while pending.pop(product.horizon) is some(term) {
    invariant product.inherits_count(self, other)
    invariant product.is_building(exact, limit, pending.total())

    spec (before, given) = (product, term)
    product.append(term)
    proof append_next(before, product, exact, limit, given, pending.total())
  }

  product
}

// Returns the quotient, which is exact if both numbers are and the division comes out even within
// the terms that are kept. It fails with :undecided if the divisor may be zero.
pub fn Number.div(self, divisor: Number) -> Number fails Problem {
  claim fails == divisor.terms().is_empty()

  leading = divisor.known.first() else fail divisor.problem_as_divisor()
  inverse = leading.inverse()

  // If b is off by d, then 1/b is off by about d/b².
  inverse_horizon = divisor.horizon.shifted(inverse.exponent.mul(Fraction(2)))
  horizon = @horizon.shifted(inverse.exponent).nearer(@scale(inverse_horizon))
  var quotient = Number.blank(horizon, @joint_choice(divisor))

  // This is long division, with the remainder kept divided by the divisor's leading term.
  var remainder = ProductQueue()
  remainder.add(inverse, @known)
  while remainder.pop(quotient.horizon) is some(term) {
    remainder.add(term.mul(inverse).neg(), divisor.known[1..])
    quotient.append(term)
  }

  quotient
}

// Why a number with no known terms can't be divided by.
fn Number.problem_as_divisor(self) -> Problem {
  if @is_exact() { :division_by_zero } else { :undecided }
}

// Returns where knowledge ends once the terms beyond a horizon are multiplied by this number.
fn Number.scale(self, horizon: Horizon) -> Horizon {
  claim result.value() == horizon.value().plus(@start()) by { starts_with_its_first_term(self) }

  if @known.first() is some(leading) { return horizon.shifted(leading.exponent) }
  match @horizon {
    :at(end) => horizon.shifted(end)
    :endless => :endless  // Zero times anything is exactly zero.
  }
}
