// Comparing numbers, and taking their ordinary part.

part of number

pub type Order = less | equal | greater | undecided

// Says how this number stands to the other. The largest term in which they differ decides. If they
// agree as far as both are known, they're equal only if both are exact.
pub fn Number.compare(self, other: Number) -> Order {
  at = count_shared(@known, other.known)
  gap = gap_between(@known.get(at), other.known.get(at)) else {
    return if @is_exact() and other.is_exact() { :equal } else { :undecided }
  }

  if not (@horizon.covers(gap.exponent) and other.horizon.covers(gap.exponent)) {
    return :undecided
  }

  if gap.is_positive { :greater } else { :less }
}

// Says how this number stands to zero.
pub fn Number.sign(self) -> Order { @compare(Number(0)) }

// The same as `compare`, for an `if` or a sort. It fails if the order is undecided.
pub fn Number.is_less(self, other: Number) -> Bool fails Problem {
  claim fails == (@compare(other) is :undecided)
  claim if succeeds { result == (@compare(other) is :less) }

  match @compare(other) {
    :less => true
    :equal | :greater => false
    :undecided => fail :undecided
  }
}

// If the sign is undecided, no terms are known, so there are none to negate.
pub fn Number.abs(self) -> Number {
  claim result.comes_from(self)

  if @sign() is :less { @neg() } else { self }
}

// Returns the smaller number. If that's undecided, it returns the one that knows less.
pub fn Number.min(self, other: Number) -> Number {
  claim stems_from(result.origin, self, other)

  @extreme(other, :less)
}

// Returns the larger number. If that's undecided, it returns the one that knows less.
pub fn Number.max(self, other: Number) -> Number {
  claim stems_from(result.origin, self, other)

  @extreme(other, :greater)
}

// Returns the fraction that's infinitely close to this number. It fails with :infinite if there's
// none, and with :undecided if the unknown terms may be more than infinitesimal.
pub fn Number.ordinary_part(self) -> Fraction fails Problem {
  if @known.first() is some(leading) and leading.exponent.sign() < 0 { fail :infinite }
  @coefficient(Fraction(0))
}

fn Number.extreme(self, other: Number, wanted: Order) -> Number {
  order = @compare(other)

  // In an undecided pair, the number that knows less describes both.
  is_mine = if order is :undecided {
    @horizon.nearer(other.horizon) == @horizon
  } else {
    order == wanted
  }

  // The choice depends on both operands, so the result comes from both.
  Number { ..if is_mine { self } else { other }, origin: @joint_origin(other) }
}

// How many leading terms two numbers have in common.
fn count_shared(mine: [Term], theirs: [Term]) -> Size {
  claim result <= mine.size and result <= theirs.size
  claim every i in 0..result { mine[i].matches(theirs[i]) }
  claim result == mine.size or result == theirs.size or not mine[result].matches(theirs[result])

  var count = 0
  while count < mine.size and count < theirs.size and mine[count].is_same_as(theirs[count]) {
    count += 1
  }

  count
}

// As much of the leading term of a difference as a comparison needs.
data Gap { exponent: read Fraction, is_positive: Bool }

// Takes the first terms that two numbers don't share, and returns none if both have run out.
fn gap_between(mine: read Term?, theirs: read Term?) -> Gap? {
  if mine is some(a) and theirs is some(b) {
    return match a.exponent.compare(b.exponent) {
      -1 => Gap { exponent: a.exponent, is_positive: a.coefficient.sign() > 0 }
      1 => Gap { exponent: b.exponent, is_positive: b.coefficient.sign() < 0 }
      else => Gap { exponent: a.exponent, is_positive: a.coefficient.compare(b.coefficient) > 0 }
    }
  }

  if mine is some(a) {
    return Gap { exponent: a.exponent, is_positive: a.coefficient.sign() > 0 }
  }

  b = try theirs
  Gap { exponent: b.exponent, is_positive: b.coefficient.sign() < 0 }
}
