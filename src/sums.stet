// Negating, adding and subtracting.

part of number

pub fn Number.neg(self) -> Number { Number { ..self, known: @known.map(term => term.neg()) } }

// A sum is known as far as both of its operands are.
pub fn Number.add(self, other: Number) -> Number {
  var sum = Number.blank(@horizon.nearer(other.horizon), @joint_choice(other))
  var left = 0, right = 0
  while left < @known.size and right < other.known.size {
    mine = @known[left]
    theirs = other.known[right]
    order = mine.exponent.compare(theirs.exponent)
    sum.append(match order {
      -1 => mine
      1 => theirs
      else => Term {
        coefficient: mine.coefficient.add(theirs.coefficient),
        exponent: mine.exponent,
      }
    })

    if order <= 0 { left += 1 }
    if order >= 0 { right += 1 }
  }

  for term in @known[left..] { sum.append(term) }
  for term in other.known[right..] { sum.append(term) }
  sum
}

pub fn Number.sub(self, other: Number) -> Number { @add(other.neg()) }

// Returns bound + ε. For a fraction x, the strict `x > bound` is `x >= just_above(bound)`.
pub fn Number.just_above(bound: Fraction) -> Number {
  Number.from_fraction(bound).add(Number.epsilon())
}

// Returns bound - ε. For a fraction x, the strict `x < bound` is `x <= just_below(bound)`.
pub fn Number.just_below(bound: Fraction) -> Number {
  Number.from_fraction(bound).sub(Number.epsilon())
}
