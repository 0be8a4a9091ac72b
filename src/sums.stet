// Negating, adding and subtracting.

part of number

pub fn Number.neg(self) -> Number {
  claim result.series() == @series().neg() by { negate_each(@known, result.known) }
  claim result.end() == @end() and result.comes_from(self)
  claim result.is_a_fraction() == @is_a_fraction() by {
    only_a_fraction_has_no_other_exponent(self)
    only_a_fraction_has_no_other_exponent(result)
  }

  Number { ..self, known: @known.map(term => term.neg()) }
}

// A sum is known as far as both of its operands are.
pub fn Number.add(self, other: Number) -> Number {
  spec exact = @series().plus(other.series())
  spec limit = @end().nearer(other.end())

  claim result.is_cut_from(exact, limit)
  claim result.comes_from_both(self, other)
  claim result.known.size <= @known.size + other.known.size

  var sum = @joint_blank_result(other, @horizon.nearer(other.horizon))
  var left = 0, right = 0
  while left < @known.size and right < other.known.size {
    invariant sum.inherits_count(self, other) and sum.known.size <= left + right
    invariant sum.is_building(
      exact,
      limit,
      sum_of(@known[left..]).plus(sum_of(other.known[right..])),
    )

    spec before = sum
    spec (i, j) = (left, right)
    mine = @known[left]
    theirs = other.known[right]
    order = mine.exponent.compare(theirs.exponent)
    next = match order {
      -1 => mine
      1 => theirs
      else => Term {
        coefficient: mine.coefficient.add(theirs.coefficient),
        exponent: mine.exponent,
      }
    }

    sum.append(next)
    if order <= 0 { left += 1 }
    if order >= 0 { right += 1 }
    proof {
      merge_step(@known, other.known, i, j, left, right, next)
      append_next(
        before,
        sum,
        exact,
        limit,
        next,
        sum_of(@known[left..]).plus(sum_of(other.known[right..])),
      )
    }
  }

  // One operand has run out, and what's left of the other follows.
  rest = if left < @known.size { @known[left..] } else { other.known[right..] }
  proof { split_at(@known, left) }

  for at, term in rest {
    invariant sum.inherits_count(self, other) and sum.known.size <= left + right + at
    invariant sum.is_building(exact, limit, sum_of(rest[at..]))

    spec before = sum
    sum.append(term)
    proof append_from(before, sum, exact, limit, rest, at)
  }

  sum
}

proof fn merge_step(a: [Term], b: [Term], i: Int, j: Int, next_i: Int, next_j: Int, next: Term) {
  require in_order(a), in_order(b), 0 <= i < a.size, 0 <= j < b.size
  require if a[i].exponent.below(b[j].exponent) {
    next == a[i] and next_i == i + 1 and next_j == j
  } else if b[j].exponent.below(a[i].exponent) {
    next == b[j] and next_i == i and next_j == j + 1
  } else {
    next.exponent == a[i].exponent
      and next_i == i + 1
      and next_j == j + 1
      and next.coefficient.value() == a[i].coefficient.value().plus(b[j].coefficient.value())
  }

  spec rest = sum_of(a[next_i..]).plus(sum_of(b[next_j..]))
  claim sum_of(a[i..]).plus(sum_of(b[j..])) == next.value().plus(rest)
  claim rest.start().covers(next.exponent.value())

  split_at(a, i)
  split_at(b, j)
  if next_i > i and next_j > j {
    series.equal_where_they_would_differ(next.value(), a[i].value().plus(b[j].value()))
    prove next.value() == a[i].value().plus(b[j].value())
  }

  regroup(sum_of(a[i..]).plus(sum_of(b[j..])), next.value().plus(rest), [
    a[i].value(),
    b[j].value(),
    sum_of(a[i + 1..]),
    sum_of(b[j + 1..]),
  ])
}

pub fn Number.sub(self, other: Number) -> Number {
  claim result.is_cut_from(@series().minus(other.series()), @end().nearer(other.end()))
  claim result.comes_from_both(self, other)
  claim result.known.size <= @known.size + other.known.size

  @add(other.neg())
}

// Returns bound + ε. For a fraction x, the strict `x > bound` is `x >= just_above(bound)`.
pub fn Number.just_above(bound: Fraction) -> Number {
  claim result.is_exactly(Series.constant(bound.value()).plus(Series.epsilon()))

  Number.from_fraction(bound).add(Number.epsilon())
}

// Returns bound - ε. For a fraction x, the strict `x < bound` is `x <= just_below(bound)`.
pub fn Number.just_below(bound: Fraction) -> Number {
  claim result.is_exactly(Series.constant(bound.value()).minus(Series.epsilon()))

  Number.from_fraction(bound).sub(Number.epsilon())
}
