// What a user is told about a number is true of every value that it could stand for, and a refusal
// only comes when the known terms don't settle the question.

part of number

internal proof fn comparisons_are_right(a: Number, b: Number, x: Series, y: Series) {
  require a.describes(x), b.describes(y)

  claim if a.compare(b) returns order {
    match order {
      :less => x.below(y)
      :equal => x == y
      :greater => y.below(x)
      :undecided => a.series().agrees_with(b.series(), a.end().nearer(b.end()))
    }
  }

  if a.compare(b) returns order {
    compare_reads_the_difference(a, b)
    order_holds_of_truth(a, b, x, y, order)
  }
}

internal proof fn signs_are_right(a: Number, x: Series) {
  require a.describes(x)

  claim if a.sign() returns sign {
    match sign {
      :less => x.below(Series.zero())
      :equal => x == Series.zero()
      :greater => Series.zero().below(x)
      :undecided => a.terms().is_empty()
    }
  }

  if Number(0) returns zero { comparisons_are_right(a, zero, x, Series.zero()) }
}

internal proof fn coefficients_are_right(a: Number, x: Series, exponent: Fraction) {
  require a.describes(x)

  claim if a.coefficient(exponent) returns found { found.value() == x.at(exponent.value()) }
  claim if a.coefficient(exponent) fails problem { problem is :undecided and not a.knows(exponent) }

  coefficients_of_sum(a.known, exponent.value())
}

internal proof fn ordinary_parts_are_right(a: Number, x: Series) {
  require a.describes(x)

  spec is_infinite = x.start().below(:at(Ratio.zero()))
  claim if a.ordinary_part() returns part { not is_infinite and part.value() == x.at(Ratio.zero()) }
  claim if a.ordinary_part() fails problem {
    (problem is :infinite and is_infinite and not a.terms().is_empty())
      or (problem is :undecided and a.terms().is_empty() and not a.end().covers(Ratio.zero()))
  }

  starts_with_its_first_term(a)
  true_value_starts_late(a, x)
  coefficients_of_sum(a.known, Ratio.zero())
}

// What `ordinary_part` and `sign` say, for the calls that branch on them.
proof fn reads_its_ordinary_part(a: Number) {
  claim if a.ordinary_part() returns part {
    not a.is_infinite() and a.end().covers(Ratio.zero()) and a.is_near(0) == (part.p() == 0)
  }

  claim if a.ordinary_part() fails problem {
    (problem is :infinite and a.is_infinite())
      or (problem is :undecided and not a.is_infinite() and not a.end().covers(Ratio.zero()))
  }

  claim if a.is_infinite() and a.sign() returns sign { (sign is :greater) == not a.is_negative() }

  ordinary_parts_are_right(a, a.series())
  signs_are_right(a, a.series())
  series.order_is_total(a.series(), Series.zero())
}

internal proof fn extremes_are_exact(a: Number, b: Number, x: Series, y: Series) {
  require a.describes(x), b.describes(y)

  claim if a.min(b) returns least {
    least.describes(if x.below(y) { x } else { y })
  }

  claim if a.max(b) returns most {
    most.describes(if x.below(y) { y } else { x })
  }

  comparisons_are_right(a, b, x, y)
  series.order_is_total(x, y)
  if a.series().agrees_with(b.series(), a.end().nearer(b.end())) {
    if a.end().at_most(b.end()) { describes_both(a, b, y) }
    if b.end().at_most(a.end()) { describes_both(b, a, x) }
  }
}

internal proof fn magnitudes_are_exact(a: Number, x: Series) {
  require a.describes(x)

  claim if a.abs() returns magnitude {
    magnitude.describes(if x.below(Series.zero()) { x.neg() } else { x })
  }

  signs_are_right(a, x)
  series.order_is_total(x, Series.zero())
  sums_are_exact(a, a, x, x)
  starts_with_its_first_term(a)
}

// This is `pub` for proved.stet, which is outside this folder.
pub proof fn less_chains(a: Number, b: Number, c: Number) {
  require a.compare(b) is :less, b.compare(c) is :less

  claim a.compare(c) is :less

  (first, second) = (a.series().minus(b.series()), b.series().minus(c.series()))
  compare_reads_the_difference(a, b)
  compare_reads_the_difference(b, c)
  compare_reads_the_difference(a, c)
  regroup(a.series().minus(c.series()), first.plus(second), [a.series(), b.series(), c.series()])
  series.negatives_add(first, second)
  prove order_of(a, c) is :less
}

// What `compare` says, in terms of the known terms' difference.
spec fn order_of(a: Number, b: Number) -> Order {
  end = a.end().nearer(b.end())
  if a.series().minus(b.series()).start().below(end) {
    if a.series().below(b.series()) { :less } else { :greater }
  } else if end is :endless {
    :equal
  } else {
    :undecided
  }
}

proof fn compare_reads_the_difference(a: Number, b: Number) {
  claim if a.compare(b) returns order { order == order_of(a, b) }

  if count_shared(a.known, b.known) returns at {
    shared_terms_cancel(a.known, b.known, at)
    first_difference(a.known[at..], b.known[at..])
  }
}

proof fn shared_terms_cancel(a: [Term], b: [Term], count: Int) {
  require in_order(a),
    in_order(b),
    0 <= count <= min(a.size, b.size),
    every i in 0..count { a[i].matches(b[i]) }
  decreases count
  claim sum_of(a).minus(sum_of(b)) == sum_of(a[count..]).minus(sum_of(b[count..]))

  if count > 0 {
    (shared, mine, theirs) = (a[count - 1].value(), sum_of(a[count..]), sum_of(b[count..]))
    shared_terms_cancel(a, b, count - 1)
    split_at(a, count - 1)
    split_at(b, count - 1)
    prove shared == b[count - 1].value()
    regroup(shared.plus(mine).minus(shared.plus(theirs)), mine.minus(theirs), [
      shared,
      mine,
      theirs,
    ])
  }
}

proof fn first_difference(a: [Term], b: [Term]) {
  require in_order(a), in_order(b), a.is_empty() or b.is_empty() or not a[0].matches(b[0])
  require a.is_empty() or a[0].coefficient.p() != 0, b.is_empty() or b[0].coefficient.p() != 0

  spec (difference, first) = (sum_of(a).minus(sum_of(b)), start_of(a).nearer(start_of(b)))
  spec mine = if not a.is_empty() and start_of(a) == first {
    a[0].coefficient.value()
  } else {
    Ratio.zero()
  }

  spec theirs = if not b.is_empty() and start_of(b) == first {
    b[0].coefficient.value()
  } else {
    Ratio.zero()
  }

  claim difference.start() == first
  claim sum_of(a).below(sum_of(b)) == mine.below(theirs)

  split_first(a)
  split_first(b)
  prove sum_of(a).at(first.point()) == mine and sum_of(b).at(first.point()) == theirs
  prove difference.at(first.point()) == mine.minus(theirs)
  prove mine.minus(theirs).below(Ratio.zero()) == mine.below(theirs)
      and (mine.minus(theirs) == Ratio.zero()) == (mine == theirs) by {
    in_common_units([mine, theirs])
  }

  series.start_of_sum(sum_of(a), sum_of(b).neg())
}

proof fn order_holds_of_truth(a: Number, b: Number, x: Series, y: Series, order: Order) {
  require a.describes(x), b.describes(y), order == order_of(a, b)
  claim match order {
    :less => x.below(y)
    :equal => x == y
    :greater => y.below(x)
    :undecided => a.series().agrees_with(b.series(), a.end().nearer(b.end()))
  }

  (known, truth, end) = (a.series().minus(b.series()), x.minus(y), a.end().nearer(b.end()))
  series.agreeing_starts(known, truth, end)
  series.order_is_total(x, y)
}

proof fn describes_both(rough: Number, other: Number, truth: Series) {
  require other.describes(truth), rough.end().at_most(other.end())
  require rough.series().agrees_with(other.series(), rough.end())
    or other.series().agrees_with(rough.series(), rough.end())
  claim rough.describes(truth)
}
