// A floor or a ceiling is right for every value that its argument could stand for.

part of number

// Whether the number is finite, and its unknown terms can't move it past a whole number.
spec fn Number.settles_rounding(self) -> Bool {
  not @is_infinite()
    and @end().covers(Ratio.zero())
    and (@end() is :endless or not @series().is_whole())
}

// Whether the number has the operand's known, infinitely large terms, and knows nothing more.
spec fn Number.is_blurred_from(self, operand: Number) -> Bool {
  @end() == operand.end().nearer(:at(Ratio.zero())) and @describes(operand.series())
}

// Whether the number knows as much as a floor or a ceiling of the operand should.
spec fn Number.is_rounded_from(self, operand: Number) -> Bool {
  if operand.settles_rounding() {
    @end() is :endless and @series().is_whole()
  } else {
    @is_blurred_from(operand)
  }
}

// An exact floor is a whole number that's at most x, and less than 1 away. Any other stands for
// every y that is so, whichever of those is the whole one.
internal proof fn floors_are_right(a: Number, x: Series, y: Series) {
  require a.describes(x)

  claim if a.floor() returns floor {
    if floor.end() is :endless {
      floor.series().is_whole() and floor.series().is_just_under(x)
    } else {
      floor.describes(y) or not y.is_just_under(x)
    }
  }

  series.close_series_agree(y, x)
}

// The same for a ceiling, which is at least x.
internal proof fn ceilings_are_right(a: Number, x: Series, y: Series) {
  require a.describes(x)

  claim if a.ceil() returns ceiling {
    if ceiling.end() is :endless {
      ceiling.series().is_whole() and x.is_just_under(ceiling.series())
    } else {
      ceiling.describes(y) or not x.is_just_under(y)
    }
  }

  series.close_series_agree(x, y)
  if a.ceil() returns ceiling and not a.settles_rounding() and x.is_just_under(y) {
    series.agreement_chains(ceiling.series(), a.series(), x, ceiling.end())
    series.agreement_chains(ceiling.series(), x, y, ceiling.end())
  }
}

// No comparison finds a floor above its argument, or a ceiling below it.
internal proof fn rounding_never_crosses(a: Number) {
  claim if a.floor() returns floor { floor.compare(a) is not :greater }
  claim if a.ceil() returns ceiling { a.compare(ceiling) is not :greater }

  x = a.series()
  a_number_describes_its_known_terms(a)
  if a.floor() returns floor {
    comparisons_are_right(floor, a, if a.settles_rounding() { floor.series() } else { x }, x)
  }

  if a.ceil() returns ceiling {
    comparisons_are_right(a, ceiling, x, if a.settles_rounding() { ceiling.series() } else { x })
  }

  series.order_is_total(x, x)
}

// How a number compares with n, the floor of its ordinary part, says what its own floor is.
proof fn order_picks_the_floor(a: Number, whole: Number, n: Int, order: Order) {
  spec part = a.series().at(Ratio.zero())
  spec floor = Series.whole(if order is :less { n - 1 } else { n })

  require not a.is_infinite(), a.end().covers(Ratio.zero())
  require not part.below(Ratio.whole(n)), part.below(Ratio.whole(n + 1))
  require whole.is_exactly(Series.whole(n)), order == order_of(a, whole)

  claim a.settles_rounding() == (order is not :undecided)
  claim Ratio.whole(n).minus(Ratio.one()) == Ratio.whole(n - 1) and floor.is_whole()
  claim every x: Series {
    if order is not :undecided and a.describes(x) { floor.is_just_under(x) }
  } by {
    order_holds_of_truth(a, whole, x, Series.whole(n), order)
    series.order_is_total(x, Series.whole(n))
    series.floor_by_ordinary_part(x, n)
  }

  ratio.wholes_subtract(n, 1)
  coefficients_of_sum(a.known, a.series().minus(Series.whole(n)).start().point())
  prove a.series().is_whole() == (a.series() == Series.whole(n))
}

proof fn rounding_mirrors(a: Number, negated: Number, floor: Number, ceiling: Number) {
  require negated.series() == a.series().neg(), negated.end() == a.end()
  require floor.is_rounded_from(negated)
  require ceiling.series() == floor.series().neg(), ceiling.end() == floor.end()
  claim ceiling.is_rounded_from(a) and negated.settles_rounding() == a.settles_rounding()

  series.negation_keeps_whole(floor.series())
  prove negated.settles_rounding() == a.settles_rounding()
}
