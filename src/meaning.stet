// What a number means, in the words that the claims on its arithmetic use.
//
// Each operation claims what it makes of its operands' known terms. From those claims,
// exactness.stet proves that the result is right whatever the unknown terms are, and sharpness.stet
// that it knows all it can. answers.stet does the first for comparisons and ordinary parts.

part of number

// The sum of the known terms.
internal spec fn Number.series(self) -> Series { sum_of(@known) }

// Where knowledge ends.
internal spec fn Number.end(self) -> Bound { @horizon.value() }

// The lowest exponent at which the number can have a term, known or not.
internal spec fn Number.start(self) -> Bound { @series().start().nearer(@end()) }

// Whether the number could stand for this true value.
internal spec fn Number.describes(self, truth: Series) -> Bool {
  @series().agrees_with(truth, @end())
}

internal spec fn Number.is_exactly(self, value: Series) -> Bool {
  @series() == value and @end() is :endless
}

// Whether the number's ordinary part is known to be this whole number.
spec fn Number.is_near(self, value: Int) -> Bool {
  @series().is_near(value) and @end().covers(Ratio.zero())
}

// Whether the number is known to be infinitely large.
spec fn Number.is_infinite(self) -> Bool { @series().start().below(:at(Ratio.zero())) }

// Whether the number is known to be below zero.
spec fn Number.is_negative(self) -> Bool { @series().leading().below(Ratio.zero()) }

// Whether the number is O(ε^exponent), and nothing more is known of it.
spec fn Number.is_bare_o(self, exponent: Ratio) -> Bool {
  @series() == Series.zero() and @end() == :at(exponent)
}

// Whether knowledge ends in the right place for a result whose operands settle it up to `limit`,
// and whose first wrong or missing term is at `error`. It ends before the limit only if it's full.
internal spec fn Number.stops_at(self, error: Bound, limit: Bound) -> Bool {
  @end() == limit.nearer(error) and (@end() == limit or @known.size == @max_terms())
}

// Whether the number has the leading terms of `exact`: all those before the limit, or as many as
// it keeps.
internal spec fn Number.is_cut_from(self, exact: Series, limit: Bound) -> Bool {
  @stops_at(exact.minus(@series()).start(), limit)
}

// Whether this is what `before` becomes when it's given the term.
spec fn Number.follows(self, before: Number, term: Term) -> Bool {
  exponent = term.exponent.value()
  is_due = term.coefficient.value() != Ratio.zero() and before.end().covers(exponent)
  has_room = before.known.size < before.max_terms()
  @chosen_terms == before.chosen_terms
    and if is_due and has_room {
      @series() == before.series().plus(term.value()) and @end() == before.end()
    } else {
      @series() == before.series()
        and @known.size == before.known.size
        and @end() == if is_due { :at(exponent) } else { before.end() }
    }
}

// What holds while a result is worked out. Either all that it lacks is still to come, or it's
// finished, and what's to come is too small to change it.
spec fn Number.awaits(self, lacking: Series, limit: Bound, to_come: Series) -> Bool {
  (@end() == limit and lacking == to_come)
    or (@stops_at(lacking.start(), limit) and @end().at_most(to_come.start()))
}

spec fn Number.is_building(self, exact: Series, limit: Bound, to_come: Series) -> Bool {
  @awaits(exact.minus(@series()), limit, to_come)
}

proof fn append_next(
  before: Number,
  after: Number,
  exact: Series,
  limit: Bound,
  term: Term,
  rest: Series,
) {
  require before.is_building(exact, limit, term.value().plus(rest))
  require rest.start().covers(term.exponent.value()), after.follows(before, term)
  claim after.is_building(exact, limit, rest)

  lacking = exact.minus(before.series().plus(term.value()))
  regroup(lacking, exact.minus(before.series()).minus(term.value()), [
    exact,
    before.series(),
    term.value(),
  ])
  regroup(term.value().plus(rest).minus(term.value()), rest, [term.value(), rest])

  // What's to come starts at this term, unless that's zero.
  series.start_of_sum(term.value(), rest)
}

// The same for a quotient or a power, where each term that's found adds smaller ones to the queue.
proof fn append_with_feedback(
  before: Number,
  after: Number,
  term: Term,
  limit: Bound,
  lacked: Series,
  lacking: Series,
  popped: Series,
  rest: Series,
  feedback: Series,
) {
  spec exponent = term.exponent.value()

  require before.awaits(lacked, limit, popped.plus(rest)), after.follows(before, term)
  require term.coefficient.value() != Ratio.zero(), popped.start() == :at(exponent)
  require before.end().covers(exponent),
    rest.start().covers(exponent),
    feedback.start().covers(exponent)
  require if after.series() == before.series() { lacking == lacked }
  require if after.series() == before.series().plus(term.value()) {
    lacking == lacked.minus(popped).plus(feedback)
  }

  claim after.awaits(lacking, limit, rest.plus(feedback))

  prove popped.plus(rest).start() == :at(exponent)
  regroup(popped.plus(rest).minus(popped), rest, [popped, rest])
}

proof fn append_from(
  before: Number,
  after: Number,
  exact: Series,
  limit: Bound,
  terms: [Term],
  at: Int,
) {
  require in_order(terms), 0 <= at < terms.size
  require before.is_building(exact, limit, sum_of(terms[at..])), after.follows(before, terms[at])
  claim after.is_building(exact, limit, sum_of(terms[at + 1..]))

  split_at(terms, at)
  append_next(before, after, exact, limit, terms[at], sum_of(terms[at + 1..]))
}

proof fn split_at(terms: [Term], at: Int) {
  require in_order(terms), 0 <= at <= terms.size
  claim if at == terms.size {
    sum_of(terms[at..]) == Series.zero()
  } else {
    sum_of(terms[at..]) == terms[at].value().plus(sum_of(terms[at + 1..]))
      and sum_of(terms[at + 1..]).start().covers(terms[at].exponent.value())
      and not sum_of(terms[at..]).start().below(:at(terms[at].exponent.value()))
  }

  split_first(terms[at..])
}

proof fn starts_with_its_first_term(number: Number) {
  claim number.series().start() == start_of(number.known)
  claim if number.known.first() is some(first) {
    number.series().leading() == first.coefficient.value()
      and number.end().covers(first.exponent.value())
  }

  split_first(number.known)
}
