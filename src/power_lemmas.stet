// The proof that recurrence.stet works out a power. math/series_powers.stet has the algebra.

part of number

spec fn Recurrence.is_set_up(self) -> Bool {
  @exponent.p() != 0
    and @base.known.first() is some(leading)
    and @inverse.value().times(leading.value()) == Series.one()
    and @inverse.exponent.value() == leading.exponent.value().neg()
    and in_order(@u)
    and sum_of(@u) == sum_of(@base.known[1..]).times(@inverse.value())
    and @start.exponent.value() == @exponent.value().times(leading.exponent.value())
    and @start.coefficient.value()
      .is_power_of(leading.coefficient.value(), @exponent.p(), @exponent.q())
    and (@exponent.q() % 2 == 1 or @start.coefficient.p() >= 0)
}

spec fn Recurrence.a_du(self) -> Series {
  Series.constant(@exponent.value()).times(sum_of(@u).weighted())
}

spec fn Recurrence.limit(self) -> Bound {
  @base.end().shifted(@start.exponent.value().plus(@inverse.exponent.value()))
}

// What the queue holds once the terms of y have been found.
spec fn Recurrence.lacking(self, y: Series) -> Series {
  @inverse.value().times(series.defect(@base.series(), @exponent.value(), y)).neg()
}

spec fn Recurrence.has_reached(self, power: Number, queued: Series) -> Bool {
  power.series().start() == :at(@start.exponent.value())
    and power.series().leading() == @start.coefficient.value()
    and queued.start().covers(@start.exponent.value())
    and power.awaits(@lacking(power.series()), @limit(), queued)
}

// What finding the term t adds to the queue, where w is t weighted by how far behind the start it
// is.
spec fn Recurrence.feedback(self, t: Series, w: Series) -> Series {
  t.times(@a_du()).plus(w.neg().times(sum_of(@u)))
}

proof fn Recurrence.splits_base(self) {
  require @is_set_up()

  spec first = @base.known[0].value()
  claim @base.series() == first.plus(first.times(sum_of(@u)))
  claim sum_of(@u).start().covers(Ratio.zero()) and @a_du().start().covers(Ratio.zero())
  claim @inverse.value().start() == :at(@inverse.exponent.value())

  tail = sum_of(@base.known[1..])
  split_first(@base.known)
  series.times_swaps(first, tail, @inverse.value())
  series.start_of_product(tail, @inverse.value())
  series.start_of_product(first, @inverse.value())
  prove sum_of(@u).start().covers(Ratio.zero()) by {
    in_common_units([tail.start().point(), @base.known[0].exponent.value()])
  }

  series.start_of_weighted(sum_of(@u))
  series.product_starts_after(
    Series.constant(@exponent.value()),
    :at(Ratio.zero()),
    sum_of(@u).weighted(),
    sum_of(@u).start(),
  )
}

proof fn Recurrence.one_term(self, c: Ratio, e: Ratio) {
  require @is_set_up()

  spec (t, w) = (Series.term(c, e), Series.term(c.times(e.minus(@start.exponent.value())), e))
  claim @lacking(t) == @feedback(t, w).minus(w)
  claim @feedback(t, w).start().covers(e)

  (first, inner) = (@base.known[0], w.plus(w.times(sum_of(@u))).minus(t.times(@a_du())))
  @splits_base()
  prove @lacking(t) == inner.neg() by {
    series.defect_of_term(
      first.coefficient.value(),
      first.exponent.value(),
      sum_of(@u),
      @exponent.value(),
      c,
      e,
    )
    series.times_associates(@inverse.value(), first.value(), inner)
  }

  prove inner.neg() == @feedback(t, w).minus(w) by {
    series.times_neg(sum_of(@u), w)
    regroup(inner.neg(), @feedback(t, w).minus(w), [w, w.times(sum_of(@u)), t.times(@a_du())])
  }

  series.infinitesimal_factor(t, e, @a_du())
  series.infinitesimal_factor(w.neg(), e, sum_of(@u))
}

proof fn Recurrence.begin(self, blank: Number, power: Number) {
  require @is_set_up(),
    blank.known.is_empty(),
    blank.end() == @limit(),
    power.follows(blank, @start)
  claim @has_reached(power, @start.value().times(@a_du()))

  (c, s, leading) = (@start.coefficient.value(), @start.exponent.value(), @base.known[0])
  starts_with_its_first_term(@base)
  prove @limit().covers(s) by {
    in_common_units([s, leading.exponent.value(), @base.end().point()])
  }

  ratio.power_is_not_zero(c, leading.coefficient.value(), @exponent.p(), @exponent.q())
  prove power.series() == @start.value()
  prove Series.term(c.times(s.minus(s)), s) == Series.zero()
  prove Series.zero().neg() == Series.zero()
  @one_term(c, s)
}

proof fn Recurrence.moves_on(self, power: Number, weighted: Term, rest: Series) {
  require @has_reached(power, weighted.value().plus(rest))
  require weighted.coefficient.value() != Ratio.zero(),
    rest.start().covers(weighted.exponent.value())
  claim @start.exponent.value().below(weighted.exponent.value())
  claim weighted.exponent.value().minus(@start.exponent.value()) != Ratio.zero()

  in_common_units([@start.exponent.value(), weighted.exponent.value()])
}

proof fn Recurrence.step(
  self,
  before: Number,
  after: Number,
  weighted: Term,
  term: Term,
  rest: Series,
) {
  spec (t, w, e) = (term.value(), weighted.value(), weighted.exponent.value())

  require @is_set_up(), @has_reached(before, w.plus(rest)), after.follows(before, term)
  require weighted.coefficient.value() != Ratio.zero(),
    rest.start().covers(e),
    before.end().covers(e)
  require term.exponent.value() == e
  require term.coefficient.value().times(e.minus(@start.exponent.value()))
    == weighted.coefficient.value()

  claim @has_reached(after, rest.plus(t.times(@a_du())).plus(w.neg().times(sum_of(@u))))

  (y, x, a) = (before.series(), @base.series(), @exponent.value())
  @moves_on(before, weighted, rest)
  @one_term(term.coefficient.value(), e)
  prove @lacking(y.plus(t)) == @lacking(y).plus(@lacking(t)) by {
    (i, of_y, of_t) = (@inverse.value(), series.defect(x, a, y), series.defect(x, a, t))
    series.defect_of_sum(x, a, y, t)
    series.times_distributes(i, of_y, of_t)
    series.minus_sum(Series.zero(), i.times(of_y), i.times(of_t))
  }

  series.plus_associates(@lacking(y), w.neg(), @feedback(t, w))
  append_with_feedback(
    before,
    after,
    term,
    @limit(),
    @lacking(y),
    @lacking(after.series()),
    w,
    rest,
    @feedback(t, w),
  )
  series.plus_associates(rest, t.times(@a_du()), w.neg().times(sum_of(@u)))
  series.smaller_terms_leave_the_first(y, t)

  prove rest.plus(@feedback(t, w)).start().covers(@start.exponent.value())
}

proof fn Recurrence.finish(self, power: Number, queued: Series) {
  require @is_set_up(), @has_reached(power, queued), power.end().at_most(queued.start())
  claim power.is_power_of(@base, @exponent)

  (y, x, a) = (power.series(), @base.series(), @exponent.value())
  starts_with_its_first_term(@base)
  @splits_base()
  series.defect_shows_first_error(y, x, a, @exponent.p(), @exponent.q())
  series.start_of_product(@inverse.value(), series.defect(x, a, y))
  prove @lacking(y).start() == y.first_error_as_power(x, @exponent.p(), @exponent.q())
}
