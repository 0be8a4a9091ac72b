// Miller's recurrence, which works out a power one term at a time. power_lemmas.stet has its proof.
//
// Let D multiply each term by its own exponent. Then y = (1 + u)^a satisfies
// Dy = y × a × Du - Dy × u, where each term on the left depends only on earlier ones of y.

part of number

// The base is its leading term times (1 + u), where u is infinitesimal. `inverse` is 1 over that
// term, and `start` is its power.
data Recurrence {
  base: read Number,
  exponent: read Fraction,
  inverse: Term,
  start: Term,
  u: List<Term>,
}

fn Recurrence.new(base: Number, exponent: Fraction) -> Recurrence fails Problem {
  proved require not base.known.is_empty() and exponent.p() != 0
  claim if succeeds {
    result.is_set_up() and identical(result.base, base) and identical(result.exponent, exponent)
  }

  claim if fails problem { base.known[0].coefficient.pow(exponent) fails problem }

  leading = base.known[0]
  inverse = leading.inverse()
  u = times_each(base.known[1..], inverse)
  start = Term {
    coefficient: leading.coefficient.pow(exponent),
    exponent: leading.exponent.mul(exponent),
  }

  Recurrence { base, exponent, inverse, start, u }
}

// Where the base's unknown terms first reach the power.
fn Recurrence.horizon(self) -> Horizon {
  claim result.value() == @limit()

  @base.horizon.shifted(@start.exponent.add(@inverse.exponent))
}

// The recurrence gives up on an nth power that turns out to be quicker to multiply out.
type Outcome = finished(Number) | outgrown(Int)

fn Recurrence.run(self) -> Outcome fails Problem {
  proved require @is_set_up()
  claim succeeds and match result {
    :finished(power) => power.is_power_of(@base, @exponent) and power.comes_from(@base)
    :outgrown(n) => n >= 1 and @exponent.to_int() == n
  }

  a_du = @u.map(term => term.scaled(term.exponent.mul(@exponent)))
  proof weight_each(@u, @exponent.value(), a_du)

  // The queue holds Dy, and a root that's exact leaves it empty.
  var dy = ProductQueue(), power = @base.blank_result(@horizon())
  dy.add(@start, a_du)
  spec blank = power
  power.append(@start)
  proof @begin(blank, power)
  while dy.pop(power.horizon) is some(weighted) {
    invariant power.comes_from(@base) and @has_reached(power, dy.total())

    spec (before, rest) = (power, dy.total())
    proof @moves_on(before, weighted, rest)
    weight = weighted.exponent.sub(@start.exponent)
    if @exponent.to_int() is some(n) and should_multiply_out(@u, n, power.known.size, weight) {
      return :outgrown(n)
    }

    factor = Fraction(1).div(weight)
    term = weighted.scaled(factor)
    spec found = term
    proof ratio.times_associates(weighted.coefficient.value(), factor.value(), weight.value())
    dy.add(term, a_du)
    dy.add(weighted.neg(), @u)
    power.append(term)
    proof @step(before, power, weighted, found, rest)
  }

  proof @finish(power, dy.total())
  :finished(power)
}
