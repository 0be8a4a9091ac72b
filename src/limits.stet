// Limits, which are found by evaluating a function infinitely close to a point.

import ./fraction { Fraction }
import ./math/ratio { Ratio }
import ./math/series { Series }
import ./number { Mark, Number, TermCount }
import ./problem { Problem }

// Where a function's argument goes. `:near` comes from both sides.
pub type Approach =
  | near(Fraction)
  | above(Fraction)
  | below(Fraction)
  | infinity
  | negative_infinity

pub type Limit = finite(Fraction) | infinity | negative_infinity

pub Limit is Shown {
  fn text(self) -> Text {
    match self {
      :finite(value) => "{value}"
      :infinity => "∞"
      :negative_infinity => "-∞"
    }
  }
}

// Evaluates `f` infinitely close to the point, on each side that it's approached from.
//
// A failure of `f` itself comes first, unless the side before it was undecided. The other refusals
// come in the order that `shared_limit` lists them, whichever side they're from.
pub fn find<E>(
  approach: Approach,
  f: fn(Number) -> Number fails Problem | E,
  max_terms: TermCount,
) -> Limit fails Problem | E {
  claim if succeeds {
    every argument in approach.arguments() {
      limit_of(f(argument.keeping(max_terms).marked(:first))) == result
    }
  }

  claim if succeeds {
    every argument in approach.arguments() {
      every mark: Mark {
        not f(argument.keeping(max_terms).marked(mark)).is_tainted(mark)
      }
    }
  }

  arguments = approach.arguments()
  first = evaluate(f, arguments[0].keeping(max_terms))
  if arguments.size == 1 { return shared_limit(first, first) }

  second = evaluate(f, arguments[1].keeping(max_terms)) catch failure {
    if first is :undecided { fail Problem.undecided }
    fail failure
  }

  shared_limit(first, second)
}

// What a function's value on one side of the point says of its limit.
type Side = tainted | undecided | settled(Limit)

fn shared_limit(first: Side, second: Side) -> Limit fails Problem {
  match (first, second) {
    (:tainted, _) | (_, :tainted) => fail :not_ordinary
    (:undecided, _) | (_, :undecided) => fail :undecided
    (:settled(a), :settled(b)) => if a == b { a } else { fail :sides_differ }
  }
}

// Runs `f` with each mark on its argument. origin.stet says why one run isn't enough.
fn evaluate<E>(f: fn(Number) -> Number fails Problem | E, argument: Number) -> Side
    fails Problem | E {
  value = f(argument.marked(:first)) catch failure {
    // If an enclosing argument has this mark too, a limit inside `f` takes the two for one. It may
    // then give an answer that makes `f` fail, where with the other mark it would be refused.
    if failure is not Problem(:not_ordinary) and passes_on_refusal(f, argument.marked(:second)) {
      fail Problem.not_ordinary
    }

    fail failure
  }

  again = f(argument.marked(:second))
  if value.is_tainted(:first) or again.is_tainted(:second) { return :tainted }
  :settled(limit_of(value) catch :undecided { return :undecided })
}

fn passes_on_refusal<E>(f: fn(Number) -> Number fails Problem | E, argument: Number) -> Bool {
  _ = f(argument) catch failure { return failure is Problem(:not_ordinary) }
  false
}

fn Approach.arguments(self) -> List<Number> {
  claim result.size == @true_arguments().size
  claim every i, argument in result { argument.is_exactly(@true_arguments()[i]) }

  match self {
    :near(point) => [Number.just_above(point), Number.just_below(point)]
    :above(point) => [Number.just_above(point)]
    :below(point) => [Number.just_below(point)]
    :infinity => [Number.omega()]
    :negative_infinity => [Number.omega().neg()]
  }
}

fn limit_of(value: Number) -> Limit fails Problem {
  part = value.ordinary_part() catch :infinite {
    return if value.sign() is :greater { :infinity } else { :negative_infinity }
  }

  :finite(part)
}

// The point plus or minus ε, or plus or minus 1/ε.
spec fn Approach.true_arguments(self) -> [Series] {
  omega = Series.term(Ratio.one(), Ratio.whole(-1))
  match self {
    :near(point) => [beside(point, Series.epsilon()), beside(point, Series.epsilon().neg())]
    :above(point) => [beside(point, Series.epsilon())]
    :below(point) => [beside(point, Series.epsilon().neg())]
    :infinity => [omega]
    :negative_infinity => [omega.neg()]
  }
}

spec fn beside(point: Fraction, offset: Series) -> Series {
  Series.constant(point.value()).plus(offset)
}

// Whether a function that has this value, infinitely close to a point, tends to the limit there.
spec fn tends_to(value: Series, limit: Limit) -> Bool {
  is_infinite = value.start().below(:at(Ratio.zero()))
  match limit {
    :finite(part) => not is_infinite and part.value() == value.at(Ratio.zero())
    :infinity => is_infinite and Series.zero().below(value)
    :negative_infinity => is_infinite and value.below(Series.zero())
  }
}

internal proof fn limits_are_read_rightly(value: Number, truth: Series) {
  require value.describes(truth)

  claim if limit_of(value) returns found { tends_to(truth, found) }
  claim if limit_of(value) fails problem {
    problem is :undecided and value.terms().is_empty() and not value.end().covers(Ratio.zero())
  }

  number.ordinary_parts_are_right(value, truth)
  number.signs_are_right(value, truth)
}
