// Limits, which are found by evaluating a function infinitely close to a point.

import ./fraction { Fraction }
import ./math/ratio { Ratio }
import ./math/series { Series }
import ./number { Number, TermCount }
import ./problem { Problem }

// Where a function's argument goes. `:near` comes from both sides.
pub type Approach =
  | near(Fraction)
  | above(Fraction)
  | below(Fraction)
  | infinity
  | negative_infinity

pub type Limit = finite(Fraction) | infinity | negative_infinity

pub Limit is Shown {
  fn text(self) -> Text {
    match self {
      :finite(value) => "{value}"
      :infinity => "∞"
      :negative_infinity => "-∞"
    }
  }
}

// Evaluates `f` infinitely close to the point, on each side that it's approached from.
pub fn find<E>(approach: Approach, f: fn(Number) -> Number fails E, max_terms: TermCount) -> Limit
    fails Problem | E {
  claim if succeeds {
    every argument in approach.arguments() { limit_of(f(argument.keeping(max_terms))) == result }
  }

  limits = approach.arguments().map(argument => limit_of(f(argument.keeping(max_terms))))
  if limits.any(other => other != limits[0]) { fail Problem.sides_differ }
  limits[0]
}

fn Approach.arguments(self) -> List<Number> {
  claim result.size == @true_arguments().size
  claim every i, argument in result { argument.is_exactly(@true_arguments()[i]) }

  match self {
    :near(point) => [Number.just_above(point), Number.just_below(point)]
    :above(point) => [Number.just_above(point)]
    :below(point) => [Number.just_below(point)]
    :infinity => [Number.omega()]
    :negative_infinity => [Number.omega().neg()]
  }
}

fn limit_of(value: Number) -> Limit fails Problem {
  part = value.ordinary_part() catch :infinite {
    return if value.sign() is :greater { :infinity } else { :negative_infinity }
  }

  :finite(part)
}

// The point plus or minus ε, or plus or minus 1/ε.
spec fn Approach.true_arguments(self) -> [Series] {
  omega = Series.term(Ratio.one(), Ratio.whole(-1))
  match self {
    :near(point) => [beside(point, Series.epsilon()), beside(point, Series.epsilon().neg())]
    :above(point) => [beside(point, Series.epsilon())]
    :below(point) => [beside(point, Series.epsilon().neg())]
    :infinity => [omega]
    :negative_infinity => [omega.neg()]
  }
}

spec fn beside(point: Fraction, offset: Series) -> Series {
  Series.constant(point.value()).plus(offset)
}

// Whether a function that has this value, infinitely close to a point, tends to the limit there.
spec fn tends_to(value: Series, limit: Limit) -> Bool {
  is_infinite = value.start().below(:at(Ratio.zero()))
  match limit {
    :finite(part) => not is_infinite and part.value() == value.at(Ratio.zero())
    :infinity => is_infinite and Series.zero().below(value)
    :negative_infinity => is_infinite and value.below(Series.zero())
  }
}

internal proof fn limits_are_read_rightly(value: Number, truth: Series) {
  require value.describes(truth)

  claim if limit_of(value) returns found { tends_to(truth, found) }
  claim if limit_of(value) fails problem {
    problem is :undecided and value.terms().is_empty() and not value.end().covers(Ratio.zero())
  }

  number.ordinary_parts_are_right(value, truth)
  number.signs_are_right(value, truth)
}
