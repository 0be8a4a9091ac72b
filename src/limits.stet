// Limits, which are found by evaluating a function infinitely close to a point.

part of infinitesimal

// Where a function's argument goes. `:near` comes from both sides.
pub type Approach =
  | near(Fraction)
  | above(Fraction)
  | below(Fraction)
  | infinity
  | negative_infinity

pub type Limit = finite(Fraction) | infinity | negative_infinity

pub Limit is Shown {
  fn text(self) -> Text {
    match self {
      :finite(value) => "{value}"
      :infinity => "∞"
      :negative_infinity => "-∞"
    }
  }
}

// Returns the limit of `f`. If it fails with :undecided, a larger `max_terms` may settle it.
//
// The argument is ε away from the point, so the constants in `f` have to be ordinary numbers. One
// that held an ε would move along with the argument.
pub fn limit<E>(
  approach: Approach,
  f: fn(Number) -> Number fails E,
  max_terms: TermCount = number.default_max_terms,
) -> Limit fails Problem | E {
  limits = approach.arguments().map(argument => limit_of(f(argument.keeping(max_terms))))
  if limits.any(other => other != limits[0]) { fail Problem.sides_differ }
  limits[0]
}

fn Approach.arguments(self) -> List<Number> {
  match self {
    :near(point) => [Number.just_above(point), Number.just_below(point)]
    :above(point) => [Number.just_above(point)]
    :below(point) => [Number.just_below(point)]
    :infinity => [Number.omega()]
    :negative_infinity => [Number.omega().neg()]
  }
}

fn limit_of(value: Number) -> Limit fails Problem {
  part = value.ordinary_part() catch :infinite {
    return if value.sign() is :greater { :infinity } else { :negative_infinity }
  }

  :finite(part)
}
