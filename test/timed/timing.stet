// Runs a job with a limit on its time, and has the checks and the draws that the subjects share.

import infinitesimal { Fraction, Number, Problem }
import random { Rng }
import tasks

// The limits are in CPU time, and leave room for a slow or busy machine.

// This is for jobs that take a quarter of a second at most, and is the default.
const instant_limit = 1.5s

// This is for jobs that take under a second.
pub const quick_limit = 5s

// This is for jobs that take a few gcds of million-digit numbers, in about 2 seconds. If a gcd took
// quadratic time they'd need about 20, which `long_limit` would let through.
pub const gcd_limit = 10s

// This is for jobs that should take under 10 seconds.
pub const long_limit = 30s

data Failed { job: Text, why: Text }

// Runs a job, which returns whether its answer is right.
pub fn confirm_soon(
  job: Str,
  is_right: fn() -> Bool fails Problem,
  limit: Duration = instant_limit,
) {
  limits = tasks.Limits { cpu: :total(limit) }
  passed = tasks.isolated(limits: limits, () => is_right()) catch tasks.StopReport(report) {
    fail Failed { job, why: "{report}" }
  }

  if not passed { fail Failed { job, why: "its answer is wrong" } }
}

// A route may take a few times as long as the quick one.
pub fn confirm_as_quick(
  job: Str,
  route: fn() -> Number fails Problem,
  quick: fn() -> Number fails Problem,
) {
  start = Clock.monotonic()
  expected = quick()
  confirm_soon(job, () => is_same(route(), expected), (Clock.monotonic() - start) * 4 + 1s)
}

// `==` on the terms also shows that they're in lowest terms alike.
pub fn is_same(a: Number, b: Number) -> Bool {
  a.terms() == b.terms() and a.unknown_from() == b.unknown_from()
}

pub fn is_about(fraction: Fraction, expected: F64) -> Bool {
  fraction.to_float() is some(found) and (found / expected - 1.0).abs() < 1e-11
}

// The interest or loss for one period, at a yearly rate of up to 10%, in steps of a quarter.
pub fn draw_rate(edit rng: Rng, periods_a_year: Int) -> Fraction {
  Fraction(rng.between(1, 40) * if rng.chance(0.75) { 1 } else { -1 }, 400 * periods_a_year)
}

pub fn draw_growth(edit rng: Rng, periods_a_year: Int) -> Number {
  Number(1).add(Number.from_fraction(draw_rate(edit rng, periods_a_year)))
}
