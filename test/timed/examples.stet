// Checks the answers and the times of large calculations that users have made.

import infinitesimal { Fraction, Number }
import ./timing { confirm_soon, long_limit }

fn is_about(fraction: Fraction, expected: F64) -> Bool {
  fraction.to_float() is some(found) and (found / expected - 1.0).abs() < 1e-11
}

fn confirm_two_long_fractions() {
  (one, rate) = (Number(1), Number(100_001, 100_000))
  confirm_soon("60 years of hourly growth, times itself", () => {
    x = rate.powi(525_600)
    square = x.mul(x)
    square.compare(x.powi(2)) is :equal and is_about(square.ordinary_part(), 36_751.9821908)
  }, long_limit)

  x = rate.powi(262_800)
  confirm_soon("x + x", () => x.add(x).compare(Number(2).mul(x)) is :equal)
  confirm_soon("x/(x - 1)", () => {
    x.div(x.sub(one)).compare(one.div(one.sub(one.div(x)))) is :equal
  }, long_limit / 3)
}

fn main() { confirm_two_long_fractions() }
