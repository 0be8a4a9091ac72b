// Arithmetic and rounding on ordinary numbers whose parts are long.

import infinitesimal { Number }
import random { Rng }
import ./timing { confirm_soon, draw_growth, gcd_limit, is_about, is_same, long_limit }

pub fn confirm(edit rng: Rng) {
  confirm_long_with_short()
  confirm_daily_interest()
  confirm_rounding()
  confirm_two_long_fractions()
  confirm_drawn_operands(edit rng)
}

// Each of these needs only a few passes over the long number's digits.
fn confirm_arithmetic(long: Number, short: Number) {
  confirm_soon("adding {short}", () => long.add(short).sub(short).compare(long) is :equal)
  confirm_soon("subtracting from {short}", () => short.sub(short.sub(long)).compare(long) is :equal)
  confirm_soon("multiplying by {short}", () => long.mul(short).div(short).compare(long) is :equal)
  confirm_soon("multiplying {short}", () => short.mul(long).compare(long.mul(short)) is :equal)
  confirm_soon("dividing {short}", () => short.div(short.div(long)).compare(long) is :equal)
}

// The powers of these are long above the line, below it, and on both sides.
fn confirm_long_with_short() {
  for base in [Number(1_001), Number(1, 1_001), Number(-1_001, 1_000)] {
    count = 400_001
    confirm_soon("a power of {base}", () => base.powi(-count).sign() == base.sign())
    long = base.powi(count)

    // Some of them share a factor with the long number, and some don't.
    for short in [Number(3), Number(-3, 17), Number(10, 7), Number(7, 10)] {
      confirm_arithmetic(long, short)
    }
  }
}

fn confirm_daily_interest() {
  confirm_soon("20 years of daily interest", () => {
    rate = Number(10_001, 10_000)
    var balance = Number(1)
    for _ in 0..7_300 { balance = balance.mul(rate) }
    balance.compare(rate.powi(7_300)) is :equal
  })
}

// Each of these has over a million digits.
fn confirm_rounding() {
  long = Number(1_001).powi(400_001)
  confirm_soon(
    "rounding a long number",
    () => long.sub(Number.epsilon()).ceil().compare(long) is :equal,
  )
  ratio = Number(1_000_001, 1_000).powi(400_001)
  confirm_soon("rounding a long fraction", () => {
    floor = ratio.floor()
    floor.is_less(ratio) and ratio.is_less(floor.add(Number(1)))
  })
}

fn confirm_two_long_fractions() {
  (one, rate) = (Number(1), Number(100_001, 100_000))
  confirm_soon("60 years of hourly growth, times itself", () => {
    x = rate.powi(525_600)
    square = x.mul(x)
    square.compare(x.powi(2)) is :equal and is_about(square.ordinary_part(), 36_751.9821908)
  }, long_limit)

  x = rate.powi(262_800)
  confirm_soon("x + x", () => x.add(x).compare(Number(2).mul(x)) is :equal)
  confirm_soon("x/(x - 1)", () => {
    x.div(x.sub(one)).compare(one.div(one.sub(one.div(x)))) is :equal
  }, gcd_limit)
}

// Each operation meets two long fractions. Both parts of x are powers, and neither part of z is.
fn confirm_drawn_operands(edit rng: Rng) {
  (a, b) = (draw_growth(edit rng, 8_760), draw_growth(edit rng, 8_784))
  count = rng.between(150_000, 200_000)
  (one, x, y) = (Number(1), a.powi(count), b.powi(count))
  z = one.add(Number(2).div(x.sub(one)))
  job = "({a})^{count} and ({b})^{count}"
  confirm_soon("multiplying {job}", () => is_same(x.mul(y), a.mul(b).powi(count)), gcd_limit)
  confirm_soon("dividing {job}", () => is_same(x.add(one).div(x.sub(one)), z), gcd_limit)
  confirm_soon("adding {job}", () => {
    is_same(z.add(z.add(one)), z.mul(Number(2)).add(one))
  }, gcd_limit)
}
