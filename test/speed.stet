// Checks that long coefficients don't turn a moment's work into minutes.

import infinitesimal { Fraction, Number }
import ./timed/timing { confirm_soon }

// Each of these needs only a few passes over the long number's digits.
fn confirm_arithmetic(long: Number, short: Number) {
  confirm_soon("adding {short}", () => long.add(short).sub(short).compare(long) is :equal)
  confirm_soon("subtracting from {short}", () => short.sub(short.sub(long)).compare(long) is :equal)
  confirm_soon("multiplying by {short}", () => long.mul(short).div(short).compare(long) is :equal)
  confirm_soon("multiplying {short}", () => short.mul(long).compare(long.mul(short)) is :equal)
  confirm_soon("dividing {short}", () => short.div(short.div(long)).compare(long) is :equal)
}

// The powers of these are long above the line, below it, and on both sides.
fn confirm_long_fractions() {
  for base in [Number(1_001), Number(1, 1_001), Number(-1_001, 1_000)] {
    count = 400_001
    confirm_soon("a power of {base}", () => base.powi(-count).sign() == base.sign())
    long = base.powi(count)

    // Some of them share a factor with the long number, and some don't.
    for short in [Number(3), Number(-3, 17), Number(10, 7), Number(7, 10)] {
      confirm_arithmetic(long, short)
    }
  }
}

// Each of these has over a million digits.
fn confirm_rounding() {
  long = Number(1_001).powi(400_001)
  confirm_soon(
    "rounding a long number",
    () => long.sub(Number.epsilon()).ceil().compare(long) is :equal,
  )
  ratio = Number(1_000_001, 1_000).powi(400_001)
  confirm_soon("rounding a long fraction", () => {
    floor = ratio.floor()
    floor.is_less(ratio) and ratio.is_less(floor.add(Number(1)))
  })
}

fn confirm_root(root: Number, degree: Int) {
  perfect = root.powi(degree)
  exponent = Fraction(1, degree)
  confirm_soon("a root of degree {degree}", () => perfect.pow(exponent).compare(root) is :equal)
  confirm_soon("refusing a root of degree {degree}", () => {
    _ = perfect.sub(Number(1)).pow(exponent) catch :irrational { return true }
    false
  })
}

// Each power has about half a million bits, however they're split between its root and its degree.
fn confirm_roots() {
  for degree in [2, 3, 30, 300, 3_000, 10_000, 30_000, 100_000, 500_000] {
    low = Number(2).powi(500_000 / degree)

    // These are at the bottom, middle and top of the numbers that have as many bits.
    confirm_root(low.add(Number(1)), degree)
    confirm_root(low.mul(Number(3, 2)), degree)
    confirm_root(low.add(low).sub(Number(1)), degree)
  }
}

fn confirm_long_series() {
  count = 200
  x = Number.epsilon().add(Number.epsilon().powi(2)).keeping(count)
  confirm_soon("exp", () => x.exp().terms().size == count)
  confirm_soon("ln", () => Number(1).add(x).ln().terms().size == count)
  confirm_soon("sin", () => x.sin().terms().size == count)
  confirm_soon("cos", () => x.cos().terms().size == count)
  confirm_soon("tan", () => x.tan().terms().size == count)
  confirm_soon("atan", () => x.atan().terms().size == count)
}

fn main() {
  confirm_long_fractions()
  confirm_rounding()
  confirm_roots()
  confirm_long_series()
  confirm_soon("20 years of daily interest", () => {
    rate = Number(10_001, 10_000)
    var balance = Number(1)
    for _ in 0..7_300 { balance = balance.mul(rate) }
    balance.compare(rate.powi(7_300)) is :equal
  })

  confirm_soon("the hourly rate behind 10 years of growth", () => {
    rate = Number(100_001, 100_000)
    rate.powi(87_600).pow(Fraction(1, 87_600)).compare(rate) is :equal
  })
}
