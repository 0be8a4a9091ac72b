// Roots of long numbers, up to a high degree.

import infinitesimal { Fraction, Number }
import ./timing { confirm_soon }

pub fn confirm() {
  confirm_each_degree()
  confirm_soon("the hourly rate behind 10 years of growth", () => {
    rate = Number(100_001, 100_000)
    rate.powi(87_600).pow(Fraction(1, 87_600)).compare(rate) is :equal
  })
}

// Each power has about half a million bits, however they're split between its root and its degree.
fn confirm_each_degree() {
  for degree in [2, 3, 30, 300, 3_000, 10_000, 30_000, 100_000, 500_000] {
    low = Number(2).powi(500_000 / degree)

    // These are at the bottom, middle and top of the numbers that have as many bits.
    confirm_root(low.add(Number(1)), degree)
    confirm_root(low.mul(Number(3, 2)), degree)
    confirm_root(low.add(low).sub(Number(1)), degree)
  }
}

fn confirm_root(root: Number, degree: Int) {
  perfect = root.powi(degree)
  exponent = Fraction(1, degree)
  confirm_soon("a root of degree {degree}", () => perfect.pow(exponent).compare(root) is :equal)
  confirm_soon("refusing a root of degree {degree}", () => {
    _ = perfect.sub(Number(1)).pow(exponent) catch :irrational { return true }
    false
  })
}
