// Checks the built package on inputs that are far larger than any that the tests generate.

import infinitesimal { Fraction, Limit, Number, limit }

data Wrong { expected: Text, found: Text }

fn confirm(number: Number, expected: Str) {
  found = "{number}"
  if found != expected { fail Wrong { expected, found } }
}

fn main() {
  epsilon = Number.epsilon()
  dense = Number(1).sub(epsilon).sub(epsilon.powi(2))
  confirm(Number(1).keeping(20_000).div(dense).mul(dense), "1 + O(ε^20000)")

  // Rounding drops all but one of 20,000 terms, or keeps them all if they're infinitely large.
  geometric = Number(1).keeping(20_000).div(Number(1).sub(epsilon))
  confirm(geometric.ceil(), "2")
  infinite = geometric.div(epsilon.powi(20_001))
  confirm(infinite.floor().sub(infinite), "O(ε^-1)")

  root = dense.keeping(300).sqrt()
  confirm(root.mul(root), "1 - ε - ε^2 + O(ε^300)")

  // The power has 5,001 terms, and its coefficients have thousands of digits.
  base = Number(3, 2).add(epsilon.pow(Fraction(1, 7))).keeping(5_001)
  confirm(base.powi(5_000).pow(Fraction(1, 5_000)), "3/2 + ε^(1/7)")

  tiny = epsilon.powi(Int.max_value()).powi(Int.max_value())
  confirm(Number(1).add(tiny).sub(Number(1)).div(tiny), "1")

  // Every one of 200 terms has to be right for the rest to cancel.
  angle = epsilon.add(epsilon.powi(2)).keeping(200)
  confirm(angle.exp().ln(), "ε + ε^2 + O(ε^200)")
  confirm(angle.tan().atan(), "ε + ε^2 + O(ε^201)")
  confirm(angle.sin().powi(2).add(angle.cos().powi(2)), "1 + O(ε^201)")

  // The first 19,999 terms of the difference cancel.
  found = limit(:near(Fraction(0)), x => {
    one = Number(1)
    rest = one.sub(x)
    one.div(rest).sub(one.sub(x.powi(19_999)).div(rest)).div(x.powi(19_999))
  }, max_terms: 20_000)

  if found != Limit.finite(Fraction(1)) { fail Wrong { expected: "1", found: "{found}" } }
}
