// Greatest common divisors of long numbers, in little more than linear time. big's own takes
// quadratic time, which is a minute for a few million digits.
//
// Euclid's first steps depend only on the two numbers' leading bits. So they're found from those,
// and then taken all at once, by a few multiplications. Möller explains it in "On Schönhage's
// algorithm and subquadratic integer gcd computation".

import big { Nat }

// Up to this many bits, big's own gcd is quicker.
const crossover_bits = 150_000

pub fn of(a: Nat, b: Nat, crossover: Size = crossover_bits) -> Nat {
  if min(a.bit_length(), b.bit_length()) <= crossover { return a.gcd(b) }

  var pair = Pair { a, b }
  while min(pair.a.bit_length(), pair.b.bit_length()) > crossover {
    if pair.a.compare(pair.b) < 0 { swap(edit pair.a, edit pair.b) }
    pair.a = divide(pair.a, pair.b).remainder
    _ = pair.leap(pair.bits() / 3)
  }

  pair.a.gcd(pair.b)
}

// Returns the gcd of two positive numbers, or none. It's found if it leaves no more than
// `ratio_bits` of either, and the time depends mostly on that.
pub fn of_short_ratio(a: Nat, b: Nat, ratio_bits: Size) -> Nat? {
  dropped = max(0, max(a.bit_length(), b.bit_length()) - 2 * ratio_bits - 4)
  var leading = Pair { a: a.shr(dropped), b: b.shr(dropped) }
  ratio = leading.halve().undo(Pair.of_words(1, 1))
  if a.mul(ratio.b) == b.mul(ratio.a) { divide(a, ratio.a).quotient } else { none }
}

data Pair { a: Nat, b: Nat }

fn Pair.of_words(a: u64, b: u64) -> Pair { Pair { a: Nat.from_u64(a), b: Nat.from_u64(b) } }

fn Pair.bits(self) -> Size { max(@a.bit_length(), @b.bit_length()) }

fn Pair.plus(self, other: Pair) -> Pair { Pair { a: @a.add(other.a), b: @b.add(other.b) } }

fn Pair.times(self, factor: Nat) -> Pair { Pair { a: @a.mul(factor), b: @b.mul(factor) } }

// Some steps, each of which takes a multiple of one number from the other. They're kept as the
// columns of the matrix that undoes them. Its determinant is 1, so they never change a gcd.
data Steps { left: Pair, right: Pair }

fn Steps.undo(self, pair: Pair) -> Pair { @left.times(pair.a).plus(@right.times(pair.b)) }

// Takes the steps that the first `count` bits settle, which shorten the pair by about half as many.
fn Pair.leap(edit self, count: Size) -> Steps {
  dropped = @bits() - count
  var leading = Pair { a: @a.shr(dropped), b: @b.shr(dropped) }

  // allow(may-not-terminate): `halve` only leaps on about half of its bits.
  steps = leading.halve()
  (a, b) = (@a.low_bits(dropped), @b.low_bits(dropped))
  @a = subtract(leading.a.shl(dropped).add(steps.right.b.mul(a)), steps.right.a.mul(b))
  @b = subtract(leading.b.shl(dropped).add(steps.left.a.mul(b)), steps.left.b.mul(a))
  steps
}

// Takes every step that leaves both numbers over half as long as the pair was. They stay longer
// than the matrix's entries, so no bits that follow them could make these steps go below zero.
fn Pair.halve(edit self) -> Steps {
  half = @bits() / 2 + 1
  if @a.to_u64() is some(a) and @b.to_u64() is some(b) {
    (rest, steps) = halve_words(a, b, u64(1) << half)
    self = rest
    return steps
  }

  if min(@a.bit_length(), @b.bit_length()) <= half {
    return Steps { left: Pair.of_words(1, 0), right: Pair.of_words(0, 1) }
  }

  floor = Nat.from_u64(1).shl(half)
  var steps = @leap(half)
  while @step(floor, edit steps) {
    later = @leap(min(half, 2 * (@bits() - half)))
    steps = Steps { left: steps.undo(later.left), right: steps.undo(later.right) }
  }

  steps
}

// Takes one more step, unless that would leave a number below the floor.
fn Pair.step(edit self, floor: Nat, edit steps: Steps) -> Bool {
  if @a.compare(@b) > 0 {
    division = divide(subtract(@a, floor), @b)
    if division.quotient.is_zero() { return false }
    @a = division.remainder.add(floor)
    steps.right = steps.right.plus(steps.left.times(division.quotient))
  } else {
    division = divide(subtract(@b, floor), @a)
    if division.quotient.is_zero() { return false }
    @b = division.remainder.add(floor)
    steps.left = steps.left.plus(steps.right.times(division.quotient))
  }

  true
}

fn halve_words(take a: u64, take b: u64, floor: u64) -> (Pair, Steps) {
  var left = (u64(1), u64(0)), right = (u64(0), u64(1))
  while min(a, b) >= floor and max(a, b) - min(a, b) >= floor {
    if a > b {
      times = (a - floor) / b
      a -= times * b
      right = (right.0 + times * left.0, right.1 + times * left.1)
    } else {
      times = (b - floor) / a
      b -= times * a
      left = (left.0 + times * right.0, left.1 + times * right.1)
    }
  }

  steps = Steps { left: Pair.of_words(left.0, left.1), right: Pair.of_words(right.0, right.1) }
  (Pair.of_words(a, b), steps)
}

fn subtract(a: Nat, b: Nat) -> Nat { a.checked_sub(b) else panic("no step goes below zero") }

fn divide(a: Nat, b: Nat) -> big.NatDivision { a.div_rem(b) else panic("the divisor isn't zero") }
