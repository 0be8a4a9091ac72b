// A number that may have long runs of 0 or 1 bits, which is where leading bits mislead.
data Run { high: u64, shift: u8, is_filled: Bool }

fn Run.number(self) -> Nat {
  power = Nat.from_u64(1).shl(@shift)
  above = Nat.from_u64(@high).add(Nat.from_u64(2)).mul(power)
  if @is_filled { subtract(above, Nat.from_u64(1)) } else { above }
}

type Quotient = one | small(u8) | large(Run)

fn Quotient.number(self) -> Nat {
  match self {
    :one => Nat.from_u64(1)
    :small(n) => Nat.from_u64(u64(n) + 1)
    :large(run) => run.number()
  }
}

// The pair on which Euclid's algorithm finds these quotients, last first, and the gcd 1.
fn coprime_pair(quotients: [Quotient]) -> Pair {
  var pair = Pair.of_words(1, 0)
  for quotient in quotients {
    pair = Pair { a: quotient.number().mul(pair.a).add(pair.b), b: pair.a }
  }

  pair
}

test "the gcd is found whatever Euclid's quotients are" (quotients: [Quotient], common: Run) {
  pair = coprime_pair(quotients).times(common.number())
  expect of(pair.a, pair.b, crossover: 0) == common.number()
  expect of(pair.b, pair.a, crossover: 0) == common.number()
}

test "the gcd agrees with big's" (a: [u64], b: [u64], crossover: u8) {
  (x, y) = (Nat.from_limbs(a), Nat.from_limbs(b))
  expect of(x, y, crossover) == x.gcd(y)
}

test "halving stops only where the numbers are close, and can be undone" (quotients: [Quotient]) {
  start = coprime_pair(quotients)
  half = start.bits() / 2 + 1
  var pair = copy start
  steps = pair.halve()
  expect steps.undo(pair) == start
  if start.b.bit_length() > half {
    expect min(pair.a.bit_length(), pair.b.bit_length()) > half
    expect pair.a.to_integer().sub(pair.b.to_integer()).magnitude.bit_length() <= half
  }
}

test "numbers beyond the crossover have big's gcd" {
  common = Nat.from_u64(77).pow(each(0, 1, 30_000))
  (a, b) = (Nat.from_u64(3).pow(120_000), Nat.from_u64(10).pow(each(50_000, 150_000)))
  expect of(a.mul(common), b.mul(common)) == common
}

test "a short ratio is found, and nothing but the gcd is" (
  quotients: [Quotient],
  common: Run,
  bits: u8,
) {
  ratio = coprime_pair(quotients + [:one])
  bulk = common.number().pow(9).shl(600).add(Nat.from_u64(1))
  pair = ratio.times(bulk)
  expect of_short_ratio(pair.a, pair.b, bits) is none
    or of_short_ratio(pair.a, pair.b, bits) == bulk
  if ratio.bits() <= bits { expect of_short_ratio(pair.b, pair.a, bits) == bulk }
}
