// Values around 0, around the square root of an Int's limit, and around that limit.
fn near_an_edge() -> Integer {
  Integer.from_int(each(-1, 1)).shl(each(0, 32, 63)).add_int(each(-1, 0, 1))
}

test "arithmetic agrees with big's, and has one form for each value" {
  (x, y) = (near_an_edge(), near_an_edge())
  (a, b) = (Whole.from_integer(x), Whole.from_integer(y))
  expect a.integer() == x and a.sign() == x.sign() and a.compare(b) == x.compare(y)
  expect a.bit_length() == x.magnitude.bit_length()
  expect a.neg() == Whole.from_integer(x.neg())
  expect a.add(b) == Whole.from_integer(x.add(y))
  expect a.add(b).add(b.neg()) == a
  expect a.mul(b) == Whole.from_integer(x.mul(y))
  expect a.gcd(b) == Whole.from_integer(x.magnitude.gcd(y.magnitude).to_integer())
  if not y.is_zero() { expect a.mul(b).exact_quotient(b) == a }
  if y.sign() > 0 and x.div_rem_floor(y) is some(division) {
    expect a.floor_div(b) == Whole.from_integer(division.quotient)
    expect b.cofactors(a) == (b.exact_quotient(a.gcd(b)), a.exact_quotient(a.gcd(b)))
  }
}
