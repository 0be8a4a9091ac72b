import big { Integer }
import infinitesimal { Fraction, Number }
import ./helpers { polynomial, power, unknown }
import ./model { Sample, describes }

// 1 + O(ε)
fn roughly_one() -> Number { Number(1).add(Number.unknown(Fraction(1))) }

test "no fraction is as small as ε or as large as 1/ε" {
  huge = Fraction.from_integer(Integer.from_int(10).pow(500))
  rising = [
    Number.omega().neg(),
    Number(-1),
    Number.epsilon().neg(),
    Number(0),
    power(2),
    Number.epsilon(),
    Number.term(huge, Fraction(1)),
    power(1, 1000),
    Number.from_fraction(Fraction(1).div(huge)),
    Number(1).sub(power(1)),
    Number(1),
    Number.from_fraction(huge),
    power(-1, 1000),
    Number.omega(),
  ]

  for i, a in rising {
    for j, b in rising {
      expect a.compare(b) == if i < j { :less } else if i == j { :equal } else { :greater }
    }
  }
}

test "a comparison is undecided once the known terms have cancelled" {
  rough = roughly_one()
  expect rough.compare(rough) == :undecided
  expect rough.compare(Number(1)) == :undecided
  expect rough.compare(Number(1).add(power(1))) == :undecided
  expect rough.sub(rough).sign() == :undecided
  expect rough.is_less(Number(1)) fails :undecided
  expect rough.is_less(Number(1).add(power(999, 1000)))
}

test "a comparison sees every known term, however few arithmetic keeps" {
  expect Number(1).keeping(1).compare(Number(1).add(power(50))) == :less
}

test "numbers can be sorted" {
  var numbers: List<Number> = [Number(1), power(1), power(-1), Number(0)]
  numbers.sort_with((a, b) => a.is_less(b))
  expect "{numbers}" == "[0, ε, 1, ε^-1]"
}

test "the ordinary part leaves out what's infinitely small" {
  expect Number(7, 2).sub(power(1, 2)).ordinary_part() == Fraction(7, 2)
  expect roughly_one().ordinary_part() == Fraction(1)
  expect Number.unknown(Fraction(1, 9)).ordinary_part() == Fraction(0)
  expect Number.unknown(Fraction(each(0, -1))).ordinary_part() fails :undecided
  expect power(-1).add(Number.unknown(Fraction(0))).ordinary_part() fails :infinite
}

test "a comparison is right, and undecided only if all known terms cancel" (a: Sample, b: Sample) {
  // Adding b to a makes a pair that often shares its leading terms.
  (left, right) = (a.number().add(b.number()), a.number())
  order = left.compare(right)
  difference = left.sub(right)
  if difference.terms().is_empty() and not difference.is_exact() {
    expect order == :undecided
  } else {
    expect order == b.truth().sign()
  }
}

test "min, max and abs agree with the model" (a: Sample, b: Sample) {
  (x, y) = (a.truth(), b.truth())
  (low, high) = if x.minus(y).sign() is :less { (x, y) } else { (y, x) }
  expect describes(a.number().min(b.number()), low)
  expect describes(a.number().max(b.number()), high)
  expect describes(a.number().sub(b.number()).abs(), high.minus(low))
}

test "if the order is undecided, min and max return the operand that knows less" {
  finer = polynomial([1, 1]).add(unknown(3))
  (a, b) = each((finer, roughly_one()), (roughly_one(), finer))
  expect "{a.min(b)}" == "1 + O(ε)" and "{a.max(b)}" == "1 + O(ε)"
}

test "an ordinary part agrees with the model" (a: Sample) {
  is_infinite = a.truth().coefficients.any((sixths, _) => sixths < 0)
  part = a.number().ordinary_part() catch problem {
    expect if problem is :infinite { is_infinite } else { a.number().sign() is :undecided }
    return
  }

  expect not is_infinite and part == a.truth().at(0)
}

test "a strict bound lets in every fraction short of it" {
  bound = Fraction(each(-2..=2), 2)
  x = Fraction(each(-6..=6), 6)
  expect Number.from_fraction(x).is_less(Number.just_below(bound)) == (x.compare(bound) < 0)
  expect Number.just_above(bound).is_less(Number.from_fraction(x)) == (x.compare(bound) > 0)
}
