// Times the two ways in which the package gets used: many short numbers, and a few long ones.

import infinitesimal { Fraction, Number }

fn timed<E>(title: Str, work: fn() -> Number fails E) {
  start = Clock.monotonic()
  answer = work()
  Console.print("{title}: {(Clock.monotonic() - start).ms()} ms ({answer.terms().size} terms)")
}

// A cost that often ties, with a tie-breaker.
fn cost(index: Int) -> Number {
  Number(index * 7919 % 1000, 4).add(Number.term(Fraction(index), Fraction(1)))
}

fn main() {
  var costs = List<Number>()
  timed("make 1,000,000 costs", () => {
    costs = List.filled_by(1_000_000, cost)
    costs[1]
  })

  timed("sort them", () => {
    costs.sort_with((a, b) => a.is_less(b))
    costs[1]
  })

  timed("add up their squares", () => {
    var total = Number(0)
    for each in costs { total = total.add(each.mul(each)) }
    total
  })

  dense = Number(1).sub(Number.epsilon()).sub(Number.epsilon().powi(2))
  sparse = dense.add(Number.epsilon().pow(Fraction(1009, 997)))
  timed("divide to 10,000 terms", () => Number(1).keeping(10_000).div(dense))
  timed("the same with uneven exponents", () => Number(1).keeping(10_000).div(sparse))
  timed("take a root to 1,000 terms", () => dense.keeping(1_000).sqrt())

  long = dense.keeping(1_000).powi(-1)
  timed("multiply 1,000 terms by 1,000", () => long.mul(long))
}
