// A sum of products that's worked out one term at a time, from the largest. A result that keeps a
// few leading terms then pays for those alone.

import ./term { Horizon, Term }

// What remains of one product: `leading`, and then `factor` times each of `rest`.
data Row { leading: Term, factor: Term, rest: [Term] }

pub type ProductQueue { rows: Heap<Row> }

pub fn ProductQueue.new() -> ProductQueue { ProductQueue { rows: Heap() } }

// Adds factor × terms to the sum. The terms have to be in order, largest first.
pub fn ProductQueue.add(edit self, take factor: Term, take terms: [Term]) {
  first = terms.first() else return
  @rows.push(Row { leading: factor.mul(first), factor, rest: terms[1..] }, leads)
}

// Removes and returns the sum's largest term that isn't zero, if the horizon covers one.
pub fn ProductQueue.pop(edit self, horizon: Horizon) -> Term? {
  while @rows.peek() is some(top) and horizon.covers(top.leading.exponent) {
    var total = @pop_product()
    while @rows.peek() is some(next) and next.leading.exponent == total.exponent {
      total.coefficient = total.coefficient.add(@pop_product().coefficient)
    }

    if not total.coefficient.is_zero() { return total }
  }

  none
}

fn ProductQueue.pop_product(edit self) -> Term {
  row = @rows.pop(leads) else panic("the caller has seen a row")
  Row { leading, factor, rest } = take row
  @add(factor, rest)
  leading
}

fn leads(a: Row, b: Row) -> Bool { a.leading.exponent.compare(b.leading.exponent) < 0 }
