// A sum of products that's worked out one term at a time, from the largest. A result that keeps a
// few leading terms then pays for those alone.

part row_heap

import ./math/bound { Bound }
import ./math/ratio { Ratio, in_common_units }
import ./math/series { Series, regroup }
import ./term { Horizon, Term, in_order, split_first, start_of, sum_of }

// What remains of one product: `leading`, and then `factor` times each of `rest`.
type Row { leading: Term, factor: Term, rest: [Term] }
  claim in_order(@rest)
  claim start_of(@rest).shifted(@factor.exponent.value()).covers(@leading.exponent.value())

pub type ProductQueue { heap: RowHeap }

// The sum that's left to pop.
internal spec fn ProductQueue.total(self) -> Series { total_of(@heap.rows) }

pub fn ProductQueue.new() -> ProductQueue {
  claim result.total() == Series.zero()

  ProductQueue { heap: RowHeap { rows: [] } }
}

// Adds factor × terms to the sum.
internal fn ProductQueue.add(edit self, take factor: Term, take terms: [Term]) {
  proved require in_order(terms)
  claim @total() == (old self).total().plus(factor.value().times(sum_of(terms)))
  claim (old self).front()
    .nearer(start_of(terms).shifted(factor.exponent.value()))
    .at_most(@front())

  first = terms.first() else return
  proof {
    series.times_distributes(factor.value(), first.value(), sum_of(terms[1..]))
    in_common_units([factor.exponent.value(), first.exponent.value(), start_of(terms[1..]).point()])
  }

  row = Row { leading: factor.mul(first), factor, rest: terms[1..] }
  spec (before, added) = (@heap.rows, row)
  proof top_leads(@heap)
  @heap.push(row)
  proof total_after_adding(before, added, @heap.rows)
}

// Removes and returns the sum's largest term that isn't zero, if the horizon covers one.
pub fn ProductQueue.pop(edit self, horizon: Horizon) -> Term? {
  claim if result is some(term) {
    (old self).total() == term.value().plus(@total())
      and term.coefficient.value() != Ratio.zero()
      and @total().start().nearer(horizon.value()).covers(term.exponent.value())
  } else {
    @total() == (old self).total() and horizon.value().at_most(@total().start())
  }

  while @heap.rows.first() is some(top) and horizon.covers(top.leading.exponent) {
    invariant @total() == (old self).total()

    var total = @pop_product()
    while @heap.rows.first() is some(next) and next.leading.exponent.compare(total.exponent) == 0 {
      invariant (old self).total() == total.value().plus(@total())
      invariant Bound.at(total.exponent.value()).at_most(@front())

      spec before = total
      product = @pop_product()
      total.coefficient = total.coefficient.add(product.coefficient)
      proof {
        series.equal_where_they_would_differ(total.value(), before.value().plus(product.value()))
        series.plus_associates(before.value(), product.value(), @total())
      }
    }

    proof starts_at_front(self)
    if not total.coefficient.is_zero() { return total }
  }

  none
}

// The exponent before which the sum has no terms. Those at it may still cancel.
internal fn ProductQueue.next_exponent(self) -> Horizon {
  claim result.value().at_most(@total().start()) by { starts_at_front(self) }

  if @heap.rows.first() is some(top) { :at(top.leading.exponent) } else { :endless }
}

fn ProductQueue.pop_product(edit self) -> Term {
  claim (old self).total() == result.value().plus(@total())
  claim (old self).front() == :at(result.exponent.value()) and (old self).front().at_most(@front())

  spec before = @heap.rows
  proof top_leads(@heap)
  row = @heap.pop()
  spec others = total_of(@heap.rows)
  proof total_after_adding(@heap.rows, row, before)
  Row { leading, factor, rest } = take row
  spec tail = factor.value().times(sum_of(rest))
  @add(factor, rest)
  proof series.plus_associates(leading.value(), tail, others)
  leading
}

// The exponent of the row's next term.
spec fn Row.next(self) -> Ratio { @leading.exponent.value() }

spec fn Row.value(self) -> Series { @leading.value().plus(@factor.value().times(sum_of(@rest))) }

spec fn total_of(rows: [Row]) -> Series {
  opaque
  if rows.is_empty() { Series.zero() } else { rows[0].value().plus(total_of(rows[1..])) }
}

// The exponent of the next product.
internal spec fn ProductQueue.front(self) -> Bound {
  if @heap.rows.first() is some(top) { :at(top.next()) } else { :endless }
}

proof fn starts_at_front(queue: ProductQueue) {
  claim queue.front().at_most(queue.total().start())

  top_leads(queue.heap)
  start_of_total(queue.heap.rows, queue.front())
}

proof fn start_of_total(rows: [Row], bound: Bound) {
  require every row in rows { not bound.covers(row.next()) }
  claim bound.at_most(total_of(rows).start())

  if rows.first() is some(row) {
    start_of_total(rows[1..], bound)
    split_first(row.rest)
    series.start_of_product(row.factor.value(), sum_of(row.rest))
    in_common_units([
      row.factor.exponent.value(),
      start_of(row.rest).point(),
      sum_of(row.rest).start().point(),
    ])
    prove bound.at_most(row.factor.value().times(sum_of(row.rest)).start())
    prove bound.at_most(row.value().start())
  }
}

proof fn total_after_adding(before: [Row], row: Row, after: [Row]) {
  require is_permutation(after, before + [row])
  claim total_of(after) == total_of(before).plus(row.value())

  total_ignores_order(after, before + [row])
  total_without(before + [row], before.size)
}

proof fn total_without(rows: [Row], at: Int) {
  require 0 <= at < rows.size
  claim total_of(rows) == total_of(rows.without(at)).plus(rows[at].value())

  if at > 0 {
    total_without(rows[1..], at - 1)
    series.plus_associates(rows[0].value(), total_of(rows[1..].without(at - 1)), rows[at].value())
  }
}

proof fn total_ignores_order(a: [Row], b: [Row]) {
  require is_permutation(a, b)
  decreases a.size
  claim total_of(a) == total_of(b)

  if not a.is_empty() and b.find_where(row => identical(row, a[0])) is some(at) {
    total_without(b, at)
    total_ignores_order(a.without(0), b.without(at))
  }
}
