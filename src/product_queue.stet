// A sum of products that's worked out one term at a time, from the largest. A result that keeps a
// few leading terms then pays for those alone.

part row_heap

import ./fraction { Fraction, ProductSum }
import ./math/bound { Bound }
import ./math/ratio { Ratio, in_common_units }
import ./math/series { Series, regroup }
import ./math/totals { Summand, total_after_adding, total_of }
import ./term { Horizon, Term, in_order, split_first, start_of, sum_of }

// What remains of one product: `factor` times each of `terms`. The first of those has `exponent`.
type Row { exponent: Fraction, factor: Term, terms: [Term] }
  claim in_order(@terms)
  claim start_of(@terms).shifted(@factor.exponent.value()) == :at(@exponent.value())

pub type ProductQueue { heap: RowHeap }

// The sum that's left to pop.
internal spec fn ProductQueue.total(self) -> Series { total_of(@heap.rows) }

pub fn ProductQueue.new() -> ProductQueue {
  claim result.total() == Series.zero()

  ProductQueue { heap: RowHeap { rows: [] } }
}

// Adds factor × terms to the sum.
internal fn ProductQueue.add(edit self, take factor: Term, take terms: [Term]) {
  proved require in_order(terms)
  claim @total() == (old self).total().plus(factor.value().times(sum_of(terms)))
  claim (old self).front()
    .nearer(start_of(terms).shifted(factor.exponent.value()))
    .at_most(@front())

  first = terms.first() else return
  row = Row { exponent: factor.exponent.add(first.exponent), factor, terms }
  spec (before, added) = (@heap.rows, row)
  proof top_leads(@heap)
  @heap.push(row)
  proof total_after_adding(before, added, @heap.rows)
}

// Removes and returns the sum's largest term that isn't zero, if the horizon covers one.
pub fn ProductQueue.pop(edit self, horizon: Horizon) -> Term? {
  claim if result is some(term) {
    (old self).total() == term.value().plus(@total())
      and term.coefficient.value() != Ratio.zero()
      and @total().start().nearer(horizon.value()).covers(term.exponent.value())
  } else {
    @total() == (old self).total() and horizon.value().at_most(@total().start())
  }

  while @heap.rows.first() is some(top) and horizon.covers(top.exponent) {
    invariant @total() == (old self).total()

    exponent = top.exponent
    var sum = ProductSum()
    while @heap.rows.first() is some(next) and next.exponent.compare(exponent) == 0 {
      invariant (old self).total() == Series.term(sum.value(), exponent.value()).plus(@total())
      invariant Bound.at(exponent.value()).at_most(@front())

      @pop_product(edit sum)
    }

    proof starts_at_front(self)
    coefficient = sum.total()
    if not coefficient.is_zero() { return Term { coefficient, exponent } }
  }

  none
}

// The exponent before which the sum has no terms. Those at it may still cancel.
internal fn ProductQueue.next_exponent(self) -> Horizon {
  claim result.value().at_most(@total().start()) by { starts_at_front(self) }

  if @heap.rows.first() is some(top) { :at(top.exponent) } else { :endless }
}

// Moves the product that's at the front into the sum.
fn ProductQueue.pop_product(edit self, edit sum: ProductSum) {
  spec e = (old self).front().point()

  claim Series.term((old sum).value(), e).plus((old self).total())
    == Series.term(sum.value(), e).plus(@total())
  claim (old self).front().at_most(@front())

  spec before = @heap.rows
  proof top_leads(@heap)
  row = @heap.pop()
  proof {
    total_after_adding(@heap.rows, row, before)
    row.gives_first((old sum).value(), total_of(@heap.rows))
  }

  Row { factor, terms, .. } = take row
  sum.add(factor.coefficient, terms[0].coefficient)
  @add(factor, terms[1..])
}

proof fn Row.gives_first(self, sum: Ratio, others: Series) {
  spec product = @factor.coefficient.value().times(@terms[0].coefficient.value())
  spec tail = @factor.value().times(sum_of(@terms[1..]))
  spec before = Series.term(sum, @next()).plus(others.plus(@value()))
  spec after = Series.term(sum.plus(product), @next()).plus(others.plus(tail))

  claim before == after
  claim start_of(@terms[1..]).shifted(@factor.exponent.value()).covers(@next())

  (first, shift) = (@terms[0], @factor.exponent.value())
  split_first(@terms)
  series.times_distributes(@factor.value(), first.value(), sum_of(@terms[1..]))
  series.product_of_terms(
    @factor.coefficient.value(),
    shift,
    first.coefficient.value(),
    first.exponent.value(),
  )
  series.terms_add(sum, product, @next())
  regroup(before, after, [Series.term(sum, @next()), Series.term(product, @next()), others, tail])
  in_common_units([shift, first.exponent.value(), start_of(@terms[1..]).point()])
}

// The exponent of the row's next term.
spec fn Row.next(self) -> Ratio { @exponent.value() }

spec fn Row.value(self) -> Series { @factor.value().times(sum_of(@terms)) }

Row is Summand {
  spec fn summand(self) -> Series { @value() }
}

// The exponent of the next product.
internal spec fn ProductQueue.front(self) -> Bound {
  if @heap.rows.first() is some(top) { :at(top.next()) } else { :endless }
}

proof fn starts_at_front(queue: ProductQueue) {
  claim queue.front().at_most(queue.total().start())

  top_leads(queue.heap)
  start_of_total(queue.heap.rows, queue.front())
}

proof fn start_of_total(rows: [Row], bound: Bound) {
  require every row in rows { not bound.covers(row.next()) }
  claim bound.at_most(total_of(rows).start())

  if rows.first() is some(row) {
    start_of_total(rows[1..], bound)
    split_first(row.terms)
    series.start_of_product(row.factor.value(), sum_of(row.terms))
    in_common_units([
      row.factor.exponent.value(),
      start_of(row.terms).point(),
      sum_of(row.terms).start().point(),
    ])
    prove bound.at_most(row.factor.value().times(sum_of(row.terms)).start())
  }
}
