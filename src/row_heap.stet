// A binary heap of unfinished products, with the one whose next term is the largest on top.
//
// std's Heap is only proved to keep its order if its comparison always returns. Comparing fractions
// of any size can run out of memory, so no proof here could rely on that one.

part of product_queue

type RowHeap { rows: List<Row> }
  claim every at in 1..@rows.size { in_place(@rows, parent_of(at), at) }

spec fn parent_of(at: Int) -> Int { (at - 1) / 2 }

// Whether one row may be above another.
spec fn in_place(rows: [Row], upper: Int, lower: Int) -> Bool {
  0 <= upper < rows.size
    and 0 <= lower < rows.size
    and not rows[lower].next().below(rows[upper].next())
}

fn RowHeap.push(edit self, take row: Row) {
  claim is_permutation(@rows, old @rows + [row])

  @rows.push(row)
  raise_last(edit @rows)
}

fn RowHeap.pop(edit self) -> Row {
  claim old @rows.size > 0 and identical(result, (old @rows)[0])
  claim is_permutation(old @rows, @rows + [result])

  if @rows.is_empty() { panic("the caller has seen a row") }
  top = @rows.swap_remove(0)
  lower_top(edit @rows)
  top
}

// Moves the last row, which may be too low, up to its place.
fn raise_last(edit rows: List<Row>) {
  proved require every at in 1..rows.size - 1 { in_place(rows, parent_of(at), at) }
  claim every at in 1..rows.size { in_place(rows, parent_of(at), at) }
  claim is_permutation(rows, old rows)

  var at = rows.size - 1
  while at > 0 and leads(rows[at], rows[(at - 1) / 2]) {
    invariant every i in 1..rows.size { i == at or in_place(rows, parent_of(i), i) }
    invariant every i in 1..rows.size {
      at == 0 or parent_of(i) != at or in_place(rows, parent_of(at), i)
    }

    rows.swap(at, (at - 1) / 2)
    at = (at - 1) / 2
  }
}

// Moves the top row, which may be too high, down to its place.
fn lower_top(edit rows: List<Row>) {
  proved require every at in 3..rows.size { in_place(rows, parent_of(at), at) }
  claim every at in 1..rows.size { in_place(rows, parent_of(at), at) }
  claim is_permutation(rows, old rows)

  var at = 0
  while 2 * at + 1 < rows.size {
    invariant every i in 1..rows.size { parent_of(i) == at or in_place(rows, parent_of(i), i) }
    invariant every i in 1..rows.size {
      at == 0 or parent_of(i) != at or in_place(rows, parent_of(at), i)
    }

    left = 2 * at + 1
    child = if left + 1 < rows.size and leads(rows[left + 1], rows[left]) { left + 1 } else { left }
    if not leads(rows[child], rows[at]) { return }
    rows.swap(at, child)
    at = child
  }
}

fn leads(a: Row, b: Row) -> Bool {
  claim result == a.next().below(b.next())

  a.exponent.compare(b.exponent) < 0
}

proof fn top_leads(heap: RowHeap) {
  claim every row in heap.rows { not row.next().below(heap.rows[0].next()) }

  // Each row follows its parent, and so on up to the top.
  prove every at in 0..heap.rows.size { in_place(heap.rows, 0, at) } by { top_leads_one(heap, at) }
}

proof fn top_leads_one(heap: RowHeap, at: Int) {
  require 0 <= at < heap.rows.size
  decreases at
  claim in_place(heap.rows, 0, at)

  if at > 0 { top_leads_one(heap, parent_of(at)) }
}
