// Results that take several steps of arithmetic, each of which may drop terms.

part of number

// What doubles when the steps need more room. That's just the spare terms if the steps' time grows
// much faster than their count of terms, and otherwise the whole room, which takes fewer tries.
type Doubling = spare | whole

// Runs the steps on this number, and cuts their result back to its count. The number's own unknown
// terms leave that result known up to `limit`.
//
// If terms cancel, those that a step dropped can end knowledge too soon. So this tries again with
// more room, until the result has a term to drop or is known up to the limit.
fn Number.with_spare_terms<E>(
  self,
  limit: Horizon,
  doubling: Doubling,
  steps: fn(Number) -> Number fails E,
) -> Number fails E {
  count = @max_terms()

  // No number fills the largest count, so that one needs no spare terms.
  var room = count.saturating_add(1)
  loop {
    longer = steps(Number { ..copy self, chosen_terms: room })
    if longer.known.size > count or longer.horizon == limit {
      return Number { ..longer.keeping(count), chosen_terms: @chosen_terms, origin: @origin }
    }

    room = room.saturating_add(match doubling {
      :spare => room - count
      :whole => room
    })
  }
}
