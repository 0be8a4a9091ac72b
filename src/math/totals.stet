// The total of a list doesn't depend on its order. None of this is compiled.

import ./series { Series }

// Something that stands for a series, and is added up with others of its kind.
pub trait Summand {
  spec summand(self) -> Series
}

pub spec fn total_of<T: Summand>(items: [T]) -> Series {
  opaque
  if items.is_empty() { Series.zero() } else { items[0].summand().plus(total_of(items[1..])) }
}

pub proof fn total_after_adding<T: Summand>(before: [T], item: T, after: [T]) {
  require is_permutation(after, before + [item])
  claim total_of(after) == total_of(before).plus(item.summand())

  total_ignores_order(after, before + [item])
  total_without(before + [item], before.size)
}

pub proof fn total_ignores_order<T: Summand>(a: [T], b: [T]) {
  require is_permutation(a, b)
  decreases a.size
  claim total_of(a) == total_of(b)

  if not a.is_empty() and b.find_where(item => identical(item, a[0])) is some(at) {
    total_without(b, at)
    total_ignores_order(a.without(0), b.without(at))
  }
}

proof fn total_without<T: Summand>(items: [T], at: Int) {
  require 0 <= at < items.size
  claim total_of(items) == total_of(items.without(at)).plus(items[at].summand())

  if at > 0 {
    total_without(items[1..], at - 1)
    series.plus_associates(
      items[0].summand(),
      total_of(items[1..].without(at - 1)),
      items[at].summand(),
    )
  }
}
