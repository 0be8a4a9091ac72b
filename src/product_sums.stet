// Sums of products of fractions, which is what each coefficient of a product, a quotient or a power
// is. A gcd of long numbers costs as much as dozens of multiplications, so products of long
// fractions are put off, and then added up together with as few of those as possible.

part of fraction

internal type ProductSum { settled: Fraction, deferred: List<Product> }

data Product { left: Fraction, right: Fraction }

internal spec fn ProductSum.value(self) -> Ratio { @settled.value().plus(total_of(@deferred)) }

internal fn ProductSum.new() -> ProductSum {
  claim result.value() == Ratio.zero()

  ProductSum { settled: Fraction { top: :small(0), bottom: :small(1) }, deferred: [] }
}

// Adds left × right.
internal inline fn ProductSum.add(edit self, left: Fraction, right: Fraction) {
  claim @value() == (old self).value().plus(left.value().times(right.value()))

  proof in_common_units([@settled.value(), total_of(@deferred), left.value().times(right.value())])
  if left.bottom.is_long() and right.bottom.is_long() {
    @deferred.push(Product { left, right })
  } else {
    @settled = @settled.add(left.mul(right))
  }
}

internal inline fn ProductSum.total(take self) -> Fraction {
  claim result.value() == (old self).value()

  if @deferred.is_empty() { return @settled }

  // A quotient's denominators are nearly powers of one number. In this order, each brings just one
  // more factor of that.
  @deferred.sort_by(product => product.bits())
  proof total_ignores_order(@deferred, old @deferred)
  bulk = bulk_of(@deferred.map(product => product.right))
  if is_worth_reducing_once(@deferred, bulk) {
    @settled.add(sum_reduced_once(@deferred, bulk))
  } else {
    @settled.add(sum_reduced_often(@deferred, bulk))
  }
}

fn Product.bits(self) -> Int { @left.bottom.bits() + @right.bottom.bits() }

// It isn't if the products are few, if their denominators are unrelated, or if the longest would
// make that one gcd far longer than any that it saves.
fn is_worth_reducing_once(sorted: [Product], bulk: Fraction) -> Bool {
  sorted.size > 2
    and bulk.bottom.is_long()
    and sorted[sorted.size - 1].bits() / 2 <= sorted[sorted.size - 2].bits()
}

// In this sum and the next, `bulk` is a factor of each right operand. It's multiplied in only once.
fn sum_reduced_often(products: [Product], bulk: Fraction) -> Fraction {
  claim result.value() == total_of(products)

  var sum = Fraction(0)
  for at, product in products {
    // The sum so far lacks only the bulk.
    invariant sum.value().times(bulk.value()) == total_of(products[..at])

    rest = product.right.without(bulk)
    proof adds_next(products, at, sum.value(), rest.value(), bulk.value())
    sum = sum.add(product.left.mul(rest))
  }

  sum.mul(bulk)
}

fn sum_reduced_once(products: [Product], bulk: Fraction) -> Fraction {
  claim result.value() == total_of(products)

  var sum = Unreduced()
  for at, product in products {
    // The sum so far lacks only the bulk.
    invariant sum.value().times(bulk.value()) == total_of(products[..at])

    rest = product.right.without(bulk)
    proof adds_next(products, at, sum.value(), rest.value(), bulk.value())
    sum.add(product.left, rest)
  }

  sum.scale(bulk)
  sum.reduce()
}

spec fn Product.value(self) -> Ratio { @left.value().times(@right.value()) }

spec fn total_of(products: [Product]) -> Ratio {
  opaque
  last = products.last() else return Ratio.zero()
  total_of(products[..products.size - 1]).plus(last.value())
}

proof fn adds_next(products: [Product], at: Int, sum: Ratio, rest: Ratio, bulk: Ratio) {
  require 0 <= at < products.size, rest.times(bulk) == products[at].right.value()
  require sum.times(bulk) == total_of(products[..at])

  spec left = products[at].left.value()
  claim sum.plus(left.times(rest)).times(bulk) == total_of(products[..at + 1])

  ratio.times_distributes(bulk, sum, left.times(rest))
  ratio.times_associates(left, rest, bulk)
}

proof fn total_without(products: [Product], at: Int) {
  require 0 <= at < products.size
  claim total_of(products) == total_of(products.without(at)).plus(products[at].value())

  last = products.size - 1
  if at < last {
    total_without(products[..last], at)
    prove identical(products.without(at)[..last - 1], products[..last].without(at))
    in_common_units([
      total_of(products[..last].without(at)),
      products[at].value(),
      products[last].value(),
    ])
  }
}

proof fn total_ignores_order(a: [Product], b: [Product]) {
  require is_permutation(a, b)
  decreases a.size
  claim total_of(a) == total_of(b)

  if not a.is_empty() and b.find_where(product => identical(product, a[0])) is some(at) {
    total_without(a, 0)
    total_without(b, at)
    total_ignores_order(a.without(0), b.without(at))
  }
}
