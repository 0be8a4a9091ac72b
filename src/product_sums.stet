// Sums of products of fractions, which is what each coefficient of a product, a quotient or a power
// is. Products of long fractions are put off, and then added up together with as few gcds as
// possible. long_fractions.stet says why, and what a bulk is.

part of fraction

internal type ProductSum { settled: Fraction, deferred: List<Product> }

data Product { left: Fraction, right: Fraction }

internal spec fn ProductSum.value(self) -> Ratio { @settled.value().plus(total_of(@deferred)) }

internal fn ProductSum.new() -> ProductSum {
  claim result.value() == Ratio.zero()

  ProductSum { settled: Fraction { top: :small(0), bottom: :small(1) }, deferred: [] }
}

// Adds left × right.
internal inline fn ProductSum.add(edit self, left: Fraction, right: Fraction) {
  claim @value() == (old self).value().plus(left.value().times(right.value()))

  proof in_common_units([@settled.value(), total_of(@deferred), left.value().times(right.value())])
  if is_long(left.bottom) and is_long(right.bottom) {
    @deferred.push(Product { left, right })
    proof totals.total_after_adding(old @deferred, Product { left, right }, @deferred)
  } else {
    @settled = @settled.add(left.mul(right))
  }
}

internal inline fn ProductSum.total(take self) -> Fraction {
  claim result.value() == (old self).value()

  if @deferred.is_empty() { return @settled }

  // A quotient's denominators are nearly powers of one number. In this order, each brings just one
  // more factor of that.
  @deferred.sort_by(product => product.bits())
  proof totals.total_ignores_order(@deferred, old @deferred)
  @settled.add(sum_of_long(@deferred))
}

fn sum_of_long(sorted: [Product]) -> Fraction {
  claim result.value() == total_of(sorted)

  Factored { bulk, rests } = factor_out_bulk(sorted.map(product => product.right))
  var sum: RunningSum = if is_worth_reducing_once(sorted, bulk) {
    :unreduced(Unreduced())
  } else {
    :reduced(Fraction(0))
  }

  for at, product in sorted {
    // The sum so far lacks only the bulk.
    invariant sum.value().times(bulk.value()) == total_of(sorted[..at])

    proof adds_next(sorted, at, sum.value(), rests[at].value(), bulk.value())
    sum.add(product.left, rests[at])
  }

  sum.times(bulk)
}

fn Product.bits(self) -> Int { @left.bottom.bit_length() + @right.bottom.bit_length() }

// It isn't if the products are few, if their denominators are unrelated, or if the longest would
// make that one gcd far longer than any that it saves.
fn is_worth_reducing_once(sorted: [Product], bulk: Fraction) -> Bool {
  sorted.size > 2
    and is_long(bulk.bottom)
    and sorted[sorted.size - 1].bits() / 2 <= sorted[sorted.size - 2].bits()
}

// A sum that's put in lowest terms after each product, or only at the end.
type RunningSum = reduced(Fraction) | unreduced(Unreduced)

spec fn RunningSum.value(self) -> Ratio {
  match self {
    :reduced(sum) => sum.value()
    :unreduced(sum) => sum.value()
  }
}

// Adds left × right.
fn RunningSum.add(edit self, left: Fraction, right: Fraction) {
  claim @value() == (old self).value().plus(left.value().times(right.value()))

  match edit self {
    :reduced(sum) => sum = sum.add(left.mul(right))
    :unreduced(sum) => sum.add(left, right)
  }
}

fn RunningSum.times(take self, factor: Fraction) -> Fraction {
  claim result.value() == (old self).value().times(factor.value())

  match edit self {
    :reduced(sum) => sum.mul(factor)
    :unreduced(sum) => {
      sum.scale(factor)
      sum.reduce()
    }
  }
}

spec fn Product.value(self) -> Ratio { @left.value().times(@right.value()) }

Product is Summand {
  spec fn summand(self) -> Series { Series.constant(@value()) }
}

spec fn total_of(products: [Product]) -> Ratio { totals.total_of(products).at(Ratio.zero()) }

proof fn adds_next(products: [Product], at: Int, sum: Ratio, rest: Ratio, bulk: Ratio) {
  require 0 <= at < products.size, rest.times(bulk) == products[at].right.value()
  require sum.times(bulk) == total_of(products[..at])

  spec left = products[at].left.value()
  claim sum.plus(left.times(rest)).times(bulk) == total_of(products[..at + 1])

  totals.total_after_adding(products[..at], products[at], products[..at + 1])
  ratio.times_distributes(bulk, sum, left.times(rest))
  ratio.times_associates(left, rest, bulk)
}
