// Multiplying a list of terms by one factor. This is the only code on terms that asks whether a
// coefficient is long. long_fractions.stet says why that matters.

part of term

// Multiplies each term by the factor.
internal fn times_each(terms: [Term], factor: Term) -> List<Term> {
  proved require in_order(terms)
  claim in_order(result) and sum_of(result) == sum_of(terms).times(factor.value()) by {
    multiply_each(terms, factor, result)
  }

  if terms.is_empty() { return [] }
  if not factor.coefficient.is_long() { return terms.map(term => term.mul(factor)) }

  coefficients = factor.coefficient.times_each(terms.map(term => term.coefficient))
  List.filled_by(terms.size, i => {
    proof series.product_of_terms(
      terms[i].coefficient.value(),
      terms[i].exponent.value(),
      factor.coefficient.value(),
      factor.exponent.value(),
    )
    Term { coefficient: coefficients[i], exponent: terms[i].exponent.add(factor.exponent) }
  })
}

// A product that's ready for a ProductQueue, as `factor` times `terms()`.
//
// A short factor is left to the queue, which multiplies only the terms that it reaches. A long one
// is multiplied in at once, so that it cancels before it can lengthen each sum that it's in.
internal type Multiple { internal factor: Term, given: [Term], multiplied: List<Term>? }

internal fn Multiple.new(take terms: [Term], take factor: Term) -> Multiple {
  proved require in_order(terms)
  claim in_order(result.terms())
  claim result.factor.value().times(sum_of(result.terms()))
    == (old factor).value().times(sum_of(terms))

  if not factor.coefficient.is_long() { return Multiple { factor, given: terms, multiplied: none } }

  one = Term { coefficient: Fraction(1), exponent: Fraction(0) }
  Multiple { factor: one, given: terms, multiplied: times_each(terms, factor) }
}

internal fn Multiple.terms(self) -> [Term] {
  if @multiplied is some(terms) { terms } else { @given }
}

proof fn multiply_each(terms: [Term], factor: Term, products: [Term]) {
  require in_order(terms), products.size == terms.size
  require every i in 0..terms.size {
    products[i].value() == terms[i].value().times(factor.value())
      and products[i].exponent.value() == terms[i].exponent.value().plus(factor.exponent.value())
  }

  claim in_order(products)
  claim sum_of(products) == sum_of(terms).times(factor.value())

  prove every j in 0..terms.size {
    every i in 0..j { products[i].exponent.below(products[j].exponent) }
  } by {
    ratio.in_common_units([
      terms[i].exponent.value(),
      terms[j].exponent.value(),
      factor.exponent.value(),
    ])
  }

  if not terms.is_empty() {
    multiply_each(terms[1..], factor, products[1..])
    series.times_distributes(factor.value(), terms[0].value(), sum_of(terms[1..]))
  }
}
