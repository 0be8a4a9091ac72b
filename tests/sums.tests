import infinitesimal { Fraction, Number }
import ./model { Sample, describes }

test "like terms are combined, and the rest are kept in order" {
  sum = Number.epsilon().add(Number(2)).sub(Number.omega()).add(Number.epsilon())
  expect "{sum}" == "-ε^-1 + 2 + 2ε"
  expect "{sum.sub(sum)}" == "0"
}

test "unknown terms swallow smaller ones, and never cancel" {
  rough = Number(1).add(Number.unknown(Fraction(1)))
  expect "{rough.add(Number.epsilon())}" == "1 + O(ε)"
  expect "{rough.sub(rough)}" == "O(ε)"
}

test "sums and differences agree with the model" (a: Sample, b: Sample) {
  expect describes(a.number(), a.truth())
  expect describes(a.number().add(b.number()), a.truth().plus(b.truth()))
  expect describes(a.number().sub(b.number()), a.truth().minus(b.truth()))
}

test "a sum with room to spare is known as far as an operand is" (a: Sample, b: Sample) {
  sum = a.number().add(b.number())
  expect sum.terms().size <= sum.max_terms()
  if sum.terms().size < sum.max_terms() {
    expect [a.number().unknown_from(), b.number().unknown_from()].has(sum.unknown_from())
  }
}
