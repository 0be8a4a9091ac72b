// Two slow models of limits, which judge the package on formulas that are drawn at random.

import infinitesimal { Approach, Fraction, Limit, Number, Problem }
import random
import ./formulas { Elementary, Formula, as_number, draw_limit }

const formula_count = 20_000

// The arguments that are this far from the point, one for each side.
fn beside(approach: Approach, step: Number) -> List<Number> fails Problem {
  match approach {
    :near(point) => [Number.from_fraction(point).add(step), Number.from_fraction(point).sub(step)]
    :above(point) => [Number.from_fraction(point).add(step)]
    :below(point) => [Number.from_fraction(point).sub(step)]
    :infinity => [step.powi(-1)]
    :negative_infinity => [step.powi(-1).neg()]
  }
}

// The first model works out the true limit, even one that the package refuses. Each limit moves its
// argument by a power of ε so high that no constant in so short a formula comes near it.
fn true_value(formula: Formula, arguments: [Number]) -> Number fails Problem {
  match formula {
    :constant(number) => number
    :argument(depth) => arguments[depth]
    :unary(call, a) => call.apply(true_value(a, arguments))
    :elementary(call, a) => true_result(call, true_value(a, arguments))
    :binary(call, a, b) => call.apply(true_value(a, arguments), true_value(b, arguments))
    :limit(approach, max_terms, body) => {
      exponent = Fraction(1_000_000).pow(Fraction(arguments.size + 1))
      sides = beside(approach, Number.term(Fraction(1), exponent)).map(x => {
        value = true_value(body, arguments + [x.keeping(max_terms)])
        settled_part(value, exponent.div(Fraction(1_000)))
      })

      if sides.any(side => "{side}" != "{sides[0]}") { fail :sides_differ }
      sides[0]
    }
  }
}

// The package's bare O for exp is a low power of ε, and this model's steps are far smaller. In
// truth, the exponential of a negative, infinitely large number is smaller than any power of any
// step.
fn true_result(call: Elementary, a: Number) -> Number fails Problem {
  if call is :exp and a.terms().first() is some(leading) and leading.exponent.sign() < 0 {
    if leading.coefficient.sign() < 0 { return Number.unknown(Fraction(10).pow(Fraction(100))) }
  }

  call.apply(a)
}

// Drops the terms that vanish with the argument's step, which are those beyond this exponent.
fn settled_part(value: Number, cutoff: Fraction) -> Number fails Problem {
  var part = Number(0)
  for term in value.terms() {
    if term.exponent.compare(cutoff.neg()) < 0 { fail :infinite }
    if term.exponent.compare(cutoff) < 0 {
      part = part.add(Number.term(term.coefficient, term.exponent))
    }
  }

  if value.unknown_from() is some(end) and end.compare(cutoff) < 0 { fail :undecided }
  part
}

fn outcome(work: fn() -> Number fails Problem) -> Text {
  "{work() catch problem { return "{problem}" }}"
}

test "a limit that's given is right, whatever its constants are" {
  var given = 0
  for seed in 0..formula_count {
    var rng = random.new(seed)
    formula = draw_limit(edit rng)
    found = formula.value([]) catch _ { continue }
    expect (seed, "{found}") == (seed, outcome(() => true_value(formula, [])))
    given += 1
  }

  expect given > formula_count / 10
}

// The second model follows the rule in NOTES.md. It knows each limit by its depth, and lists those
// whose argument a number was computed from, and those in which it came from mixing.
data Traced { number: Number, from: Set<Int> = Set(), mixed_in: Set<Int> = Set() }

fn Traced.is_bad_constant(self, depth: Int) -> Bool {
  is_ordinary = @number.is_exact()
    and @number.terms().all(term => term.exponent.is_zero())
    and not @mixed_in.keys().any(enclosing => enclosing < depth)
  not @from.has(depth) and not is_ordinary
}

fn traced(formula: Formula, arguments: [Traced]) -> Traced fails Problem {
  match formula {
    :constant(number) => Traced { number }
    :argument(depth) => arguments[depth]
    :unary(call, operand) => {
      a = traced(operand, arguments)
      Traced { ..a, number: call.apply(a.number) }
    }
    :elementary(call, operand) => {
      a = traced(operand, arguments)
      Traced { ..a, number: call.apply(a.number) }
    }
    :binary(call, left, right) => {
      (a, b) = (traced(left, arguments), traced(right, arguments))
      from = a.from.union(b.from)
      var mixed_in = a.mixed_in.union(b.mixed_in)
      for depth in from {
        if a.is_bad_constant(depth) or b.is_bad_constant(depth) { mixed_in.add(depth) }
      }

      Traced { number: call.apply(a.number, b.number), from, mixed_in }
    }
    :limit(approach, max_terms, body) => {
      Traced { number: as_number(traced_limit(approach, max_terms, body, arguments)) }
    }
  }
}

fn traced_limit(approach: Approach, max_terms: Int, body: Formula, arguments: [Traced]) -> Limit
    fails Problem {
  depth = arguments.size
  var limits = List<Limit>(), is_refused = false, is_undecided = false
  for x in beside(approach, Number.epsilon()) {
    argument = Traced { number: x.keeping(max_terms), from: Set.of([depth]) }
    value = traced(body, arguments + [argument]) catch problem {
      fail if is_undecided { Problem.undecided } else { problem }
    }

    if value.mixed_in.has(depth) or value.is_bad_constant(depth) {
      is_refused = true
    } else if read_limit(value.number) is some(found) {
      limits.push(found)
    } else {
      is_undecided = true
    }
  }

  if is_refused { fail :not_ordinary }
  if is_undecided { fail :undecided }
  if limits.any(other => other != limits[0]) { fail :sides_differ }
  limits[0]
}

fn read_limit(value: Number) -> Limit? {
  if value.terms().first() is some(leading) and leading.exponent.sign() < 0 {
    return if leading.coefficient.sign() > 0 { :infinity } else { :negative_infinity }
  }

  :finite(value.coefficient(Fraction(0)) catch _ { return none })
}

test "a limit is refused as :not_ordinary exactly when the rule says so" {
  var refused = 0
  for seed in 0..formula_count {
    var rng = random.new(seed)
    formula = draw_limit(edit rng)
    expected = outcome(() => traced(formula, []).number)
    expect (seed, outcome(() => formula.value([]))) == (seed, expected)
    if expected == "{Problem.not_ordinary}" { refused += 1 }
  }

  expect refused > formula_count / 10
}
