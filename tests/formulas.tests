// Formulas that only calculate and take limits, and a way to draw them at random.

import infinitesimal { Approach, Fraction, Limit, Number, Problem, TermCount, limit }
import random { Rng }
import ./helpers { polynomial, unknown }

pub type Unary = neg | abs | floor | ceil | sqrt | powi(Int) | pow(Fraction) | keeping(TermCount)
pub type Elementary = exp | ln | sin | cos | tan | atan
pub type Binary = add | sub | mul | div | min | max

pub type Formula =
  | constant(Number)
  | argument(Size)  // That of the limit at this depth, where the outermost is at 0.
  | unary(Unary, Formula)
  | elementary(Elementary, Formula)
  | binary(Binary, Formula, Formula)
  | limit(Approach, TermCount, Formula)

pub fn Unary.apply(self, a: Number) -> Number fails Problem {
  match self {
    :neg => a.neg()
    :abs => a.abs()
    :floor => a.floor()
    :ceil => a.ceil()
    :sqrt => a.sqrt()
    :powi(exponent) => a.powi(exponent)
    :pow(exponent) => a.pow(exponent)
    :keeping(count) => a.keeping(count)
  }
}

pub fn Elementary.apply(self, a: Number) -> Number fails Problem {
  match self {
    :exp => a.exp()
    :ln => a.ln()
    :sin => a.sin()
    :cos => a.cos()
    :tan => a.tan()
    :atan => a.atan()
  }
}

pub fn Binary.apply(self, a: Number, b: Number) -> Number fails Problem {
  match self {
    :add => a.add(b)
    :sub => a.sub(b)
    :mul => a.mul(b)
    :div => a.div(b)
    :min => a.min(b)
    :max => a.max(b)
  }
}

pub fn as_number(found: Limit) -> Number fails Problem {
  :finite(value) = found else fail :infinite
  Number.from_fraction(value)
}

// What the package makes of the formula, given the arguments of the limits around it.
pub fn Formula.value(self, arguments: [Number]) -> Number fails Problem {
  match self {
    :constant(number) => number
    :argument(depth) => arguments[depth]
    :unary(call, a) => call.apply(a.value(arguments))
    :elementary(call, a) => call.apply(a.value(arguments))
    :binary(call, a, b) => call.apply(a.value(arguments), b.value(arguments))
    :limit(approach, max_terms, body) => {
      as_number(limit(approach, x => body.value(arguments + [x]), max_terms))
    }
  }
}

const max_depth = 4

// Draws a limit that's inside `depth` others. `height` is how deeply its calls may nest.
pub fn draw_limit(edit rng: Rng, depth: Size = 0, height: Int = 5) -> Formula {
  zero = Fraction(0)
  approaches: List<Approach> = [
    :above(zero),
    :above(zero),
    :below(zero),
    :near(zero),
    :near(Fraction(1)),
    :infinity,
    :negative_infinity,
  ]
  counts: List<TermCount> = [1, 2, 6]
  :limit(pick(edit rng, approaches), pick(edit rng, counts), draw(edit rng, depth + 1, height))
}

fn draw(edit rng: Rng, depth: Size, height: Int) -> Formula {
  kind = if height <= 0 { rng.below(2) } else { rng.below(12) }
  match kind {
    0 => :constant(draw_constant(edit rng))
    1 => :argument(rng.below(depth))
    2 | 3 | 4 if depth < max_depth => draw_limit(edit rng, depth, height - 1)
    5 => :unary(draw_unary(edit rng), draw(edit rng, depth, height - 1))
    6 => {
      // Terms that cancel hide where a number came from, so they're made to.
      operand = draw(edit rng, depth, height - 2)
      :binary(pick(edit rng, [Binary.sub, :div]), operand, operand)
    }
    7 | 8 => :elementary(pick(edit rng, Elementary.all), draw(edit rng, depth, height - 1))
    else => :binary(
      pick(edit rng, Binary.all),
      draw(edit rng, depth, height - 1 - rng.below(3)),
      draw(edit rng, depth, height - 1 - rng.below(3)),
    )
  }
}

fn draw_constant(edit rng: Rng) -> Number {
  if rng.chance(0.6) { return Number(rng.between(-1, 2)) }
  pick(edit rng, [
    Number.epsilon(),
    Number.epsilon().neg(),
    Number.omega(),
    polynomial([1, 1]),
    Number(1).add(unknown(1)),
    unknown(0),
  ])
}

fn draw_unary(edit rng: Rng) -> Unary {
  pick(edit rng, [
    Unary.neg,
    :abs,
    :floor,
    :ceil,
    :sqrt,
    :powi(0),
    :powi(2),
    :powi(-1),
    :pow(Fraction(1, 3)),
    :keeping(1),
    :keeping(8),
  ])
}

fn pick<T: Copy + Owned>(edit rng: Rng, choices: [T]) -> T { choices[rng.below(choices.size)] }
