// How a number is written, as in 2ε^-1 + 1/2 - (3/4)ε^(1/2) + O(ε^2).

part of number

pub Number is Shown {
  fn text(self) -> Text {
    var text = ""
    for index, term in @known {
      text.add(sign_text(index == 0, term.coefficient.sign() < 0))
      text.add(term_text(term.coefficient.abs(), term.exponent))
    }

    if @horizon is :at(end) {
      text.add("{sign_text(text.is_empty(), false)}O({power_text(end)})")
    }

    if text.is_empty() { "0" } else { text }
  }
}

table sign_text(is_first: Bool, is_negative: Bool) -> Str {
  true  | false => ""
  true  | true  => "-"
  false | false => " + "
  false | true  => " - "
}

fn term_text(magnitude: Fraction, exponent: Fraction) -> Text {
  if exponent.is_zero() { return "{magnitude}" }
  if magnitude == Fraction(1) { return power_text(exponent) }
  grouped(magnitude) + power_text(exponent)
}

fn power_text(exponent: Fraction) -> Text {
  if exponent.is_zero() { return "1" }
  if exponent == Fraction(1) { "ε" } else { "ε^{grouped(exponent)}" }
}

// Without parentheses, 1/2ε and ε^1/2 could each be read in two ways.
fn grouped(value: Fraction) -> Text {
  if value.is_whole() { "{value}" } else { "({value})" }
}
