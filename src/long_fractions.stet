// Shortcuts for long fractions. None changes a result.
//
// A number is *long* if it has thousands of bits. Most of the time then goes on the gcds that keep
// fractions in lowest terms, since one costs as much as dozens of multiplications.
//
// Long numbers that meet in a calculation are often short multiples of one long number, as the
// coefficients of (1.0001 + ε)^7300 are. That number is their *bulk*. It's their gcd, but it's far
// quicker to find, since their leading bits give their short ratio. Without it they're short, so
// arithmetic sets it aside and works on what's left:
// - `Fraction.add` sets aside the bulk of two numerators.
// - `Fraction.times_each` cancels a long factor against the bulk of a list, and not each item.
//   multiples.stet uses it for the terms of a quotient or a power.
// - product_sums.stet adds up long products without the bulk of their right operands.
// - unreduced.stet records a bulk only once among the factors of a denominator.

part of fraction

// From this many bits on, a gcd is slow enough to be worth some work to avoid.
const long_bits = 4_096

// The search for a bulk is wasted if there's none, and its time grows with the longest ratio that
// it looks for. So it looks only for one that's this many times shorter than the gcd that it would
// save. The exact figure doesn't matter, so long as the search is a small part of that gcd's time.
const gcd_bits_per_ratio_bit = 128

inline fn is_long(whole: Whole) -> Bool { whole is :large(_) and whole.bit_length() >= long_bits }

internal fn Fraction.is_long(self) -> Bool { is_long(@top) or is_long(@bottom) }

// Returns the bulk of two numbers, or 1 if it finds none. `gcd_bits` is the length of the gcd that
// the caller hopes to save.
inline fn shared_bulk(a: Whole, b: Whole, gcd_bits: Size) -> Whole {
  claim result.value() > 0

  (:large(x), :large(y)) = (a, b) else return :small(1)
  if gcd_bits < long_bits { return :small(1) }
  ratio_bits = gcd_bits / gcd_bits_per_ratio_bit
  bulk = gcd.of_short_ratio(x.magnitude, y.magnitude, ratio_bits) else return :small(1)
  if bulk.is_zero() { panic("a large number isn't zero") }
  Whole.from_integer(bulk.to_integer())
}

// Some fractions, each of which is `bulk` times its item of `rests`. All of those are in lowest
// terms, since their parts are factors of the parts of one that is.
data Factored { bulk: Fraction, rests: List<Fraction> }

// Takes out the bulk of all the numerators, over that of all the denominators. None may be zero.
fn factor_out_bulk(fractions: [Fraction]) -> Factored {
  claim result.rests.size == fractions.size
  claim every i in 0..fractions.size {
    result.rests[i].value().times(result.bulk.value()) == fractions[i].value()
  }

  var bulk = fractions.first() else return Factored { bulk: Fraction(1), rests: [] }
  for fraction in fractions[1..] {
    bulk = Fraction {
      top: shared_bulk(fraction.top, bulk.top, bulk.top.bit_length()),
      bottom: shared_bulk(fraction.bottom, bulk.bottom, bulk.bottom.bit_length()),
    }
  }

  Factored { rests: fractions.map(fraction => fraction.without(bulk)), bulk }
}

// Divides by a fraction whose parts are known to be factors of this one's.
fn Fraction.without(self, bulk: Fraction) -> Fraction {
  claim result.value().times(bulk.value()) == @value() by {
    parts_of_values(result, bulk)
    @has_value(result.value().times(bulk.value()), @p(), @q())
  }

  Fraction { top: @top.exact_quotient(bulk.top), bottom: @bottom.exact_quotient(bulk.bottom) }
}

// Multiplies each fraction by this long one. None may be zero.
internal fn Fraction.times_each(self, fractions: [Fraction]) -> List<Fraction> {
  claim result.size == fractions.size
  claim every i in 0..fractions.size { result[i].value() == fractions[i].value().times(@value()) }

  Factored { bulk, rests } = factor_out_bulk(fractions)
  scaled = @mul(bulk)
  rests.map(rest => {
    proof ratio.times_associates(rest.value(), bulk.value(), @value())
    rest.mul(scaled)
  })
}
